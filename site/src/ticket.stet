// The code that one of a swap's two people takes to the counter.
import widgets/dialog
import ../../src/swaps { Ticket }

pub type Side = giving | getting

table instructions(side: Side) -> Str {
  :giving  => "Bring the sealed bottle to the counter, and show this code."
  :getting => "It's yours. We'll tell you when it reaches the counter."
}

pub view TicketCard(ticket: Ticket, side: Side, shade_name: Str) {
  <div class="ticket">
    <div class="stub">
      <span class="eyebrow">"Your code"</span>
      <strong class="code">{ticket.code}</strong>
    </div>
    <div class="stack">
      <p class="instructions">{instructions(side)}</p>
    </div>
  </div>
  <button
    class="ghost small quiet"
    aria-label="Call off the swap of {shade_name}"
    on.click={
      if await dialog.confirm(
        "Call off this swap?",
        detail: "The code will stop working, and the bottle goes back on the shelf.",
        accept: "Call it off",
        decline: "Keep it",
        is_destructive: true,
      ) {
        await Server.swaps.call_off(ticket.ask_id)
      }
    }
  >
    "Call off"
  </button>
}
