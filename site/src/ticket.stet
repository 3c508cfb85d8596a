// The code that one of a swap's two people takes to the counter.
import widgets/dialog
import ../../src/swaps { Ticket }

pub type Side = giving | getting | taking_back

table instructions(side: Side, is_at_counter: Bool) -> Str {
  :giving      | false => "Bring the sealed bottle to the counter, and show this code."
  :getting     | false => "It's promised to you. The owner is bringing it to the counter."
  :giving      | true  => "The counter has your bottle, so your part is done. Thank you!"
  :getting     | true  => "It's ready. Show this code at the counter to collect it."
  :taking_back | _     => "It wasn't collected, and is waiting at the counter. Show this code to take it back."
}

pub view TicketCard(ticket: Ticket, side: Side, shade_name: Str) {
  <div class="ticket">
    <div class="stub">
      <span class="eyebrow">"Your code"</span>
      <strong class="code">{ticket.code}</strong>
    </div>
    <div class="stack">
      <p class="instructions">{instructions(side, ticket.is_at_counter)}</p>
      <ol class="steps">
        <li class="done" aria-current={if not ticket.is_at_counter { "step" }}>
          "Accepted"
        </li>
        <li class.done={ticket.is_at_counter} aria-current={if ticket.is_at_counter { "step" }}>
          "At the counter"
        </li>
        <li>
          if side is :taking_back { "Back with you" } else { "Collected" }
        </li>
      </ol>
    </div>
  </div>
  if not ticket.is_at_counter {
    <CallOffButton ask_id={ticket.ask_id} shade_name={shade_name}/>
  }
}

view CallOffButton(ask_id: Str, shade_name: Str) {
  <button
    class="ghost small quiet"
    aria-label="Call off the swap of {shade_name}"
    on.click={
      if await dialog.confirm(
        "Call off this swap?",
        detail: "The code will stop working, and the bottle goes back on the shelf.",
        accept: "Call it off",
        decline: "Keep it",
        is_destructive: true,
      ) {
        await Server.swaps.call_off(ask_id)
      }
    }
  >
    "Call off"
  </button>
}
