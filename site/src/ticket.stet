// The code that one of a swap's two people takes to the counter.
import widgets/dialog
import ../../src/catalog { ShadeLabel }
import ../../src/swaps { Ticket }
import ../../src/trades { Trade, TradeStatus }
import ./names { full_name }
import ./swatches { Dot }

pub type Side = giving | getting | taking_back

table instructions(side: Side, is_in_drawer: Bool) -> Str {
  :giving      | false => "Bring the sealed bottle to the counter, and show this code."
  :getting     | false => "It's promised to you. The owner is bringing it to the counter."
  :giving      | true  => "The counter has your bottle, so your part is done. Thank you!"
  :getting     | true  => "It's ready. Show this code at the counter to collect it."
  :taking_back | _     => "It wasn't collected, and is waiting at the counter. Show this code to take it back."
}

pub view TicketCard(ticket: Ticket, side: Side, shade: ShadeLabel) {
  <div class="ticket">
    <div class="stub">
      <span class="eyebrow">"Your code"</span>
      <strong class="code">{ticket.code}</strong>
    </div>
    <div class="stack">
      <p class="instructions">{instructions(side, ticket.is_in_drawer)}</p>
      <ol class="steps">
        <li class="done" aria-current={if not ticket.is_in_drawer { "step" }}>
          "Accepted"
        </li>
        <li class.done={ticket.is_in_drawer} aria-current={if ticket.is_in_drawer { "step" }}>
          "At the counter"
        </li>
        <li>
          if side is :taking_back { "Back with you" } else { "Collected" }
        </li>
      </ol>
    </div>
  </div>
  if not ticket.is_in_drawer {
    <CallOffButton ticket={ticket} shade={shade}/>
  }
}

table trade_instructions(status: TradeStatus) -> Str {
  :waiting_for_both   => "It's waiting for both bottles. Bring yours to the counter, sealed, and show the code for bringing."
  :waiting_for_yours  => "Theirs is in, and it's waiting for your bottle. Bring it to the counter, sealed, and show the code for bringing."
  :waiting_for_theirs => "The counter has your bottle, and it's waiting for theirs. We'll mail you when you can collect."
  :ready              => "It's ready. Show the code for collecting at the counter."
  :done               => "You've collected theirs, so your part is done. The counter is holding yours for them."
  :fell_through       => "The trade fell through, and your bottle is waiting at the counter. Show this code to take it back."
}

// The whole trade, which looks the same from either of its swaps. `side` is that of `ticket`.
pub view TradeCard(trade: Trade, ticket: Ticket, side: Side) {
  live giving_code = if side is :getting { ticket.other_code } else { some(ticket.code) }
  live getting_code = if side is :getting { some(ticket.code) } else { ticket.other_code }

  <div class="trade stack">
    <h3>"Trade"</h3>
    <div class="halves">
      <TradeHalf
        lead="Your"
        shade={trade.giving}
        purpose={if side is :taking_back { "taking back" } else { "bringing" }}
        code={@giving_code}
      />
      <TradeHalf lead="For their" shade={trade.getting} purpose="collecting" code={@getting_code}/>
    </div>
    <p class="instructions">{trade_instructions(trade.status)}</p>
  </div>
  if trade.status is :waiting_for_both {
    <CallOffButton ticket={ticket} shade={trade.giving} traded_for={trade.getting}/>
  }
}

view TradeHalf(lead: Str, shade: ShadeLabel, purpose: Str, code: Text?) {
  <div class="half">
    <p class="named-dot">
      <Dot swatch={shade.swatch}/>
      <span class="traded">"{lead} " <b>{full_name(shade)}</b></span>
    </p>
    if code is some(shown) {
      <div class="half-code">
        <span class="eyebrow">"Code for {purpose}"</span>
        <strong class="code">{shown}</strong>
      </div>
    }
  </div>
}

view CallOffButton(ticket: Ticket, shade: ShadeLabel, traded_for: ShadeLabel? = none) {
  live kind = if traded_for is none { "swap" } else { "trade" }
  live detail = if traded_for is some(other) {
    "It's your {full_name(shade)} for their {full_name(other)}. Both codes will stop working, and both bottles go back on the shelf."
  } else {
    "It's for {full_name(shade)}. The code will stop working, and the bottle goes back on the shelf."
  }

  <button
    class="ghost small quiet"
    aria-label="Call off the {@kind} of {shade.name}"
    on.click={
      undos = ticket.total_undos  // A check-in may be undone while the question is open.
      if await dialog.confirm(
        "Call off this {@kind}?",
        detail: @detail,
        accept: "Call it off",
        decline: "Keep it",
        is_destructive: true,
      ) {
        await Server.swaps.call_off(ticket.ask_id, undos)
      }
    }
  >
    "Call off"
  </button>
}
