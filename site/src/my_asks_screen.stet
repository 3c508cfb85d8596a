// The bottles that a customer has asked for.
import widgets/relative_time { RelativeTime }
import widgets/toasts
import ../../src/catalog { ShadeLabel }
import ../../src/my_asks { AskStatus, OwnAsk }
import ../../src/my_shades
import ./layout { Shell }
import ./offer { OfferedBottle }
import ./swatches { BottleHeading, PastRow }
import ./ticket { TicketCard, TradeCard }

view MyAsks() at "/my-asks" in Shell {
  live asks = await Server.my_asks.list()
  live worn = await Server.my_shades.list()
  live current = @asks.filter(ask => is_open(ask)).sorted_by(ask => ask.ticket is none)
  live past = @asks.filter(ask => not is_open(ask))

  <title>"My asks"</title>
  <header>
    <hgroup>
      <h1>"My asks"</h1><p>"When an owner says yes, your code for the counter appears here."</p>
    </hgroup>
  </header>
  if @current.is_empty() {
    <p class="empty">
      <span>"You aren't waiting for anything. " <a href="/">"Browse the shelf"</a></span>
    </p>
  }
  <ul class="swap-cards">
    for ask in @current {
      <li class="card">
        <BottleHeading shade={ask.shade}/>
        <div class="stack"><AskProgress ask={ask}/></div>
      </li>
    }
  </ul>
  if not @past.is_empty() {
    <section>
      <h2>"Earlier"</h2>
      <ul class="list">
        for ask in @past {
          <PastRow shade={ask.shade} outcome={outcome_of(ask)} detail={in_return(ask)}>
            if ask.status is :collected
                and not ask.is_shade_retired
                and not @worn.any(shade => shade.id == ask.shade.id) {
              <SuitsMeButton shade={ask.shade}/>
            }
          </PastRow>
        }
      </ul>
    </section>
  }
}

// A swap that worked out is the best evidence for the next person's match.
view SuitsMeButton(shade: ShadeLabel) {
  <button
    class="small"
    aria-label="{shade.name} suits me"
    on.click={
      await Server.my_shades.set_worn(shade.id, true)
      toasts.show("Added to your shades.", kind: :success)
    }
  >
    "It suits me"
  </button>
}

fn in_return(ask: OwnAsk) -> Text? {
  if ask.trade is some(trade) { return "In a trade for your {trade.giving.name}" }
  "You offered your {(try ask.offer).shade.name}"
}

// A trade's bottle can go back to its owner without ever having been ready to collect.
fn outcome_of(ask: OwnAsk) -> Str {
  if ask.trade is not none and ask.status is :returned { return "The trade fell through" }
  outcome(ask.status)
}

fn is_open(ask: OwnAsk) -> Bool { ask.ticket is not none or ask.status is :waiting | :in_line }

table outcome(status: AskStatus) -> Str {
  :waiting     => "Waiting for the owner's answer"
  :in_line     => "It's promised to someone else. You're still in line if that falls through."
  :promised    => "Promised to you"
  :gone        => "No longer available"
  :declined    => "The owner declined"
  :called_off  => "Called off"
  :turned_away => "The bottle didn't pass the counter's check"
  :at_counter  => "Ready to collect"
  :returned    => "Not collected in time"
  :collected   => "Collected"
  :unclaimed   => "Not collected. The counter no longer holds it."
}

// Where an ask stands, and what its asker can do about it.
pub view AskProgress(ask: OwnAsk) {
  if ask.ticket is some(ticket) and ask.trade is some(trade) {
    <TradeCard trade={trade} ticket={ticket} side={:getting}/>
  } else if ask.ticket is some(ticket) {
    <TicketCard ticket={ticket} side={:getting} shade={ask.shade}/>
    if ask.offer is some(offer) {
      <p class="gift muted">
        "You offered your {offer.shade.name}, but this {ask.shade.name} is a gift, so you owe nothing for it."
      </p>
    }
  } else if is_open(ask) {
    <div class="waiting" class.with-offer={ask.offer is not none}>
      <div>
        <b class="progress">{outcome(ask.status)}</b>
        <small class="muted">"You asked " <RelativeTime at={ask.since} is_past={true}/></small>
        if ask.offer is some(offer) { <OfferedBottle offer={offer} lead="You offered your"/> }
      </div>
      <button
        class="small"
        aria-label="Take back the ask for {ask.shade.name}"
        on.click={await Server.my_asks.retract(ask.id)}
      >
        "Take back"
      </button>
    </div>
  } else {
    <p class="alert">{outcome_of(ask)}</p>
  }
}
