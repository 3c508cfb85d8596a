// The bottles that a customer has listed.
import icons { Icon }
import widgets/dialog
import widgets/relative_time { RelativeTime }
import ../../src/catalog { ShadeLabel }
import ../../src/my_bottles { BottleStatus, OwnBottle, ReceivedAsk }
import ../../src/shelf { Listing }
import ./layout { Shell }
import ./names { full_name }
import ./new_bottle { NewBottle }
import ./offer { OfferedBottle }
import ./to_do { needs_owner }
import ./swatches { BottleHeading, PastRow }
import ./ticket { Side, TicketCard, TradeCard }

view MyBottles() at "/my-bottles" in Shell {
  live bottles = await Server.my_bottles.list()
  live offered = await Server.shelf.offers()
  live products = await Server.catalog.list()
  live current =
    @bottles.filter(bottle => is_open(bottle)).sorted_by(bottle => not needs_owner(bottle))
  live past = @bottles.filter(bottle => not is_open(bottle))
  var is_adding = false

  <title>"My bottles"</title>
  <header>
    <hgroup>
      <h1>"My bottles"</h1><p>"Bought the wrong shade? Pass it on to someone it suits."</p>
    </hgroup>
    <button class="primary" on.click={@is_adding = true}>
      <Icon name={icons.plus}/>"List a bottle"
    </button>
  </header>
  if @current.is_empty() { <p class="empty">"You have no bottles on the shelf."</p> }
  <ul class="swap-cards">
    for bottle in @current { <BottleCard bottle={bottle} offered={@offered}/> }
  </ul>
  if not @past.is_empty() {
    <section>
      <h2>"Earlier"</h2>
      <ul class="list past">
        for bottle in @past {
          <PastRow
            shade={bottle.shade}
            outcome={outcome(bottle.status)}
            detail={bottle.trade.map(it => "In a trade for their {it.getting.name}")}
          />
        }
      </ul>
    </section>
  }
  if @is_adding {
    <NewBottle products={@products} on.close={@is_adding = false}/>
  }
}

fn is_open(bottle: OwnBottle) -> Bool { bottle.status is :on_shelf or bottle.ticket is not none }

table outcome(status: BottleStatus) -> Str {
  :on_shelf     => "On the shelf"
  :promised     => "Promised"
  :at_counter   => "At the counter"
  :collected    => "Found a new home"
  :to_take_back => "Waiting for you at the counter"
  :returned     => "Not collected. You have it back."
  :cleared      => "Not collected. The counter no longer holds it."
  :turned_away  => "Didn't pass the counter's check"
  :withdrawn    => "Withdrawn"
  :removed      => "Taken down by the counter"
}

view BottleCard(bottle: OwnBottle, offered: [Listing]) {
  <li class="card">
    <BottleHeading shade={bottle.shade}>
      if not bottle.note.is_blank() { <p class="muted">"“{bottle.note}”"</p> }
      <p class="muted">"Listed " <RelativeTime at={bottle.listed_at} is_past={true}/></p>
    </BottleHeading>
    <div class="stack">
      if bottle.ticket is some(ticket) {
        side: Side = if bottle.status is :to_take_back { :taking_back } else { :giving }
        if bottle.trade is some(trade) {
          <TradeCard trade={trade} ticket={ticket} side={side}/>
        } else {
          <TicketCard ticket={ticket} side={side} shade={bottle.shade}/>
        }
      } else {
        <p class="ask-count">
          if bottle.asks.is_empty() {
            <span class="muted">"On the shelf. Nobody has asked for it yet."</span>
          } else {
            <b>{bottle.asks.size.with_noun("customer is asking", "customers are asking")}</b>
          }
        </p>
        for i, ask in bottle.asks {
          listing = offered.first_where(it => it.id == ask.offer?.bottle_id)
          <AskRow ask={ask} number={i + 1} shade={bottle.shade} listing={listing}/>
        }
        <WithdrawButton bottle={bottle}/>
      }
    </div>
  </li>
}

// `listing` is that of the bottle that the ask offers.
view AskRow(ask: ReceivedAsk, number: Int, shade: ShadeLabel, listing: Listing?) {
  live name = "ask {number} for {shade.name}"
  live message = if ask.message.is_blank() { "No message" } else { "“{ask.message}”" }

  <div class="waiting" class.with-offer={ask.offer is not none}>
    <div>
      <span class="message">{@message}</span>
      <small class="muted">"Asked " <RelativeTime at={ask.asked_at} is_past={true}/></small>
      if ask.offer is some(offer) {
        <OfferedBottle offer={offer} lead="They offer" listing={listing}/>
      }
    </div>
    <button
      class="ghost small"
      aria-label="Decline {@name}"
      on.click={
        if await dialog.confirm(
          "Decline this ask?",
          detail: "It's ask {number} for your {full_name(shade)} ({@message}). They won't be able to ask for this bottle again.",
          accept: "Decline",
          is_destructive: true,
        ) {
          await Server.my_bottles.decline(ask.id)
        }
      }
    >
      "Decline"
    </button>
    <button
      class="small"
      class.primary={ask.offer is none}
      aria-label={if ask.offer is none { "Accept {@name}" } else { "Just give it to {@name}" }}
      on.click={await Server.my_bottles.accept(ask.id)}
    >
      if ask.offer is none { "Accept" } else { "Just give it" }
    </button>
    // This stays when it can't be used, or "Just give it" could slide under a press meant for it.
    if ask.offer is some(offer) {
      <button
        class="primary small"
        aria-label="Trade on {@name}"
        disabled={not offer.is_available}
        on.click={await Server.my_bottles.trade(ask.id)}
      >
        "Trade"
      </button>
    }
  </div>
}

view WithdrawButton(bottle: OwnBottle) {
  <button
    class="ghost small quiet"
    aria-label="Withdraw {bottle.shade.name}"
    on.click={
      if await dialog.confirm(
        "Take {bottle.shade.name} off the shelf?",
        detail: "It's your {full_name(bottle.shade)}.",
        accept: "Withdraw it",
        decline: "Leave it",
        is_destructive: true,
      ) {
        await Server.my_bottles.withdraw(bottle.id)
      }
    }
  >
    "Withdraw"
  </button>
}
