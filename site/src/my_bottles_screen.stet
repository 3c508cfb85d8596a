// The bottles that a customer has listed.
import icons { Icon }
import widgets/dialog
import widgets/relative_time { RelativeTime }
import ../../src/catalog
import ../../src/my_bottles { BottleStatus, OwnBottle }
import ./layout { Shell }
import ./new_bottle { NewBottle }
import ./swatches { BottleHeading, PastRow }

view MyBottles() at "/my-bottles" in Shell {
  live bottles = await Server.my_bottles.list()
  live products = await Server.catalog.list()
  live current = @bottles.filter(bottle => bottle.status is :on_shelf)
  live past = @bottles.filter(bottle => bottle.status is not :on_shelf)
  var is_adding = false

  <title>"My bottles"</title>
  <header>
    <hgroup>
      <h1>"My bottles"</h1><p>"Bought the wrong shade? Pass it on to someone it suits."</p>
    </hgroup>
    <button class="primary" on.click={@is_adding = true}>
      <Icon name={icons.plus}/>"List a bottle"
    </button>
  </header>
  if @current.is_empty() { <p class="empty">"You have no bottles on the shelf."</p> }
  <ul class="swap-cards">
    for bottle in @current { <BottleCard bottle={bottle}/> }
  </ul>
  if not @past.is_empty() {
    <section>
      <h2>"Earlier"</h2>
      <ul class="list past">
        for bottle in @past {
          <PastRow shade={bottle.shade} outcome={outcome(bottle.status)}/>
        }
      </ul>
    </section>
  }
  if @is_adding {
    <NewBottle products={@products} on.close={@is_adding = false}/>
  }
}

table outcome(status: BottleStatus) -> Str {
  :on_shelf  => "On the shelf"
  :promised  => "Promised"
  :withdrawn => "Withdrawn"
  :removed   => "Taken down by the counter"
}

view BottleCard(bottle: OwnBottle) {
  <li class="card">
    <BottleHeading shade={bottle.shade}>
      if not bottle.note.is_blank() { <p class="muted">"“{bottle.note}”"</p> }
      <p class="muted">"Listed " <RelativeTime at={bottle.listed_at} is_past={true}/></p>
    </BottleHeading>
    <div class="stack">
      <WithdrawButton bottle={bottle}/>
    </div>
  </li>
}

view WithdrawButton(bottle: OwnBottle) {
  <button
    class="ghost small quiet"
    aria-label="Withdraw {bottle.shade.name}"
    on.click={
      if await dialog.confirm(
        "Take {bottle.shade.name} off the shelf?",
        accept: "Withdraw it",
        decline: "Leave it",
        is_destructive: true,
      ) {
        await Server.my_bottles.withdraw(bottle.id)
      }
    }
  >
    "Withdraw"
  </button>
}
