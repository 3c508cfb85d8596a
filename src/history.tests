// Bottles and asks are never deleted, and anyone can join and make more. So what other people have
// finished with mustn't add to the cost of a query, and one account can only add so many.
import tasks
import test_tabs
import server/backend { fake_user }
import server/scenarios { wait }
import ./catalog
import ./main { play }
import ./my_asks
import ./my_bottles
import ./my_shades
import ./rows/asks { Ask }
import ./rows/bottles { Bottle }
import ./rows/products { Product, Shade }
import ./shelf
import ./state { State }
import ./helpers/accounts { joined }
import ./helpers/cast { stock_catalog }
import ./helpers/steps { asked, listed }

// Stands in for the server's limit on one request. Each pile below is several times this.
const small_request = tasks.Limits { memory: 256 << 10 }

// Ann has a bottle on the shelf. Eve has listed and withdrawn a pile of her own, and has asked for
// Ann's and taken it back as often.
fn after_eves_visit() -> State {
  var db = State {}
  db.products.insert("silk", Product { brand: "Aurelle", name: "Silk" })
  db.shades.insert("sand", Shade {
    product_id: "silk",
    name: "Sand",
    swatch: "#e3bd97",
    undertone: :warm,
    is_retired: false,
  })

  (note, now) = ("💄".repeat(200), Moment.epoch())
  anns = Bottle { owner_id: "ann", shade_id: "sand", note, listed_at: now, place: :on_shelf }
  db.bottles.insert("ann's", anns)
  for n in 0..1000 {
    db.bottles.insert("{n}", Bottle { ..anns, owner_id: "eve", place: :withdrawn })
    db.asks.insert("{n}", Ask {
      bottle_id: "ann's",
      asker_id: "eve",
      message: note,
      stage: :retracted,
      changed_at: now,
    })
  }

  db
}

test "the shelf opens, however many bottles have been withdrawn" {
  (db, bo) = (after_eves_visit(), fake_user("bo"))
  listings = tasks.isolated(limits: small_request, () => shelf.list(bo, db))
  expect listings.map(it => it.id) == ["ann's"]
}

test "an owner's bottles open, however many asks have been taken back" {
  (db, ann) = (after_eves_visit(), fake_user("ann"))
  own = tasks.isolated(limits: small_request, () => my_bottles.list(ann, db))
  expect own.map(it => (it.id, it.asks.size)) == [("ann's", 0)]
}

// An index can hold the pile too, which the claim in privacy.stet wouldn't notice.
test "no customer's screen pays for someone else's pile" {
  (db, user) = (after_eves_visit(), fake_user(each("ann", "bo")))
  bottle_id: Text = each("ann's", "0")
  expect tasks.isolated(limits: small_request, () => {
    _ = (catalog.list(user, db), my_shades.list(user, db))
    _ = (my_bottles.list(user, db), my_asks.list(user, db))
    _ = (shelf.list(user, db), shelf.offers(user, db), shelf.bottle(user, db, bottle_id))
  }) succeeds
}

test "an account lists up to 100 bottles in a day, even if it withdraws them" with scenarios {
  set_time_limit(2m)
  play(() => {
    (sand, eve) = (stock_catalog().sand, joined("eve"))
    for _ in 0..99 { eve.send(Server.my_bottles.withdraw(listed(eve, sand))) }
    last = listed(eve, sand)
    wait(23h)
    expect listed(eve, sand) fails e and e.message.contains("100 bottles in a day")

    // She can still withdraw one, and nobody else is held up.
    eve.send(Server.my_bottles.withdraw(last))
    _ = listed(joined("bo"), sand)
    wait(1h)
    expect listed(eve, sand) succeeds
  })
}

test "an account makes up to 100 asks in a day, even if it takes them back"
    with scenarios, test_tabs {
  set_time_limit(2m)
  play(() => {
    (sand, ann, eve) = (stock_catalog().sand, joined("ann"), joined("eve"))
    (first, second) = (listed(ann, sand), listed(ann, sand))
    for _ in 0..99 { eve.send(Server.my_asks.retract(asked(eve, first))) }
    last = asked(eve, first)
    wait(23h)
    expect asked(eve, second) fails e and e.message.contains("100 asks in a day")
    tab = eve.open_tab("/bottles/{second}")
    tab.click("Ask for this bottle")
    expect tab.is_visible("You can make up to 100 asks in a day. Try again tomorrow.")

    // Her last ask can still be answered, and nobody else is held up.
    ann.send(Server.my_bottles.accept(last))
    _ = asked(joined("bo"), second)
    wait(1h)
    expect asked(eve, second) succeeds
  })
}
