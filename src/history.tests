// Bottles and asks are never deleted, and anyone can join and make more. So what other people have
// finished with mustn't add to the cost of a query.
import tasks
import server/backend { fake_user }
import ./catalog
import ./my_asks
import ./my_bottles
import ./my_shades
import ./rows/asks { Ask }
import ./rows/bottles { Bottle }
import ./rows/products { Product, Shade }
import ./shelf
import ./state { State }

// Stands in for the server's limit on one request. Each pile below is several times this.
const small_request = tasks.Limits { memory: 256 << 10 }

// Ann has a bottle on the shelf. Eve has listed and withdrawn a pile of her own, and has asked for
// Ann's and taken it back as often.
fn after_eves_visit() -> State {
  var db = State {}
  db.products.insert("silk", Product { brand: "Aurelle", name: "Silk" })
  db.shades.insert("sand", Shade {
    product_id: "silk",
    name: "Sand",
    swatch: "#e3bd97",
    undertone: :warm,
    is_retired: false,
  })

  (note, now) = ("💄".repeat(200), Moment.epoch())
  anns = Bottle { owner_id: "ann", shade_id: "sand", note, listed_at: now, place: :on_shelf }
  db.bottles.insert("ann's", anns)
  for n in 0..1000 {
    db.bottles.insert("{n}", Bottle { ..anns, owner_id: "eve", place: :withdrawn })
    db.asks.insert("{n}", Ask {
      bottle_id: "ann's",
      asker_id: "eve",
      message: note,
      stage: :retracted,
      changed_at: now,
    })
  }

  db
}

test "the shelf opens, however many bottles have been withdrawn" {
  (db, bo) = (after_eves_visit(), fake_user("bo"))
  listings = tasks.isolated(limits: small_request, () => shelf.list(bo, db))
  expect listings.map(it => it.id) == ["ann's"]
}

test "an owner's bottles open, however many asks have been taken back" {
  (db, ann) = (after_eves_visit(), fake_user("ann"))
  own = tasks.isolated(limits: small_request, () => my_bottles.list(ann, db))
  expect own.map(it => (it.id, it.asks.size)) == [("ann's", 0)]
}

// An index can hold the pile too, which the claim in privacy.stet wouldn't notice.
test "no customer's screen pays for someone else's pile" {
  (db, user) = (after_eves_visit(), fake_user(each("ann", "bo")))
  bottle_id: Text = each("ann's", "0")
  expect tasks.isolated(limits: small_request, () => {
    _ = (catalog.list(user, db), my_shades.list(user, db))
    _ = (my_bottles.list(user, db), my_asks.list(user, db))
    _ = (shelf.list(user, db), shelf.bottle(user, db, bottle_id))
  }) succeeds
}
