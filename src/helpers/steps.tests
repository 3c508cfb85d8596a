// The steps that people take, as a scene's set-up needs them.
import calls { Edit, Seen }
import test_tabs { BrowserTab }
import server/scenarios { TestClient }
import ../../share/tones { Swatch }
import ../catalog { Name, ProductDetails, ShadeDetails }
import ../counter
import ../my_asks { AskStatus }
import ../my_bottles
import ../my_shades
import ../swaps
import ./accounts { joined, signed_in }
import ./shown { as_seen, askers_code }

// ## The catalog

pub fn add_product(staff: TestClient, brand: Name, name: Name) -> Text {
  staff.send(Server.catalog.add_product(ProductDetails { brand, name }))
}

pub fn add_shade(
  staff: TestClient,
  product_id: Str,
  name: Name,
  swatch: Swatch = "#c99a74",
) -> Text {
  staff.send(Server.catalog.add_shade(product_id, ShadeDetails { name, swatch }))
}

pub fn retire(shade_id: Str) { set_retired(shade_id, true) }

pub fn set_retired(shade_id: Str, is_retired: Bool) {
  staff = signed_in("admin")
  for listed in staff.send(Server.catalog.list()) {
    for shade in listed.shades {
      if shade.id != shade_id { continue }
      change = Edit.of(shade.details, ShadeDetails { ..shade.details, is_retired })
      _ = staff.send(Server.catalog.update_shade(shade_id, change))
    }
  }
}

// ## Customers

pub fn tick(customer: TestClient, shade_ids: [Text]) {
  for id in shade_ids { customer.send(Server.my_shades.set_worn(id, true)) }
}

// Returns a new customer who wears these shades.
pub fn wearing(name: Str, shade_ids: [Text]) -> TestClient {
  customer = joined(name)
  tick(customer, shade_ids)
  customer
}

// Lists a bottle, and returns its id.
pub fn listed(owner: TestClient, shade_id: Str, note: Str = "") -> Text {
  owner.send(Server.my_bottles.add(shade_id, note, true))
}

// Asks for a bottle, and returns the ask's id.
pub fn asked(asker: TestClient, bottle_id: Str, message: Str = "") -> Text {
  asker.send(Server.my_asks.ask(bottle_id, message))
}

// Asks for a bottle and offers another for it. Returns the ask's id.
pub fn offering(asker: TestClient, bottle_id: Str, offered_id: Str) -> Text {
  asker.send(Server.my_asks.ask(bottle_id, "", Text(offered_id)))
}

// ## The counter

// Looks the code up first, as a till does, so this works however often it has been undone.
pub fn check_in(staff: TestClient, code: Str) {
  staff.send(Server.counter.check_in(code, as_seen(staff, code).value.undos))
}

pub fn undo(staff: TestClient, code: Str) {
  staff.send(Server.counter.undo_check_in(as_seen(staff, code)))
}

// Takes a bottle from the shelf to its new owner.
pub fn collect(asker: TestClient, bottle_id: Str, owner: TestClient, staff: TestClient) {
  owner.send(Server.my_bottles.accept(asked(asker, bottle_id)))
  code = askers_code(asker) else panic("accepting gives a code")
  staff.send(Server.counter.check_in(code))
  staff.send(Server.counter.hand_over(code))
}

pub fn look_up_by_form(desk: BrowserTab, code: Str) {
  desk.type("Customer's code", code)
  desk.click("Look up")
}

// Each way that Ann's swap with Bo can end, and what Bo is then shown.
pub table Ending  | for_asker: AskStatus {
  called_off      | :called_off
  ended_by_staff  | :called_off
  turned_away     | :turned_away
  collected       | :collected
  never_collected | :returned
}

// `customer` is the one of the two who calls it off, if that's how it ends.
pub fn end_swap(ending: Ending, customer: TestClient, staff: TestClient, code: Str) {
  if ending is :collected | :never_collected { staff.send(Server.counter.check_in(code)) }
  swap = copy staff.send(Server.counter.overview()).under_way[0]
  match ending {
    :called_off => customer.send(Server.swaps.call_off(swap.id))
    :ended_by_staff | :never_collected => staff.send(Server.counter.end(Seen.of(swap)))
    :turned_away => staff.send(Server.counter.turn_away(code))
    :collected => staff.send(Server.counter.hand_over(code))
  }

  expect staff.send(Server.counter.overview()).under_way.map(it => it.stage)
    == if ending is :never_collected { [:to_give_back] } else { [] }
}
