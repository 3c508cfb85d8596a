// The steps that people take, as a scene's set-up needs them.
import calls { Edit }
import test_tabs { BrowserTab }
import server/scenarios { TestClient, wait }
import ../../share/tones { Swatch }
import ../catalog { Name, ProductDetails, ShadeDetails }
import ../counter
import ../my_asks { AskStatus }
import ../my_bottles
import ../my_shades
import ../swaps
import ./accounts { joined, signed_in }
import ./shown { as_seen }

// ## The catalog

pub fn add_product(staff: TestClient, brand: Name, name: Name) -> Text {
  staff.send(Server.catalog.add_product(ProductDetails { brand, name }))
}

pub fn add_shade(
  staff: TestClient,
  product_id: Str,
  name: Name,
  swatch: Swatch = "#c99a74",
) -> Text {
  staff.send(Server.catalog.add_shade(product_id, ShadeDetails { name, swatch }))
}

pub fn retire(shade_id: Str) { set_retired(shade_id, true) }

pub fn set_retired(shade_id: Str, is_retired: Bool) {
  staff = signed_in("admin")
  for listed in staff.send(Server.catalog.list()) {
    for shade in listed.shades {
      if shade.id != shade_id { continue }
      change = Edit.of(shade.details, ShadeDetails { ..shade.details, is_retired })
      _ = staff.send(Server.catalog.update_shade(shade_id, change))
    }
  }
}

// ## Customers

pub fn tick(customer: TestClient, shade_ids: [Text]) {
  for id in shade_ids { customer.send(Server.my_shades.set_worn(id, true)) }
}

// Returns a new customer who wears these shades.
pub fn wearing(name: Str, shade_ids: [Text]) -> TestClient {
  customer = joined(name)
  tick(customer, shade_ids)
  customer
}

// Lists a bottle, and returns its id.
pub fn listed(owner: TestClient, shade_id: Str, note: Str = "") -> Text {
  owner.send(Server.my_bottles.add(shade_id, note, true))
}

// Asks for a bottle, and returns the ask's id.
pub fn asked(asker: TestClient, bottle_id: Str, message: Str = "") -> Text {
  asker.send(Server.my_asks.ask(bottle_id, message))
}

// Asks for a bottle and offers another for it. Returns the ask's id.
pub fn offering(asker: TestClient, bottle_id: Str, offered_id: Str) -> Text {
  asker.send(Server.my_asks.ask(bottle_id, "", Text(offered_id)))
}

// Accepts an ask, as a gift. Returns the swap's code.
pub fn promise(owner: TestClient, ask_id: Str) -> Text {
  owner.send(Server.my_bottles.accept(ask_id))
  tickets = owner.send(Server.my_bottles.list()).filter_map(bottle => bottle.ticket)
  tickets.first_where(ticket => ticket.ask_id == ask_id)?.code else panic("accepting gives a code")
}

// ## The counter

// Looks the code up first, as a till does, so this works however often it has been undone.
pub fn check_in(staff: TestClient, code: Str) {
  staff.send(Server.counter.check_in(code, as_seen(staff, code).value.undos))
}

pub fn undo(staff: TestClient, code: Str) {
  staff.send(Server.counter.undo_check_in(as_seen(staff, code)))
}

pub fn end(staff: TestClient, code: Str) { staff.send(Server.counter.end(as_seen(staff, code))) }

// Takes a promised bottle through the counter to its new owner.
pub fn collect(staff: TestClient, code: Str) {
  check_in(staff, code)
  staff.send(Server.counter.hand_over(code))
}

// Checks a promised bottle in, and then ends its swap.
pub fn leave_uncollected(staff: TestClient, code: Str) {
  check_in(staff, code)
  wait(2m)  // so that the check-in and the end have different times
  end(staff, code)
}

pub fn look_up_by_form(desk: BrowserTab, code: Str) {
  desk.type("Customer's code", code)
  desk.click("Look up")
}

// Each way that Ann's swap with Bo can end, and what Bo is then shown.
pub table Ending  | for_asker: AskStatus {
  called_off      | :called_off
  ended_by_staff  | :called_off
  turned_away     | :turned_away
  collected       | :collected
  never_collected | :returned
}

// `customer` is the one of the two who calls it off, if that's how it ends.
pub fn end_swap(ending: Ending, customer: TestClient, staff: TestClient, code: Str) {
  match ending {
    :called_off => customer.send(Server.swaps.call_off(as_seen(staff, code).value.id))
    :ended_by_staff => end(staff, code)
    :turned_away => staff.send(Server.counter.turn_away(code))
    :collected => collect(staff, code)
    :never_collected => leave_uncollected(staff, code)
  }

  expect staff.send(Server.counter.overview()).under_way.map(it => it.stage)
    == if ending is :never_collected { [:to_give_back] } else { [] }
}
