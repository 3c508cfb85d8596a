// Reading back what people are shown.
import calls { Seen }
import test_tabs { css }
import server/scenarios { TestClient }
import ../counter { Swap }
import ../my_asks { AskStatus }
import ../my_bottles { BottleStatus }
import ../my_shades
import ../shelf

pub fn names_worn(customer: TestClient) -> List<Text> {
  customer.send(Server.my_shades.list()).map(shade => Text(shade.name))
}

pub fn on_shelf(viewer: TestClient) -> List<Text> {
  viewer.send(Server.shelf.list()).map(it => Text(it.shade.name))
}

pub fn bottle_status(owner: TestClient) -> BottleStatus {
  owner.send(Server.my_bottles.list())[0].status
}

pub fn statuses(asker: TestClient) -> List<AskStatus> {
  asker.send(Server.my_asks.list()).map(it => it.status)
}

pub fn newest_ask(asker: TestClient) -> Text { asker.send(Server.my_asks.list())[0].id }

pub fn owners_code(owner: TestClient) -> Text? {
  owner.send(Server.my_bottles.list())[0].ticket?.code
}

pub fn askers_code(asker: TestClient) -> Text? { asker.send(Server.my_asks.list())[0].ticket?.code }

// What a trade is waiting for, as the first sentence on the customer's two screens has it.
pub fn waiting_for(customer: TestClient) -> List<Text> {
  ["/my-bottles", "/my-asks"].flat_map(address => {
    tab = customer.open_tab(address)
    expect tab.count(css("main .quiet")) == 0  // There's no calling it off by now.
    tab.texts(css(".instructions")).map(text => Text(text.cut('.').0))
  })
}

pub fn at_the_counter(staff: TestClient) -> List<Text> {
  swaps = staff.send(Server.counter.overview()).under_way
  swaps.map(it => "{it.owner}'s {it.shade.name} {it.stage.name}").sorted()
}

pub fn as_seen(staff: TestClient, code: Str) -> Seen<Swap> {
  Seen.of(staff.send(Server.counter.look_up(code)) else panic("no swap has that code"))
}
