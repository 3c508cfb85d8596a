import test_tabs { css }
import server/scenarios { kill, start }
import ./main { play }
import ./helpers/accounts { joined }
import ./helpers/cast { stock_catalog, traders }
import ./helpers/steps { listed, retire }

with scenarios, test_tabs

test "a customer lists a bottle once they say that it's sealed, and then withdraws it" {
  play(() => {
    _ = listed(joined("bo"), stock_catalog().n5)
    tab = joined("ann").open_tab("/my-bottles")
    expect tab.is_visible("You have no bottles on the shelf.")
    tab.click("List a bottle")
    tab.type("Shade", "honey silk")
    tab.click("Aurelle Silk Honey")
    tab.type("Note (optional)", "Boxed")
    tab.click("Put it on the shelf")
    expect tab.is_visible("Only unopened bottles can be swapped.")
    tab.click("It's unopened, and the seal is intact")
    tab.click("Put it on the shelf")
    expect tab.texts(css(".swap-cards h3")) == ["Honey"] and tab.is_visible("“Boxed”")

    tab.click("Withdraw Honey")
    tab.click("Withdraw it")
    expect tab.count(css(".swap-cards h3")) == 0 and tab.texts(css(".outcome")) == ["Withdrawn"]
  })
}

test "a bottle is listed once, even if it's sent again after the server is killed" {
  play(() => {
    (sand, ann) = (stock_catalog().sand, joined("ann"))
    same_call = ann.with_header("idempotency-key", "first")
    _ = listed(same_call, sand)
    kill()
    start([])
    _ = listed(same_call, sand)
    expect ann.send(Server.my_bottles.list()).size == 1
  })
}

test "a bottle needs a shade that isn't retired, and only its owner can withdraw it" {
  play(() => {
    (sand, ann) = (stock_catalog().sand, joined("ann"))
    bottle = listed(ann, sand)
    retire(sand)
    expect listed(ann, sand) fails e and e.message == "The counter has retired that shade."
    expect listed(ann, "made-up") fails e and e.kind is :not_found
    expect joined("bo").send(Server.my_bottles.withdraw(bottle)) fails e and e.kind is :not_found
    expect ann.send(Server.my_bottles.list())[0].status is :on_shelf
  })
}

test "a retired shade isn't offered for a new bottle" {
  play(() => {
    retire(stock_catalog().sand)
    tab = joined("ann").open_tab("/my-bottles")
    tab.click("List a bottle")
    tab.type("Shade", "silk")
    expect tab.texts(css("[role=option]")) == ["Aurelle Silk Honey"]
  })
}

test "a new bottle's shade is found by words in any order, and a missing one is explained" {
  play(() => {
    tab = traders().ann.open_tab("/my-bottles")
    tab.click("List a bottle")
    tab.type("Shade", "5n nuvo")
    expect tab.texts(css("[role=option]")) == ["Nuvo Skin 5N"]
    tab.type("Shade", "6N")
    expect tab.is_visible("No such shade. The counter's staff can add it.")
    expect tab.count(css("[role=option]")) == 0
  })
}

test "a customer has up to 20 bottles on the shelf" {
  play(() => {
    (sand, ann) = (stock_catalog().sand, joined("ann"))
    first = listed(ann, sand)
    for _ in 1..20 { _ = listed(ann, sand) }
    expect listed(ann, sand) fails e and e.message.contains("up to 20 bottles")
    ann.send(Server.my_bottles.withdraw(first))
    _ = listed(ann, sand)
  })
}
