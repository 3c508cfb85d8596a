import test_tabs { css }
import server/scenarios { wait }
import ./catalog { ProductDetails, ShadeDetails }
import ./main { play }
import ./helpers/accounts { joined, signed_in }
import ./helpers/cast { stock_catalog }
import ./helpers/shown { names_worn }
import ./helpers/steps { retire, wearing }

with scenarios, test_tabs

test "a customer finds their shades, ticks them and takes one off" {
  play(() => {
    _ = wearing("bo", [stock_catalog().n5])
    tab = joined("ann").open_tab("/my-shades")
    expect tab.count(css(".worn li")) == 0 and tab.count(css(".tile")) == 7
    tab.click("Aurelle Silk Sand")
    tab.type("Search", "2n nuvo")
    expect tab.count(css(".tile")) == 1
    tab.click("Nuvo Skin 2N")
    expect tab.texts(css(".worn b")) == ["Sand", "2N"]
    tab.click("Remove Aurelle Silk Sand")
    expect tab.texts(css(".worn b")) == ["2N"]
    tab.click("Nuvo Skin 2N")
    expect tab.count(css(".worn li")) == 0
  })
}

test "a tick shows at once, and goes back if it can't be saved" {
  play(() => {
    _ = stock_catalog()
    tab = joined("ann").open_tab("/my-shades")
    tab.set_network(:offline)
    tab.click("Aurelle Silk Sand")
    expect tab.attribute("Aurelle Silk Sand", "aria-pressed") == "true"
    wait(1m)
    expect tab.attribute("Aurelle Silk Sand", "aria-pressed") == "false"
  })
}

test "a shade that's ticked on two devices is recorded once" {
  play(() => {
    sand = stock_catalog().sand
    expect names_worn(wearing("ann", [sand, sand])) == ["Sand"]
  })
}

test "a retired or unknown shade can't be picked, but whoever wears one keeps it" {
  play(() => {
    sand = stock_catalog().sand
    (ann, bo) = (wearing("ann", [sand]), joined("bo"))
    retire(sand)
    expect bo.send(Server.my_shades.set_worn(sand, true)) fails e
      and e.message == "The counter has retired that shade."
    expect bo.send(Server.my_shades.set_worn("made-up", true)) fails e and e.kind is :not_found
    expect not bo.open_tab("/my-shades").is_visible("Aurelle Silk Sand")
    expect names_worn(ann) == ["Sand"]
    ann.send(Server.my_shades.set_worn(sand, false))
    expect names_worn(ann).is_empty()
  })
}

test "a customer keeps up to 30 shades" {
  play(() => {
    staff = signed_in("admin")
    wide = staff.send(Server.catalog.add_product(ProductDetails { brand: "Nuvo", name: "Wide" }))
    var ids = List<Text>()
    for n in 0..31 {
      ids.push(staff.send(Server.catalog.add_shade(wide, ShadeDetails { name: "{n}" })))
    }

    expect wearing("ann", ids[..30]).send(Server.my_shades.set_worn(ids[30], true)) fails e
      and e.message == "You can keep up to 30 shades. Remove one first."
  })
}
