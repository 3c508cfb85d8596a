// What every screen has to do, whatever it shows.
import test_tabs { css }
import server/scenarios { wait }
import ./catalog { ProductDetails, ShadeDetails }
import ./main { play }
import ./my_bottles
import ./my_shades
import ./helpers/accounts { joined, signed_in }
import ./helpers/cast { Cast, new_cast }
import ./helpers/steps {
  asked, check_in, collect, leave_uncollected, listed, offering, promise, retire, tick,
}

with scenarios, test_tabs

test "no screen spills off a phone or a tablet, even with the longest names and notes" {
  set_time_limit(3m)
  play(() => {
    (staff, bo, name, note) = (signed_in("admin"), joined("bo"), "W".repeat(60), "W".repeat(200))
    product_id = staff.send(Server.catalog.add_product(ProductDetails { brand: name, name }))
    shade_id = staff.send(Server.catalog.add_shade(product_id, ShadeDetails { name }))
    wrong_id =
      staff.send(Server.catalog.add_shade(product_id, ShadeDetails { name: name[1..] + "M" }))
    staff.send(Server.my_shades.set_worn(shade_id, true))
    _ = asked(bo, listed(staff, wrong_id, note), note)
    staff.send(Server.my_bottles.withdraw(listed(staff, wrong_id)))
    _ = promise(bo, asked(staff, listed(bo, shade_id)))
    leave_uncollected(staff, promise(staff, asked(bo, listed(staff, wrong_id))))
    check_in(staff, promise(staff, asked(bo, listed(staff, wrong_id))))
    bottle_id = listed(bo, shade_id, note)
    _ = offering(bo, listed(staff, wrong_id), bottle_id)
    _ = offering(staff, listed(bo, shade_id), listed(staff, wrong_id, note))
    staff.send(Server.my_bottles.trade(offering(bo, listed(staff, wrong_id), listed(bo, shade_id))))

    tab = staff.open_tab("/")
    addresses: List<Text> = [
      "/",
      "/bottles/{bottle_id}",
      "/my-shades",
      "/my-bottles",
      "/my-asks",
      "/counter",
      "/catalog",
      "/catalog/{product_id}",
      "/people",
    ]
    for width in [360, 780] {
      tab.resize(width, 800)
      spilling = addresses.filter(address => {
        tab.visit(address)
        tab.overflows_horizontally(css("html"))
      })

      expect spilling.is_empty()
    }
  })
}

test "no button on a customer's screen is refused because its shade is retired" {
  set_time_limit(3m)
  play(() => {
    Cast { sam, bo, cy, n1, n2, n3, n4, .. } = new_cast()
    tick(bo, [n1])
    _ = listed(bo, n2)
    on_shelf = listed(cy, n3)
    collect(sam, promise(cy, asked(bo, listed(cy, n4))))
    for shade_id in [n1, n2, n3, n4] { retire(shade_id) }

    tab = bo.open_tab("/")
    addresses: List<Text> = ["/", "/bottles/{on_shelf}", "/my-shades", "/my-bottles", "/my-asks"]
    for address in addresses {
      tab.visit(address)
      for label in tab.texts(css("main button")) {
        tab.click(css("main button", text: label))
        wait(1s)
        expect not tab.screen().contains("has retired that shade")
        tab.reload()
      }
    }
  })
}
