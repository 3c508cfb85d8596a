// What every screen has to do, whatever it shows.
import test_tabs { css }
import server/scenarios
import ./account { joined, signed_in }
import ./catalog { ProductDetails, ShadeDetails }
import ./counter { as_seen }
import ./main { play }
import ./my_asks { asked }
import ./my_bottles { listed }
import ./my_shades
import ./swaps { askers_code }

with scenarios, test_tabs

test "no screen spills off a phone or a tablet, even with the longest names and notes" {
  set_time_limit(3m)
  play(() => {
    (staff, bo, name, note) = (signed_in("admin"), joined("bo"), "W".repeat(60), "W".repeat(200))
    product_id = staff.send(Server.catalog.add_product(ProductDetails { brand: name, name }))
    shade_id = staff.send(Server.catalog.add_shade(product_id, ShadeDetails { name }))
    wrong_id =
      staff.send(Server.catalog.add_shade(product_id, ShadeDetails { name: name[1..] + "M" }))
    staff.send(Server.my_shades.set_worn(shade_id, true))
    _ = asked(bo, listed(staff, wrong_id, note), note)
    staff.send(Server.my_bottles.withdraw(listed(staff, wrong_id)))
    bo.send(Server.my_bottles.accept(asked(staff, listed(bo, shade_id))))
    staff.send(Server.my_bottles.accept(asked(bo, listed(staff, wrong_id))))
    code = askers_code(bo) else panic("accepting gives a code")
    staff.send(Server.counter.check_in(code))
    staff.send(Server.counter.end(as_seen(staff, code)))
    bottle_id = listed(bo, shade_id, note)

    tab = staff.open_tab("/")
    addresses: List<Text> = [
      "/",
      "/bottles/{bottle_id}",
      "/my-shades",
      "/my-bottles",
      "/my-asks",
      "/counter",
      "/catalog",
      "/catalog/{product_id}",
      "/people",
    ]
    for width in [360, 780] {
      tab.resize(width, 800)
      spilling = addresses.filter(address => {
        tab.visit(address)
        tab.overflows_horizontally(css("html"))
      })

      expect spilling.is_empty()
    }
  })
}
