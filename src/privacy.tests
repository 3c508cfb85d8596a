// Each test plays a scene twice, changing only a secret. The outsiders then try every export, and
// the test fails if they're sent anything different.
import server/scenarios { Reply, TestClient, anonymous }
import server/two_worlds
import ./account { joined, signed_in }
import ./catalog { stock_catalog }
import ./main { play }
import ./my_asks { asked }
import ./my_bottles { listed }
import ./my_shades { wearing }

with scenarios

fn put_on(customer: TestClient, shade_id: Str) -> Reply {
  customer.post_call(Server.my_shades.set_worn(shade_id, true))
}

test "neither customers nor staff can tell which of two people wears a shade" {
  set_time_limit(5m)
  two_worlds.run(play, worlds => {
    (shades, staff) = (stock_catalog(), signed_in("admin"))
    (ann, bo, cy) =
      (wearing("ann", [shades.sand]), wearing("bo", [shades.sand]), wearing("cy", [shades.sand]))
    _ = put_on(staff, shades.sand)
    _ = listed(joined("di"), shades.dune)

    // Bo is in a swap with Ann, so the counter has both of their names.
    ann.send(Server.my_bottles.accept(asked(bo, listed(ann, shades.honey))))
    _ = worlds.secretly_either(
      owner: bo,
      outsiders: [ann, staff, anonymous()],
      () => put_on(bo, shades.dune),
      () => put_on(cy, shades.dune),
    )
  })
}

test "nobody can tell from a score whether a bottle's owner wears it" {
  set_time_limit(5m)
  two_worlds.run(play, worlds => {
    shades = stock_catalog()
    (ann, bo) = (wearing("ann", [shades.sand]), wearing("bo", [shades.sand]))
    _ = listed(bo, shades.dune)
    _ = worlds.secretly(owner: bo, outsiders: [ann], () => put_on(bo, shades.dune))
  })
}

test "a customer can't tell who listed a bottle, even once it's promised to them" {
  set_time_limit(5m)
  two_worlds.run(play, worlds => {
    (sand, ann, bo, cy) = (stock_catalog().sand, joined("ann"), joined("bo"), joined("cy"))
    _ = worlds.secretly_either(
      owner: bo,
      outsiders: [ann, anonymous()],
      () => list_two_and_promise_one(bo, ann, sand),
      () => list_two_and_promise_one(cy, ann, sand),
    )
  })
}

test "an owner can't tell who is asking" {
  set_time_limit(5m)
  two_worlds.run(play, worlds => {
    (ann, bo, cy) = (joined("ann"), joined("bo"), joined("cy"))
    asking = Server.my_asks.ask(listed(ann, stock_catalog().sand), "Please!")
    _ = worlds.secretly_either(
      owner: bo,
      outsiders: [ann],
      () => bo.post_call(asking),
      () => cy.post_call(asking),
    )
  })
}

fn list_two_and_promise_one(owner: TestClient, asker: TestClient, shade_id: Str) -> Reply {
  _ = listed(owner, shade_id)
  owner.post_call(Server.my_bottles.accept(asked(asker, listed(owner, shade_id))))
}
