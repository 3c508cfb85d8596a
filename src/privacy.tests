// Each test plays a scene twice, changing only a secret. The outsiders then try every export, and
// the test fails if they're sent anything different.
import server/scenarios { Reply, TestClient, anonymous, wait }
import server/two_worlds
import ./main { play, play_on_earlier_data }
import ./my_asks
import ./my_bottles
import ./my_shades
import ./helpers/accounts { joined, signed_in }
import ./helpers/cast { Cast, earlier_cast, rivals, stock_catalog, traders }
import ./helpers/steps { asked, listed, offering, wearing }

with scenarios

fn put_on(customer: TestClient, shade_id: Str) -> Reply {
  customer.post_call(Server.my_shades.set_worn(shade_id, true))
}

// Gives the owner a trade to try.
fn offer_a_trade(asker: TestClient, owner: TestClient, shade_id: Str) {
  _ = offering(asker, listed(owner, shade_id), listed(asker, shade_id))
}

test "neither customers nor staff can tell which of two people wears a shade" {
  set_time_limit(5m)
  two_worlds.run(play, worlds => {
    (shades, staff) = (stock_catalog(), signed_in("admin"))
    (ann, bo, cy) =
      (wearing("ann", [shades.sand]), wearing("bo", [shades.sand]), wearing("cy", [shades.sand]))
    _ = put_on(staff, shades.sand)
    _ = listed(joined("di"), shades.n2)

    // Bo is in a swap with Ann, so the counter has both of their names.
    ann.send(Server.my_bottles.accept(asked(bo, listed(ann, shades.honey))))
    offer_a_trade(bo, ann, shades.n3)
    _ = worlds.secretly_either(
      owner: bo,
      outsiders: [ann, staff, anonymous()],
      () => put_on(bo, shades.n2),
      () => put_on(cy, shades.n2),
    )
  })
}

test "an asker can't tell whether the bottle that they offer suits its owner" {
  set_time_limit(5m)
  two_worlds.run(play, worlds => {
    Cast { ann, bo, n2, .. } = traders()
    _ = worlds.secretly(owner: ann, outsiders: [bo], () => put_on(ann, n2))
  })
}

// Only an earlier release let an owner wear their bottle's shade.
test "nobody can tell from a score whether a bottle's owner wears it" {
  set_time_limit(5m)
  two_worlds.run(play_on_earlier_data, worlds => {
    Cast { ann, bo, n1, n2, .. } = earlier_cast()
    _ = put_on(bo, n2)
    taking_off = Server.my_shades.set_worn(n1, false)
    _ = worlds.secretly(owner: ann, outsiders: [bo], () => ann.post_call(taking_off))
  })
}

test "a customer can't tell who listed a bottle, even once it's promised to them" {
  set_time_limit(5m)
  two_worlds.run(play, worlds => {
    (sand, ann, bo, cy) = (stock_catalog().sand, joined("ann"), joined("bo"), joined("cy"))
    offer_a_trade(joined("di"), ann, sand)
    _ = worlds.secretly_either(
      owner: bo,
      outsiders: [ann, anonymous()],
      () => list_two_and_promise_one(bo, ann, sand),
      () => list_two_and_promise_one(cy, ann, sand),
    )
  })
}

test "an owner can't tell who is asking, or whose bottle they're offered" {
  set_time_limit(5m)
  two_worlds.run(play, worlds => {
    (ann, bo, cy) = (joined("ann"), joined("bo"), joined("cy"))
    sand = stock_catalog().sand
    asking = Server.my_asks.ask(listed(ann, sand), "Please!")
    _ = worlds.secretly_either(
      owner: bo,
      outsiders: [ann],
      () => {
        offer_a_trade(bo, ann, sand)
        bo.post_call(asking)
      },
      () => {
        offer_a_trade(cy, ann, sand)
        cy.post_call(asking)
      },
    )
  })
}

// This fails unless Bo can tell the worlds apart, so it can't pass on two codes that are equal.
test "another asker can't tell what a swap's code is, or try one" {
  set_time_limit(5m)
  two_worlds.run(play, worlds => {
    Cast { ann, bo, cy, n3, bos_ask, .. } = rivals()
    di = joined("di")

    // The search for arguments doesn't find a trade here unless Cy has made one.
    cy.send(Server.my_bottles.trade(offering(di, listed(cy, n3), listed(di, n3))))
    offer_a_trade(di, cy, n3)
    _ = worlds.secretly_either(
      owner: bo,
      outsiders: [cy, anonymous()],
      () => accept_after([2s], ann, bos_ask),
      () => accept_after([1s, 1s], ann, bos_ask),
    )
  })
}

// Outsiders are given every word that the secret's owner is sent, and staff are meant to recognize
// a code that they're shown. So here that owner is Di, who tells the worlds apart by her own shade.
test "staff can't tell what a swap's code is until they're shown it" {
  set_time_limit(5m)
  two_worlds.run(play, worlds => {
    (shades, staff) = (stock_catalog(), signed_in("admin"))
    (ann, bo, di) = (joined("ann"), joined("bo"), joined("di"))
    bos_ask = asked(bo, listed(ann, shades.sand))
    _ = worlds.secretly_either(
      owner: di,
      outsiders: [staff],
      () => {
        _ = accept_after([2s], ann, bos_ask)
        put_on(di, shades.n2)
      },
      () => {
        _ = accept_after([1s, 1s], ann, bos_ask)
        put_on(di, shades.n3)
      },
    )
  })
}

// Random numbers follow the scene's steps, so one more pause draws another code at the same moment.
fn accept_after(pauses: [Duration], owner: TestClient, ask_id: Str) -> Reply {
  for pause in pauses { wait(pause) }
  owner.post_call(Server.my_bottles.accept(ask_id))
}

fn list_two_and_promise_one(owner: TestClient, asker: TestClient, shade_id: Str) -> Reply {
  _ = listed(owner, shade_id)
  owner.post_call(Server.my_bottles.accept(asked(asker, listed(owner, shade_id))))
}
