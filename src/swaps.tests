import tasks
import server/scenarios { TestClient, kill, start }
import ./account { joined }
import ./catalog { stock_catalog }
import ./main { play }
import ./my_asks { asked, statuses }
import ./my_bottles { listed }
import ./shelf

with scenarios

// Ann has listed a bottle of Sand, and Bo and Cy have asked for it.
pub data Rivals {
  ann: TestClient,
  bo: TestClient,
  cy: TestClient,
  bottle: Text,
  bos_ask: Text,
  cys_ask: Text,
}

pub fn rivals() -> Rivals {
  (ann, bo, cy) = (joined("ann"), joined("bo"), joined("cy"))
  bottle = listed(ann, stock_catalog().sand)
  (bos_ask, cys_ask) = (asked(bo, bottle, "It's my summer shade"), asked(cy, bottle))
  Rivals { ann, bo, cy, bottle, bos_ask, cys_ask }
}

pub fn owners_code(owner: TestClient) -> Text? {
  owner.send(Server.my_bottles.list())[0].ticket?.code
}

pub fn askers_code(asker: TestClient) -> Text? { asker.send(Server.my_asks.list())[0].ticket?.code }

test "accepting gives the two of them one code, and takes the bottle off the shelf" {
  play(() => {
    Rivals { ann, bo, cy, bottle, bos_ask, cys_ask } = rivals()
    expect owners_code(ann) is none and askers_code(bo) is none
    ann.send(Server.my_bottles.accept(bos_ask))
    expect owners_code(ann)?.size == 7 and askers_code(bo) == owners_code(ann)
    expect statuses(bo) == [:promised] and statuses(cy) == [:in_line] and askers_code(cy) is none

    di = joined("di")
    expect di.send(Server.shelf.list()).is_empty()
    promised = "That bottle has already been promised to someone."
    expect asked(di, bottle) fails e and e.message == promised
    expect ann.send(Server.my_bottles.accept(cys_ask)) fails e and e.message == promised
    expect ann.send(Server.my_bottles.withdraw(bottle)) fails e and e.message == promised
    expect bo.send(Server.my_asks.retract(bos_ask)) fails e and e.message.contains("accepted")
  })
}

test "only the owner accepts, and not an ask that has been taken back" {
  play(() => {
    Rivals { ann, bo, bos_ask, .. } = rivals()
    expect bo.send(Server.my_bottles.accept(bos_ask)) fails e and e.kind is :not_found
    bo.send(Server.my_asks.retract(bos_ask))
    expect ann.send(Server.my_bottles.accept(bos_ask)) fails e
      and e.message == "That ask has been taken back."
  })
}

test "either of the two can call a swap off, and the next in line gets a new code" {
  play(() => {
    Rivals { ann, bo, cy, bos_ask, cys_ask, .. } = rivals()
    ann.send(Server.my_bottles.accept(bos_ask))
    (first_code, calling_off) = (owners_code(ann), Server.swaps.call_off(bos_ask))
    expect cy.send(calling_off) fails e and e.kind is :not_found
    each(copy ann, copy bo).send(calling_off)
    expect statuses(bo) == [:called_off] and askers_code(bo) is none and statuses(cy) == [:waiting]

    ann.send(Server.my_bottles.accept(cys_ask))
    expect askers_code(cy) is not none and askers_code(cy) != first_code

    // A press on a screen that's behind doesn't undo the new promise.
    expect ann.send(calling_off) fails e and e.message == "That swap has been called off."
    expect statuses(cy) == [:promised]
  })
}

test "an owner accepts two asks at once, and only one person is promised the bottle" {
  play(() => {
    Rivals { ann, bo, cy, bos_ask, cys_ask, .. } = rivals()
    simulate(only: [], () => {
      ids = [copy bos_ask, copy cys_ask]
      replies = tasks.map_index(2, i => ann.post_call(Server.my_bottles.accept(ids[i])))
      expect replies.count(reply => reply.status() == 200) == 1
      expect [askers_code(bo), askers_code(cy)].filter(code => code is not none)
        == [owners_code(ann)]
    })
  })
}

test "an ask is accepted as it's taken back, and both people end up with the same story" {
  play(() => {
    Rivals { ann, bo, bos_ask, .. } = rivals()
    simulate(only: [], () => {
      replies = tasks.map_index(2, i => {
        if i == 0 {
          ann.post_call(Server.my_bottles.accept(bos_ask))
        } else {
          bo.post_call(Server.my_asks.retract(bos_ask))
        }
      })

      expect replies.count(reply => reply.status() == 200) == 1
      if replies[0].status() == 200 {
        expect statuses(bo) == [:promised] and askers_code(bo) == owners_code(ann)
      } else {
        expect statuses(bo).is_empty() and owners_code(ann) is none
      }
    })
  })
}

test "an acceptance is saved once through a crash, and its code outlasts a restart" {
  play(() => {
    Rivals { ann, bo, cy, bos_ask, .. } = rivals()
    same_call = ann.with_header("idempotency-key", "accept")
    _ = simulate(() => same_call.post_call(Server.my_bottles.accept(bos_ask)))
    same_call.send(Server.my_bottles.accept(bos_ask))
    code = owners_code(ann)
    kill()
    start([])
    expect code is not none and askers_code(bo) == code and statuses(cy) == [:in_line]
  })
}
