import json
import test_tabs { css }
import server/scenarios { TestClient, becomes_true, wait }
import ./main { play }
import ./my_bottles
import ./helpers/accounts { joined }
import ./helpers/cast { Cast, new_cast, stock_catalog }
import ./helpers/shown { names_worn, statuses }
import ./helpers/steps { asked, collect, listed, promise, retire, set_retired }

with scenarios

fn messages(owner: TestClient) -> List<Text> {
  owner.send(Server.my_bottles.list())[0].asks.map(it => it.message)
}

test "an owner sees the asks that are waiting, in the order that they came" {
  play(() => {
    (ann, bo, cy, di) = (joined("ann"), joined("bo"), joined("cy"), joined("di"))
    bottle = listed(ann, stock_catalog().sand)
    (first, _) = (asked(bo, bottle, "first"), asked(cy, bottle, "second"))
    _ = asked(di, bottle, "third")
    expect messages(ann) == ["first", "second", "third"]

    bo.send(Server.my_asks.retract(first))
    expect statuses(bo).is_empty()
    _ = asked(bo, bottle, "again")
    expect messages(ann) == ["second", "third", "again"] and statuses(bo) == [:waiting]
  })
}

test "nobody asks for their own bottle, asks twice, or asks again after a no" {
  play(() => {
    (ann, bo) = (joined("ann"), joined("bo"))
    bottle = listed(ann, stock_catalog().sand)
    expect asked(ann, bottle) fails e and e.message == "That's your own bottle."
    id = asked(bo, bottle)
    expect asked(bo, bottle) fails e and e.message == "You've already asked for this bottle."

    ann.send(Server.my_bottles.decline(id))
    expect statuses(bo) == [:declined] and messages(ann).is_empty()
    expect bo.send(Server.my_asks.retract(id)) fails e
      and e.message == "That ask has been declined."
    expect asked(bo, bottle) fails e and e.message == "You've already asked for this bottle."
  })
}

test "only the asker takes an ask back, and only the owner declines it" {
  play(() => {
    (ann, bo, cy) = (joined("ann"), joined("bo"), joined("cy"))
    id = asked(bo, listed(ann, stock_catalog().sand))
    for other in [ann, copy cy] {
      expect other.send(Server.my_asks.retract(id)) fails e and e.kind is :not_found
    }

    for other in [bo, cy] {
      expect other.send(Server.my_bottles.decline(id)) fails e and e.kind is :not_found
    }
  })
}

test "once a bottle is withdrawn, its askers are told and nobody else can ask" {
  play(() => {
    (ann, bo) = (joined("ann"), joined("bo"))
    bottle = listed(ann, stock_catalog().sand)
    _ = asked(bo, bottle)
    ann.send(Server.my_bottles.withdraw(bottle))
    expect statuses(bo) == [:gone]
    expect asked(joined("cy"), bottle) fails e
      and e.message == "That bottle is no longer on the shelf."
  })
}

test "a note and a message have up to 200 characters, whatever the page allows" {
  play(() => {
    (ann, bo, sand) = (joined("ann"), joined("bo"), stock_catalog().sand)
    bottle = listed(ann, sand)
    for (length, status) in [(201, 400), (200, 200)] {
      text = "é".repeat(length)
      listing = json.fill(`{"shade_id": ?, "note": ?, "is_sealed": true}`, sand, text)
      expect ann.post("/_calls/my_bottles/add", listing).status() == status
      asking = json.fill(`{"bottle_id": ?, "message": ?}`, bottle, text)
      expect bo.post("/_calls/my_asks/ask", asking).status() == status
    }
  })
}

test "\"It suits me\" isn't offered while the shade is retired" with test_tabs {
  play(() => {
    Cast { sam, bo, cy, n4, .. } = new_cast()
    collect(sam, promise(cy, asked(bo, listed(cy, n4))))
    retire(n4)
    tab = bo.open_tab("/my-asks")
    expect tab.texts(css(".outcome")) == ["Collected"] and not tab.is_visible("4N suits me")

    set_retired(n4, false)
    expect becomes_true(5s, () => tab.is_visible("4N suits me"))
    wait(1s)
    tab.click("4N suits me")
    expect names_worn(bo) == ["4N"]
  })
}
