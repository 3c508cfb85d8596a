import server/scenarios { TestClient }
import ./cast { Traders, traders }
import ./main { play }
import ./my_asks { asked, offering, statuses }
import ./my_bottles { listed }
import ./my_shades { tick }
import ./shelf
import ./swaps

with scenarios

// The offers beside the asks for the owner's newest bottle.
fn offers_received(owner: TestClient) -> List<Text?> {
  owner.send(Server.my_bottles.list())[0].asks.map(ask => {
    ask.offer.map(it => "{it.shade.name}" + if it.is_available { "" } else { " unavailable" })
  })
}

fn screens_of(customer: TestClient, bottle_id: Str) -> List<Text> {
  [
    customer.post_call(Server.my_asks.list()).body,
    customer.post_call(Server.my_bottles.list()).body,
    customer.post_call(Server.shelf.list()).body,
    customer.post_call(Server.shelf.offers()).body,
    customer.post_call(Server.shelf.bottle(bottle_id)).body,
  ]
}

test "an owner sees an offer as their shelf gives it, and its asker only what they offered" {
  play(() => {
    Traders { ann, bo, anns_3n, bos_2n, n2, .. } = traders()
    expect offers_received(ann) == [some("2N")]
    expect ann.send(Server.shelf.offers()).map(it => (it.id, it.note, it.score, it.is_my_shade))
      == [(bos_2n, Text("Boxed"), 1, false)]
    expect bo.send(Server.my_asks.list())[0].offer?.shade.name == "2N"

    before = screens_of(bo, anns_3n)
    tick(ann, [n2])
    expect ann.send(Server.shelf.offers()).map(it => (it.score, it.is_my_shade)) == [(1, true)]
    expect ann.send(Server.shelf.offers()) == ann.send(Server.shelf.list())
    expect screens_of(bo, anns_3n) == before
  })
}

test "an ask can only offer a bottle of the asker's own that's on the shelf" {
  play(() => {
    Traders { ann, cy, anns_3n, bos_2n, n5, .. } = traders()
    withdrawn = listed(cy, n5)
    cy.send(Server.my_bottles.withdraw(withdrawn))
    for not_cys in [copy bos_2n, copy anns_3n, "none"] {
      expect offering(cy, anns_3n, not_cys) fails e
        and e.message == "That isn't one of your bottles."
    }

    expect offering(cy, anns_3n, withdrawn) fails e
      and e.message == "The bottle that you're offering is no longer on the shelf."
    expect statuses(cy).is_empty()

    _ = asked(cy, anns_3n)
    expect offers_received(ann) == [some("2N"), none]
  })
}

test "an offered bottle stays on the shelf, and can be offered in several asks" {
  play(() => {
    Traders { ann, bo, cy, bos_2n, n4, n5, .. } = traders()
    _ = offering(bo, listed(ann, n4), bos_2n)
    _ = offering(bo, listed(cy, n5), bos_2n)
    for owner in [ann, cy] {
      expect offers_received(owner) == [some("2N")]
      expect owner.send(Server.shelf.offers()).map(it => it.id) == [copy bos_2n]
      expect owner.send(Server.shelf.list()).any(it => it.id == bos_2n)
    }
  })
}

test "an offer is unavailable, and has no score, while its bottle is off the shelf" {
  play(() => {
    Traders { ann, bo, cy, bos_2n, .. } = traders()
    cys_ask = asked(cy, bos_2n)
    bo.send(Server.my_bottles.accept(cys_ask))
    expect offers_received(ann) == [some("2N unavailable")]
    expect ann.send(Server.shelf.offers()).is_empty()

    cy.send(Server.swaps.call_off(cys_ask))
    expect offers_received(ann) == [some("2N")]
    expect ann.send(Server.shelf.offers()).map(it => it.score) == [1]
  })
}
