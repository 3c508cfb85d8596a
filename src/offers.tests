import test_tabs { BrowserTab, css }
import server/scenarios { TestClient, becomes_true, wait }
import ./main { play }
import ./my_asks
import ./my_bottles
import ./shelf
import ./swaps
import ./helpers/accounts { joined }
import ./helpers/cast { Cast, traders }
import ./helpers/shown { statuses }
import ./helpers/steps { asked, check_in, listed, offering, promise, tick }

with scenarios, test_tabs

// The offers beside the asks for the owner's newest bottle.
fn offers_received(owner: TestClient) -> List<Text?> {
  owner.send(Server.my_bottles.list())[0].asks.map(ask => {
    ask.offer.map(it => "{it.shade.name}" + if it.is_available { "" } else { " unavailable" })
  })
}

fn screens_of(customer: TestClient, bottle_id: Str) -> List<Text> {
  [
    customer.post_call(Server.my_asks.list()).body,
    customer.post_call(Server.my_bottles.list()).body,
    customer.post_call(Server.shelf.list()).body,
    customer.post_call(Server.shelf.offers()).body,
    customer.post_call(Server.shelf.bottle(bottle_id)).body,
  ]
}

test "an owner sees an offer as their shelf gives it, and its asker only what they offered" {
  play(() => {
    Cast { ann, bo, anns_3n, bos_2n, n2, .. } = traders()
    expect offers_received(ann) == [some("2N")]
    expect ann.send(Server.shelf.offers()).map(it => (it.id, it.note, it.score, it.is_my_shade))
      == [(bos_2n, Text("Boxed"), 1, false)]
    expect bo.send(Server.my_asks.list())[0].offer?.shade.name == "2N"

    before = screens_of(bo, anns_3n)
    tick(ann, [n2])
    expect ann.send(Server.shelf.offers()).map(it => (it.score, it.is_my_shade)) == [(1, true)]
    expect ann.send(Server.shelf.offers()) == ann.send(Server.shelf.list())
    expect screens_of(bo, anns_3n) == before
  })
}

test "an ask can only offer a bottle of the asker's own that's on the shelf" {
  play(() => {
    Cast { ann, cy, anns_3n, bos_2n, n5, .. } = traders()
    withdrawn = listed(cy, n5)
    cy.send(Server.my_bottles.withdraw(withdrawn))
    for not_cys in [copy bos_2n, copy anns_3n, "none"] {
      expect offering(cy, anns_3n, not_cys) fails e
        and e.message == "That isn't one of your bottles."
    }

    expect offering(cy, anns_3n, withdrawn) fails e
      and e.message == "The bottle that you're offering is no longer on the shelf."
    expect statuses(cy).is_empty()

    _ = asked(cy, anns_3n)
    expect offers_received(ann) == [some("2N"), none]
  })
}

test "an offered bottle stays on the shelf, and can be offered in several asks" {
  play(() => {
    Cast { ann, bo, cy, bos_2n, n4, n5, .. } = traders()
    _ = offering(bo, listed(ann, n4), bos_2n)
    _ = offering(bo, listed(cy, n5), bos_2n)
    for owner in [ann, cy] {
      expect offers_received(owner) == [some("2N")]
      expect owner.send(Server.shelf.offers()).map(it => it.id) == [copy bos_2n]
      expect owner.send(Server.shelf.list()).any(it => it.id == bos_2n)
    }
  })
}

test "an offer is unavailable, and has no score, while its bottle is off the shelf" {
  play(() => {
    Cast { ann, bo, cy, bos_2n, .. } = traders()
    cys_ask = asked(cy, bos_2n)
    bo.send(Server.my_bottles.accept(cys_ask))
    expect offers_received(ann) == [some("2N unavailable")]
    expect ann.send(Server.shelf.offers()).is_empty()

    cy.send(Server.swaps.call_off(cys_ask))
    expect offers_received(ann) == [some("2N")]
    expect ann.send(Server.shelf.offers()).map(it => it.score) == [1]
  })
}

// ## Through the page

test "an asker picks a bottle to offer from those that they have on the shelf, or none" {
  play(() => {
    Cast { ann, cy, anns_3n, n4, n5, .. } = traders()
    tab = cy.open_tab("/bottles/{anns_3n}")
    expect tab.texts(css("option")) == ["No bottle"]
      and tab.is_visible("You have none on the shelf.")
    cy.send(Server.my_bottles.withdraw(listed(cy, n4)))
    _ = (listed(cy, n5, "30 ml"), listed(cy, n4))
    tab.reload()
    expect tab.texts(css("option")) == ["No bottle", "Nuvo Skin 4N", "Nuvo Skin 5N “30 ml”"]

    is_offering = each(true, false)
    if is_offering {
      tab.type("Offer a bottle in return (optional)", "Nuvo Skin 5N “30 ml”")
    }

    tab.click("Ask for this bottle")
    expect offers_received(ann) == [some("2N"), if is_offering { some("5N") } else { none }]
    expect tab.texts(css(".offer"))
      == if is_offering { ["You offered your Nuvo Skin 5N"] } else { [] }
  })
}

test "if the bottle that was picked leaves the shelf, the asker has to choose again" {
  play(() => {
    Cast { ann, cy, anns_3n, n4, n5, .. } = traders()
    if each(true, false) { _ = listed(cy, n4) }
    picked = listed(cy, n5)
    tab = cy.open_tab("/bottles/{anns_3n}")
    tab.type("Offer a bottle in return (optional)", "Nuvo Skin 5N")
    cy.send(Server.my_bottles.withdraw(picked))
    wait(5s)
    tab.click("Ask for this bottle")
    expect statuses(cy).is_empty()

    tab.type(css("select"), "No bottle")
    tab.click("Ask for this bottle")
    expect offers_received(ann) == [some("2N"), none]
  })
}

test "the owner's screen shows how each offer suits them, until it's unavailable" {
  play(() => {
    Cast { ann, bo, cy, anns_3n, bos_2n, n2, n5, .. } = traders()
    _ = offering(cy, anns_3n, listed(cy, n5))
    (owner, asker) = (ann.open_tab("/my-bottles"), bo.open_tab("/my-asks"))
    expect owner.texts(css(".offered")) == ["They offer Nuvo Skin 2N", "They offer Nuvo Skin 5N"]
    expect owner.texts(css(".offer .note")) == ["“Boxed”"]
    expect owner.texts(css(".offer .score")) == ["1 twin wears it", "0 twins wear it"]
    expect owner.count(css(".offer .badge")) == 0

    tick(ann, [n2])
    expect becomes_true(5s, () => owner.texts(css(".offer .badge")) == ["Your shade"])
    expect asker.texts(css(".offer")) == ["You offered your Nuvo Skin 2N"]
    expect not owner.is_disabled("Trade on ask 1 for 3N")

    bo.send(Server.my_bottles.withdraw(bos_2n))
    expect becomes_true(5s, () => owner.texts(css(".offer .badge")) == ["Unavailable"])
    expect owner.texts(css(".offer .score")) == ["0 twins wear it"]
    expect owner.texts(css(".waiting button:enabled"))
      == ["Decline", "Just give it", "Decline", "Just give it", "Trade"]
    expect becomes_true(5s, () => asker.texts(css(".offer .badge")) == ["Unavailable"])
  })
}

test "an asker still sees what they offered once they're given the bottle, or declined" {
  play(() => {
    Cast { ann, bo, bos_ask, .. } = traders()
    if each(true, false) {
      ann.open_tab("/my-bottles").click("Just give it to ask 1 for 3N")
      expect bo.open_tab("/my-asks").texts(css(".gift")) == [Text(owes_nothing)]
    } else {
      ann.send(Server.my_bottles.decline(bos_ask))
      expect bo.open_tab("/my-asks").texts(css(".detail")) == ["You offered your 2N"]
    }
  })
}

// ## A gift, when another swap needs the bottle that was offered for it

const owes_nothing = "You offered your 2N, but this 3N is a gift, so you owe nothing for it."

test "an asker who is given one bottle isn't told to leave behind what they traded for another" {
  play(() => {
    Cast { ann, bo, cy, anns_3n, bos_2n, bos_ask, n4, .. } = traders()
    for_4n = offering(bo, listed(cy, n4), bos_2n)
    is_gift_first = each(true, false)
    if is_gift_first { ann.send(Server.my_bottles.accept(bos_ask)) }
    cy.send(Server.my_bottles.trade(for_4n))
    if not is_gift_first { ann.send(Server.my_bottles.accept(bos_ask)) }

    tab = bo.open_tab("/my-asks")
    expect tab.texts(css(".gift")) == [Text(owes_nothing)]
    expect tab.has_text(css(".trade"), "Your Nuvo Skin 2N")
      and tab.has_text(css(".trade"), "Bring yours to the counter")
    tab.visit("/bottles/{anns_3n}")
    expect tab.texts(css(".gift")) == [Text(owes_nothing)]
  })
}

type Fate = on_shelf | withdrawn | given | traded

// Every sentence on a screen that tells its reader to bring something, or not to.
fn about_bringing(tab: BrowserTab, address: Str) -> List<Text> {
  tab.visit(address)
  sentences =
    tab.texts(css("main p")).flat_map(text => text.split_text(". ").list().map(it => Text(it)))
  sentences.filter(sentence => sentence.lower_ascii().contains("bring "))
}

test "whatever becomes of an offered bottle, only a swap that needs it speaks of bringing it" {
  set_time_limit(3m)
  (fate, is_gift_in) =
    (each(Fate.on_shelf, Fate.withdrawn, Fate.given, Fate.traded), each(false, true))
  play(() => {
    Cast { sam, ann, bo, cy, anns_3n, bos_2n, bos_ask, n4, .. } = traders()
    for_4n = offering(bo, listed(cy, n4), bos_2n)
    code = promise(ann, bos_ask)
    if is_gift_in { check_in(sam, code) }

    match fate {
      :on_shelf => {}
      :withdrawn => bo.send(Server.my_bottles.withdraw(bos_2n))
      :given => bo.send(Server.my_bottles.accept(asked(joined("di"), bos_2n)))
      :traded => cy.send(Server.my_bottles.trade(for_4n))
    }

    needed: List<Text> = match fate {
      :on_shelf | :withdrawn => []
      :given => ["Bring the sealed bottle to the counter, and show this code."]
      :traded => ["Bring yours to the counter, sealed, and show the code for bringing."]
    }

    tab = bo.open_tab("/")
    expect about_bringing(tab, "/my-bottles") == needed
    expect about_bringing(tab, "/my-asks") == if fate is :traded { needed } else { [] }
    expect tab.texts(css(".gift")) == [Text(owes_nothing)]
    expect about_bringing(tab, "/bottles/{anns_3n}").is_empty()
    expect tab.texts(css(".gift")) == [Text(owes_nothing)]
  })
}
