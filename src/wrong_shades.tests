// Nobody wears a shade and lists a bottle of it, since its counts would give away their list.
import tasks
import test_tabs { css }
import server/scenarios { TestClient, becomes_true }
import ./counter
import ./main { play, play_on_earlier_data }
import ./my_bottles
import ./my_shades
import ./shelf
import ./swaps
import ./helpers/cast { Cast, bring_both, earlier_cast, new_cast, traders }
import ./helpers/shown { as_seen, names_worn }
import ./helpers/steps { asked, collect, listed, promise, tick }

with scenarios, test_tabs

const listing_refused = "That's one of your own shades, and the swap is only for wrong ones."
const tick_refused = "You've listed a bottle of that shade as a wrong one. You can add it once that's withdrawn or collected."

// A bottle's score, and the shades that it comes through.
fn counts(viewer: TestClient, bottle_id: Str) -> Text {
  page = viewer.send(Server.shelf.bottle(bottle_id))
  listing = page.listing else panic("it isn't on the shelf")
  "{listing.score}" + page.links.map(link => ", {link.count} through {link.shade.name}").join("")
}

test "a bottle in its owner's shade is refused, so two of one shade have the same counts" {
  play(() => {
    Cast { sam, ann, bo, cy, n1, n2, n3, n4, .. } = new_cast()
    tick(sam, [n2, n3, n4])
    tick(ann, [n1, n2, n3])
    expect listed(ann, n1) fails e and e.message == listing_refused
    expect ann.send(Server.my_bottles.list()).is_empty() and names_worn(ann) == ["1N", "2N", "3N"]

    ann.send(Server.my_shades.set_worn(n1, false))
    (anns, bos) = (listed(ann, n1), listed(bo, n1))
    tick(cy, [n1, n2])
    expect counts(sam, anns) == "1, 1 through 2N" and counts(sam, bos) == "1, 1 through 2N"
  })
}

test "a shade can't be ticked until the last bottle of it is withdrawn" {
  play(() => {
    Cast { bo, n1, .. } = new_cast()
    for bottle in [listed(bo, n1), listed(bo, n1)] {
      expect tick(bo, [n1]) fails e and e.message == tick_refused
      expect names_worn(bo).is_empty()
      bo.send(Server.my_bottles.withdraw(bottle))
    }

    tick(bo, [n1])
    expect names_worn(bo) == ["1N"]
  })
}

test "an owner can't tick a promised bottle's shade until it's collected, but its asker can" {
  play(() => {
    Cast { sam, bo, cy, n1, .. } = new_cast()
    bottle = listed(bo, n1)
    ask = asked(cy, bottle)
    bo.send(Server.my_bottles.accept(ask))
    expect tick(bo, [n1]) fails e and e.message == tick_refused
    tick(cy, [n1])
    cy.send(Server.swaps.call_off(ask))
    expect tick(bo, [n1]) fails e and e.message == tick_refused

    code = promise(bo, asked(cy, bottle))
    sam.send(Server.counter.check_in(code))
    expect tick(bo, [n1]) fails e and e.message == tick_refused

    // Either of these keeps it off the shelf for good.
    sam.send(each(Server.counter.hand_over(code), Server.counter.end(as_seen(sam, code))))
    tick(bo, [n1])
    expect names_worn(bo) == ["1N"] and names_worn(cy) == ["1N"]
  })
}

test "in a trade, an owner can tick their bottle's shade once they've collected the other" {
  play(() => {
    cast = traders()
    (for_3n, _) = bring_both(cast)
    expect tick(cast.bo, [cast.n2]) fails e and e.message == tick_refused
    cast.sam.send(Server.counter.hand_over(for_3n))
    tick(cast.bo, [cast.n2])
    expect names_worn(cast.bo) == ["3N", "2N"]
  })
}

test "a shade is ticked and listed at the same moment, and only one of those works" {
  play(() => {
    Cast { ann, n1, .. } = new_cast()
    requests = [
      ann.new_call(Server.my_shades.set_worn(n1, true)),
      ann.new_call(Server.my_bottles.add(n1, "", true)),
    ]

    simulate(only: [], () => {
      outcomes = tasks.map_index(2, i => requests[i].send().status())
      saved = (names_worn(ann).size, ann.send(Server.my_bottles.list()).size)
      expect (outcomes == [200, 400] and saved == (1, 0))
        or (outcomes == [400, 200] and saved == (0, 1))
    })
  })
}

// ## A list and a bottle that an earlier release saved together

test "an owner who already wears their bottle's shade keeps both, and is left out of its counts" {
  play_on_earlier_data(() => {
    Cast { sam, ann, cy, n1, n2, .. } = earlier_cast()
    bottle = copy ann.send(Server.my_bottles.list())[0].id
    expect names_worn(ann) == ["1N", "2N"] and counts(sam, bottle) == "0"
    tick(cy, [n1, n2])
    expect counts(sam, bottle) == "1, 1 through 2N"
    expect sam.send(Server.shelf.list()).map(it => (it.id, it.score)) == [(bottle, 1)]
  })
}

test "such an owner can do anything but list that shade again, or tick it again" {
  play_on_earlier_data(() => {
    Cast { ann, cy, n1, n4, n5, .. } = earlier_cast()
    bottle = copy ann.send(Server.my_bottles.list())[0].id
    tick(ann, [n5, n1])  // A screen that's behind may tick a shade that's already hers.
    other = listed(ann, n4)
    expect listed(ann, n1) fails e and e.message == listing_refused

    ask = asked(cy, bottle)
    ann.send(Server.my_bottles.accept(ask))
    cy.send(Server.swaps.call_off(ask))
    expect cy.send(Server.shelf.list()).map(it => it.id) == [other, bottle]

    ann.send(Server.my_shades.set_worn(n1, false))
    expect tick(ann, [n1]) fails e and e.message == tick_refused
    expect names_worn(ann) == ["2N", "5N"]
  })
}

// ## Through the page

test "the form says why a bottle in one's own shade is refused, and takes another shade" {
  play(() => {
    Cast { sam, n2, n3, n4, .. } = new_cast()
    tick(sam, [n2, n3, n4])
    tab = sam.open_tab("/my-bottles")
    tab.click("List a bottle")
    tab.type("Shade", "2N")
    tab.click("Nuvo Skin 2N")
    tab.click("It's unopened, and the seal is intact")
    tab.click("Put it on the shelf")
    expect tab.has_text(css("dialog form"), listing_refused)
    expect tab.count(css(".swap-cards h3")) == 0

    tab.type("Shade", "1N")
    tab.click("Nuvo Skin 1N")
    tab.click("Put it on the shelf")
    expect tab.texts(css(".swap-cards h3")) == ["1N"]
  })
}

test "a tick and \"It suits me\" both say why a listed shade can't be added" {
  (address, button) = each(("/my-shades", "Nuvo Skin 1N"), ("/my-asks", "1N suits me"))
  play(() => {
    Cast { sam, bo, cy, n1, .. } = new_cast()
    collect(sam, promise(cy, asked(bo, listed(cy, n1))))
    _ = listed(bo, n1)

    tab = bo.open_tab(address)
    tab.click(button)
    expect becomes_true(5s, () => tab.has_text(css("body"), tick_refused))
    expect names_worn(bo).is_empty() and tab.attribute(button, "aria-pressed") != "true"
  })
}
