// Rows move as other people work, so a press can land on the wrong one. The question that follows
// has to say which it was, and confirming it has to act on just that.
import test_tabs { css }
import server/scenarios { wait }
import ./counter { Swap }
import ./main { play }
import ./my_bottles
import ./helpers/accounts { joined, signed_in }
import ./helpers/cast { Cast, agree, new_cast, traders }
import ./helpers/shown { askers_code, at_the_counter }
import ./helpers/steps { asked, leave_uncollected, listed, offering, promise }

with scenarios, test_tabs

test "the question about ending a swap names it, and only that one ends though the rows move" {
  play(() => {
    Cast { sam, ann, bo, cy, n3, n4, n5, .. } = new_cast()
    for_3n = promise(ann, asked(bo, listed(ann, n3)))
    _ = (
      promise(ann, asked(cy, listed(ann, n4))),
      promise(ann, asked(joined("di"), listed(ann, n5))),
    )
    desk = sam.open_tab("/counter")
    desk.click("End the swap for di")
    expect desk.has_text(css("dialog"), "Nuvo Skin 5N, from ann for di.")

    signed_in("admin").send(Server.counter.check_in(for_3n))
    wait(5s)
    expect desk.texts(css("tbody td:nth-child(3)")) == ["cy", "di", "bo"]
    desk.click("End it")
    expect at_the_counter(sam) == ["ann's 3N at_counter", "ann's 4N promised"]
  })
}

test "on either row of a trade, the question about ending it names both bottles and both people" {
  (button, named): (Text, Text) = each(
    ("End the swap for bo", "Nuvo Skin 3N, from ann for bo, in a trade for bo's Nuvo Skin 2N."),
    ("End the swap for ann", "Nuvo Skin 2N, from bo for ann, in a trade for ann's Nuvo Skin 3N."),
  )

  play(() => {
    cast = traders()
    _ = agree(cast)
    desk = cast.sam.open_tab("/counter")
    desk.click(button)
    expect desk.has_text(css("dialog"), named)
    desk.click("End it")
    expect at_the_counter(cast.sam).is_empty()
  })
}

// ## Every button in a list

// Between them, these swaps have a row of each kind. Returns the code of the oldest, which is due
// in.
fn fill_the_counter(cast: Cast) -> Text {
  Cast { sam, ann, bo, cy, n1, n2, n3, n4, n5, .. } = cast
  oldest = promise(ann, asked(cy, listed(ann, n1)))
  sam.send(Server.counter.check_in(promise(bo, asked(cy, listed(bo, n2)))))
  leave_uncollected(sam, promise(cy, asked(ann, listed(cy, n5))))
  ann.send(Server.my_bottles.trade(offering(bo, listed(ann, n3), listed(bo, n4))))
  sam.send(Server.counter.check_in(askers_code(bo) else panic("trading gives a code")))
  oldest
}

test "whichever row's button staff press, only swaps that its question named can change" {
  set_time_limit(3m)
  (row, button) = each((1, 1), (2, 1), (2, 2), (3, 1), (4, 1), (5, 1), (5, 2))
  play(() => {
    cast = new_cast()
    (oldest, desk) = (fill_the_counter(cast), cast.sam.open_tab("/counter"))
    expect desk.count(css("tbody button")) == 7
    desk.click(css("tbody tr:nth-child({row}) button:nth-of-type({button})"))
    question = desk.texts(css("dialog"))[0]

    // This takes the first row to the end, so every other row moves.
    signed_in("admin").send(Server.counter.check_in(oldest))
    wait(5s)
    before = cast.sam.send(Server.counter.overview()).under_way
    desk.click(css("dialog button.danger"))
    after = cast.sam.send(Server.counter.overview()).under_way
    changed = before.filter(was => not after.any(now => (now.id, now.stage) == (was.id, was.stage)))

    // The first row's question was about a swap that has since moved on.
    expect changed.is_empty() == (row == 1)
    for Swap { shade, owner, asker, .. } in changed {
      expect question.contains("{shade.product} {shade.name}")
      expect question.contains(" {owner}") and question.contains(" {asker}")
    }
  })
}

test "each question on a customer's cards names that card's product and shade" {
  set_time_limit(3m)
  play(() => {
    cast = new_cast()
    Cast { ann, bo, cy, n1, n2, n3, n4, n5, .. } = cast
    _ = (
      promise(ann, asked(cy, listed(ann, n1))),
      promise(cy, asked(ann, listed(cy, n5))),
      asked(cy, listed(ann, n2)),
    )
    ann.send(Server.my_bottles.trade(offering(bo, listed(ann, n3), listed(bo, n4))))
    (address, questions): (Text, Int) = each(("/my-bottles", 4), ("/my-asks", 2))
    tab = ann.open_tab(address)

    // These are the buttons that ask first.
    var seen = 0
    for at, shade in tab.texts(css(".swap-cards .bottle-heading h3")) {
      buttons = ".swap-cards > li:nth-child({at + 1}) button.ghost"
      for label in tab.texts(css(buttons)) {
        tab.click(css(buttons, text: label))
        expect tab.has_text(css("dialog"), "Nuvo Skin {shade}")
        tab.press("escape")
        seen += 1
      }
    }

    expect seen == questions
  })
}
