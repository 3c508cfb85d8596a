// A page goes on sending a press while its network is down, so one can arrive after an undo.
import test_tabs { BrowserTab, css }
import server/scenarios { TestClient, wait }
import ./counter
import ./main { play }
import ./helpers/accounts { signed_in }
import ./helpers/cast { Cast, agree, give_and_check_in, traders }
import ./helpers/mail { from_now, mail_to, subjects_to }
import ./helpers/shown { at_the_counter, on_shelf }
import ./helpers/steps { asked, check_in, listed, look_up_by_form, promise, undo }

with scenarios, test_tabs

const undone_since = "A check-in was undone after your screen showed this swap, so that press was ignored. Check what it shows now."

// Clicks each of `buttons` with no network, which comes back after `meanwhile`.
fn press_offline(tab: BrowserTab, buttons: [Text], meanwhile: fn()) {
  tab.set_network(:offline)
  for button in buttons { tab.click(button) }
  meanwhile()
  tab.set_network(:ok)
  wait(20s)
}

fn check_in_by_mistake(till: TestClient, code: Str) {
  check_in(till, code)
  wait(5s)
  undo(till, code)
}

test "a check-in or a turning away that was pressed before an undo is refused, and says why" {
  set_time_limit(2m)
  buttons: List<Text> = each(["Check in"], ["Turn away", "Turn it away"])
  play(() => {
    cast = traders()
    (code, desk, other_till) =
      (promise(cast.ann, cast.bos_ask), cast.sam.open_tab("/counter"), signed_in("admin"))
    look_up_by_form(desk, code)
    since = from_now()
    press_offline(desk, buttons, () => check_in_by_mistake(other_till, code))
    expect at_the_counter(cast.sam) == ["ann's 3N promised"] and desk.is_visible(undone_since)
    expect desk.texts(css(".desk .badge")) == ["Due in"]
    expect subjects_to("bo", since)
      == ["Your bottle is ready to collect", "The bottle isn't at the counter after all"]
    expect mail_to("ann", since).size == 1
    expect other_till.send(Server.counter.hand_over(code, undos: 1)) fails e
      and e.message.contains("on its way")

    desk.click("Check in")
    expect at_the_counter(cast.sam) == ["ann's 3N at_counter"]
    look_up_by_form(desk, code)
    desk.click("Hand over")
    desk.click("Give it")
    expect at_the_counter(cast.sam).is_empty()
  })
}

test "what happens to a trade's other bottle doesn't stop a check-in that's on its way" {
  set_time_limit(2m)
  play(() => {
    cast = traders()
    ((for_3n, for_2n), desk) = (agree(cast), cast.sam.open_tab("/counter"))
    (other_till, is_undone) = (signed_in("admin"), each(false, true))
    look_up_by_form(desk, for_3n)
    press_offline(desk, ["Check in"], () => {
      other_till.send(Server.counter.check_in(for_2n))
      if is_undone { undo(other_till, for_2n) }
    })

    expect at_the_counter(cast.sam)
      == ["ann's 3N at_counter", if is_undone { "bo's 2N promised" } else { "bo's 2N at_counter" }]
  })
}

test "nor does it stop a turning away, which ends the whole trade" {
  play(() => {
    cast = traders()
    ((for_3n, for_2n), desk) = (agree(cast), cast.sam.open_tab("/counter"))
    look_up_by_form(desk, for_3n)
    press_offline(desk, ["Turn away", "Turn it away"], () => check_in_by_mistake(cast.sam, for_2n))
    expect at_the_counter(cast.sam).is_empty() and on_shelf(cast.cy) == ["2N"]
  })
}

test "a hand-over that was pressed before an undo is refused, though the bottle is in again" {
  play(() => {
    cast = traders()
    (code, desk) = (give_and_check_in(cast), cast.sam.open_tab("/counter"))
    look_up_by_form(desk, code)
    press_offline(desk, ["Hand over", "Give it"], () => {
      undo(cast.sam, code)
      check_in(cast.sam, code)
    })

    expect at_the_counter(cast.sam) == ["ann's 3N at_counter"] and desk.is_visible(undone_since)
  })
}

test "a call-off that was pressed before an undo of either bottle is refused, and works afresh" {
  set_time_limit(2m)
  play(() => {
    cast = traders()
    (code, button): (Text, Text) = if each(true, false) {
      (promise(cast.ann, cast.bos_ask), "Call off the swap of 3N")
    } else {
      (for_3n, for_2n) = agree(cast)
      (each(for_3n, for_2n), "Call off the trade of 2N")
    }

    (tab, due_in) = (cast.bo.open_tab("/my-asks"), at_the_counter(cast.sam))
    press_offline(tab, [copy button, "Call it off"], () => check_in_by_mistake(cast.sam, code))
    expect at_the_counter(cast.sam) == due_in and tab.is_visible(undone_since)

    tab.click(button)
    tab.click("Call it off")
    expect at_the_counter(cast.sam).is_empty()
  })
}

test "a call-off that saw one bottle's undo is refused after the other's, and works afresh" {
  set_time_limit(2m)
  play(() => {
    cast = traders()
    (for_3n, for_2n) = agree(cast)
    check_in_by_mistake(cast.sam, for_3n)
    (tab, buttons): (BrowserTab, List<Text>) =
      (cast.bo.open_tab("/my-asks"), ["Call off the trade of 2N", "Call it off"])
    press_offline(tab, buttons, () => check_in_by_mistake(cast.sam, for_2n))
    expect tab.is_visible(undone_since)
    expect cast.sam.open_tab("/counter").texts(css("tbody .badge")) == ["Due in", "Due in"]

    for button in buttons { tab.click(button) }
    expect on_shelf(cast.cy).sorted() == ["2N", "3N"]
  })
}

// The screen misses the stage in between, so the question stays open while the swap behind it
// changes.
test "a question that was opened before an undo can't be confirmed after it" {
  set_time_limit(3m)
  (button, answer, is_held): (Text, Text, Bool) = each(
    ("Turn away", "Turn it away", false),
    ("End the swap for bo", "End it", false),
    ("Call off the swap of 3N", "Call it off", false),
    ("Hand over", "Give it", true),
    ("Undo check-in of ann's 3N", "Undo it", true),
  )

  play(() => {
    cast = traders()
    (sam, code) = (
      copy cast.sam,
      if is_held { give_and_check_in(cast) } else { promise(cast.ann, cast.bos_ask) },
    )
    is_customers = answer == "Call it off"
    tab = if is_customers { cast.bo.open_tab("/my-asks") } else { sam.open_tab("/counter") }
    if not is_customers { look_up_by_form(tab, code) }
    shown = at_the_counter(sam)
    press_offline(tab, [copy button], () => {
      if not is_held { check_in(sam, code) }
      undo(sam, code)
      if is_held { check_in(sam, code) }
    })

    tab.click(answer)
    expect at_the_counter(sam) == shown
  })
}

// A page can take what comes with the reply to its own press for that person's own change.
test "nor can it if news of the undo comes with the reply to another press" {
  set_time_limit(2m)
  (button, answer, is_held): (Text, Text, Bool) =
    each(("End the swap for bo", "End it", false), ("Undo check-in of ann's 3N", "Undo it", true))
  play(() => {
    cast = traders()
    Cast { sam, ann, cy, n4, .. } = cast
    code = if is_held { give_and_check_in(cast) } else { promise(cast.ann, cast.bos_ask) }
    (for_4n, desk) = (promise(ann, asked(cy, listed(ann, n4))), sam.open_tab("/counter"))
    look_up_by_form(desk, for_4n)
    press_offline(desk, ["Check in", copy button], () => {
      if not is_held { check_in(sam, code) }
      undo(sam, code)
      if is_held { check_in(sam, code) }
    })

    desk.click(answer)
    expect at_the_counter(sam)
      == [if is_held { "ann's 3N at_counter" } else { "ann's 3N promised" }, "ann's 4N at_counter"]
  })
}
