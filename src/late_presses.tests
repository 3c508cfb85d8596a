// A page goes on sending a press while its network is down, so one can arrive after an undo.
import test_tabs { BrowserTab, css }
import server/scenarios { TestClient, wait }
import ./account { signed_in }
import ./cast { traders }
import ./counter { look_up_by_form }
import ./main { play }
import ./notices { from_now, mail_to }
import ./trades { agree, at_the_counter }
import ./undo { give, undo }

with scenarios, test_tabs

const undone_since = "A check-in was undone after your screen showed this swap, so that press was ignored. Check what it shows now."

// Clicks each of `buttons` with no network, which comes back after `meanwhile`.
fn press_offline(tab: BrowserTab, buttons: [Text], meanwhile: fn()) {
  tab.set_network(:offline)
  for button in buttons { tab.click(button) }
  meanwhile()
  tab.set_network(:ok)
  wait(20s)
}

fn check_in_by_mistake(till: TestClient, code: Str) {
  till.send(Server.counter.check_in(code))
  wait(5s)
  undo(till, code)
}

test "a check-in or a turning away that was pressed before an undo is refused, and says why" {
  set_time_limit(2m)
  buttons: List<Text> = each(["Check in"], ["Turn away", "Turn it away"])
  play(() => {
    people = traders()
    (code, desk, other_till) = (give(people), people.sam.open_tab("/counter"), signed_in("admin"))
    look_up_by_form(desk, code)
    since = from_now()
    press_offline(desk, buttons, () => check_in_by_mistake(other_till, code))
    expect at_the_counter(people.sam) == ["ann's 3N promised"] and desk.is_visible(undone_since)
    expect desk.texts(css(".desk .badge")) == ["Due in"]
    expect mail_to("bo", since).map(text => Text(text.cut(':').0))
      == ["Your bottle is ready to collect", "The bottle isn't at the counter after all"]
    expect mail_to("ann", since).size == 1

    desk.click("Check in")
    expect at_the_counter(people.sam) == ["ann's 3N at_counter"]
    look_up_by_form(desk, code)
    desk.click("Hand over")
    desk.click("Give it")
    expect at_the_counter(people.sam).is_empty()
  })
}

test "what happens to a trade's other bottle doesn't stop a check-in that's on its way" {
  set_time_limit(2m)
  play(() => {
    people = traders()
    ((for_3n, for_2n), desk) = (agree(people), people.sam.open_tab("/counter"))
    (other_till, is_undone) = (signed_in("admin"), each(false, true))
    look_up_by_form(desk, for_3n)
    press_offline(desk, ["Check in"], () => {
      other_till.send(Server.counter.check_in(for_2n))
      if is_undone { undo(other_till, for_2n) }
    })

    expect at_the_counter(people.sam)
      == ["ann's 3N at_counter", if is_undone { "bo's 2N promised" } else { "bo's 2N at_counter" }]
  })
}
