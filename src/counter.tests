import tasks
import test_tabs { css }
import server/scenarios { becomes_true, kill, start, wait }
import ./main { play, play_on_earlier_data }
import ./my_asks
import ./my_bottles { BottleStatus }
import ./my_shades
import ./shelf
import ./swaps
import ./helpers/accounts { signed_in }
import ./helpers/cast { Cast, agree, bring_both, earlier_cast, new_cast, rivals, traders }
import ./helpers/mail { from_now, mail_to }
import ./helpers/shown { as_seen, askers_code, bottle_status, owners_code, statuses }
import ./helpers/steps { asked, end, leave_uncollected, listed, look_up_by_form, promise }

with scenarios, test_tabs

test "a bottle is checked in and then handed over, and its code works no more" {
  play(() => {
    cast = rivals()
    (sam, code) = (copy cast.sam, promise(cast.ann, cast.bos_ask))
    expect sam.send(Server.counter.hand_over(code)) fails e and e.message.contains("on its way")
    sam.send(Server.counter.check_in(code.lower_ascii().replace("-", " ")))
    expect statuses(cast.bo) == [:at_counter] and bottle_status(cast.ann) is :at_counter
    expect askers_code(cast.bo) == code and statuses(cast.cy) == [:gone]
    expect cast.ann.send(Server.swaps.call_off(cast.bos_ask)) fails e
      and e.message.contains("at the counter")

    sam.send(Server.counter.hand_over(code))
    expect statuses(cast.bo) == [:collected] and bottle_status(cast.ann) is :collected
    expect askers_code(cast.bo) is none
    expect sam.send(Server.counter.hand_over(code)) fails e
      and e.message == "That bottle has already been collected."
    expect cast.ann.send(Server.my_bottles.accept(cast.cys_ask)) fails e and e.kind is :invalid
  })
}

test "a code that's wrong or called off gets no bottle, and nor does a customer's own call" {
  play(() => {
    (cast, staff) = (rivals(), signed_in("admin"))
    code = promise(cast.ann, cast.bos_ask)
    expect staff.send(Server.counter.check_in(each("", "000-000"))) fails e
      and e.message == "No swap has that code."
    expect cast.ann.send(Server.counter.check_in(code)) fails e and e.kind is :forbidden
    expect cast.cy.send(Server.counter.look_up(code)) fails e and e.kind is :forbidden

    cast.bo.send(Server.swaps.call_off(cast.bos_ask))
    cast.ann.send(Server.my_bottles.accept(cast.cys_ask))
    expect staff.send(Server.counter.check_in(code)) fails e
      and e.message == "That swap has been called off."
  })
}

test "an opened bottle is turned away, and doesn't go back on the shelf" {
  play(() => {
    cast = rivals()
    signed_in("admin").send(Server.counter.turn_away(promise(cast.ann, cast.bos_ask)))
    expect statuses(cast.bo) == [:turned_away] and statuses(cast.cy) == [:gone]
    expect bottle_status(cast.ann) is :turned_away
  })
}

test "staff end a swap that nobody brought in, but not from a screen that's behind" {
  play(() => {
    (cast, staff) = (rivals(), signed_in("admin"))
    code = promise(cast.ann, cast.bos_ask)
    ending = Server.counter.end(Seen.of(staff.send(Server.counter.overview()).under_way[0]))
    if each(true, false) {
      staff.send(ending)
      expect statuses(cast.bo) == [:called_off] and bottle_status(cast.ann) is :on_shelf
    } else {
      staff.send(Server.counter.check_in(code))
      expect staff.send(ending) fails e and e.code == "changed_elsewhere"
    }
  })
}

test "a bottle that isn't collected goes back to its owner" {
  play(() => {
    (cast, staff) = (rivals(), signed_in("admin"))
    code = promise(cast.ann, cast.bos_ask)
    staff.send(Server.counter.check_in(code))
    staff.send(Server.counter.end(Seen.of(staff.send(Server.counter.overview()).under_way[0])))
    expect statuses(cast.bo) == [:returned] and bottle_status(cast.ann) is :to_take_back
    expect staff.send(Server.counter.hand_over(code)) fails e
      and e.message.contains("wasn't collected")
    expect cast.ann.send(Server.my_bottles.accept(cast.cys_ask)) fails e
      and e.message == "That bottle is no longer on the shelf."

    staff.send(Server.counter.give_back(code))
    expect statuses(cast.bo) == [:returned] and bottle_status(cast.ann) is :returned
    expect statuses(cast.cy) == [:gone] and cast.cy.send(Server.shelf.list()).is_empty()
  })
}

test "two tills hand over the same bottle at once, and only one succeeds" {
  play(() => {
    cast = rivals()
    (code, tills) = (promise(cast.ann, cast.bos_ask), [signed_in("admin"), copy cast.sam])
    tills[0].send(Server.counter.check_in(code))
    simulate(only: [], () => {
      replies = tasks.map_index(2, i => tills[i].post_call(Server.counter.hand_over(code)))
      expect replies.count(reply => reply.status() == 200) == 1
    })
  })
}

test "a swap is called off as it's checked in, so the bottle is either held or on the shelf" {
  set_time_limit(2m)
  play(() => {
    (cast, staff) = (rivals(), signed_in("admin"))
    requests = [
      staff.new_call(Server.counter.check_in(promise(cast.ann, cast.bos_ask))),
      cast.bo.new_call(Server.swaps.call_off(cast.bos_ask)),
    ]

    simulate(only: [], () => {
      are_done = tasks.map_index(2, i => requests[i].send().status() == 200)
      expect are_done[0] != are_done[1]
      expect bottle_status(cast.ann) == if are_done[0] { :at_counter } else { :on_shelf }
      expect statuses(cast.bo) == [if are_done[0] { :at_counter } else { :called_off }]
    })
  })
}

// ## Through the page

test "staff take a swap from drop-off to collection, and the new owner adds its shade" {
  play(() => {
    cast = rivals()
    code = promise(cast.ann, cast.bos_ask)
    (desk, asker) = (signed_in("admin").open_tab("/counter"), cast.bo.open_tab("/my-asks"))
    look_up_by_form(desk, "000-000")
    expect desk.is_visible("No swap has that code.") and not desk.received_text().contains(code)

    look_up_by_form(desk, code)
    expect desk.texts(css(".people")) == ["From ann for bo"] and not desk.is_visible("Hand over")
    desk.click("Check in")
    expect desk.value("Customer's code") == ""
    expect becomes_true(5s, () => asker.has_text(css(".instructions"), "It's ready."))
    expect asker.texts(css(".steps .done")) == ["Accepted", "At the counter"]
    expect not asker.is_visible("Call off the swap of 3N")

    look_up_by_form(desk, code)
    desk.click("Hand over")
    desk.click("Give it")
    look_up_by_form(desk, code)
    expect desk.is_visible("Already collected") and not desk.is_visible("Hand over")
    expect cast.ann.open_tab("/my-bottles").texts(css(".outcome")) == ["Found a new home"]

    wait(2s)
    asker.click("3N suits me")
    expect cast.bo.send(Server.my_shades.list()).size == 1 and not asker.is_visible("3N suits me")
  })
}

test "staff turn a bottle away from the desk" {
  play(() => {
    (cast, desk) = (rivals(), signed_in("admin").open_tab("/counter"))
    look_up_by_form(desk, promise(cast.ann, cast.bos_ask))
    desk.click("Turn away")
    desk.click("Turn it away")
    expect statuses(cast.bo) == [:turned_away] and desk.is_visible("No swaps are under way.")
  })
}

test "the counter counts the bottles at each stage, and lists the oldest swap first" {
  play(() => {
    (cast, staff) = (rivals(), signed_in("admin"))
    for _ in 0..3 { _ = listed(cast.bo, cast.n3) }
    cast.bo.send(Server.my_bottles.withdraw(listed(cast.bo, cast.n3)))

    // Of six swaps, the first three are collected, the next is held, and two are due in.
    for number in 0..6 {
      code = promise(cast.cy, asked(cast.ann, listed(cast.cy, cast.n3)))
      if number < 4 { staff.send(Server.counter.check_in(code)) }
      if number < 3 { staff.send(Server.counter.hand_over(code)) }
      wait(1m)
    }

    desk = staff.open_tab("/counter")
    expect desk.texts(css(".stats dd")) == ["4", "2", "1", "3"]
    expect desk.texts(css("tbody .badge")) == ["Held here", "Due in", "Due in"]
    expect desk.texts(css("tbody tr:first-child td"))[..3] == ["Nuvo Skin 3N", "cy", "ann"]
    desk.click(css("tbody tr:last-child button"))
    desk.click("End it")
    expect desk.texts(css(".stats dd")) == ["5", "1", "1", "3"]
  })
}

// ## A bottle that isn't collected

// Bo's 5N is checked in for Cy, and Sam ends the swap. Returns its code.
fn uncollected_5n(cast: Cast) -> Text {
  code = promise(cast.bo, asked(cast.cy, listed(cast.bo, cast.n5)))
  leave_uncollected(cast.sam, code)
  code
}

test "a bottle that isn't collected stays on the counter's screen, and its owner keeps the code" {
  play(() => {
    cast = new_cast()
    code = uncollected_5n(cast)
    wait(5m)
    if each(false, true) {
      kill()
      start([])
    }

    desk = cast.sam.open_tab("/counter")
    expect desk.texts(css(".stats dd")) == ["0", "0", "1", "0"]
    expect desk.texts(css("tbody td"))[..5]
      == ["Nuvo Skin 5N", "bo", "Its owner", "To give back", "5 minutes ago"]

    (owner, asker) = (cast.bo.open_tab("/my-bottles"), cast.cy.open_tab("/my-asks"))
    expect owner.texts(css(".code")) == [code] and owner.texts(css(".to-do")) == ["1"]
    expect owner.texts(css(".instructions"))
      == ["It wasn't collected, and is waiting at the counter. Show this code to take it back."]
    expect not owner.is_visible("Call off the swap of 5N")
    expect asker.texts(css(".outcome")) == ["Not collected in time"]
    expect asker.count(css(".code, .to-do")) == 0 and not asker.received_text().contains(code)
  })
}

test "staff give a bottle back by its code, once, and nobody is mailed" {
  play(() => {
    cast = new_cast()
    code = uncollected_5n(cast)
    (since, asks_before) = (from_now(), cast.cy.send(Server.my_asks.list()))
    desk = cast.sam.open_tab("/counter")
    look_up_by_form(desk, code)
    expect desk.texts(css(".people")) == ["For its owner, bo"]
    expect desk.texts(css(".desk .card button")) == ["Give back"]
    desk.click("Give back")
    expect desk.is_visible("Give the bottle back to bo?")
    desk.click("Give it")
    expect desk.is_visible("No swaps are under way.")
    expect desk.texts(css(".stats dd")) == ["0", "0", "0", "0"]

    look_up_by_form(desk, code)
    expect desk.is_visible("Returned to its owner") and desk.count(css(".desk .card button")) == 0
    expect cast.sam.send(Server.counter.give_back(code)) fails e
      and e.message == "That bottle wasn't collected, and has gone back to its owner."

    owner = cast.bo.open_tab("/my-bottles")
    expect owner.texts(css(".outcome")) == ["Not collected. You have it back."]
    expect owner.count(css(".code, .to-do")) == 0
    expect cast.cy.send(Server.my_asks.list()) == asks_before
    expect mail_to("bo", since).is_empty() and mail_to("cy", since).is_empty()
  })
}

test "staff clear a bottle without its code, once they've confirmed, and nobody is mailed" {
  play(() => {
    cast = new_cast()
    code = uncollected_5n(cast)
    (since, asks_before) = (from_now(), cast.cy.send(Server.my_asks.list()))
    desk = cast.sam.open_tab("/counter")
    desk.click("Clear bo's 5N")
    desk.click("Cancel")
    expect owners_code(cast.bo) == code
    desk.click("Clear bo's 5N")
    desk.click("Clear it")
    expect desk.is_visible("No swaps are under way.")
    expect desk.texts(css(".stats dd")) == ["0", "0", "0", "0"]

    look_up_by_form(desk, code)
    expect desk.is_visible("Cleared") and desk.count(css(".desk .card button")) == 0
    expect cast.sam.send(Server.counter.give_back(code)) fails e
      and e.message == "That bottle wasn't collected, and the counter no longer holds it."

    owner = cast.bo.open_tab("/my-bottles")
    expect owner.texts(css(".outcome")) == ["Not collected. The counter no longer holds it."]
    expect owner.count(css(".code, .to-do")) == 0
    expect cast.cy.send(Server.my_asks.list()) == asks_before
    expect mail_to("bo", since).is_empty() and mail_to("cy", since).is_empty()
  })
}

test "the question about clearing a bottle goes away if another till gives it back" {
  play(() => {
    cast = new_cast()
    (code, desk) = (uncollected_5n(cast), cast.sam.open_tab("/counter"))
    desk.click("Clear bo's 5N")
    _ = uncollected_5n(cast)
    cast.sam.send(Server.counter.give_back(code))
    wait(5s)
    expect not desk.is_visible("Clear it")
    expect cast.bo.send(Server.my_bottles.list()).map(it => it.status) == [:to_take_back, :returned]
  })
}

test "only staff give a bottle back or clear it, and not while it's waiting for its asker" {
  play(() => {
    (cast, staff) = (rivals(), signed_in("admin"))
    code = promise(cast.ann, cast.bos_ask)
    staff.send(Server.counter.check_in(code))
    for call in [Server.counter.give_back(code), Server.counter.clear(as_seen(staff, code))] {
      expect staff.send(call) fails e and e.message == "That bottle is already at the counter."
    }

    end(staff, code)
    for call in [Server.counter.give_back(code), Server.counter.clear(as_seen(staff, code))] {
      expect cast.ann.send(call) fails e and e.kind is :forbidden
      expect cast.bo.send(call) fails e and e.kind is :forbidden
    }

    expect bottle_status(cast.ann) is :to_take_back
  })
}

test "one till gives a bottle back as another clears it, and only one succeeds" {
  play(() => {
    cast = new_cast()
    code = uncollected_5n(cast)
    requests = [
      cast.sam.new_call(Server.counter.give_back(code)),
      signed_in("admin").new_call(Server.counter.clear(as_seen(cast.sam, code))),
    ]

    simulate(only: [], () => {
      are_done = tasks.map_index(2, i => requests[i].send().status() == 200)
      expect are_done[0] != are_done[1]
      expect bottle_status(cast.bo) == if are_done[0] { :returned } else { :cleared }
    })
  })
}

test "a swap that an earlier release ended counts as given back, and one that it left open doesn't" {
  play_on_earlier_data(() => {
    Cast { sam, bo, cy, .. } = earlier_cast()
    expect sam.send(Server.counter.give_back("VN8-VR6")) fails e
      and e.message.contains("has gone back to its owner")

    end(sam, askers_code(cy) else "none")
    expect sam.send(Server.counter.overview()).under_way.map(it => (Text(it.shade.name), it.stage))
      == [("3N", Stage.to_give_back)]
    expect bo.send(Server.my_bottles.list()).map(it => (it.status, it.ticket is none))
      == [(BottleStatus.to_take_back, false), (BottleStatus.returned, true)]
  })
}

// ## Trades

test "the counter marks a trade, and offers to hand a bottle over only once both are in" {
  set_time_limit(2m)
  play(() => {
    cast = traders()
    ((for_3n, for_2n), desk) = (agree(cast), cast.sam.open_tab("/counter"))
    expect desk.texts(css(".stats dd")) == ["0", "2", "0", "0"]
    look_up_by_form(desk, for_3n)
    expect desk.texts(css(".desk .trade-mark")) == ["Trade for Nuvo Skin 2N · Due in"]
    desk.click("Check in")
    expect desk.texts(css("tbody .trade-mark")).sorted()
      == ["Trade for Nuvo Skin 2N · Due in", "Trade for Nuvo Skin 3N · Held here"]

    look_up_by_form(desk, for_3n)
    expect desk.is_visible("Keep this one until the trade's other bottle has been checked in.")
    expect desk.texts(css(".desk .card button")) == ["Undo check-in"]
    look_up_by_form(desk, for_2n)
    desk.click("Check in")
    for (code, collector) in [(for_2n, "ann"), (for_3n, "bo")] {
      look_up_by_form(desk, code)
      desk.click("Hand over")
      expect desk.is_visible("Give the bottle to {collector}?")
      desk.click("Give it")
    }

    expect desk.texts(css(".stats dd")) == ["0", "0", "0", "2"]
  })
}

test "a trade's checked-in bottle waits for its owner once the other is turned away or ended" {
  play(() => {
    cast = traders()
    (for_3n, for_2n) = agree(cast)
    cast.sam.send(Server.counter.check_in(for_3n))
    (desk, is_turned_away) = (cast.sam.open_tab("/counter"), each(true, false))
    if is_turned_away {
      look_up_by_form(desk, for_2n)
      desk.click("Turn away")
      desk.click("Turn it away")
    } else {
      desk.click("End the swap for ann")
      expect desk.has_text(css("dialog"), "It's a trade, so both of its swaps end.")
      desk.click("End it")
    }

    expect desk.texts(css(".stats dd")) == [if is_turned_away { "0" } else { "1" }, "0", "1", "0"]
    expect desk.texts(css("tbody td"))[1..4] == ["ann", "Its owner", "To give back"]
    expect desk.texts(css("tbody .trade-mark"))
      == ["Trade for Nuvo Skin 2N · {if is_turned_away { "Turned away" } else { "Called off" }}"]
  })
}

test "staff can only clear a trade's second bottle, and confirm that first" {
  play(() => {
    cast = traders()
    (for_3n, for_2n) = bring_both(cast)
    expect cast.sam.open_tab("/counter").texts(css("tbody button"))
      == ["Undo check-in", "End", "Undo check-in", "End"]
    cast.sam.send(Server.counter.hand_over(for_2n))

    desk = cast.sam.open_tab("/counter")
    expect desk.texts(css("tbody button")) == ["Clear"]
    desk.click("Clear bo's 3N")
    desk.click("Cancel")
    expect desk.texts(css(".stats dd")) == ["0", "0", "1", "1"]
    desk.click("Clear bo's 3N")
    desk.click("Clear it")
    expect desk.texts(css(".stats dd")) == ["0", "0", "0", "1"]
    look_up_by_form(desk, for_3n)
    expect desk.is_visible("Cleared") and desk.count(css(".desk .card button")) == 0
  })
}

test "once a trade's bottle is turned away, each code says what became of both, and does nothing" {
  play(() => {
    cast = traders()
    (for_3n, for_2n) = agree(cast)
    cast.sam.send(Server.counter.turn_away(for_3n))
    desk = cast.sam.open_tab("/counter")
    shown: List<(Text, List<Text>)> = [
      (for_3n, ["Turned away", "Trade for Nuvo Skin 2N · Called off"]),
      (for_2n, ["Called off", "Trade for Nuvo Skin 3N · Turned away"]),
    ]
    for (code, stages) in shown {
      look_up_by_form(desk, code)
      expect desk.texts(css(".desk :is(.badge, .trade-mark)")) == stages
      expect desk.is_visible("This swap is over, so its code no longer works.")
      expect desk.count(css(".desk .card button")) == 0
    }
  })
}

test "a search of the counter's list goes by each row's own bottle and people, and keeps the counts" {
  play(() => {
    cast = traders()
    _ = (agree(cast), promise(cast.ann, asked(cast.cy, listed(cast.ann, cast.n5))))
    desk = cast.sam.open_tab("/counter")
    searches: List<(Text, List<Text>)> = [
      ("cy", ["Nuvo Skin 5N", "ann", "cy"]),
      ("2N", ["Nuvo Skin 2N", "bo", "ann"]),
    ]
    for (search, row) in searches {
      desk.type(css("input[type=search]"), search)
      expect desk.texts(css("tbody :is(.named-dot, td:nth-child(2), td:nth-child(3))")) == row
      expect desk.texts(css(".stats dd")) == ["0", "3", "0", "0"]
    }
  })
}
