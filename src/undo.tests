// Undoing a mistaken check-in.
import tasks
import test_tabs { css }
import server/scenarios { kill, start, wait }
import ./counter
import ./main { play, play_on_earlier_data }
import ./my_bottles
import ./people
import ./swaps
import ./helpers/accounts { id_of, signed_in }
import ./helpers/cast { Cast, agree, bring_both, earlier_cast, give_and_check_in, traders }
import ./helpers/shown {
  as_seen, askers_code, at_the_counter, bottle_status, newest_ask, on_shelf, owners_code, statuses,
  waiting_for,
}
import ./helpers/steps { asked, check_in, end, look_up_by_form, promise, undo }

with scenarios, test_tabs

test "an undone swap is due in with the same code, and isn't handed over until it's in again" {
  play(() => {
    cast = traders()
    Cast { sam, ann, bo, cy, anns_3n, .. } = cast
    _ = asked(cy, anns_3n)
    code = give_and_check_in(cast)
    expect statuses(cy) == [:gone]

    undo(sam, code)
    if each(false, true) {
      kill()
      start([])
    }

    expect at_the_counter(sam) == ["ann's 3N promised"] and statuses(cy) == [:in_line]
    expect owners_code(ann) == code and askers_code(bo) == code
    expect sam.send(Server.counter.hand_over(code, undos: 1)) fails e
      and e.message.contains("on its way")

    check_in(sam, code)
    sam.send(Server.counter.hand_over(code, undos: 1))
    expect statuses(bo) == [:collected]
  })
}

test "an undone swap can be called off, and its bottle then given to someone else" {
  play(() => {
    cast = traders()
    Cast { sam, ann, bo, cy, anns_3n, bos_ask, .. } = cast
    cys_ask = asked(cy, anns_3n)
    undo(sam, give_and_check_in(cast))
    bo.send(Server.swaps.call_off(bos_ask, undos: 1))
    expect on_shelf(cy).has("3N") and at_the_counter(sam).is_empty()
    ann.send(Server.my_bottles.accept(cys_ask))
    expect statuses(cy) == [:promised]
  })
}

test "ending an undone swap leaves nothing to give back, and shelves no disabled owner's bottle" {
  play(() => {
    cast = traders()
    (sam, code, is_disabled) = (copy cast.sam, give_and_check_in(cast), each(false, true))
    _ = sam.send(Server.people.set_disabled(id_of(sam, "ann"), is_disabled))
    undo(sam, code)
    end(sam, code)
    expect at_the_counter(sam).is_empty() and on_shelf(cast.cy).has("3N") == not is_disabled
  })
}

test "only staff undo a check-in, and only while the bottle is held for its asker" {
  play(() => {
    cast = traders()
    Cast { sam, ann, bo, cy, .. } = cast
    code = promise(cast.ann, cast.bos_ask)
    expect undo(sam, code) fails e
      and e.message == "That bottle is due in, so it has no check-in to undo."

    sam.send(Server.counter.check_in(code))
    for customer in [copy ann, bo, cy] {
      expect customer.send(Server.counter.undo_check_in(as_seen(sam, code))) fails e
        and e.kind is :forbidden
    }

    end(sam, code)
    expect undo(sam, code) fails e and e.message.contains("is going back to its owner")
    expect bottle_status(ann) is :to_take_back
  })
}

test "an undo from a screen that's behind doesn't undo a later check-in" {
  play(() => {
    cast = traders()
    (sam, code) = (copy cast.sam, give_and_check_in(cast))
    undoing = Server.counter.undo_check_in(as_seen(sam, code))
    undo(sam, code)
    check_in(sam, code)
    expect sam.send(undoing) fails e and e.code == "changed_elsewhere"
    expect at_the_counter(sam) == ["ann's 3N at_counter"]
  })
}

test "one till undoes a check-in as another hands the bottle over, and only one succeeds" {
  set_time_limit(2m)
  play(() => {
    cast = traders()
    (sam, code) = (copy cast.sam, give_and_check_in(cast))
    requests = [
      sam.new_call(Server.counter.undo_check_in(as_seen(sam, code))),
      signed_in("admin").new_call(Server.counter.hand_over(code)),
    ]

    simulate(only: [], () => {
      outcomes = tasks.map_index(2, i => requests[i].send().status())
      (left, collected) = (at_the_counter(sam), sam.send(Server.counter.overview()).collected)
      expect (outcomes == [200, 400] and left == ["ann's 3N promised"] and collected == 0)
        or (outcomes == [400, 200] and left.is_empty() and collected == 1)
    })
  })
}

test "a check-in that an earlier release saved can be undone" {
  play_on_earlier_data(() => {
    Cast { sam, cy, .. } = earlier_cast()
    code = askers_code(cy) else panic("Bo's 3N is held for Cy")
    undo(sam, code)
    expect at_the_counter(sam) == ["bo's 3N promised"] and askers_code(cy) == code
  })
}

// ## Trades

test "once a trade's only check-in is undone, either person can call it off" {
  play(() => {
    cast = traders()
    Cast { sam, ann, bo, cy, bos_ask, .. } = cast
    (_, for_2n) = agree(cast)
    sam.send(Server.counter.check_in(for_2n))
    undo(sam, for_2n)
    expect at_the_counter(sam) == ["ann's 3N promised", "bo's 2N promised"]
    each(ann, bo).send(Server.swaps.call_off(bos_ask, undos: 1))
    expect on_shelf(cy).sorted() == ["2N", "3N"]
  })
}

test "undoing one of a trade's two check-ins leaves the other bottle held, and neither can go" {
  play(() => {
    cast = traders()
    Cast { sam, ann, bo, cy, bos_ask, .. } = cast
    (for_3n, for_2n) = bring_both(cast)
    undo(sam, for_2n)
    expect at_the_counter(sam) == ["ann's 3N at_counter", "bo's 2N promised"]
    expect sam.send(Server.counter.hand_over(for_2n, undos: 1)) fails e
      and e.message.contains("on its way")
    expect sam.send(Server.counter.hand_over(for_3n)) fails e
      and e.message.contains("hasn't been checked in yet")
    for customer in [copy ann, bo] {
      for ask_id in [copy bos_ask, newest_ask(ann)] {
        expect customer.send(Server.swaps.call_off(ask_id, undos: 1)) fails e and e.kind is :invalid
      }
    }

    end(sam, for_2n)
    expect at_the_counter(sam) == ["ann's 3N to_give_back"] and on_shelf(cy) == ["2N"]
  })
}

test "one till undoes a check-in as another hands over the trade's other bottle, and one succeeds" {
  set_time_limit(2m)
  play(() => {
    cast = traders()
    (sam, (for_3n, for_2n)) = (copy cast.sam, bring_both(cast))
    requests = [
      sam.new_call(Server.counter.undo_check_in(as_seen(sam, for_2n))),
      signed_in("admin").new_call(Server.counter.hand_over(for_3n)),
    ]

    simulate(only: [], () => {
      outcomes = tasks.map_index(2, i => requests[i].send().status())
      left = at_the_counter(sam)
      expect (outcomes == [200, 400] and left == ["ann's 3N at_counter", "bo's 2N promised"])
        or (outcomes == [400, 200] and left == ["bo's 2N at_counter"])
    })
  })
}

test "a check-in isn't undone once the trade's other bottle has been collected" {
  play(() => {
    cast = traders()
    (sam, (for_3n, for_2n)) = (copy cast.sam, bring_both(cast))
    sam.send(Server.counter.hand_over(for_3n))
    expect undo(sam, for_2n) fails e
      and e.message == "The other bottle has been collected, so this check-in can't be undone."
    expect at_the_counter(sam) == ["bo's 2N at_counter"]
  })
}

// ## Through the page

test "staff undo a check-in from the list, once they've confirmed, and everyone's screen follows" {
  set_time_limit(2m)
  play(() => {
    cast = traders()
    Cast { sam, ann, bo, cy, anns_3n, .. } = cast
    _ = asked(cy, anns_3n)
    code = give_and_check_in(cast)
    wait(20m)
    desk = sam.open_tab("/counter")
    desk.click("Undo check-in of ann's 3N")
    expect desk.is_visible("Undo the check-in of ann's 3N?")
    desk.click("Cancel")
    expect desk.texts(css(".stats dd")) == ["1", "0", "1", "0"]
    expect cy.open_tab("/my-asks").texts(css(".outcome")) == ["No longer available"]

    desk.click("Undo check-in of ann's 3N")
    desk.click("Undo it")
    expect desk.texts(css(".stats dd")) == ["1", "1", "0", "0"]
    expect desk.texts(css("tbody button")) == ["End"]
    wait(5m)
    desk.reload()
    expect desk.texts(css("tbody td"))[..5]
      == ["Nuvo Skin 3N", "ann", "bo", "Due in", "5 minutes ago"]

    expect cy.open_tab("/my-asks").has_text(css(".progress"), "You're still in line")
    expect ann.open_tab("/my-bottles").texts(css(".code, .instructions"))
      == [copy code, "Bring the sealed bottle to the counter, and show this code."]
    expect bo.open_tab("/my-asks").texts(css(".code, .instructions"))
      == [code, "It's promised to you. The owner is bringing it to the counter."]
  })
}

test "staff undo a check-in from the look-up, which then offers to check it in again" {
  play(() => {
    cast = traders()
    (code, desk) = (give_and_check_in(cast), cast.sam.open_tab("/counter"))
    look_up_by_form(desk, code)
    expect desk.texts(css(".desk .card button")) == ["Undo check-in", "Hand over"]
    desk.click(css(".desk .card button", text: "Undo check-in"))
    expect desk.is_visible("Undo the check-in of ann's 3N?")
    desk.click("Undo it")
    expect desk.value("Customer's code") == ""

    look_up_by_form(desk, code)
    expect desk.texts(css(".desk .card button")) == ["Turn away", "Check in"]
  })
}

test "a question about an undo that's left open doesn't undo another till's later check-in" {
  play(() => {
    cast = traders()
    (code, desk) = (give_and_check_in(cast), cast.sam.open_tab("/counter"))
    desk.click("Undo check-in of ann's 3N")
    other_till = signed_in("admin")
    undo(other_till, code)
    check_in(other_till, code)
    wait(5s)
    desk.click("Undo it")
    expect at_the_counter(cast.sam) == ["ann's 3N at_counter"]
  })
}

test "once a trade's only check-in is undone, both see that it's waiting for both bottles" {
  play(() => {
    cast = traders()
    (_, for_2n) = agree(cast)
    cast.sam.send(Server.counter.check_in(for_2n))
    desk = cast.sam.open_tab("/counter")
    look_up_by_form(desk, for_2n)
    desk.click(css(".desk .card button", text: "Undo check-in"))
    expect desk.is_visible("Undo the check-in of bo's 2N?")
    desk.click("Undo it")
    expect desk.value("Customer's code") == ""
    expect desk.texts(css(".stats dd")) == ["0", "2", "0", "0"]
    for (customer, shade) in [(copy cast.ann, "3N"), (copy cast.bo, "2N")] {
      tab = customer.open_tab("/my-asks")
      expect tab.has_text(css(".instructions"), "It's waiting for both bottles.")
      expect tab.is_visible("Call off the trade of {shade}")
    }
  })
}

test "once one of a trade's two check-ins is undone, neither bottle is called ready" {
  set_time_limit(2m)
  play(() => {
    cast = traders()
    _ = bring_both(cast)
    desk = cast.sam.open_tab("/counter")
    desk.click("Undo check-in of bo's 2N")
    desk.click("Undo it")
    expect desk.texts(css(".stats dd")) == ["0", "1", "1", "0"]
    expect waiting_for(cast.ann)
      == List.filled(2, Text("The counter has your bottle, and it's waiting for theirs"))
    expect waiting_for(cast.bo)
      == List.filled(2, Text("Theirs is in, and it's waiting for your bottle"))
  })
}

test "after their own undo in a trade, staff's next press on either row works the first time" {
  set_time_limit(2m)
  (button, answer, left): (Text, Text, List<Text>) = each(
    ("End the swap for ann", "End it", ["ann's 3N to_give_back"]),
    ("End the swap for bo", "End it", ["ann's 3N to_give_back"]),
    ("Undo check-in of ann's 3N", "Undo it", ["ann's 3N promised", "bo's 2N promised"]),
  )

  play(() => {
    cast = traders()
    ((_, for_2n), desk) = (bring_both(cast), cast.sam.open_tab("/counter"))
    if each(true, false) {
      desk.click("Undo check-in of bo's 2N")
    } else {
      look_up_by_form(desk, for_2n)
      desk.click(css(".desk .card button", text: "Undo check-in"))
    }

    desk.click("Undo it")
    desk.click(button)
    desk.click(answer)
    expect at_the_counter(cast.sam) == left
  })
}

test "a check-in that's made at another till can be undone from an open list, time after time" {
  play(() => {
    cast = traders()
    (code, desk, other_till) =
      (promise(cast.ann, cast.bos_ask), cast.sam.open_tab("/counter"), signed_in("admin"))
    for _ in 0..2 {
      check_in(other_till, code)
      wait(5s)
      desk.click("Undo check-in of ann's 3N")
      desk.click("Undo it")
      expect at_the_counter(cast.sam) == ["ann's 3N promised"]
    }
  })
}

test "the question about ending a trade goes away if another till undoes its other check-in" {
  play(() => {
    cast = traders()
    ((_, for_2n), desk) = (bring_both(cast), cast.sam.open_tab("/counter"))
    desk.click("End the swap for bo")
    undo(signed_in("admin"), for_2n)
    wait(5s)
    expect not desk.is_visible("End it")
  })
}

test "the look-up offers no undo once the trade's other bottle has been collected" {
  play(() => {
    cast = traders()
    (for_3n, for_2n) = bring_both(cast)
    cast.sam.send(Server.counter.hand_over(for_3n))
    desk = cast.sam.open_tab("/counter")
    look_up_by_form(desk, for_2n)
    expect desk.texts(css(".desk .card button")) == ["Hand over"]
  })
}
