// Undoing a mistaken check-in.
import tasks
import server/scenarios { TestClient, kill, start }
import ./account { signed_in }
import ./cast { Traders, traders }
import ./counter { as_seen, bottle_status }
import ./main { play }
import ./my_asks { asked, statuses }
import ./my_bottles
import ./people { id_of }
import ./shelf
import ./swaps { askers_code, owners_code }
import ./trades { agree, at_the_counter, bring_both, newest_ask, on_shelf }

with scenarios

// Ann just gives her 3N to Bo. Returns their code.
pub fn give(people: Traders) -> Text {
  people.ann.send(Server.my_bottles.accept(people.bos_ask))
  owners_code(people.ann) else panic("accepting gives a code")
}

// The same, and Sam checks it in.
pub fn give_and_check_in(people: Traders) -> Text {
  code = give(people)
  people.sam.send(Server.counter.check_in(code))
  code
}

pub fn undo(staff: TestClient, code: Str) {
  staff.send(Server.counter.undo_check_in(as_seen(staff, code)))
}

test "an undone swap is due in with the same code, and isn't handed over until it's in again" {
  play(() => {
    people = traders()
    Traders { sam, ann, bo, cy, anns_3n, .. } = people
    _ = asked(cy, anns_3n)
    code = give_and_check_in(people)
    expect statuses(cy) == [:gone]

    undo(sam, code)
    if each(false, true) {
      kill()
      start([])
    }

    expect at_the_counter(sam) == ["ann's 3N promised"] and statuses(cy) == [:in_line]
    expect owners_code(ann) == code and askers_code(bo) == code
    expect sam.send(Server.counter.hand_over(code)) fails e and e.message.contains("on its way")

    sam.send(Server.counter.check_in(code))
    sam.send(Server.counter.hand_over(code))
    expect statuses(bo) == [:collected]
  })
}

test "an undone swap can be called off, and its bottle then given to someone else" {
  play(() => {
    people = traders()
    Traders { sam, ann, bo, cy, anns_3n, bos_ask, .. } = people
    cys_ask = asked(cy, anns_3n)
    undo(sam, give_and_check_in(people))
    bo.send(Server.swaps.call_off(bos_ask))
    expect on_shelf(cy).has("3N") and at_the_counter(sam).is_empty()
    ann.send(Server.my_bottles.accept(cys_ask))
    expect statuses(cy) == [:promised]
  })
}

test "ending an undone swap leaves nothing to give back, and shelves no disabled owner's bottle" {
  play(() => {
    people = traders()
    (sam, code, is_disabled) = (copy people.sam, give_and_check_in(people), each(false, true))
    sam.send(Server.people.set_disabled(id_of(sam, "ann"), is_disabled))
    undo(sam, code)
    sam.send(Server.counter.end(as_seen(sam, code)))
    expect at_the_counter(sam).is_empty() and on_shelf(people.cy).has("3N") == not is_disabled
  })
}

test "only staff undo a check-in, and only while the bottle is held for its asker" {
  play(() => {
    people = traders()
    Traders { sam, ann, bo, cy, .. } = people
    code = give(people)
    expect undo(sam, code) fails e
      and e.message == "That bottle is due in, so it has no check-in to undo."

    sam.send(Server.counter.check_in(code))
    for customer in [copy ann, bo, cy] {
      expect customer.send(Server.counter.undo_check_in(as_seen(sam, code))) fails e
        and e.kind is :forbidden
    }

    sam.send(Server.counter.end(as_seen(sam, code)))
    expect undo(sam, code) fails e and e.message.contains("is going back to its owner")
    expect bottle_status(ann) is :to_take_back
  })
}

test "an undo from a screen that's behind doesn't undo a later check-in" {
  play(() => {
    people = traders()
    (sam, code) = (copy people.sam, give_and_check_in(people))
    undoing = Server.counter.undo_check_in(as_seen(sam, code))
    undo(sam, code)
    sam.send(Server.counter.check_in(code))
    expect sam.send(undoing) fails e and e.code == "changed_elsewhere"
    expect at_the_counter(sam) == ["ann's 3N at_counter"]
  })
}

test "one till undoes a check-in as another hands the bottle over, and only one succeeds" {
  set_time_limit(2m)
  play(() => {
    people = traders()
    (sam, code) = (copy people.sam, give_and_check_in(people))
    requests = [
      sam.new_call(Server.counter.undo_check_in(as_seen(sam, code))),
      signed_in("admin").new_call(Server.counter.hand_over(code)),
    ]

    simulate(only: [], () => {
      outcomes = tasks.map_index(2, i => requests[i].send().status())
      (left, collected) = (at_the_counter(sam), sam.send(Server.counter.overview()).collected)
      expect (outcomes == [200, 400] and left == ["ann's 3N promised"] and collected == 0)
        or (outcomes == [400, 200] and left.is_empty() and collected == 1)
    })
  })
}

// ## Trades

test "once a trade's only check-in is undone, either person can call it off" {
  play(() => {
    people = traders()
    Traders { sam, ann, bo, cy, bos_ask, .. } = people
    (_, for_2n) = agree(people)
    sam.send(Server.counter.check_in(for_2n))
    undo(sam, for_2n)
    expect at_the_counter(sam) == ["ann's 3N promised", "bo's 2N promised"]
    each(ann, bo).send(Server.swaps.call_off(bos_ask))
    expect on_shelf(cy).sorted() == ["2N", "3N"]
  })
}

test "undoing one of a trade's two check-ins leaves the other bottle held, and neither can go" {
  play(() => {
    people = traders()
    Traders { sam, ann, bo, cy, bos_ask, .. } = people
    (for_3n, for_2n) = bring_both(people)
    undo(sam, for_2n)
    expect at_the_counter(sam) == ["ann's 3N at_counter", "bo's 2N promised"]
    expect sam.send(Server.counter.hand_over(for_2n)) fails e and e.message.contains("on its way")
    expect sam.send(Server.counter.hand_over(for_3n)) fails e
      and e.message.contains("hasn't been checked in yet")
    for customer in [copy ann, bo] {
      for ask_id in [copy bos_ask, newest_ask(ann)] {
        expect customer.send(Server.swaps.call_off(ask_id)) fails e and e.kind is :invalid
      }
    }

    sam.send(Server.counter.end(as_seen(sam, for_2n)))
    expect at_the_counter(sam) == ["ann's 3N to_give_back"] and on_shelf(cy) == ["2N"]
  })
}

test "one till undoes a check-in as another hands over the trade's other bottle, and one succeeds" {
  set_time_limit(2m)
  play(() => {
    people = traders()
    (sam, (for_3n, for_2n)) = (copy people.sam, bring_both(people))
    requests = [
      sam.new_call(Server.counter.undo_check_in(as_seen(sam, for_2n))),
      signed_in("admin").new_call(Server.counter.hand_over(for_3n)),
    ]

    simulate(only: [], () => {
      outcomes = tasks.map_index(2, i => requests[i].send().status())
      left = at_the_counter(sam)
      expect (outcomes == [200, 400] and left == ["ann's 3N at_counter", "bo's 2N promised"])
        or (outcomes == [400, 200] and left == ["bo's 2N at_counter"])
    })
  })
}

test "a check-in isn't undone once the trade's other bottle has been collected" {
  play(() => {
    people = traders()
    (sam, (for_3n, for_2n)) = (copy people.sam, bring_both(people))
    sam.send(Server.counter.hand_over(for_3n))
    expect undo(sam, for_2n) fails e
      and e.message == "The other bottle has been collected, so this check-in can't be undone."
    expect at_the_counter(sam) == ["bo's 2N at_counter"]
  })
}
