import tasks
import test_tabs { css }
import server/scenarios { TestClient, kill, start, wait }
import ./counter
import ./main { play }
import ./my_asks
import ./my_bottles
import ./people
import ./swaps
import ./helpers/accounts { id_of }
import ./helpers/cast { Cast, agree, bring_both, traders }
import ./helpers/shown {
  as_seen, askers_code, at_the_counter, bottle_status, newest_ask, on_shelf, owners_code, statuses,
  waiting_for,
}
import ./helpers/steps { asked, collect, end, offering, promise, tick }

with scenarios, test_tabs

// ## Agreeing

test "trading promises both bottles, each with a code that only the two of them see" {
  play(() => {
    cast = traders()
    Cast { sam, ann, bo, cy, anns_3n, bos_2n, .. } = cast
    _ = (asked(cy, anns_3n), asked(cy, bos_2n))
    (for_3n, for_2n) = agree(cast)
    expect for_3n != for_2n and askers_code(bo) == for_3n and askers_code(ann) == for_2n
    expect on_shelf(cy).is_empty()
    expect at_the_counter(sam) == ["ann's 3N promised", "bo's 2N promised"]
    expect cy.send(Server.my_asks.list()).map(it => (it.status, it.ticket))
      == [(:in_line, none), (:in_line, none)]
  })
}

test "only the owner trades, and only on an ask that offers a bottle" {
  play(() => {
    Cast { sam, ann, bo, cy, anns_3n, bos_ask, .. } = traders()
    for other in [sam, bo, copy cy] {
      expect other.send(Server.my_bottles.trade(bos_ask)) fails e and e.kind is :not_found
    }

    expect ann.send(Server.my_bottles.trade(asked(cy, anns_3n))) fails e
      and e.message == "That ask doesn't offer a bottle."
    expect on_shelf(cy).size == 2
  })
}

test "a trade is refused while the offered bottle is off the shelf, and the owner can just give" {
  play(() => {
    cast = traders()
    Cast { sam, ann, bo, cy, bos_2n, bos_ask, .. } = cast
    cys_ask = asked(cy, bos_2n)
    bo.send(Server.my_bottles.accept(cys_ask))
    expect agree(cast) fails e
      and e.message == "The bottle that they offered is no longer on the shelf."
    expect on_shelf(cy) == ["3N"] and statuses(bo) == [:waiting] and statuses(ann).is_empty()

    cy.send(Server.swaps.call_off(cys_ask))
    if each(true, false) {
      expect agree(cast) succeeds
      return
    }

    collect(sam, promise(ann, bos_ask))
    expect on_shelf(cy) == ["2N"] and statuses(bo) == [:collected] and statuses(ann).is_empty()
  })
}

test "a trade is refused once the owner's own bottle has left the shelf" {
  play(() => {
    cast = traders()
    cast.ann.send(Server.my_bottles.accept(asked(cast.cy, cast.anns_3n)))
    expect agree(cast) fails e and e.message == "That bottle has already been promised to someone."
    expect on_shelf(cast.cy) == ["2N"] and statuses(cast.ann).is_empty()
  })
}

test "an offered bottle is traded as it's given to someone else, and only one of those works" {
  set_time_limit(2m)
  play(() => {
    Cast { ann, bo, cy, bos_2n, bos_ask, .. } = traders()
    requests = [
      ann.new_call(Server.my_bottles.trade(bos_ask)),
      bo.new_call(Server.my_bottles.accept(asked(cy, bos_2n))),
    ]

    simulate(only: [], () => {
      outcomes = tasks.map_index(2, i => requests[i].send().status())
      if outcomes == [200, 400] {
        expect statuses(cy) == [:in_line]
          and statuses(bo) == [:promised]
          and on_shelf(cy).is_empty()
      } else {
        expect outcomes == [400, 200] and statuses(cy) == [:promised]
        expect on_shelf(cy) == ["3N"] and statuses(bo) == [:waiting] and statuses(ann).is_empty()
      }
    })
  })
}

test "two people each trade on the other's offer at once, and one trade is made" {
  set_time_limit(2m)
  play(() => {
    Cast { sam, ann, bo, anns_3n, bos_2n, bos_ask, .. } = traders()
    requests = [
      ann.new_call(Server.my_bottles.trade(bos_ask)),
      bo.new_call(Server.my_bottles.trade(offering(ann, bos_2n, anns_3n))),
    ]

    simulate(only: [], () => {
      expect tasks.map_index(2, i => requests[i].send().status()).sorted() == [200, 400]
      expect at_the_counter(sam) == ["ann's 3N promised", "bo's 2N promised"]
      expect statuses(ann) == [:promised] and statuses(bo) == [:promised]
    })
  })
}

test "the owner's side replaces their waiting or declined ask, which doesn't come back" {
  play(() => {
    cast = traders()
    Cast { ann, bo, anns_3n, bos_2n, bos_ask, .. } = cast
    anns_ask = offering(ann, bos_2n, anns_3n)
    if each(true, false) { bo.send(Server.my_bottles.decline(anns_ask)) }
    _ = agree(cast)
    expect ann.send(Server.my_asks.list()).map(it => (it.status, it.offer)) == [(:promised, none)]

    bo.send(Server.swaps.call_off(bos_ask))
    expect statuses(ann) == [:called_off] and bo.send(Server.my_bottles.list())[0].asks.is_empty()
    expect bo.send(Server.my_bottles.trade(anns_ask)) fails e
      and e.message == "That ask has been replaced by a trade."
    expect asked(ann, bos_2n) succeeds
  })
}

test "the owner's side counts toward their daily asks" {
  set_time_limit(2m)
  play(() => {
    cast = traders()
    Cast { ann, bo, cy, anns_3n, bos_2n, bos_ask, .. } = cast
    for _ in 0..99 { ann.send(Server.my_asks.retract(asked(ann, bos_2n))) }
    _ = agree(cast)
    bo.send(Server.swaps.call_off(bos_ask))
    trading = Server.my_bottles.trade(offering(bo, anns_3n, bos_2n))
    expect ann.send(trading) fails e and e.message.contains("100 asks in a day")
    expect on_shelf(cy).size == 2 and statuses(bo) == [:waiting, :called_off]
    wait(24h)
    expect ann.send(trading) succeeds
  })
}

test "a trade is saved whole and once through a crash" {
  set_time_limit(2m)
  play(() => {
    Cast { sam, ann, bos_ask, .. } = traders()
    same_call = ann.with_header("idempotency-key", "trade")
    _ = simulate(() => same_call.post_call(Server.my_bottles.trade(bos_ask)))
    expect at_the_counter(sam).size is 0 | 2
    same_call.send(Server.my_bottles.trade(bos_ask))
    expect at_the_counter(sam) == ["ann's 3N promised", "bo's 2N promised"]
    expect statuses(ann) == [:promised]
  })
}

// ## Calling off

test "either person calls off both swaps, by either one" {
  play(() => {
    cast = traders()
    Cast { sam, ann, bo, cy, bos_ask, .. } = cast
    (for_3n, for_2n) = agree(cast)
    calling_off = Server.swaps.call_off(each(copy bos_ask, newest_ask(ann)))
    expect cy.send(calling_off) fails e and e.kind is :not_found
    each(copy ann, copy bo).send(calling_off)
    expect on_shelf(cy).sorted() == ["2N", "3N"]
      and statuses(ann) + statuses(bo) == [:called_off, :called_off]
    for code in [for_3n, for_2n] {
      expect sam.send(Server.counter.check_in(code)) fails e
        and e.message == "That swap has been called off."
    }
  })
}

test "once one bottle is checked in, neither person can call off either swap" {
  play(() => {
    cast = traders()
    Cast { sam, ann, bo, bos_ask, .. } = cast
    sam.send(Server.counter.check_in(agree(cast).0))
    for customer in [copy ann, bo] {
      expect customer.send(Server.swaps.call_off(bos_ask)) fails e
        and e.message == "That bottle is already at the counter."
      expect customer.send(Server.swaps.call_off(newest_ask(ann))) fails e
        and e.message
          == "One of the two bottles has been checked in, so only staff can end the trade."
    }
  })
}

// ## At the counter

test "neither bottle is handed over until both are in, whichever comes first" {
  play(() => {
    cast = traders()
    Cast { sam, ann, bo, .. } = cast
    (for_3n, for_2n) = agree(cast)
    (first, second) = each((copy for_3n, copy for_2n), (copy for_2n, copy for_3n))
    sam.send(Server.counter.check_in(first))
    if each(false, true) {
      kill()
      start([])
    }

    expect sam.send(Server.counter.hand_over(first)) fails e
      and e.message == "This is a trade, and its other bottle hasn't been checked in yet."
    expect sam.send(Server.counter.hand_over(second)) fails e and e.message.contains("on its way")

    sam.send(Server.counter.check_in(second))
    for code in [for_2n, for_3n] { sam.send(Server.counter.hand_over(code)) }
    expect at_the_counter(sam).is_empty() and sam.send(Server.counter.overview()).collected == 2
    expect statuses(ann) == [:collected] and statuses(bo) == [:collected]
  })
}

test "when one bottle is turned away, the other is given back or goes back on the shelf" {
  play(() => {
    cast = traders()
    Cast { sam, ann, bo, cy, n2, .. } = cast
    ((for_3n, for_2n), is_3n_in) = (agree(cast), each(true, false))
    if is_3n_in { sam.send(Server.counter.check_in(for_3n)) }
    expect tick(bo, [n2]) fails e and e.message.contains("as a wrong one")

    sam.send(Server.counter.turn_away(for_2n))
    expect bottle_status(bo) is :turned_away and statuses(ann) == [:turned_away]
    if is_3n_in {
      expect at_the_counter(sam) == ["ann's 3N to_give_back"] and on_shelf(cy).is_empty()
    } else {
      expect at_the_counter(sam).is_empty() and on_shelf(cy) == ["3N"]
    }
  })
}

test "ending either swap ends both, and a disabled owner's bottle isn't put back" {
  set_time_limit(2m)
  play(() => {
    cast = traders()
    Cast { sam, cy, .. } = cast
    ((for_3n, for_2n), is_bo_disabled) = (agree(cast), each(false, true))
    sam.send(Server.counter.check_in(for_3n))
    _ = sam.send(Server.people.set_disabled(id_of(sam, "bo"), is_bo_disabled))
    end(sam, each(for_3n, for_2n))
    expect at_the_counter(sam) == ["ann's 3N to_give_back"]
    expect on_shelf(cy) == if is_bo_disabled { [] } else { ["2N"] }
  })
}

test "staff can't end a trade from a screen that hasn't seen its other bottle come in" {
  play(() => {
    cast = traders()
    (for_3n, for_2n) = agree(cast)
    ending = Server.counter.end(as_seen(cast.sam, for_2n))
    cast.sam.send(Server.counter.check_in(for_3n))
    expect cast.sam.send(ending) fails e and e.code == "changed_elsewhere"
  })
}

test "if a trade is ended with both bottles in, each goes back to its own owner" {
  play(() => {
    cast = traders()
    Cast { sam, ann, bo, .. } = cast
    (for_3n, for_2n) = bring_both(cast)
    end(sam, each(copy for_3n, copy for_2n))
    expect at_the_counter(sam) == ["ann's 3N to_give_back", "bo's 2N to_give_back"]
    expect owners_code(ann) == for_3n and owners_code(bo) == for_2n
    for (customer, others_code) in [(ann, copy for_2n), (bo, copy for_3n)] {
      expect not customer.post_call(Server.my_asks.list()).contains(others_code)
      expect not customer.post_call(Server.my_bottles.list()).contains(others_code)
      expect sam.send(Server.counter.hand_over(others_code)) fails e
        and e.message.contains("is going back to its owner")
    }

    sam.send(Server.counter.give_back(for_3n))
    expect at_the_counter(sam) == ["bo's 2N to_give_back"]
    sam.send(Server.counter.clear(as_seen(sam, for_2n)))
    expect at_the_counter(sam).is_empty()
  })
}

test "once one bottle is collected, the other is held until it's collected or cleared" {
  play(() => {
    cast = traders()
    Cast { sam, ann, bo, cy, .. } = cast
    (for_3n, for_2n) = bring_both(cast)
    for code in [copy for_3n, copy for_2n] {
      expect sam.send(Server.counter.clear(as_seen(sam, code))) fails e
        and e.message == "That bottle is already at the counter."
    }

    sam.send(Server.counter.hand_over(for_2n))
    expect sam.send(Server.counter.end(as_seen(sam, for_3n))) fails e
      and e.message == "The other bottle has been collected, so this trade can't be ended."
    expect sam.send(Server.counter.give_back(for_3n)) fails e
      and e.message == "That bottle is already at the counter."
    expect at_the_counter(sam) == ["ann's 3N at_counter"] and askers_code(bo) == for_3n

    sam.send(Server.counter.clear(as_seen(sam, for_3n)))
    expect at_the_counter(sam).is_empty() and sam.send(Server.counter.overview()).collected == 1
    for call in [Server.counter.hand_over(for_3n), Server.counter.give_back(for_3n)] {
      expect sam.send(call) fails e
        and e.message == "That bottle wasn't collected, and the counter no longer holds it."
    }

    expect bottle_status(ann) is :cleared
      and statuses(bo) == [:unclaimed]
      and on_shelf(cy).is_empty()
    expect owners_code(ann) is none and askers_code(bo) is none
  })
}

test "one till hands a bottle over as another ends the trade, and only one succeeds" {
  set_time_limit(2m)
  play(() => {
    cast = traders()
    (sam, (for_3n, for_2n)) = (copy cast.sam, bring_both(cast))
    requests = [
      sam.new_call(Server.counter.hand_over(for_2n)),
      sam.new_call(Server.counter.end(as_seen(sam, for_3n))),
    ]

    simulate(only: [], () => {
      outcomes = tasks.map_index(2, i => requests[i].send().status())
      left = at_the_counter(sam)
      expect (outcomes == [200, 400] and left == ["ann's 3N at_counter"])
        or (outcomes == [400, 200] and left == ["ann's 3N to_give_back", "bo's 2N to_give_back"])
    })
  })
}

test "one swap is called off as the other is checked in, and only one of those works" {
  set_time_limit(2m)
  play(() => {
    cast = traders()
    Cast { sam, bo, cy, bos_ask, .. } = cast
    requests = [
      sam.new_call(Server.counter.check_in(agree(cast).1)),
      bo.new_call(Server.swaps.call_off(bos_ask)),
    ]

    simulate(only: [], () => {
      outcomes = tasks.map_index(2, i => requests[i].send().status())
      left = at_the_counter(sam)
      expect (outcomes == [200, 400] and left == ["ann's 3N promised", "bo's 2N at_counter"])
        or (outcomes == [400, 200] and left.is_empty() and on_shelf(cy).size == 2)
    })
  })
}

// ## Through the customers' pages

// The shades, the codes and what they're for, and the instructions.
fn trade_card(customer: TestClient, address: Str) -> List<Text> {
  customer.open_tab(address).texts(css(".trade :is(h3, .traded, .eyebrow, .code, .instructions)"))
}

fn earlier(customer: TestClient, address: Str) -> List<Text> {
  customer.open_tab(address).texts(css("section .list :is(b, .detail, .outcome)"))
}

test "an owner trades, and both see both shades and which code is for what, on every screen" {
  play(() => {
    Cast { ann, bo, anns_3n, bos_2n, .. } = traders()
    ann.open_tab("/my-bottles").click("Trade on ask 1 for 3N")
    (for_3n, for_2n) = (askers_code(bo) else "none", askers_code(ann) else "none")
    for (customer, wanted, own, own_code, other, other_code) in [
      (ann, bos_2n, "3N", copy for_3n, "2N", copy for_2n),
      (bo, anns_3n, "2N", copy for_2n, "3N", copy for_3n),
    ] {
      addresses: List<Text> = ["/my-bottles", "/my-asks", "/bottles/{wanted}"]
      for address in addresses {
        expect trade_card(customer, address) == [
          "Trade",
          "Your Nuvo Skin {own}",
          "Code for bringing",
          own_code,
          "For their Nuvo Skin {other}",
          "Code for collecting",
          other_code,
          "It's waiting for both bottles. Bring yours to the counter, sealed, and show the code for bringing.",
        ]
      }
    }
  })
}

test "a trade is called off from either screen" {
  play(() => {
    cast = traders()
    _ = agree(cast)
    tab = cast.bo.open_tab(each("/my-bottles", "/my-asks"))
    tab.click("Call off the trade of 2N")
    tab.click("Call it off")
    expect on_shelf(cast.cy).size == 2 and tab.count(css(".code")) == 0
    expect earlier(cast.ann, "/my-asks") == ["2N", "In a trade for your 3N", "Called off"]
  })
}

test "both people see what their trade is waiting for, and it's only ready once both are in" {
  set_time_limit(2m)
  play(() => {
    cast = traders()
    Cast { sam, ann, bo, .. } = cast
    (for_3n, for_2n) = agree(cast)
    sam.send(Server.counter.check_in(for_3n))
    expect waiting_for(ann)
      == List.filled(2, Text("The counter has your bottle, and it's waiting for theirs"))
    expect waiting_for(bo) == List.filled(2, Text("Theirs is in, and it's waiting for your bottle"))

    sam.send(Server.counter.check_in(for_2n))
    expect waiting_for(ann) + waiting_for(bo) == List.filled(4, Text("It's ready"))

    sam.send(Server.counter.hand_over(for_2n))
    expect waiting_for(ann) == ["You've collected theirs, so your part is done"]
    expect waiting_for(bo) == ["It's ready"]
      and bo.open_tab("/my-asks").texts(css(".code")) == [copy for_3n]
    expect ann.open_tab("/my-asks").is_visible("2N suits me")

    sam.send(Server.counter.clear(as_seen(sam, for_3n)))
    no_longer_held = "Not collected. The counter no longer holds it."
    expect earlier(ann, "/my-bottles") == ["3N", "In a trade for their 2N", no_longer_held]
    expect earlier(bo, "/my-asks") == ["3N", "In a trade for your 2N", no_longer_held]
  })
}

test "when a trade is ended, each person has just the code that takes their own bottle back" {
  play(() => {
    cast = traders()
    (for_3n, _) = bring_both(cast)
    end(cast.sam, for_3n)
    expect trade_card(cast.ann, "/my-bottles") == [
      "Trade",
      "Your Nuvo Skin 3N",
      "Code for taking back",
      for_3n,
      "For their Nuvo Skin 2N",
      "The trade fell through, and your bottle is waiting at the counter. Show this code to take it back.",
    ]

    expect earlier(cast.ann, "/my-asks")
      == ["2N", "In a trade for your 3N", "The trade fell through"]
  })
}
