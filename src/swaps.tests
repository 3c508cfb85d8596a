import tasks
import test_tabs { css }
import server/scenarios { becomes_true, checkpoint, kill, start, wait }
import ./counter
import ./main { play }
import ./my_asks
import ./my_bottles
import ./shelf
import ./helpers/accounts { joined, signed_in }
import ./helpers/cast { Cast, rivals, stock_catalog }
import ./helpers/shown { askers_code, owners_code, statuses }
import ./helpers/steps { asked, listed, promise }

with scenarios, test_tabs

test "accepting gives the two of them one code, and takes the bottle off the shelf" {
  play(() => {
    Cast { ann, bo, cy, anns_3n, bos_ask, cys_ask, .. } = rivals()
    expect owners_code(ann) is none and askers_code(bo) is none
    ann.send(Server.my_bottles.accept(bos_ask))
    expect owners_code(ann)?.size == 7 and askers_code(bo) == owners_code(ann)
    expect statuses(bo) == [:promised] and statuses(cy) == [:in_line] and askers_code(cy) is none

    di = joined("di")
    expect di.send(Server.shelf.list()).is_empty()
    promised = "That bottle has already been promised to someone."
    expect asked(di, anns_3n) fails e and e.message == promised
    expect ann.send(Server.my_bottles.accept(cys_ask)) fails e and e.message == promised
    expect ann.send(Server.my_bottles.withdraw(anns_3n)) fails e and e.message == promised
    expect bo.send(Server.my_asks.retract(bos_ask)) fails e and e.message.contains("accepted")
  })
}

test "only the owner accepts, and not an ask that has been taken back" {
  play(() => {
    Cast { ann, bo, bos_ask, .. } = rivals()
    expect bo.send(Server.my_bottles.accept(bos_ask)) fails e and e.kind is :not_found
    bo.send(Server.my_asks.retract(bos_ask))
    expect ann.send(Server.my_bottles.accept(bos_ask)) fails e
      and e.message == "That ask has been taken back."
  })
}

test "either of the two can call a swap off, and the next in line gets a new code" {
  play(() => {
    Cast { ann, bo, cy, bos_ask, cys_ask, .. } = rivals()
    ann.send(Server.my_bottles.accept(bos_ask))
    (first_code, calling_off) = (owners_code(ann), Server.swaps.call_off(bos_ask))
    expect cy.send(calling_off) fails e and e.kind is :not_found
    each(copy ann, copy bo).send(calling_off)
    expect statuses(bo) == [:called_off] and askers_code(bo) is none and statuses(cy) == [:waiting]

    ann.send(Server.my_bottles.accept(cys_ask))
    expect askers_code(cy) is not none and askers_code(cy) != first_code

    // A press on a screen that's behind doesn't undo the new promise.
    expect ann.send(calling_off) fails e and e.message == "That swap has been called off."
    expect statuses(cy) == [:promised]
  })
}

test "an owner accepts two asks at once, and only one person is promised the bottle" {
  play(() => {
    Cast { ann, bo, cy, bos_ask, cys_ask, .. } = rivals()
    simulate(only: [], () => {
      ids = [copy bos_ask, copy cys_ask]
      replies = tasks.map_index(2, i => ann.post_call(Server.my_bottles.accept(ids[i])))
      expect replies.count(reply => reply.status() == 200) == 1
      expect [askers_code(bo), askers_code(cy)].filter(code => code is not none)
        == [owners_code(ann)]
    })
  })
}

test "an ask is accepted as it's taken back, and both people end up with the same story" {
  play(() => {
    Cast { ann, bo, bos_ask, .. } = rivals()
    simulate(only: [], () => {
      replies = tasks.map_index(2, i => {
        if i == 0 {
          ann.post_call(Server.my_bottles.accept(bos_ask))
        } else {
          bo.post_call(Server.my_asks.retract(bos_ask))
        }
      })

      expect replies.count(reply => reply.status() == 200) == 1
      if replies[0].status() == 200 {
        expect statuses(bo) == [:promised] and askers_code(bo) == owners_code(ann)
      } else {
        expect statuses(bo).is_empty() and owners_code(ann) is none
      }
    })
  })
}

test "an acceptance is saved once through a crash, and its code outlasts a restart" {
  play(() => {
    Cast { ann, bo, cy, bos_ask, .. } = rivals()
    same_call = ann.with_header("idempotency-key", "accept")
    _ = simulate(() => same_call.post_call(Server.my_bottles.accept(bos_ask)))
    same_call.send(Server.my_bottles.accept(bos_ask))
    code = owners_code(ann)
    kill()
    start([])
    expect code is not none and askers_code(bo) == code and statuses(cy) == [:in_line]
  })
}

test "a code that's drawn a second time is thrown back, even if its swap is long over" {
  var db = State {}
  for draw in [0, 0, 0, 1] {
    for _ in 0..6 { Random.below.answer_next(draw) }
  }

  for ask_id in ["first", "second"] { issue_code(edit db, ask_id) }
  for (text, ask_id) in [("222-222", "first"), ("333-333", "second")] {
    expect db.codes.find(it => it.lookup, codes.lookup_key(text))?.0 == ask_id
  }
}

test "a trade's second code is thrown back if it's the same as the first, or as an earlier one" {
  var db = State {}
  for draw in [0, 1, 1, 0, 2] {
    for _ in 0..6 { Random.below.answer_next(draw) }
  }

  issue_code(edit db, "gift")
  issue_two_codes(edit db, "first", "second")
  for (text, ask_id) in [("222-222", "gift"), ("333-333", "first"), ("444-444", "second")] {
    expect db.codes.find(it => it.lookup, codes.lookup_key(text))?.0 == ask_id
  }
}

test "a code is in no mail and no log, from the acceptance to the collection" {
  play(() => {
    (cast, staff, since) = (rivals(), signed_in("admin"), checkpoint())
    code = promise(cast.ann, cast.bos_ask)
    _ = staff.send(Server.counter.look_up(code))
    expect staff.send(Server.counter.hand_over(code)) fails e and e.kind is :invalid
    staff.send(Server.counter.check_in(code))
    staff.send(Server.counter.hand_over(code))
    wait(1m)
    expect since.places_reached("Nuvo Skin 3N").has(:mail("bo@example.com"))
    expect since.places_reached(code).is_empty()
  })
}

// ## Through the page

test "a customer asks, the owner accepts, and both screens show the same code" {
  play(() => {
    (ann, bo) = (joined("ann"), joined("bo"))
    bottle = listed(ann, stock_catalog().sand)
    (owner, asker) = (ann.open_tab("/my-bottles"), bo.open_tab("/bottles/{bottle}"))
    expect owner.count(css(".to-do")) == 0
    asker.type("A line for the owner (optional)", "Please!")
    asker.click("Ask for this bottle")
    expect asker.is_visible("Waiting for the owner's answer")
    asker.click("Shelf")
    expect asker.texts(css(".badge")) == ["Asked"]
    asker.click("My asks")

    expect becomes_true(5s, () => owner.texts(css(".message")) == ["“Please!”"])
    expect owner.is_visible("1 customer is asking") and owner.texts(css(".to-do")) == ["1"]
    wait(1s)
    owner.click("Accept ask 1 for Sand")
    code = owners_code(ann) else "none"
    expect owner.texts(css(".code")) == [code] and owner.texts(css(".to-do")) == ["1"]
    expect becomes_true(5s, () => asker.texts(css(".code")) == [code])
    expect asker.texts(css(".to-do")) == ["1"] and owner.has_text(css(".instructions"), "Bring")
  })
}

test "the others stay in line, and are back to waiting when the swap is called off" {
  play(() => {
    Cast { ann, bo, cy, bos_ask, .. } = rivals()
    ann.send(Server.my_bottles.accept(bos_ask))
    (bos_tab, cys_tab) = (bo.open_tab("/my-asks"), cy.open_tab("/my-asks"))
    expect cys_tab.has_text(css(".progress"), "still in line")
      and cys_tab.count(css(".code, .to-do")) == 0

    bos_tab.click("Call off the swap of 3N")
    bos_tab.click("Call it off")
    expect bos_tab.texts(css(".outcome")) == ["Called off"] and bos_tab.count(css(".code")) == 0
    expect becomes_true(5s, () => cys_tab.is_visible("Waiting for the owner's answer"))
    wait(1s)
    cys_tab.click("Take back the ask for 3N")
    expect cys_tab.has_text(css("main"), "You aren't waiting for anything.")
  })
}

test "an owner declines the ask that they pressed" {
  play(() => {
    Cast { ann, bo, cy, .. } = rivals()
    tab = ann.open_tab("/my-bottles")
    expect tab.is_visible("2 customers are asking")
    tab.click("Decline ask 2 for 3N")
    tab.click(css("dialog button", text: "Decline"))
    expect tab.texts(css(".message")) == ["“It's my summer shade”"] and statuses(bo) == [:waiting]
    expect cy.open_tab("/my-asks").texts(css(".outcome")) == ["The owner declined"]
  })
}

test "an owner whose screen is behind is told that the bottle is already promised" {
  play(() => {
    Cast { ann, cy, bos_ask, .. } = rivals()
    tab = ann.open_tab("/my-bottles")
    tab.set_network(:late_request(2s))
    tab.click("Accept ask 2 for 3N")
    ann.send(Server.my_bottles.accept(bos_ask))
    expect becomes_true(10s, () => tab.has_text(css("body"), "already been promised to someone"))
    expect statuses(cy) == [:in_line]
  })
}

test "an owner sees their code, whatever the network does to their acceptance" {
  play(() => {
    Cast { ann, bo, .. } = rivals()
    tab = ann.open_tab("/my-bottles")
    tab.set_network(each(:lost_request(1), :lost_reply(1), :repeat(5s)))
    tab.click("Accept ask 1 for 3N")
    wait(45s)
    expect tab.texts(css(".code")) == [askers_code(bo) else "none"]
    expect not tab.has_text(css("body"), "That ask")
  })
}

test "a ticket is sent under the names that an earlier release's tabs read" {
  play(() => {
    cast = rivals()
    code = promise(cast.ann, cast.bos_ask)
    expect cast.bo.post_call(Server.my_asks.list()).json_at("0.ticket")
      == json.fill(`{"ask_id":?,"code":?,"is_at_counter":false,"undos":0}`, cast.bos_ask, code)
  })
}
