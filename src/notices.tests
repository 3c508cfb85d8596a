import calls { Seen }
import server/scenarios { TestClient, wait }
import ./counter
import ./main { play }
import ./my_asks { AskStatus }
import ./my_bottles
import ./people
import ./swaps
import ./helpers/accounts { id_of, joined, signed_in }
import ./helpers/cast { Cast, agree, bring_both, give_and_check_in, rivals, traders }
import ./helpers/mail { during_outage, from_now, mail_from, mail_held_up, mail_to, subjects_to }
import ./helpers/shown { as_seen, bottle_status, statuses }
import ./helpers/steps { Ending, asked, check_in, end, end_swap, promise, undo }

with scenarios

// The whole of a mail about a Nuvo Skin bottle, which links to the screen that shows it.
fn about(subject: Str, shade: Str, screen: Str = "my-bottles") -> Text {
  "{subject}: Nuvo Skin {shade}.\n\nhttps://app.example/{screen}\n"
}

fn ready_with(shade: Str) -> Text { about(ready, shade, "my-asks") }

fn not_here_with(shade: Str) -> Text { about(not_here, shade, "my-asks") }

const accepted = "The owner said yes, and your code is ready"
const ready = "Your bottle is ready to collect"
const called_off = "Your swap has been called off"
const turned_away = "The bottle didn't pass the counter's check"
const take_back = "Your bottle wasn't collected, so please take it back"
const not_held = "The counter is no longer holding your bottle"
const agreed = "Your trade is agreed, so please bring your bottle to the counter"
const awaited = "Your trade is waiting for your bottle"
const fell_through = "Your trade has fallen through"
const come_back = "Your trade has fallen through, so please come and take your bottle back"
const mistake = "The check-in was a mistake, so please bring your bottle to the counter"
const not_here = "The bottle isn't at the counter after all"

test "an owner is mailed once about each asker, however often they ask" {
  play(() => {
    (cast, di) = (rivals(), joined("di"))
    since = from_now()
    for _ in 0..3 { di.send(Server.my_asks.retract(asked(di, cast.anns_3n))) }
    expect mail_to("ann", since) == [about("Someone has asked for your bottle", "3N")]
    expect mail_to("di", since).is_empty()
  })
}

test "an asker is mailed when they're accepted and when the bottle is in, without the code" {
  play(() => {
    cast = rivals()
    since = from_now()
    code = promise(cast.ann, cast.bos_ask)
    wait(1m)
    signed_in("admin").send(Server.counter.check_in(code))
    expect mail_to("bo", since) == [about(accepted, "3N", "my-asks"), ready_with("3N")]
    expect mail_to("ann", since).is_empty() and mail_to("cy", since).is_empty()
  })
}

test "mail outlasts an outage of up to three days, and is given up after that" {
  set_time_limit(2m)
  (outage, sent) = each((71h, 1), (73h, 0))
  play(() => {
    cast = rivals()
    mail = mail_held_up(() => {
      _ = promise(cast.ann, cast.bos_ask)
      wait(outage)
    })

    expect mail.1.size == sent
  })
}

test "when one of the two calls a swap off, the other is mailed, even after an outage" {
  play(() => {
    cast = rivals()
    _ = promise(cast.ann, cast.bos_ask)
    mail = mail_held_up(() => { cast.bo.send(Server.swaps.call_off(cast.bos_ask)) })
    expect mail == ([about(called_off, "3N")], [])
  })
}

test "each end of a swap mails just the people who need to know, and names nobody" {
  set_time_limit(2m)
  (ending, to_owner, to_asker): (Ending, List<Text>, List<Text>) = each(
    (Ending.called_off, [], [called_off]),
    (Ending.ended_by_staff, [called_off], [called_off]),
    (Ending.turned_away, [], [turned_away]),
    (Ending.collected, [], [ready]),
    (Ending.never_collected, [take_back], [ready, not_held]),
  )

  play(() => {
    cast = rivals()
    (code, since) = (promise(cast.ann, cast.bos_ask), from_now())
    end_swap(ending, cast.ann, signed_in("admin"), code)
    expect mail_to("ann", since) == to_owner.map(subject => about(subject, "3N"))
    expect mail_to("bo", since) == to_asker.map(subject => about(subject, "3N", "my-asks"))
    expect mail_to("cy", since).is_empty()
  })
}

// ## Mail that's held up

test "after an outage, an asker isn't told that a swap is on once it's been called off" {
  play(() => {
    cast = rivals()
    mail = mail_held_up(() => {
      _ = promise(cast.ann, cast.bos_ask)
      wait(5m)
      cast.ann.send(Server.swaps.call_off(cast.bos_ask))
    })

    expect mail == ([], [about(called_off, "3N", "my-asks")])
  })
}

test "after an outage, an owner isn't told that a swap is off once they've agreed another" {
  play(() => {
    cast = rivals()
    _ = promise(cast.ann, cast.bos_ask)
    mail = mail_held_up(() => {
      cast.bo.send(Server.swaps.call_off(cast.bos_ask))
      cast.ann.send(Server.my_bottles.accept(cast.cys_ask))
    })

    expect mail == ([], [])
  })
}

test "after an outage, an asker still hears of a call-off if the bottle went to someone else" {
  play(() => {
    cast = rivals()
    _ = promise(cast.ann, cast.bos_ask)
    mail = mail_held_up(() => {
      cast.ann.send(Server.swaps.call_off(cast.bos_ask))
      cast.ann.send(Server.my_bottles.accept(cast.cys_ask))
    })

    expect mail == ([], [about(called_off, "3N", "my-asks")])
  })
}

test "after an outage, an owner isn't called in for a bottle that the counter no longer has" {
  play(() => {
    (cast, staff) = (rivals(), signed_in("admin"))
    code = promise(cast.ann, cast.bos_ask)
    mail = mail_held_up(() => {
      end_swap(:never_collected, cast.ann, staff, code)
      staff.send(each(Server.counter.give_back(code), Server.counter.clear(as_seen(staff, code))))
    })

    expect mail == ([], [about(not_held, "3N", "my-asks")])
  })
}

type Move =
  | accept_oldest
  | accept_newest
  | owner_calls_off
  | asker_calls_off
  | check_in
  | undo
  | turn_away
  | hand_over
  | end
  | give_back
  | clear

type Moves = List<Move> where it.size <= 10

// Chance alone would seldom reach an undo. A test starts with none, some or all of these moves.
const up_to_an_undo: List<Move> = [:accept_oldest, :check_in, :undo]

type Progress = Int where 0 <= it <= 3

// Makes a move if it's possible. Bo and Cy ask again whenever they can.
fn try_move(cast: Cast, staff: TestClient, move: Move) {
  for asker in [copy cast.bo, copy cast.cy] {
    _ = asker.post_call(Server.my_asks.ask(cast.anns_3n, ""))
  }

  bottle = copy cast.ann.send(Server.my_bottles.list())[0]
  if bottle.ticket is some(ticket) {
    calling_off = Server.swaps.call_off(ticket.ask_id, ticket.total_undos)
    swap = copy staff.send(Server.counter.overview()).under_way[0]
    _ = match move {
      :accept_oldest | :accept_newest => return
      :owner_calls_off => cast.ann.post_call(calling_off)
      :asker_calls_off =>
        (if swap.asker == "bo" { cast.bo } else { cast.cy }).post_call(calling_off)
      :check_in => staff.post_call(Server.counter.check_in(ticket.code, swap.undos))
      :undo => staff.post_call(Server.counter.undo_check_in(Seen.of(swap)))
      :turn_away => staff.post_call(Server.counter.turn_away(ticket.code, swap.undos))
      :hand_over => staff.post_call(Server.counter.hand_over(ticket.code, swap.undos))
      :give_back => staff.post_call(Server.counter.give_back(ticket.code, swap.undos))
      :clear => staff.post_call(Server.counter.clear(Seen.of(swap)))
      :end => staff.post_call(Server.counter.end(Seen.of(swap)))
    }
  } else if bottle.status is :on_shelf {
    ask = bottle.asks[if move is :accept_newest { bottle.asks.size - 1 } else { 0 }]
    cast.ann.send(Server.my_bottles.accept(ask.id))
  }
}

// What an asker has to be told, if their latest swap stands here.
table news_for_asker(status: AskStatus) -> Str? {
  :promised    => accepted
  :at_counter  => ready
  :turned_away => turned_away
  :returned    => not_held
  else         => none
}

test "whatever happens during an outage, the mail that follows agrees with the screens" (
  progress: Progress,
  moves: Moves,
) {
  set_time_limit(5m)
  play(() => {
    (cast, staff) = (rivals(), signed_in("admin"))
    var is_undone = false  // Whether the bottle is due in, and an undo was its last move.
    since = during_outage(() => {
      for move in up_to_an_undo[..progress] + moves {
        was_held = bottle_status(cast.ann) is :at_counter
        try_move(cast, staff, move)
        is_undone = bottle_status(cast.ann) is :promised and (was_held or is_undone)
        wait(1m)
      }
    })

    for (name, asker) in [("bo", copy cast.bo), ("cy", copy cast.cy)] {
      latest = statuses(asker).first_where(it => it is not :waiting | :in_line | :gone)
      subjects = subjects_to(name, since)
      if latest is some(:called_off) {
        expect subjects.all(it => it == called_off)
      } else if latest is some(:promised) and is_undone {
        expect subjects == [Text(not_here)]
      } else if latest is some(status) and news_for_asker(status) is some(news) {
        expect subjects == [Text(news)]
      } else {
        expect subjects.is_empty()
      }
    }

    subjects = subjects_to("ann", since)
    match bottle_status(cast.ann) {
      :on_shelf => expect subjects.all(it => it == called_off)
      :promised if is_undone => expect subjects == [Text(mistake)]
      :to_take_back => expect subjects == [Text(take_back)]
      else => expect subjects.is_empty()
    }
  })
}

// ## Trades

test "a trade mails whoever has to bring a bottle, and then both when theirs are ready" {
  play(() => {
    cast = traders()
    since = from_now()
    (sam, (for_3n, for_2n)) = (copy cast.sam, agree(cast))
    expect mail_to("ann", since).is_empty() and mail_to("bo", since) == [about(agreed, "2N")]

    is_3n_first = each(true, false)
    (first, second) = if is_3n_first { (for_3n, for_2n) } else { (for_2n, for_3n) }
    expect mail_from(() => sam.send(Server.counter.check_in(first)))
      == if is_3n_first { ([], [about(awaited, "2N")]) } else { ([about(awaited, "3N")], []) }
    expect mail_from(() => sam.send(Server.counter.check_in(second)))
      == ([ready_with("2N")], [ready_with("3N")])
    expect mail_from(() => {
      sam.send(Server.counter.hand_over(first))
      sam.send(each(Server.counter.hand_over(second), Server.counter.clear(as_seen(sam, second))))
    }) == ([], [])
  })
}

test "when one person calls a trade off, the other gets one mail" {
  play(() => {
    cast = traders()
    _ = agree(cast)
    expect mail_from(() => cast.bo.send(Server.swaps.call_off(cast.bos_ask)))
      == ([about(fell_through, "3N")], [])
  })
}

test "when a trade falls through at the counter, each gets one mail, and comes if their bottle is in" {
  set_time_limit(3m)
  play(() => {
    cast = traders()
    (sam, (for_3n, for_2n)) = (copy cast.sam, agree(cast))
    (is_3n_in, is_2n_in) = (each(true, false), each(true, false))
    if is_3n_in { sam.send(Server.counter.check_in(for_3n)) }
    if is_2n_in { sam.send(Server.counter.check_in(for_2n)) }
    is_turned_away = not is_2n_in and each(true, false)
    ending = if is_turned_away {
      Server.counter.turn_away(for_2n)
    } else {
      Server.counter.end(as_seen(sam, for_2n))
    }

    expect mail_from(() => sam.send(ending))
      == (
        [about(if is_3n_in { come_back } else { fell_through }, "3N")],
        [about(if is_2n_in { come_back } else { fell_through }, "2N")],
      )

    if is_3n_in {
      expect mail_from(() => sam.send(Server.counter.give_back(for_3n))) == ([], [])
    }
  })
}

test "staff aren't mailed about what they do to their own trade" {
  play(() => {
    cast = traders()
    admin = signed_in("admin")
    _ = admin.send(Server.people.set_role(id_of(admin, "bo"), :staff))
    (bo, (for_3n, for_2n)) = (signed_in("bo"), agree(cast))
    expect mail_from(() => bo.send(Server.counter.check_in(for_3n))) == ([], [])
    expect mail_from(() => bo.send(Server.counter.check_in(for_2n))) == ([ready_with("2N")], [])
    expect mail_from(() => bo.send(Server.counter.end(as_seen(bo, for_3n))))
      == ([about(come_back, "3N")], [])
  })
}

test "after an outage, each person hears only where their trade now stands" {
  set_time_limit(3m)
  play(() => {
    cast = traders()
    (sam, steps_taken) = (copy cast.sam, each(0..4))
    mail = mail_held_up(() => {
      (for_3n, for_2n) = agree(cast)
      steps = [
        Server.counter.check_in(for_3n),
        Server.counter.check_in(for_2n),
        Server.counter.hand_over(for_2n),
      ]

      for step in steps[..steps_taken] { sam.send(step) }
    })

    expect mail == match steps_taken {
      0 => ([], [about(agreed, "2N")])
      1 => ([], [about(awaited, "2N")])
      2 => ([ready_with("2N")], [ready_with("3N")])
      else => ([], [ready_with("3N")])
    }
  })
}

test "after an outage, nobody is called in for a trade's bottle that they already have back" {
  play(() => {
    cast = traders()
    mail = mail_held_up(() => {
      (for_3n, _) = bring_both(cast)
      end(cast.sam, for_3n)
      cast.sam.send(Server.counter.give_back(for_3n))
    })

    expect mail == ([], [about(come_back, "2N")])
  })
}

test "after an outage, a trade isn't called off to someone who has since swapped either bottle" {
  play(() => {
    cast = traders()
    Cast { sam, ann, bo, cy, anns_3n, .. } = cast
    is_for_bo = each(true, false)
    mail = mail_held_up(() => {
      sam.send(Server.counter.turn_away(agree(cast).1))
      ann.send(Server.my_bottles.accept(asked(if is_for_bo { bo } else { cy }, anns_3n)))
    })

    expect mail.0.all(it => it.starts_with("Someone has asked"))
    expect mail.1
      == if is_for_bo { [about(accepted, "3N", "my-asks")] } else { [about(fell_through, "2N")] }
  })
}

// ## Undoing a check-in

test "an undo mails each of the two once, and the next check-in sends its usual mail" {
  play(() => {
    cast = traders()
    _ = asked(cast.cy, cast.anns_3n)
    (sam, code, since) = (copy cast.sam, give_and_check_in(cast), from_now())
    expect mail_from(() => undo(sam, code)) == ([about(mistake, "3N")], [not_here_with("3N")])
    expect mail_from(() => check_in(sam, code)) == ([], [ready_with("3N")])
    expect mail_to("cy", since).is_empty()
  })
}

test "an undo in a trade mails each of the two once, and only asks for that bottle" {
  play(() => {
    cast = traders()
    (sam, (for_3n, for_2n), is_3n_in) = (copy cast.sam, agree(cast), each(false, true))
    if is_3n_in { sam.send(Server.counter.check_in(for_3n)) }
    sam.send(Server.counter.check_in(for_2n))
    expect mail_from(() => undo(sam, for_2n)) == ([not_here_with("2N")], [about(mistake, "2N")])
    expect mail_from(() => check_in(sam, if is_3n_in { for_2n } else { for_3n }))
      == if is_3n_in {
        ([ready_with("2N")], [ready_with("3N")])
      } else {
        ([], [about(awaited, "2N")])
      }
  })
}

test "staff aren't mailed about undoing their own swap's check-in" {
  play(() => {
    cast = traders()
    (admin, code, name) = (signed_in("admin"), give_and_check_in(cast), each("ann", "bo"))
    _ = admin.send(Server.people.set_role(id_of(admin, name), :staff))
    expect mail_from(() => undo(signed_in(name), code))
      == if name == "ann" { ([], [not_here_with("3N")]) } else { ([about(mistake, "3N")], []) }
  })
}

test "an undo that's refused sends no mail" {
  play(() => {
    cast = traders()
    Cast { sam, ann, bo, cy, .. } = cast
    code = promise(cast.ann, cast.bos_ask)
    expect mail_from(() => { expect undo(sam, code) fails e and e.kind is :invalid }) == ([], [])
    sam.send(Server.counter.check_in(code))
    undoing = Server.counter.undo_check_in(as_seen(sam, code))
    for customer in [ann, bo, cy] {
      expect mail_from(() => { expect customer.post_call(undoing).status() == 403 }) == ([], [])
    }

    end(sam, code)
    expect mail_from(() => { expect undo(sam, code) fails e and e.kind is :invalid }) == ([], [])
  })
}

test "after an outage, only the last of a bottle's check-ins and undos is told, and just once" {
  set_time_limit(2m)
  play(() => {
    cast = traders()
    (sam, code, steps_taken) = (copy cast.sam, promise(cast.ann, cast.bos_ask), each(2..=5))
    mail = mail_held_up(() => {
      for step in 0..steps_taken {
        if step % 2 == 0 { check_in(sam, code) } else { undo(sam, code) }
      }
    })

    expect mail
      == if steps_taken % 2 == 0 {
        ([about(mistake, "3N")], [not_here_with("3N")])
      } else {
        ([], [ready_with("3N")])
      }
  })
}

test "after an outage, neither of a trade's bottles is called ready if one's check-in was undone" {
  play(() => {
    cast = traders()
    (sam, is_in_again) = (copy cast.sam, each(false, true))
    mail = mail_held_up(() => {
      (_, for_2n) = bring_both(cast)
      undo(sam, for_2n)
      if is_in_again { check_in(sam, for_2n) }
    })

    expect mail
      == if is_in_again {
        ([ready_with("2N")], [ready_with("3N")])
      } else {
        ([not_here_with("2N")], [about(mistake, "2N")])
      }
  })
}

test "after an outage, news of an undo outlasts a check-in of the trade's other bottle" {
  play(() => {
    cast = traders()
    (sam, (for_3n, for_2n)) = (copy cast.sam, agree(cast))
    (to_ann, to_bo) = mail_held_up(() => {
      sam.send(Server.counter.check_in(for_2n))
      undo(sam, for_2n)
      sam.send(Server.counter.check_in(for_3n))
    })

    expect to_ann == [not_here_with("2N")]
    expect to_bo.sorted() == [about(mistake, "2N"), about(awaited, "2N")]
  })
}

test "after an outage, someone is told once that a trade is waiting for them, despite an undo" {
  play(() => {
    cast = traders()
    (sam, (for_3n, _)) = (copy cast.sam, agree(cast))
    mail = mail_held_up(() => {
      sam.send(Server.counter.check_in(for_3n))
      undo(sam, for_3n)
      check_in(sam, for_3n)
    })

    expect mail == ([], [about(awaited, "2N")])
  })
}
