// The staff's side of a swap. A bottle is taken from a customer or given to one only against its
// code, which staff get from the customer in front of them. Each step also takes the `undos` that
// their screen showed, and a page that sends none is taken to have seen none.
import calls { Seen }
import server/backend { Staff, Tx }
import ./access
import ./account
import ./catalog { ShadeLabel }
import ./notices
import ./rows/asks { Ask }
import ./state { State }
import ./swaps
import ./trades

pub type Stage = asks.Stage

pub data Swap {
  key id: Text,
  shade: ShadeLabel,
  owner: Text,
  asker: Text,
  stage: Stage,
  since: Moment,
  undos: Int,  // With this, a screen that's behind can't pass for one that saw a later check-in.
  traded_for: OtherBottle?,
}

pub data OtherBottle { shade: ShadeLabel, stage: Stage, undos: Int }

// `under_way` includes the bottles to give back, and has the one that has waited longest first.
pub data Overview { under_way: List<Swap>, on_shelf: Int, collected: Int }

export query overview(_: Staff, db: State) -> Overview {
  claim if catalog.is_whole(db) { succeeds }
  claim if succeeds {
    every (id, ask) in db.asks.entries() {
      if ask.stage.is_in_drawer() {
        any swap in result.under_way { swap.id == id and swap.stage == ask.stage }
      }
    }
  }

  under_way = asks_at(db, :promised) + asks_at(db, :at_counter) + asks_at(db, :to_give_back)
  Overview {
    under_way: longest_waiting_first(db, under_way),
    on_shelf: db.bottles.count_by(it => it.is_on_shelf, true),
    collected: db.asks.count_by(it => it.stage, Stage.collected.name),
  }
}

fn asks_at(db: State, stage: Stage) -> List<(Text, Ask)> {
  claim every (id, ask) in result { db.asks.row(id) == some(ask) }
  claim every (id, ask) in db.asks.entries() {
    if ask.stage == stage { result.has((id, ask)) }
  }

  db.asks.all_with_key(it => it.stage, stage.name).to_list()
}

fn longest_waiting_first(db: State, saved: [(Text, Ask)]) -> List<Swap> {
  claim if catalog.is_whole(db) and every (id, ask) in saved { db.asks.row(id) == some(ask) } {
    succeeds
  }

  claim if succeeds {
    every (id, ask) in saved {
      any swap in result { swap.id == id and swap.stage == ask.stage }
    }
  }

  saved.map(((id, ask)) => shown(db, id, ask)).sorted_by(swap => swap.since)
}

// This finds a swap that's over too, so that staff can say what became of it.
export query look_up(staff: Staff, db: State, code: Text) -> Swap? {
  (id, ask) = try access.swap_with_code(db, staff, code)
  shown(db, id, ask)
}

// The owner has brought the bottle in, and it's sealed.
export mutation check_in(staff: Staff, edit db: State, edit tx: Tx, code: Text, undos: Int = 0) {
  claim if succeeds {
    moves_by_code(old db, db, code, undos, :promised, :at_counter)
  }

  (id, ask) = swap_to_move(db, staff, code, undos, :promised)
  swaps.advance(edit db, edit tx, id, ask, :at_counter)
}

// The bottle was checked in by mistake. The customer has usually gone, so this needs no code.
export mutation undo_check_in(_: Staff, edit db: State, edit tx: Tx, seen: Seen<Swap>) {
  claim if succeeds {
    (old db).asks.row(seen.value.id) is some(held)
      and held.stage is :at_counter
      and (held.changed_at, held.undos) == (seen.value.since, seen.value.undos)
      and db.asks.row(seen.value.id) is some(due)
      and due.stage is :promised
      and due.changed_at == (old tx).now
      and db.asks.differs_only_at(old db.asks, seen.value.id)
      and identical(db.codes, old db.codes)
  }

  (id, ask) = (seen.value.id, saved_swap(db, seen.value.id))
  check_may_undo(db, ask)
  seen.check_unchanged(shown(db, id, ask))
  undone = Ask { ..ask, undos: ask.undos + 1 }
  swaps.move(edit db, tx, id, undone, :promised)
  notices.announce_undo(db, edit tx, id, undone)
}

// The rules would all hold if every undo were refused, so this claims exactly when one isn't.
fn check_may_undo(db: State, ask: Ask) {
  claim succeeds
    == (ask.stage is :at_counter
      and not (ask.tied_to is some(other_id) and db.asks.row(other_id)?.stage == some(:collected)))

  if swaps.may_undo_check_in(db, ask) { return }

  // The rest only says why not.
  if ask.stage is :promised {
    fail calls.invalid("That bottle is due in, so it has no check-in to undo.")
  }

  swaps.check_stage(ask, :at_counter)
  fail calls.invalid("The other bottle has been collected, so this check-in can't be undone.")
}

// The owner has brought it in, but it's opened or isn't the shade that was listed.
export mutation turn_away(staff: Staff, edit db: State, edit tx: Tx, code: Text, undos: Int = 0) {
  claim if succeeds {
    moves_by_code(old db, db, code, undos, :promised, :turned_away)
  }

  (id, ask) = swap_to_move(db, staff, code, undos, :promised)
  swaps.advance(edit db, edit tx, id, ask, :turned_away)
}

export mutation hand_over(staff: Staff, edit db: State, edit tx: Tx, code: Text, undos: Int = 0) {
  claim if succeeds {
    moves_by_code(old db, db, code, undos, :at_counter, :collected)
  }

  (id, ask) = swap_to_move(db, staff, code, undos, :at_counter)
  trades.check_may_hand_over(db, ask)
  swaps.advance(edit db, edit tx, id, ask, :collected)
}

// The owner has come for a bottle that wasn't collected.
export mutation give_back(staff: Staff, edit db: State, edit tx: Tx, code: Text, undos: Int = 0) {
  claim if succeeds {
    moves_by_code(old db, db, code, undos, :to_give_back, :returned)
  }

  (id, ask) = swap_to_move(db, staff, code, undos, :to_give_back)
  swaps.advance(edit db, edit tx, id, ask, :returned)
}

// Ends a swap that nobody has come in for, and so needs no code.
export mutation end(_: Staff, edit db: State, edit tx: Tx, seen: Seen<Swap>) {
  claim if succeeds {
    db.asks.row(seen.value.id)?.stage is some(:called_off | :to_give_back)
      and (old db).asks.row(seen.value.id)?.undos == seen.value.undos
      and ends_no_other_swap(old db, db, seen.value.id)
  }

  (id, ask) = (seen.value.id, saved_swap(db, seen.value.id))
  trades.check_may_end(db, ask)
  ended = swaps.stage_once_ended(ask)
  seen.check_unchanged(shown(db, id, ask))
  swaps.advance(edit db, edit tx, id, ask, ended)
}

// Stops holding a bottle that its owner never came back for, or the second bottle of a trade that
// its collector never came for. So it needs no code.
export mutation clear(_: Staff, edit db: State, edit tx: Tx, seen: Seen<Swap>) {
  claim if succeeds {
    ((old db).asks.row(seen.value.id)?.stage, db.asks.row(seen.value.id)?.stage) is (
      some(:to_give_back),
      some(:cleared),
    ) | (some(:at_counter), some(:unclaimed))
      and (old db).asks.row(seen.value.id)?.undos == seen.value.undos
      and db.asks.differs_only_at(old db.asks, seen.value.id)
  }

  (id, ask) = (seen.value.id, saved_swap(db, seen.value.id))
  (from, to): (Stage, Stage) = if trades.is_other_collected(db, ask) {
    (:at_counter, :unclaimed)
  } else {
    (:to_give_back, :cleared)
  }

  swaps.check_stage(ask, from)
  seen.check_unchanged(shown(db, id, ask))
  swaps.advance(edit db, edit tx, id, ask, to)
}

fn saved_swap(db: State, id: Str) -> Ask {
  db.asks.get(id) else fail calls.not_found("There's no such swap.")
}

// The swap that has this code, with its id. This refuses one that isn't as the screen showed it.
fn swap_to_move(db: State, staff: Staff, code: Str, undos: Int, from: Stage) -> (Text, Ask) {
  (id, ask) =
    access.swap_with_code(db, staff, code) else fail calls.not_found("No swap has that code.")
  swaps.check_not_undone_since(undos, ask.undos)
  swaps.check_stage(ask, from)
  (id, ask)
}

fn shown(db: State, id: Str, ask: Ask) -> Swap {
  bottle = access.any_bottle(db, ask.bottle_id)
  Swap {
    id,
    shade: catalog.label(db, bottle.shade_id),
    owner: account.name_of(db, bottle.owner_id),
    asker: account.name_of(db, ask.asker_id),
    stage: ask.stage,
    since: ask.changed_at,
    undos: ask.undos,
    traded_for: other_bottle(db, ask),
  }
}

fn other_bottle(db: State, ask: Ask) -> OtherBottle? {
  (_, other) = try trades.other_swap(db, ask)
  OtherBottle { shade: trades.shade_of(db, other), stage: other.stage, undos: other.undos }
}

// ## For proofs

// One swap moves from one stage to the other. It has this code and this many undos, and no other
// ask changes, unless turning its bottle away ends a trade.
spec fn moves_by_code(
  before: State,
  after: State,
  typed: Str,
  undos: Int,
  from: Stage,
  to: Stage,
) -> Bool {
  any id: Text {
    swaps.has_code(before, id, typed)
      and before.asks.row(id)?.undos == undos
      and before.asks.row(id)?.stage == some(from)
      and after.asks.row(id)?.stage == some(to)
      and if to is :turned_away {
        ends_no_other_swap(before, after, id)
      } else {
        after.asks.differs_only_at(before.asks, id)
      }
  }
}

// No ask changes but this one and, in a trade, the one that it's tied to.
spec fn ends_no_other_swap(before: State, after: State, id: Str) -> Bool {
  every other_id: Text {
    other_id == id
      or before.asks.row(id)?.tied_to == other_id
      or identical(after.asks.row(other_id), before.asks.row(other_id))
  }
}
