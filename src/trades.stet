// A trade is two swaps, one for each bottle, whose asks name each other.
import calls
import ./access
import ./catalog { ShadeLabel }
import ./promises
import ./rows/asks { Ask, Stage }
import ./state { State }

// The swap of the trade's other bottle, with its id. It's none unless this ask is part of a trade.
pub fn other_swap(db: State, ask: Ask) -> (Text, Ask)? {
  other_id = try ask.tied_to
  (other_id, db.asks.get(other_id) else panic("an ask is never deleted"))
}

pub fn other_stage(db: State, ask: Ask) -> Stage? { other_swap(db, ask)?.1.stage }

// ## What the other bottle means at the counter

// From then on there's no going back, so this bottle can only be handed over or cleared.
pub fn is_other_collected(db: State, ask: Ask) -> Bool { other_stage(db, ask) == some(:collected) }

// These two pass any swap that isn't part of a trade.
pub fn check_may_hand_over(db: State, ask: Ask) {
  if other_stage(db, ask) == some(:promised) {
    fail calls.invalid("This is a trade, and its other bottle hasn't been checked in yet.")
  }
}

pub fn check_may_end(db: State, ask: Ask) {
  if is_other_collected(db, ask) {
    fail calls.invalid("The other bottle has been collected, so this trade can't be ended.")
  }
}

// ## As one of its two people sees it

pub type TradeStatus =
  | waiting_for_both
  | waiting_for_yours
  | waiting_for_theirs
  | ready
  | done  // They have nothing left to bring or collect.
  | fell_through

pub data Trade { giving: ShadeLabel, getting: ShadeLabel, status: TradeStatus }

// These two return none unless the ask is part of a trade.
pub fn for_asker(db: State, ask: Ask) -> Trade? { shown(db, (try other_swap(db, ask)).1, ask) }

pub fn for_owner(db: State, ask: Ask) -> Trade? { shown(db, ask, (try other_swap(db, ask)).1) }

fn shown(db: State, giving: Ask, getting: Ask) -> Trade {
  Trade {
    giving: shade_of(db, giving),
    getting: shade_of(db, getting),
    status: status_of(giving.stage, getting.stage),
  }
}

pub fn shade_of(db: State, ask: Ask) -> ShadeLabel {
  catalog.label(db, access.any_bottle(db, ask.bottle_id).shade_id)
}

table status_of(giving: Stage, getting: Stage) -> TradeStatus {
  :promised                 | :promised                => :waiting_for_both
  :promised                 | :at_counter              => :waiting_for_yours
  :at_counter               | :promised                => :waiting_for_theirs
  :at_counter or :collected | :at_counter              => :ready
  _                         | :collected or :unclaimed => :done
  _                         | _                        => :fell_through
}

// ## How far apart its two swaps may be

// Tests an ask that has changed. `State.invariants` guards this.
pub fn ask_agrees(db: State, id: Str, changed: Ask?) -> Bool {
  ask = changed else return true
  other_id = ask.tied_to else return ask.stage is not :unclaimed
  other = db.asks.get(other_id) else return false
  other.tied_to == id
    and other.bottle_id != ask.bottle_id
    and db.bottles.get(ask.bottle_id)?.owner_id == other.asker_id
    and go_together(ask.stage, other.stage)
}

table go_together(one: Stage, other: Stage) -> Bool {
  :promised or :at_counter  | :promised or :at_counter  => true
  :at_counter or :collected | :at_counter or :collected => true
  :collected                | :unclaimed                => true
  :unclaimed                | :collected                => true
  _                         | _                         => one.has_fallen_through() and other.has_fallen_through()
}

// ## For proofs

// `State.rules` has it proved that every mutation keeps this.
pub spec fn are_in_step(db: State) -> Bool {
  every id: Text { ask_agrees(db, id, db.asks.row(id)) }
}

pub proof fn a_new_server_has_none() { claim are_in_step(State {}) }

// The harm would be for someone to part with their bottle and get nothing. This names the stages
// itself, so that a slip in `go_together` can't hide from it.
pub proof fn nobody_gives_without_getting(
  db: State,
  id: Text,
  other_id: Text,
  ask: Ask,
  other: Ask,
) {
  require are_in_step(db) and promises.are_recorded(db)
  require db.asks.row(id) == some(ask) and ask.tied_to == other_id
  require db.asks.row(other_id) == some(other)

  // Each of the two gets the other's bottle.
  claim db.bottles.row(ask.bottle_id)?.owner_id == other.asker_id
  claim db.bottles.row(other.bottle_id)?.owner_id == ask.asker_id

  // For as long as one bottle is promised, so is the other.
  claim if ask.stage is :promised | :at_counter | :collected | :unclaimed {
    db.bottles.row(other.bottle_id)?.place == some(:promised_to(other_id))
  }

  // A collected swap never moves again, so this is true from the hand-over on.
  claim if ask.stage is :collected { other.stage is :at_counter | :collected | :unclaimed }

  // The counter doesn't let go of someone's bottle until they've had theirs.
  claim if ask.stage is :unclaimed { other.stage is :collected }
}
