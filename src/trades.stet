// A trade is two swaps, one for each bottle, whose asks name each other. This file says how far
// apart the two may be. `State.invariants` guards that.
import ./rows/asks { Ask, Stage }
import ./state { State }

// The swap of the trade's other bottle, with its id. It's none unless this ask is part of a trade.
pub fn other_swap(db: State, ask: Ask) -> (Text, Ask)? {
  other_id = try ask.tied_to
  (other_id, db.asks.get(other_id) else panic("an ask is never deleted"))
}

pub fn other_stage(db: State, ask: Ask) -> Stage? { other_swap(db, ask)?.1.stage }

// Tests an ask that has changed.
pub fn ask_agrees(db: State, id: Str, changed: Ask?) -> Bool {
  ask = changed else return true
  other_id = ask.tied_to else return ask.stage is not :unclaimed
  other = db.asks.get(other_id) else return false
  other.tied_to == id
    and other.bottle_id != ask.bottle_id
    and db.bottles.get(ask.bottle_id)?.owner_id == other.asker_id
    and go_together(ask.stage, other.stage)
}

table go_together(one: Stage, other: Stage) -> Bool {
  :promised or :at_counter  | :promised or :at_counter  => true
  :at_counter or :collected | :at_counter or :collected => true
  :collected                | :unclaimed                => true
  :unclaimed                | :collected                => true
  _                         | _                         => one.has_fallen_through() and other.has_fallen_through()
}
