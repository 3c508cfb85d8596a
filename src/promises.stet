// Why a bottle is never promised to two people. An ask that holds a bottle has to be the one that
// the bottle names, and a bottle names only one. `State.invariants` guards that, and `State.rules`
// has it proved of every mutation.
import ./rows/asks { Ask }
import ./rows/bottles { Bottle }
import ./state { State }

// Tests an ask that has changed.
pub fn ask_agrees(db: State, id: Str, changed: Ask?) -> Bool {
  ask = changed else return true
  not ask.stage.holds_bottle() or db.bottles.get(ask.bottle_id)?.place == some(:promised_to(id))
}

// Tests a bottle that has changed. It can't leave an ask that still holds it.
pub fn bottle_agrees(db: State, before: Bottle?, after: Bottle?) -> Bool {
  some(:promised_to(ask_id)) = before?.place else return true
  after?.place == before?.place or db.asks.get(ask_id)?.stage.holds_bottle() != true
}

pub spec fn are_recorded(db: State) -> Bool {
  every id: Text {
    if db.asks.row(id) is some(ask) and ask.stage.holds_bottle() {
      db.bottles.row(ask.bottle_id)?.place == some(:promised_to(id))
    }
  }
}

pub proof fn a_new_server_has_none() { claim are_recorded(State {}) }

// This names the stages itself, so that a slip in `holds_bottle` can't hide from it.
pub proof fn one_person_per_bottle(db: State, first_id: Text, second_id: Text) {
  require are_recorded(db)
  claim if db.asks.row(first_id) is some(first)
      and db.asks.row(second_id) is some(second)
      and first.bottle_id == second.bottle_id
      and first.stage is :promised | :at_counter | :collected | :unclaimed
      and second.stage is :promised | :at_counter | :collected | :unclaimed {
    first_id == second_id
  }
}
