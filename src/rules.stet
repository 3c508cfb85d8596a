// How each kind of row may change. `State.rules` asks these after every change, and passes none for
// a row that didn't exist or no longer does.
import ./rows/bottles { Bottle }

// Who a change is made for.
pub data Actor { id: Text, is_staff: Bool }

// A bottle is listed in its owner's name. After that it only moves, and is never deleted.
pub fn bottle_stays_itself(actor: Actor, before: Bottle?, after: Bottle?) -> Bool {
  bottle = after else return false
  earlier = before else return bottle.owner_id == actor.id and bottle.place is :on_shelf
  bottle == Bottle { ..earlier, place: bottle.place }
}

pub fn bottle_may_move(actor: Actor, before: Bottle?, after: Bottle?) -> Bool {
  (some(earlier), some(bottle)) = (before, after) else return true
  match (earlier.place, bottle.place) {
    (:on_shelf, :withdrawn) => actor.id == bottle.owner_id
    (:on_shelf, :removed) => actor.is_staff
    (from, to) => from == to
  }
}
