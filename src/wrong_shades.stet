// Why a bottle's counts say nothing about its owner. They leave the owner out, so if the owner wore
// its shade, they'd differ from another bottle's by the owner's list. This file is only for proofs.
import ./matching { score_by_the_brief, share_of_score, worn_by }
import ./rows/asks { Ask }
import ./rows/bottles { Bottle }
import ./state { State }

// Whether a bottle's owner wears its shade, while it's on the shelf or a call-off could put it
// back. That includes a call-off that follows the undoing of a check-in.
spec fn is_worn_and_listed(db: State, id: Str) -> Bool {
  bottle = db.bottles.row(id) else return false
  could_go_back = bottle.place is :promised_to(ask_id)
    and db.asks.row(ask_id) is some(ask)
    and ask.bottle_id == id
    and (ask.stage is :promised or (ask.stage is :at_counter and not is_other_collected(db, ask)))

  (bottle.place is :on_shelf or could_go_back) and worn_by(db, bottle.owner_id).has(bottle.shade_id)
}

// Whether this swap is part of a trade whose other bottle has been handed over.
spec fn is_other_collected(db: State, ask: Ask) -> Bool {
  ask.tied_to is some(other_id) and db.asks.row(other_id)?.stage == some(:collected)
}

// `State.rules` has this proved of every change. It allows for the lists and bottles that an
// earlier release saved together.
pub spec fn nobody_comes_to_wear_and_list(before: State, after: State) -> Bool {
  every id: Text {
    if is_worn_and_listed(after, id) { is_worn_and_listed(before, id) }
  }
}

// The harm would be that two bottles of one shade had different counts.
pub proof fn owners_make_no_difference(
  db: State,
  viewer_id: Str,
  own_shade_id: Str,
  first_id: Text,
  second_id: Text,
  first: Bottle,
  second: Bottle,
) {
  require every (id, list) in db.shade_lists.entries() { list.owner == id }
  require db.bottles.row(first_id) == some(first) and first.place is :on_shelf
  require db.bottles.row(second_id) == some(second) and second.place is :on_shelf
  require first.shade_id == second.shade_id
  require not is_worn_and_listed(db, first_id) and not is_worn_and_listed(db, second_id)

  claim score_by_the_brief(db, viewer_id, first) == score_by_the_brief(db, viewer_id, second)
  claim share_of_score(db, viewer_id, first, own_shade_id)
    == share_of_score(db, viewer_id, second, own_shade_id)
}
