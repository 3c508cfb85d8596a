// How each kind of row may change. `State.rules` asks these after every change, and passes none for
// a row that didn't exist or no longer does.
import server/members { Members }
import ./rows/asks { Ask, Stage }
import ./rows/bottles { Bottle }
import ./rows/products { Product, Shade }
import ./state { State }

// Who a change is made for.
pub data Actor { id: Text, is_staff: Bool }

pub fn is_disabled(accounts: Members, user_id: Str) -> Bool {
  accounts.get(user_id)?.disabled == true
}

// A row whose name is new or changed is the only one to have it. Pairs that an earlier release
// saved can stay.
pub fn product_stays_apart(db: State, id: Str, before: Product?, after: Product?) -> Bool {
  product = after else return true
  before == after
    or db.products
      .all_with_key(it => it.likeness, product.likeness_key())
      .keys()
      .all(it => it == id)
}

pub fn shade_stays_apart(db: State, id: Str, before: Shade?, after: Shade?) -> Bool {
  shade = after else return true
  (before?.product_id == shade.product_id and before?.name == shade.name)
    or db.shades.all_with_key(it => it.likeness, shade.likeness_key()).keys().all(it => it == id)
}

// A bottle is listed in its owner's name. After that it only moves, and is never deleted.
pub fn bottle_stays_itself(actor: Actor, before: Bottle?, after: Bottle?) -> Bool {
  bottle = after else return false
  earlier = before else return bottle.owner_id == actor.id and bottle.place is :on_shelf
  bottle == Bottle { ..earlier, place: bottle.place }
}

pub fn bottle_may_move(
  db_before: State,
  db: State,
  accounts: Members,
  actor: Actor,
  id: Str,
  before: Bottle?,
  after: Bottle?,
) -> Bool {
  (some(earlier), some(bottle)) = (before, after) else return true
  is_owner_disabled = is_disabled(accounts, bottle.owner_id)
  match (earlier.place, bottle.place) {
    (:on_shelf, :withdrawn) => actor.id == bottle.owner_id
    (:on_shelf, :removed) => actor.is_staff
    (:on_shelf, :promised_to(ask_id)) => db.asks.get(ask_id) is some(ask)
      and (actor.id == bottle.owner_id or takes_offer(db_before, db, actor, ask))
      and ask.stage is :promised
      and ask.bottle_id == id
    (:promised_to(ask_id), :on_shelf) =>
      db.asks.get(ask_id)?.stage == some(:called_off) and not is_owner_disabled
    (:promised_to(ask_id), :withdrawn) => db.asks.get(ask_id)?.stage == some(:to_give_back)
    (:promised_to(ask_id), :removed) => db.asks.get(ask_id)?.stage == some(:turned_away)
      or (db.asks.get(ask_id)?.stage == some(:called_off) and is_owner_disabled)
    (from, to) => from == to
  }
}

// An ask is made in the asker's name, for someone else's bottle that's on the shelf, and may offer
// one of their own that's there too. An owner's side of a trade is promised from the start. After
// that an ask only moves, and is never deleted. It can only join a trade as it's accepted.
pub fn ask_stays_itself(
  db_before: State,
  db: State,
  actor: Actor,
  before: Ask?,
  after: Ask?,
) -> Bool {
  ask = after else return false
  if before is some(earlier) {
    is_accepted = earlier.stage is :waiting and ask.stage is :promised
    tied_to = if is_accepted { ask.tied_to } else { earlier.tied_to }
    is_undone = earlier.stage is :at_counter and ask.stage is :promised
    undos = if is_undone { earlier.undos + 1 } else { earlier.undos }
    return ask == Ask { ..earlier, stage: ask.stage, changed_at: ask.changed_at, tied_to, undos }
  }

  bottle = db.bottles.get(ask.bottle_id) else return false
  if ask.asker_id != actor.id or bottle.owner_id == actor.id { return false }
  match ask.stage {
    :waiting => bottle.place is :on_shelf and offer_is_own(db, ask)
    :promised => takes_offer(db_before, db, actor, ask)
    else => false
  }
}

// Whether this is the actor's side of a trade that they're agreeing now. The bottle's owner has
// agreed already, by offering it in an ask that was waiting.
fn takes_offer(db_before: State, db: State, actor: Actor, ask: Ask) -> Bool {
  other_id = ask.tied_to else return false
  offering = db_before.asks.get(other_id) else return false
  ask.asker_id == actor.id
    and offering.stage is :waiting
    and offering.offered_id == ask.bottle_id
    and db.bottles.get(ask.bottle_id)?.owner_id == offering.asker_id
    and db.asks.get(other_id)?.stage == some(:promised)
}

fn offer_is_own(db: State, ask: Ask) -> Bool {
  offered = db.bottles.get(ask.offered_id else return true) else return false
  offered.owner_id == ask.asker_id and offered.place is :on_shelf
}

pub fn ask_may_move(db: State, actor: Actor, before: Ask?, after: Ask?) -> Bool {
  (some(earlier), some(ask)) = (before, after) else return true
  is_owner = db.bottles.get(ask.bottle_id)?.owner_id == actor.id
  may_move(earlier.stage, ask.stage, ask.asker_id == actor.id, is_owner, actor.is_staff)
}

// Otherwise the bottle would be promised for good, to nobody.
pub fn ask_lets_go(db: State, id: Str, after: Ask?) -> Bool {
  ask = after else return true
  ask.stage is not :called_off | :turned_away | :to_give_back
    or db.bottles.get(ask.bottle_id)?.place != some(:promised_to(id))
}

// Otherwise someone who was declined could clear their way to ask again.
pub fn may_be_replaced(db: State, after: Ask?) -> Bool {
  ask = after else return true
  if ask.stage is not :replaced { return true }
  some(:promised_to(new_id)) = db.bottles.get(ask.bottle_id)?.place else return false
  db.asks.get(new_id) is some(new) and new.asker_id == ask.asker_id and new.tied_to is not none
}

pub fn may_be_taken_back(accounts: Members, actor: Actor, after: Ask?) -> Bool {
  ask = after else return true
  ask.stage is not :retracted or ask.asker_id == actor.id or is_disabled(accounts, ask.asker_id)
}

// Anyone can join, and no bottle or ask is ever deleted, so this keeps one account from filling the
// server. It's enough to list a full shelf of 20 five times.
const max_in_a_day = 100

// A rule's message can't have a hole in it, so a test keeps these two in step with the limit.
pub const too_many_bottles: Literal = "You can list up to 100 bottles in a day. Try again tomorrow."
pub const too_many_asks: Literal = "You can make up to 100 asks in a day. Try again tomorrow."

expect each(too_many_bottles, too_many_asks).contains("up to {max_in_a_day} ")

pub fn bottles_are_within_limit(db: State, owner_id: Str, now: Moment) -> Bool {
  newest = db.bottles.all_with_key(it => it.owner, owner_id).reversed().limit(max_in_a_day + 1)
  newest.values().count(bottle => now - bottle.listed_at < 24h) <= max_in_a_day
}

// An ask only records when it last moved, so an older one that moved today counts too.
pub fn asks_are_within_limit(db: State, asker_id: Str, now: Moment) -> Bool {
  newest = db.asks.all_with_key(it => it.asker, asker_id).reversed().limit(max_in_a_day + 1)
  newest.values().count(ask => now - ask.changed_at < 24h) <= max_in_a_day
}

// `trades.go_together` narrows these for a trade, and keeps `unclaimed` for trades alone.
table may_move(from: Stage, to: Stage, is_asker: Bool, is_owner: Bool, is_staff: Bool) -> Bool {
  :waiting              | :retracted                                | true | _    | _    => true
  :waiting              | :retracted                                | _    | _    | true => true  // when they disable the asker
  :waiting              | :declined or :promised                    | _    | true | _    => true
  :waiting or :declined | :replaced                                 | true | _    | _    => true
  :promised             | :called_off                               | true | _    | _    => true
  :promised             | :called_off                               | _    | true | _    => true
  :promised             | :called_off or :turned_away or :at_counter | _   | _    | true => true
  :at_counter           | :to_give_back or :collected or :unclaimed | _    | _    | true => true
  :at_counter           | :promised                                 | _    | _    | true => true  // when they undo the check-in
  :to_give_back         | :returned or :cleared                     | _    | _    | true => true
  _                     | _                                         | _    | _    | _    => false
}

// The harms that no new row of that table may allow.
pub proof fn no_move_does_harm(
  from: Stage,
  to: Stage,
  is_asker: Bool,
  is_owner: Bool,
  is_staff: Bool,
) {
  require may_move(from, to, is_asker, is_owner, is_staff)

  // A bottle that has left the counter can't be given out again, whoever tries.
  claim from is not :collected | :returned | :cleared | :unclaimed

  // Nobody gives away someone else's bottle, or promises one to someone who has stopped asking.
  claim if to is :promised and from is not :at_counter { is_owner and from is :waiting }

  // Customers can't say that the counter doesn't have a bottle after all.
  claim if from is :at_counter { is_staff }

  // Customers can't say that the counter has a bottle, and it can't give out one that it hasn't.
  claim if to is :at_counter | :turned_away | :to_give_back | :returned | :cleared | :collected
      | :unclaimed {
    is_staff
  }

  // So a bottle whose check-in was undone has to be checked in again before it's handed over.
  claim if to is :collected | :unclaimed { from is :at_counter }
  claim if to is :at_counter { from is :promised }

  // Ending a swap doesn't take its bottle out of the drawer. `counter.overview` lists what's there.
  claim if to is :at_counter
      or (from is :at_counter and to is not :promised | :collected | :unclaimed) {
    to.is_in_drawer()
  }

  claim (from is :to_give_back) == (to is :returned | :cleared)
}
