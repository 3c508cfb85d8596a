// Who may see and do what. Queries and mutations get their rows from these functions, and don't
// test the user themselves.
import calls
import server/backend { Staff, User }
import server/private_rows
import ./matching
import ./rows/asks { Ask }
import ./rows/bottles { Bottle }
import ./rows/codes
import ./state { State }
import ./swaps

// ## Shades

// The ids of the shades that the user wears. Nothing gives anyone else's.
pub fn own_shades(db: State, user: User) -> List<Text> {
  claim result == matching.worn_by(db, user.id)

  stored = db.shade_lists.get(user.id) else return []
  stored.read(private_rows.read_as(user.id))?.shade_ids else []
}

// Nobody may wear a shade and list a bottle of it, and wrong_shades.stet says why. This check and
// the next keep to that, whichever comes first.
pub fn check_may_list(db: State, user: User, shade_id: Str) {
  claim succeeds == not matching.worn_by(db, user.id).has(shade_id)

  if own_shades(db, user).has(shade_id) {
    fail calls.invalid(
      "That's one of your own shades, and the swap is only for wrong ones.",
      field: "shade_id",
    )
  }
}

pub fn check_may_wear(db: State, user: User, shade_id: Str) {
  if own_bottles(db, user)
      .any(((_, bottle)) => bottle.shade_id == shade_id and is_or_could_be_on_shelf(db, bottle)) {
    fail calls.invalid(
      "You've listed a bottle of that shade as a wrong one. You can add it once that's withdrawn or collected."
    )
  }
}

// A promised bottle can go back on the shelf while it's due in, or its check-in could be undone.
// Refusing the undo instead would tell staff that the owner wears its shade.
fn is_or_could_be_on_shelf(db: State, bottle: Bottle) -> Bool {
  match bottle.place {
    :on_shelf => true
    :promised_to(ask_id) => db.asks.get(ask_id) is some(ask)
      and (ask.stage is :promised or swaps.may_undo_check_in(db, ask))
    :withdrawn | :removed => false
  }
}

// ## Bottles

// The user's bottles with their ids, oldest first.
pub fn own_bottles(db: State, user: User) -> List<(Text, Bottle)> {
  db.bottles.all_with_key(it => it.owner, user.id).to_list()
}

pub fn owns(user: User, bottle: Bottle) -> Bool { bottle.owner_id == user.id }

pub fn own_bottle(db: State, user: User, id: Str) -> Bottle {
  if db.bottles.get(id) is some(bottle) and owns(user, bottle) { return bottle }
  fail calls.not_found("That isn't one of your bottles.")
}

// Every customer may know that a bottle exists, and what shade it is.
pub fn any_bottle(db: State, id: Str) -> Bottle {
  db.bottles.get(id) else fail calls.not_found("There's no such bottle.")
}

// A customer's shelf leaves out their own bottles.
pub fn is_on_shelf_for(user: User, bottle: Bottle) -> Bool {
  bottle.place is :on_shelf and not owns(user, bottle)
}

// The bottles that the user could ask for, with their ids, oldest first.
pub fn shelf_for(db: State, user: User) -> List<(Text, Bottle)> {
  claim every (id, bottle) in result {
    db.bottles.row(id) == bottle and is_on_shelf_for(user, bottle)
  }

  claim every (id, bottle) in db.bottles.entries() {
    if is_on_shelf_for(user, bottle) { result.has((id, bottle)) }
  }

  claim every later in 0..result.size {
    every earlier in 0..later { result[earlier].0 < result[later].0 }
  }

  db.bottles
    .all_with_key(it => it.is_on_shelf, true)
    .to_list()
    .filter(((_, bottle)) => is_on_shelf_for(user, bottle))
}

// ## Asks

// The rules would all hold if every ask were refused, so this claims exactly when one passes.
// `State.rules` then holds it to the day's limit.
pub fn check_may_ask(db: State, user: User, bottle_id: Str) {
  claim succeeds
    == (db.bottles.row(bottle_id) is some(wanted)
      and wanted.place is :on_shelf
      and wanted.owner_id != user.id
      and standing_ask(db, user, bottle_id) is none)

  bottle = any_bottle(db, bottle_id)
  if owns(user, bottle) { fail calls.forbidden("That's your own bottle.") }
  if standing_ask(db, user, bottle_id) is not none {
    fail calls.invalid("You've already asked for this bottle.")
  }

  bottle.check_on_shelf()
}

pub fn check_may_offer(db: State, user: User, bottle_id: Str) {
  claim succeeds
    == (db.bottles.row(bottle_id) is some(offered)
      and offered.owner_id == user.id
      and offered.place is :on_shelf)

  if own_bottle(db, user, bottle_id).place is not :on_shelf {
    fail calls.invalid(
      "The bottle that you're offering is no longer on the shelf.",
      field: "offered_id",
    )
  }
}

// The user's ask for this bottle, with its id, unless they've let it go.
pub fn standing_ask(db: State, user: User, bottle_id: Str) -> (Text, Ask)? {
  claim if result is some((id, ask)) {
    db.asks.row(id) == some(ask) and ask.bottle_id == bottle_id and ask.asker_id == user.id
  }

  db.asks.find(it => it.standing, (Text(bottle_id), user.id))
}

// The user's asks with their ids, oldest first.
pub fn own_asks(db: State, user: User) -> List<(Text, Ask)> {
  db.asks.all_with_key(it => it.asker, user.id).to_list()
}

pub fn own_ask(db: State, user: User, id: Str) -> Ask {
  if db.asks.get(id) is some(ask) and ask.asker_id == user.id { return ask }
  fail calls.not_found("That isn't one of your asks.")
}

// The asks for one of the user's bottles, with their ids, oldest first. It leaves out those that
// were let go.
pub fn asks_received(db: State, user: User, bottle_id: Str) -> List<(Text, Ask)> {
  _ = own_bottle(db, user, bottle_id)
  db.asks.all_with_key(it => it.standing_for, bottle_id).to_list()
}

// The bottles that the user could have in a trade, once each and with their ids.
pub fn offered_in_return(db: State, user: User) -> List<(Text, Bottle)> {
  var ids = Set<Text>()
  for (own_id, own) in own_bottles(db, user) {
    if own.place is not :on_shelf { continue }
    for (_, ask) in asks_received(db, user, own_id) {
      if ask.stage is :waiting and ask.offered_id is some(id) { ids.add(id) }
    }
  }

  ids.into_list()
    .map(id => (id, any_bottle(db, id)))
    .filter(((_, bottle)) => is_on_shelf_for(user, bottle))
}

pub fn ask_received(db: State, user: User, id: Str) -> Ask {
  if db.asks.get(id) is some(ask) and owns(user, any_bottle(db, ask.bottle_id)) { return ask }
  fail calls.not_found("That isn't an ask for one of your bottles.")
}

// ## Swaps

// An ask that the user has made or received.
pub fn own_swap(db: State, user: User, ask_id: Str) -> Ask {
  if db.asks.get(ask_id) is some(ask) and is_party_to(db, user, ask) { return ask }
  fail calls.not_found("That isn't one of your swaps.")
}

fn is_party_to(db: State, user: User, ask: Ask) -> Bool {
  ask.asker_id == user.id or is_giver(db, user, ask)
}

pub fn is_giver(db: State, user: User, ask: Ask) -> Bool {
  db.bottles.get(ask.bottle_id)?.owner_id == user.id
}

// Returns none unless the user is one of the swap's two people. Being staff doesn't count.
pub fn code(db: State, user: User, ask_id: Str) -> Text? {
  claim if db.asks.row(ask_id) is some(swap)
      and (swap.asker_id == user.id or db.bottles.row(swap.bottle_id)?.owner_id == user.id) {
    result == swaps.code_of(db, ask_id)
  } else {
    result is none
  }

  if not is_party_to(db, user, try db.asks.get(ask_id)) { return none }
  stored = try db.codes.get(ask_id)
  stored.read(private_rows.read_as(ask_id))?.text
}

// Staff can try a code that they've been shown, but can't read one.
pub fn swap_with_code(db: State, _staff: Staff, typed: Str) -> (Text, Ask)? {
  claim if result is some((found_id, ask)) {
    db.asks.row(found_id) == some(ask) and swaps.has_code(db, found_id, typed)
  }

  (ask_id, _) = try db.codes.find(it => it.lookup, codes.lookup_key(typed))
  (ask_id, try db.asks.get(ask_id))
}
