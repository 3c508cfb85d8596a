// Moving an ask along, and what its two people share once it's accepted.
import calls
import json { Json }
import server/backend { Tx, User }
import server/private_rows { Private }
import ./access
import ./notices
import ./rows/asks { Ask, Stage }
import ./rows/bottles { Bottle, Place }
import ./rows/codes { Code }
import ./rules
import ./state { State }
import ./trades

// What each of the two takes to the counter.
pub data Ticket {
  ask_id: Text,
  code: Text,
  other_code: Text?,   // For the other swap of a trade.
  is_in_drawer: Bool,  // The counter has the bottle, to hand over or to give back.
  total_undos: Int,    // In a trade, this adds up those of both swaps.
}

// A tab that's still on an earlier release reads these two by their old names.
pub Ticket is Json {
  is_in_drawer as "is_at_counter"
  total_undos as "undos"
}

// Returns none unless the swap is under way, or the user has a bottle to take back.
pub fn ticket(db: State, user: User, ask_id: Str) -> Ticket? {
  // Each of the two is given the code for as long as they need it.
  claim if db.asks.row(ask_id) is some(swap) and needs_code(db, user.id, swap) {
    result?.code == code_of(db, ask_id)
  } else {
    result is none
  }

  claim if result is some(given) {
    if db.asks.row(ask_id)?.tied_to is some(other_id)
        and db.asks.row(other_id) is some(other)
        and needs_code(db, user.id, other) {
      given.other_code == code_of(db, other_id)
    } else {
      given.other_code is none
    }
  }

  ask = try db.asks.get(ask_id)
  Ticket {
    ask_id,
    code: try code_in_use(db, user, ask_id),
    other_code: if ask.tied_to is some(other_id) { code_in_use(db, user, other_id) } else { none },
    is_in_drawer: ask.stage.is_in_drawer(),
    total_undos: total_undos(db, ask),
  }
}

// A trade is called off as a whole, from either of its swaps, so this counts both.
fn total_undos(db: State, ask: Ask) -> Int {
  ask.undos + (trades.other_swap(db, ask)?.1.undos else 0)
}

fn code_in_use(db: State, user: User, ask_id: Str) -> Text? {
  ask = try db.asks.get(ask_id)
  is_to_take_back = ask.stage is :to_give_back and access.is_giver(db, user, ask)
  if ask.stage is not :promised | :at_counter and not is_to_take_back { return none }
  access.code(db, user, ask_id)
}

// Either of the two can do this. The code stops working, and the bottle goes back on the shelf
// unless its owner has been disabled. In a trade, that goes for both bottles. `undos` is the
// `total_undos` of the ticket that they were shown.
export mutation call_off(user: User, edit db: State, edit tx: Tx, ask_id: Text, undos: Int = 0) {
  claim if succeeds {
    (old db).asks.row(ask_id) is some(swap)
      and if swap.tied_to is some(other_id) {
        (old db).asks.row(other_id) is some(other) and undos == swap.undos + other.undos
      } else {
        undos == swap.undos
      }
  }

  ask = access.own_swap(db, user, ask_id)
  check_not_undone_since(undos, total_undos(db, ask))
  check_stage(ask, :promised)
  if ask.tied_to is some(other_id) and access.own_swap(db, user, other_id).stage is not :promised {
    fail calls.invalid(
      "One of the two bottles has been checked in, so only staff can end the trade."
    )
  }

  advance(edit db, edit tx, ask_id, ask, :called_off)
}

// Refuses a step if the ask isn't where the person's screen showed it, and says what has happened.
pub fn check_stage(ask: Ask, expected: Stage) {
  if ask.stage != expected { fail calls.invalid(what_happened(ask.stage)) }
}

// An undo brings a stage round again, so a press that was held up on its way could pass for a new
// one.
pub fn check_not_undone_since(undos_shown: Int, undos: Int) {
  if undos_shown != undos {
    fail calls.invalid(
      "A check-in was undone after your screen showed this swap, so that press was ignored. Check what it shows now."
    )
  }
}

table what_happened(stage: Stage) -> Str {
  :waiting               => "That ask hasn't been accepted."
  :retracted             => "That ask has been taken back."
  :declined              => "That ask has been declined."
  :replaced              => "That ask has been replaced by a trade."
  :promised              => "That ask has been accepted, and the bottle is on its way to the counter."
  :called_off            => "That swap has been called off."
  :turned_away           => "That bottle was turned away at the counter."
  :at_counter            => "That bottle is already at the counter."
  :to_give_back          => "That bottle wasn't collected, and is going back to its owner."
  :returned              => "That bottle wasn't collected, and has gone back to its owner."
  :cleared or :unclaimed => "That bottle wasn't collected, and the counter no longer holds it."
  :collected             => "That bottle has already been collected."
}

pub fn may_undo_check_in(db: State, ask: Ask) -> Bool {
  ask.stage is :at_counter and not trades.is_other_collected(db, ask)
}

// Where a swap goes if it's ended now. This refuses one that isn't under way.
pub fn stage_once_ended(ask: Ask) -> Stage {
  if ask.stage is :promised { return :called_off }
  check_stage(ask, :at_counter)
  :to_give_back
}

// Moves an ask to its next stage, and tells whoever needs to know. If that ends one swap of a
// trade, it ends the other too.
pub fn advance(edit db: State, edit tx: Tx, id: Str, ask: Ask, stage: Stage) {
  move(edit db, tx, id, ask, stage)
  if stage is :called_off | :turned_away | :to_give_back
      and trades.other_swap(db, ask) is some((other_id, other)) {
    move(edit db, tx, other_id, other, stage_once_ended(other))
  }

  notices.announce(db, edit tx, id, Ask { ..ask, stage })
}

// Moves just this ask, and takes its bottle along.
pub fn move(edit db: State, tx: Tx, id: Str, ask: Ask, stage: Stage) {
  // These only tidy up after an ask, and mustn't count against its asker's daily limit again.
  changed_at = if stage is :replaced | :returned | :cleared | :unclaimed {
    ask.changed_at
  } else {
    tx.now
  }

  db.asks.put(id, Ask { ..ask, stage, changed_at })
  place_bottle(edit db, tx, ask.bottle_id, id, stage)
}

// Puts a bottle where it belongs now that this ask has reached `stage`.
pub fn place_bottle(edit db: State, tx: Tx, bottle_id: Str, ask_id: Str, stage: Stage) {
  bottle = access.any_bottle(db, bottle_id)
  is_owner_disabled = rules.is_disabled(tx.members, bottle.owner_id)
  if bottles_new_place(ask_id, stage, is_owner_disabled) is some(place) {
    db.bottles.put(bottle_id, Bottle { ..bottle, place })
  }
}

fn bottles_new_place(ask_id: Str, stage: Stage, is_owner_disabled: Bool) -> Place? {
  match stage {
    :promised => :promised_to(ask_id)
    :called_off if is_owner_disabled => :removed  // Nobody could answer an ask for it.
    :called_off => :on_shelf
    :to_give_back => :withdrawn
    :turned_away => :removed
    :waiting | :retracted | :declined | :replaced => none
    :at_counter | :returned | :cleared | :collected | :unclaimed => none
  }
}

pub fn issue_code(edit db: State, ask_id: Str) {
  db.codes.insert(ask_id, Private(ask_id, unused_code(db, ask_id)))
}

// Both are drawn before either is saved, since `State.rules` compares each with the earlier codes.
pub fn issue_two_codes(edit db: State, first_id: Str, second_id: Str) {
  claim identical(db, State { ..old db, codes: db.codes })
  claim code_of(db, first_id) is some(one)
    and code_of(db, second_id) is some(other)
    and one != other

  first = unused_code(db, first_id)
  var second = unused_code(db, second_id)
  while second == first { second = unused_code(db, second_id) }
  db.codes.insert(first_id, Private(first_id, first))
  db.codes.insert(second_id, Private(second_id, second))
}

// Old codes are kept, so one that has been used or called off never comes to mean another swap.
fn unused_code(db: State, ask_id: Str) -> Code {
  var code = Code.random()
  while db.codes.has_conflict(ask_id, Private(ask_id, code)) { code = Code.random() }
  code
}

// ## For proofs

spec fn needs_code(db: State, user_id: Str, swap: Ask) -> Bool {
  is_owner = db.bottles.row(swap.bottle_id)?.owner_id == user_id
  match swap.stage {
    :promised | :at_counter => is_owner or swap.asker_id == user_id
    :to_give_back => is_owner
    else => false
  }
}

pub spec fn code_of(db: State, ask_id: Str) -> Text? {
  stored = try db.codes.row(ask_id)
  stored.read(private_rows.read_as(ask_id))?.text
}

pub spec fn has_code(db: State, ask_id: Str, typed: Str) -> Bool {
  db.codes.row(ask_id) is some(stored)
    and stored.read(private_rows.read_as(stored.owner)) is some(code)
    and codes.lookup_key(code.text) == codes.lookup_key(typed)
}
