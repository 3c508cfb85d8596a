// The owner's side of a swap.
import calls
import server/backend { Tx, User }
import ./access
import ./catalog { ShadeLabel }
import ./offers { Offer }
import ./rows/asks { Ask, Stage }
import ./rows/bottles { Bottle }
import ./state { State }
import ./swaps { Ticket }
import ./trades { Trade }

pub type Note = bottles.Note

pub type BottleStatus =
  | on_shelf
  | promised
  | at_counter
  | collected
  | to_take_back
  | returned
  | cleared
  | turned_away
  | withdrawn
  | removed

// An ask as the owner sees it, which doesn't say who it's from.
pub data ReceivedAsk { key id: Text, message: Text, asked_at: Moment, offer: Offer? }

// `asks` are those that are waiting for an answer, oldest first.
pub data OwnBottle {
  key id: Text,
  shade: ShadeLabel,
  note: Text,
  listed_at: Moment,
  status: BottleStatus,
  asks: List<ReceivedAsk>,
  trade: Trade?,
  ticket: Ticket?,
}

// Anyone can join, so this keeps one account from burying everyone else's bottles.
const max_on_shelf = 20

// Gives the newest first.
export query list(user: User, db: State) -> List<OwnBottle> {
  own_bottles =
    access.own_bottles(db, user).reversed().map(((id, bottle)) => shown(db, user, id, bottle))
  own_bottles.map(own => with_ticket(db, user, own))
}

// This is a step of its own, which can't fail, so that privacy.stet's proof can follow the code.
fn with_ticket(db: State, user: User, own: OwnBottle) -> OwnBottle {
  if own.status is not :promised | :at_counter | :to_take_back { return own }
  standing = db.asks.all_with_key(it => it.standing_for, own.id).to_list()
  (ask_id, _) = standing.first_where(
    ((_, ask)) => ask.stage is :promised or ask.stage.is_in_drawer()
  ) else return own
  OwnBottle { ..own, ticket: swaps.ticket(db, user, ask_id) }
}

fn shown(db: State, user: User, id: Str, bottle: Bottle) -> OwnBottle {
  received = access.asks_received(db, user, id)
  waiting = received.filter(((_, ask)) => ask.stage is :waiting)
  traded = received.first_where(((_, ask)) => ask.tied_to is not none)
  OwnBottle {
    id,
    shade: catalog.label(db, bottle.shade_id),
    note: bottle.note,
    listed_at: bottle.listed_at,
    status: status_of(bottle, received.map(((_, ask)) => ask.stage)),
    asks: waiting.map(((ask_id, ask)) => ReceivedAsk {
      id: ask_id,
      message: ask.message,
      asked_at: ask.changed_at,
      offer: offers.made_by(db, ask),
    }),
    trade: if traded is some((_, ask)) { trades.for_owner(db, ask) } else { none },
    ticket: none,
  }
}

// `stages` are those of the bottle's standing asks. At most one has got as far as the counter.
fn status_of(bottle: Bottle, stages: [Stage]) -> BottleStatus {
  match bottle.place {
    :on_shelf => :on_shelf
    :promised_to(_) if stages.has(:collected) => :collected
    :promised_to(_) if stages.has(:unclaimed) => :cleared
    :promised_to(_) if stages.has(:at_counter) => :at_counter
    :promised_to(_) => :promised
    :withdrawn if stages.has(:to_give_back) => :to_take_back
    :withdrawn if stages.has(:cleared) => :cleared
    :withdrawn => if stages.has(:returned) { :returned } else { :withdrawn }
    :removed => if stages.has(:turned_away) { :turned_away } else { :removed }
  }
}

export mutation add(
  user: User,
  edit db: State,
  edit tx: Tx,
  shade_id: Text,
  note: Note,
  is_sealed: Bool,
) -> Text {
  catalog.check_not_retired(db, shade_id)
  access.check_may_list(db, user, shade_id)
  if not is_sealed {
    fail calls.invalid("Only unopened bottles can be swapped.", field: "is_sealed")
  }

  if access.own_bottles(db, user).count(((_, bottle)) => bottle.place is :on_shelf)
      >= max_on_shelf {
    fail calls.invalid("You can have up to {max_on_shelf} bottles on the shelf at once.")
  }

  id = tx.new_id()
  db.bottles.insert(id, Bottle {
    owner_id: user.id,
    shade_id,
    note,
    listed_at: tx.now,
    place: :on_shelf,
  })

  id
}

export mutation withdraw(user: User, edit db: State, id: Text) {
  bottle = access.own_bottle(db, user, id)
  bottle.check_on_shelf()
  db.bottles.put(id, Bottle { ..bottle, place: :withdrawn })
}

// The bottle's other asks go on waiting, in case this swap falls through.
export mutation accept(user: User, edit db: State, edit tx: Tx, ask_id: Text) {
  claim if succeeds {
    db.asks.row(ask_id) is some(accepted)
      and accepted.stage is :promised
      and db.bottles.row(accepted.bottle_id)?.place == some(:promised_to(ask_id))
      and swaps.code_of(db, ask_id) is not none
      and db.asks.differs_only_at(old db.asks, ask_id)
  }

  ask = ask_to_accept(db, user, ask_id)
  swaps.advance(edit db, edit tx, ask_id, ask, :promised)
  swaps.issue_code(edit db, ask_id)
}

// The rules would all hold if every acceptance were refused, so this claims exactly when one isn't.
fn ask_to_accept(db: State, user: User, ask_id: Str) -> Ask {
  claim succeeds
    == (db.asks.row(ask_id) is some(waiting)
      and waiting.stage is :waiting
      and db.bottles.row(waiting.bottle_id) is some(bottle)
      and bottle.owner_id == user.id
      and bottle.place is :on_shelf)

  ask = access.ask_received(db, user, ask_id)
  swaps.check_stage(ask, :waiting)
  access.own_bottle(db, user, ask.bottle_id).check_on_shelf()
  ask
}

// Accepts an ask and takes the bottle that it offers, for which the user gets an ask of their own.
export mutation trade(user: User, edit db: State, edit tx: Tx, ask_id: Text) {
  claim if succeeds {
    db.asks.row(ask_id) is some(accepted)
      and accepted.tied_to is some(other_id)
      and db.asks.row(other_id) is some(other)
      and accepted.offered_id == other.bottle_id
      and other.asker_id == user.id
      and is_promised_with_code(db, ask_id, accepted)
      and is_promised_with_code(db, other_id, other)
      and swaps.code_of(db, ask_id) != swaps.code_of(db, other_id)
  }

  (ask, offered_id) = ask_to_trade(db, user, ask_id)
  if access.standing_ask(db, user, offered_id) is some((earlier_id, earlier))
      and earlier.stage is :waiting | :declined {
    swaps.move(edit db, tx, earlier_id, earlier, :replaced)
  }

  // The asker agreed to this one by offering the bottle, so it's promised from the start.
  own_id = tx.new_id()
  db.asks.insert(own_id, Ask {
    bottle_id: offered_id,
    asker_id: user.id,
    message: "",
    stage: :promised,
    changed_at: tx.now,
    tied_to: ask_id,
  })

  swaps.place_bottle(edit db, tx, offered_id, own_id, :promised)
  swaps.advance(edit db, edit tx, ask_id, Ask { ..ask, tied_to: own_id }, :promised)
  swaps.issue_two_codes(edit db, ask_id, own_id)
}

// Gives the ask, and the id of the bottle that it offers.
fn ask_to_trade(db: State, user: User, ask_id: Str) -> (Ask, Text) {
  claim succeeds
    == (db.asks.row(ask_id) is some(waiting)
      and waiting.stage is :waiting
      and db.bottles.row(waiting.bottle_id) is some(own)
      and own.owner_id == user.id
      and own.place is :on_shelf
      and waiting.offered_id is some(other_id)
      and db.bottles.row(other_id) is some(other)
      and other.owner_id != user.id
      and other.place is :on_shelf)

  ask = ask_to_accept(db, user, ask_id)
  offered_id = ask.offered_id else fail calls.invalid("That ask doesn't offer a bottle.")
  offered = access.any_bottle(db, offered_id)
  if offered.owner_id != ask.asker_id { panic("an ask only offers its asker's own bottle") }
  if not access.is_on_shelf_for(user, offered) {
    fail calls.invalid("The bottle that they offered is no longer on the shelf.")
  }

  (ask, offered_id)
}

export mutation decline(user: User, edit db: State, edit tx: Tx, ask_id: Text) {
  ask = access.ask_received(db, user, ask_id)
  swaps.check_stage(ask, :waiting)
  swaps.advance(edit db, edit tx, ask_id, ask, :declined)
}

// ## For proofs

spec fn is_promised_with_code(db: State, ask_id: Str, ask: Ask) -> Bool {
  ask.stage is :promised
    and db.bottles.row(ask.bottle_id)?.place == some(:promised_to(ask_id))
    and swaps.code_of(db, ask_id) is not none
}
