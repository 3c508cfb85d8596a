// The asker's side of a swap.
import server/backend { Tx, User }
import ./access
import ./catalog { ShadeLabel }
import ./notices
import ./offers { Offer }
import ./rows/asks { Ask }
import ./rows/bottles { Bottle, Note }
import ./state { State }
import ./swaps { Ticket }
import ./trades { Trade }

pub type AskStatus =
  | waiting
  | gone     // The bottle left the shelf before the ask was answered.
  | in_line  // The bottle is promised to someone else, which may yet fall through.
  | declined
  | promised
  | called_off
  | turned_away
  | at_counter
  | returned
  | collected
  | unclaimed

pub data OwnAsk {
  key id: Text,
  shade: ShadeLabel,
  is_shade_retired: Bool,
  status: AskStatus,
  since: Moment,
  offer: Offer?,
  trade: Trade?,
  ticket: Ticket?,
}

// Gives the newest first, without those that the user took back or that a trade replaced.
export query list(user: User, db: State) -> List<OwnAsk> {
  // privacy.stet's proof can follow the State through `map`, but not through `filter_map`.
  own_asks = access.own_asks(db, user).reversed().map(((id, saved)) => shown(db, id, saved))
  own_asks.filter_map(it => it).map(own => with_ticket(db, user, own))
}

pub fn for_bottle(db: State, user: User, bottle_id: Str) -> OwnAsk? {
  (id, saved) = try access.standing_ask(db, user, bottle_id)
  with_ticket(db, user, try shown(db, id, saved))
}

// This is a step of its own, which can't fail, so that privacy.stet's proof can follow the code.
fn with_ticket(db: State, user: User, own: OwnAsk) -> OwnAsk {
  OwnAsk { ..own, ticket: swaps.ticket(db, user, own.id) }
}

fn shown(db: State, id: Str, saved: Ask) -> OwnAsk? {
  bottle = access.any_bottle(db, saved.bottle_id)
  OwnAsk {
    id,
    shade: catalog.label(db, bottle.shade_id),
    is_shade_retired: catalog.is_retired(db, bottle.shade_id),
    status: try status_of(db, saved, bottle),
    since: saved.changed_at,
    offer: offers.made_by(db, saved),
    trade: trades.for_asker(db, saved),
    ticket: none,
  }
}

fn status_of(db: State, saved: Ask, bottle: Bottle) -> AskStatus? {
  match saved.stage {
    :waiting => match bottle.place {
      :on_shelf => :waiting
      :promised_to(other_id) if db.asks.get(other_id)?.stage == some(:promised) => :in_line
      else => :gone
    }
    :retracted | :replaced => none
    :declined => :declined
    :promised => :promised
    :called_off => :called_off
    :turned_away => :turned_away
    :at_counter => :at_counter
    :to_give_back | :returned | :cleared => :returned
    :collected => :collected
    :unclaimed => :unclaimed
  }
}

export mutation ask(
  user: User,
  edit db: State,
  edit tx: Tx,
  bottle_id: Text,
  message: Note,
  offered_id: Text? = none,
) -> Text {
  access.check_may_ask(db, user, bottle_id)
  if offered_id is some(own_id) { access.check_may_offer(db, user, own_id) }
  id = tx.new_id()
  new_ask = Ask {
    bottle_id,
    asker_id: user.id,
    message,
    stage: :waiting,
    changed_at: tx.now,
    offered_id,
  }

  // Otherwise asking and taking it back, over and over, would fill the owner's inbox.
  is_repeat = access.own_asks(db, user).any(((_, earlier)) => earlier.bottle_id == bottle_id)
  if not is_repeat { notices.announce(db, edit tx, id, new_ask) }

  db.asks.insert(id, new_ask)
  id
}

export mutation retract(user: User, edit db: State, edit tx: Tx, id: Text) {
  saved = access.own_ask(db, user, id)
  swaps.check_stage(saved, :waiting)
  swaps.advance(edit db, edit tx, id, saved, :retracted)
}
