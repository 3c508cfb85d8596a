// Scores. This is the only module that reads other customers' shades, and it gives out nothing but
// counts.
import server/backend { User }
import server/private_rows { Private }
import ./access
import ./rows/bottles { Bottle }
import ./rows/shade_lists { ShadeList }
import ./state { State }

data Wearer { id: Text, shade_ids: List<Text> }

// The viewer's shade twins: the other customers who wear at least one of their shades. Finding them
// takes a pass over everyone, so it's done once for a whole shelf.
pub type Twins { members: List<Wearer> }

// Only sign-in can make a User, so nobody's twins are found for anyone else.
pub fn twins_of(db: State, viewer: User) -> Twins {
  claim every bottle: Bottle {
    result.score(bottle) == score_by_the_brief(db, viewer.id, bottle)
  }

  claim every bottle: Bottle {
    every own_id in worn_by(db, viewer.id) {
      result.score_through(bottle, own_id) == share_of_score(db, viewer.id, bottle, own_id)
    }
  }

  own_ids = access.own_shades(db, viewer)
  if own_ids.is_empty() { return Twins { members: [] } }
  everyone = db.shade_lists.all().to_list().map(((id, list)) => Wearer {
    id,
    shade_ids: list.read(private_rows.read_as(list.owner))?.shade_ids else [],
  })

  Twins {
    members: everyone.filter(
      other => other.id != viewer.id and own_ids.any(id => other.shade_ids.has(id))
    ),
  }
}

pub fn Twins.score(self, bottle: Bottle) -> Int { @members.count(twin => twin.vouches_for(bottle)) }

// How many of the people in the score wear this one of the viewer's shades. `twins_of` claims the
// exact count.
pub fn Twins.score_through(self, bottle: Bottle, own_shade_id: Str) -> Int {
  claim result <= @score(bottle)

  @members.count(twin => twin.vouches_for(bottle) and twin.shade_ids.has(own_shade_id))
}

fn Wearer.vouches_for(self, bottle: Bottle) -> Bool {
  @id != bottle.owner_id and @shade_ids.has(bottle.shade_id)
}

// ## What a score has to be
// These are only for proofs, and share no code with the functions above.

// The table has one row for each customer, so counting its rows counts nobody twice.
pub spec fn score_by_the_brief(db: State, viewer_id: Str, bottle: Bottle) -> Int {
  db.shade_lists.entries().count(((id, list)) => {
    id != viewer_id
      and id != bottle.owner_id
      and shades_in(list).has(bottle.shade_id)
      and worn_by(db, viewer_id).any(mine => shades_in(list).has(mine))
  })
}

// How many of the people in that score also wear `own_shade_id`.
pub spec fn share_of_score(db: State, viewer_id: Str, bottle: Bottle, own_shade_id: Str) -> Int {
  db.shade_lists.entries().count(((id, list)) => {
    id != viewer_id
      and id != bottle.owner_id
      and shades_in(list).has(bottle.shade_id)
      and shades_in(list).has(own_shade_id)
  })
}

// What's in the list that's saved under this customer's id, and in their name.
pub spec fn worn_by(db: State, user_id: Str) -> [Text] {
  if db.shade_lists.row(user_id) is some(list) and list.owner == user_id {
    shades_in(list)
  } else {
    []
  }
}

spec fn shades_in(list: Private<ShadeList>) -> [Text] {
  if list.read(private_rows.read_as(list.owner)) is some(row) { row.shade_ids } else { [] }
}

// The harm would be to send someone after a bottle on the word of its owner, or on their own.
pub proof fn nobody_else_means_no_score(db: State, viewer_id: Str, bottle: Bottle) {
  require every (id, list) in db.shade_lists.entries() {
    if shades_in(list).has(bottle.shade_id) { id == viewer_id or id == bottle.owner_id }
  }

  claim score_by_the_brief(db, viewer_id, bottle) == 0
}
