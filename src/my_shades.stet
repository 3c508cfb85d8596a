// A customer's own list of the shades that suit them.
import calls
import server/backend { User }
import server/private_rows { Private }
import ./access
import ./catalog { ShadeLabel }
import ./matching { worn_by }
import ./rows/shade_lists { ShadeList }
import ./state { State }

// Someone who ticked the whole catalog would add to every score, and tell nobody anything.
const max_shades = 30

export query list(user: User, db: State) -> List<ShadeLabel> {
  claim if catalog.is_whole(db) { succeeds }
  claim if succeeds { result.map(label => label.id) == worn_by(db, user.id) }

  access.own_shades(db, user).map(id => catalog.label(db, id))
}

// This takes the new value and isn't a toggle, since the screen may be out of date.
export mutation set_worn(user: User, edit db: State, shade_id: Text, is_worn: Bool) {
  claim if succeeds { worn_by(db, user.id).has(shade_id) == is_worn }
  claim every id: Text {
    if id != shade_id {
      worn_by(db, user.id).has(id) == worn_by(old db, user.id).has(id)
    }
  }

  // Nobody is kept from taking a shade back.
  claim is_worn or succeeds

  var shade_ids = access.own_shades(db, user)
  if shade_ids.has(shade_id) == is_worn { return }

  if is_worn {
    catalog.check_not_retired(db, shade_id)
    access.check_may_wear(db, user, shade_id)
    if shade_ids.size >= max_shades {
      fail calls.invalid("You can keep up to {max_shades} shades. Remove one first.")
    }

    shade_ids.push(shade_id)
  } else {
    shade_ids.retain(id => id != shade_id)
  }

  db.shade_lists.put(user.id, Private(user.id, ShadeList { shade_ids }))
}
