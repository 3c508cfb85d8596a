// Who may see and do what. Queries and mutations get their rows from these functions, and don't
// test the user themselves.
import calls
import server/backend { User }
import server/private_rows
import ./rows/bottles { Bottle }
import ./state { State }

// The ids of the shades that the user wears. Nothing gives anyone else's.
pub fn own_shades(db: State, user: User) -> List<Text> {
  claim result.is_empty() or db.shade_lists.row(user.id)?.owner == user.id

  stored = db.shade_lists.get(user.id) else return []
  stored.read(private_rows.read_as(user.id))?.shade_ids else []
}

// The user's bottles with their ids, oldest first.
pub fn own_bottles(db: State, user: User) -> List<(Text, Bottle)> {
  db.bottles.all_with_key(it => it.owner, user.id).to_list()
}

pub fn own_bottle(db: State, user: User, id: Str) -> Bottle {
  if db.bottles.get(id) is some(bottle) and bottle.owner_id == user.id { return bottle }
  fail calls.not_found("That isn't one of your bottles.")
}
