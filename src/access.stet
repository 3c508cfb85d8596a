// Who may see and do what. Queries and mutations get their rows from these functions, and don't
// test the user themselves.
import server/backend { User }
import server/private_rows
import ./state { State }

// The ids of the shades that the user wears. Nothing gives anyone else's.
pub fn own_shades(db: State, user: User) -> List<Text> {
  claim result.is_empty() or db.shade_lists.row(user.id)?.owner == user.id

  stored = db.shade_lists.get(user.id) else return []
  stored.read(private_rows.read_as(user.id))?.shade_ids else []
}
