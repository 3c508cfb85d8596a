// Who may see and do what. Queries and mutations get their rows from these functions, and don't
// test the user themselves.
import calls
import server/backend { User }
import server/private_rows
import ./rows/bottles { Bottle }
import ./state { State }

// The ids of the shades that the user wears. Nothing gives anyone else's.
pub fn own_shades(db: State, user: User) -> List<Text> {
  claim result.is_empty() or db.shade_lists.row(user.id)?.owner == user.id

  stored = db.shade_lists.get(user.id) else return []
  stored.read(private_rows.read_as(user.id))?.shade_ids else []
}

// The user's bottles with their ids, oldest first.
pub fn own_bottles(db: State, user: User) -> List<(Text, Bottle)> {
  db.bottles.all_with_key(it => it.owner, user.id).to_list()
}

pub fn owns(user: User, bottle: Bottle) -> Bool { bottle.owner_id == user.id }

pub fn own_bottle(db: State, user: User, id: Str) -> Bottle {
  if db.bottles.get(id) is some(bottle) and owns(user, bottle) { return bottle }
  fail calls.not_found("That isn't one of your bottles.")
}

// Every customer may know that a bottle exists, and what shade it is.
pub fn any_bottle(db: State, id: Str) -> Bottle {
  db.bottles.get(id) else fail calls.not_found("There's no such bottle.")
}

pub fn is_offered_to(user: User, bottle: Bottle) -> Bool {
  bottle.place is :on_shelf and not owns(user, bottle)
}

// The bottles that the user could ask for, with their ids, oldest first.
pub fn offered_bottles(db: State, user: User) -> List<(Text, Bottle)> {
  claim every (id, bottle) in result { db.bottles.row(id) == bottle }

  db.bottles.all().to_list().filter(((_, bottle)) => is_offered_to(user, bottle))
}
