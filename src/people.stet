// What staff and admins do to other people's accounts. Each can change those of a lower rank, and
// admins can also demote or disable each other. Nobody can change their own, so an admin is always
// left.
//
// Nothing here sets a password or an address, since whoever can do that can sign in as anyone, and
// read what's private to them. People choose their own passwords, by a link that's mailed to them.
import server/backend { After, Staff, Tx }
import server/members { Member }
import server/password_reset
import ./account
import ./account { UserName }
import ./account_mail
import ./roles
import ./roles { Role }
import ./rows/asks { Ask }
import ./rows/bottles { Bottle }
import ./rules
import ./state { database, State }

// If the role went to whoever joined first, a stranger could take over a new server. If no admin
// can sign in, a new ADMIN_EMAIL adds another, who can then disable the old ones.
pub fn add_first_admin() {
  members.add_admin_from_env_with(
    "ADMIN_EMAIL",
    "ADMIN_PASSWORD",
    database,
    Role.admin.rank(),
    (draft, admin) => { draft.state.names.insert(admin.id, "Admin") },
  )
}

pub data Person {
  key id: Text,
  name: Text,
  email: Text,
  role: Role,
  is_invited: Bool,
  is_disabled: Bool,
  may_change: Bool,
}

export query list(staff: Staff) -> List<Person> {
  database.members().list().items.map(member => shown(database.state(), staff, member))
}

fn shown(db: State, staff: Staff, member: Member) -> Person {
  Person {
    id: member.id,
    name: account.name_of(db, member.id),
    email: member.name,
    role: roles.with_rank(member.role),
    is_invited: member.invited,
    is_disabled: member.disabled,
    may_change: member.role < staff.role
      or (member.role == staff.role and staff.role >= Role.admin.rank() and member.id != staff.id),
  }
}

// Adds a member, and mails them a link. Until they've used it, inviting them again sends a new one.
// Checking the mail settings needs a port, which a transaction can't use. So this returns `After`,
// and Invitation's `save` is the transaction.
export mutation invite(_: Staff, name: UserName, email: Text, role: Role) -> After<Invitation, ()> {
  account_mail.check_can_send()
  After(Invitation { name, email, role })
}

data Invitation { name: UserName, email: Text, role: Role }

Invitation is backend.Change {
  fn save(self, staff: Staff, edit db: State, edit tx: Tx) {
    claim if succeeds { @role is :customer or staff.role >= Role.admin.rank() }
    claim before members.set_role(_, _, rank, _, _) { rank == @role.rank() }

    if @role is not :customer { roles.check_at_least(staff.role, :admin) }
    member = password_reset.invite(edit tx, @email, members.as_staff(staff), database)
    members.set_role(edit tx, member.id, @role.rank(), members.as_staff(staff), database)
    db.names.put(member.id, @name)
  }
}

// Removes someone who hasn't accepted, which ends their link and frees their address.
export mutation withdraw(staff: Staff, edit db: State, edit tx: Tx, id: Text) {
  members.withdraw_invitation(edit tx, id, members.as_staff(staff), database)
  db.names.remove(id)
}

// Returns the people whose invitations this withdrew.
export mutation set_role(
  staff: Staff,
  edit db: State,
  edit tx: Tx,
  id: Text,
  role: Role,
) -> List<Person> {
  claim if succeeds { staff.role >= Role.admin.rank() }
  claim before members.set_role(_, member_id, rank, _, _) {
    member_id == id and rank == role.rank()
  }

  roles.check_at_least(staff.role, :admin)
  was = tx.members.get(id)
  members.set_role(edit tx, id, role.rank(), members.as_staff(staff), database)
  withdraw_if_admin_removed(staff, edit db, edit tx, id, was)
}

// For someone who has left. They're signed out and can't sign in. Returns the people whose
// invitations this withdrew.
export mutation set_disabled(
  staff: Staff,
  edit db: State,
  edit tx: Tx,
  id: Text,
  is_disabled: Bool,
) -> List<Person> {
  claim if succeeds and tx.members.get(id)?.disabled == true { is_cleared_away(db, id) }

  was = tx.members.get(id)
  if is_disabled {
    members.disable(edit tx, id, members.as_staff(staff), database)
  } else {
    members.enable(edit tx, id, members.as_staff(staff), database)
  }

  withdrawn = withdraw_if_admin_removed(staff, edit db, edit tx, id, was)
  if rules.is_disabled(tx.members, id) { clear_away(edit db, tx.now, id) }
  withdrawn
}

// An admin could come back by an invitation to a second address of theirs, whoever first sent it.
// So every invitation as staff or admin goes when they do. `was` is their account before the
// change.
fn withdraw_if_admin_removed(
  staff: Staff,
  edit db: State,
  edit tx: Tx,
  id: Str,
  was: Member?,
) -> List<Person> {
  (some(before), some(after)) = (was, tx.members.get(id)) else return []
  is_removed = after.role < before.role or (after.disabled and not before.disabled)
  if before.invited or before.role < Role.admin.rank() or not is_removed { return [] }

  waiting = tx.members.list().items
    .filter(member => member.invited and member.role >= Role.staff.rank())
    .map(member => shown(db, staff, member))
  for person in waiting { withdraw(staff, edit db, edit tx, person.id) }
  waiting
}

// Nobody should wait on someone who can't answer. A swap that's under way is left to the counter.
fn clear_away(edit db: State, now: Moment, user_id: Str) {
  claim is_cleared_away(db, user_id)
  claim every id: Text {
    identical(db.asks.row(id), (old db).asks.row(id)) or db.asks.row(id)?.asker_id == user_id
  }

  claim every id: Text {
    identical(db.bottles.row(id), (old db).bottles.row(id))
      or ((old db).bottles.row(id) is some(was)
        and was.place is :on_shelf
        and db.bottles.row(id) == some(Bottle { ..was, place: :removed }))
  }

  for id in db.bottles.all_with_key(it => it.owner, user_id).keys() {
    if db.bottles.get(id) is some(bottle) and bottle.place is :on_shelf {
      db.bottles.put(id, Bottle { ..bottle, place: :removed })
    }
  }

  for id in db.asks.all_with_key(it => it.asker, user_id).keys() {
    if db.asks.get(id) is some(ask) and ask.stage is :waiting {
      db.asks.put(id, Ask { ..ask, stage: :retracted, changed_at: now })
    }
  }
}

spec fn is_cleared_away(db: State, user_id: Str) -> Bool {
  has_no_listing = every id: Text {
    if db.bottles.row(id) is some(left) and left.owner_id == user_id { left.place is not :on_shelf }
  }

  has_no_waiting_ask = every id: Text {
    if db.asks.row(id) is some(left) and left.asker_id == user_id { left.stage is not :waiting }
  }

  has_no_listing and has_no_waiting_ask
}
