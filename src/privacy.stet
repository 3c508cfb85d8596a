// Proves that what a query sends doesn't depend on a secret that its caller may not know. Each
// `pub fn` makes a reply, changes the secret, and makes the reply again. Nothing calls them.
import calls { CallError }
import error
import server/backend { Staff, User }
import server/private_rows { Private }
import server/store
import ./account { UserName }
import ./catalog { CatalogProduct, ShadeLabel }
import ./counter { Overview, Swap }
import ./matching
import ./my_asks { OwnAsk }
import ./my_bottles { OwnBottle }
import ./my_shades
import ./rows/codes { Code }
import ./rows/shade_lists { ShadeList }
import ./shelf { BottlePage, Listing }
import ./state { State }

// Every query that's handed the State, with its arguments. Add a case for each new one.
pub type Query =
  | my_name
  | catalog
  | product(id: Text)
  | my_shades
  | my_bottles
  | my_asks
  | shelf
  | offers
  | bottle(id: Text)
  | overview
  | look_up(code: Text)

// A swap's code makes no difference to anyone but its two people, whatever their role. The one
// exception is `look_up`, whose job is to tell staff if a code is right.
pub fn code_changes_no_reply(
  edit db: State,
  user: User,
  staff: Staff,
  query: Query,
  ask_id: Text,
  other: Code,
) -> ProofOnly<Bool> fails nothing {
  claim result

  if query is :look_up(_) { return proof_only(true) }

  // This doesn't ask access.stet, or a slip there would change the rule along with the code.
  if db.asks.get(ask_id) is some(ask)
      and (ask.asker_id == user.id or db.bottles.get(ask.bottle_id)?.owner_id == user.id) {
    return proof_only(true)
  }

  before = reply_to(db, user, staff, query)
  db.codes.put(ask_id, Private(ask_id, other))
  after = reply_to(db, user, staff, query)
  proof_only(identical(before, after))
}

// Someone else's shades make no difference to any reply that has no score in it. The claims in
// shelf.stet say what's in the three that do.
pub fn shades_change_no_other_reply(
  edit db: State,
  user: User,
  staff: Staff,
  query: Query,
  wearer_id: Text,
  other: ShadeList,
) -> ProofOnly<Bool> fails nothing {
  claim result

  if wearer_id == user.id or query is :shelf | :offers | :bottle(_) { return proof_only(true) }

  before = reply_to(db, user, staff, query)
  db.shade_lists.put(wearer_id, Private(wearer_id, other))
  after = reply_to(db, user, staff, query)
  proof_only(identical(before, after))
}

// Someone else's name makes no difference to any reply that a customer can get.
pub fn name_changes_no_reply(
  edit db: State,
  user: User,
  staff: Staff,
  query: Query,
  named_id: Text,
  other: UserName,
) -> ProofOnly<Bool> fails nothing {
  claim result

  if named_id == user.id or query is :overview | :look_up(_) { return proof_only(true) }

  before = reply_to(db, user, staff, query)
  db.names.put(named_id, other)
  after = reply_to(db, user, staff, query)
  proof_only(identical(before, after))
}

// A refusal can give a secret away too, so it's compared like any other reply.
type Reply =
  | name(Text)
  | products(List<CatalogProduct>)
  | product(CatalogProduct)
  | shades(List<ShadeLabel>)
  | bottles(List<OwnBottle>)
  | asks(List<OwnAsk>)
  | listings(List<Listing>)
  | bottle(BottlePage)
  | overview(Overview)
  | swap(Swap?)
  | refused(CallError)
  | failed(error.Error)

fn reply_to(db: State, user: User, staff: Staff, query: Query) -> Reply fails nothing {
  run(db, user, staff, query) catch failure {
    match failure {
      CallError(refusal) => :refused(refusal)
      error.Error(fault) => :failed(fault)
    }
  }
}

fn run(db: State, user: User, staff: Staff, query: Query) -> Reply {
  // Bottles and asks pile up for good, so a query finds its rows by an index. Scores do need every
  // shade list, but an account has only one of those.
  claim never uses store.Table.all except [matching.twins_of]

  match query {
    :my_name => :name(account.my_name(user, db))
    :catalog => :products(catalog.list(user, db))
    :product(id) => :product(catalog.product(user, db, id))
    :my_shades => :shades(my_shades.list(user, db))
    :my_bottles => :bottles(my_bottles.list(user, db))
    :my_asks => :asks(my_asks.list(user, db))
    :shelf => :listings(shelf.list(user, db))
    :offers => :listings(shelf.offers(user, db))
    :bottle(id) => :bottle(shelf.bottle(user, db, id))
    :overview => :overview(counter.overview(staff, db))
    :look_up(code) => :swap(counter.look_up(staff, db, code))
  }
}
