// What the server saves, and the rules that it follows. Rows are held in memory, and each change is
// synced to a log on disk before the reply is sent.
import server/members
import server/private_rows { Private }
import server/saved_state
import server/store
import ./catalog
import ./promises
import ./rows/asks { Ask, AskIndexes }
import ./rows/bottles { Bottle, BottleIndexes }
import ./rows/codes { Code, CodeIndexes }
import ./rows/products { Product, ProductIndexes, Shade, ShadeIndexes }
import ./rows/shade_lists { ShadeList }
import ./roles { Role }
import ./rules { Actor }
import ./trades
import ./wrong_shades

// A form shows the message that follows each `where`.
pub type UserName = Text
  where not it.is_blank() and it.char_count() <= 100, "Enter a name of up to 100 characters."

pub type State {
  pub names: store.Table<Text, UserName> = store.Table(),  // by user id
  pub products: store.Table<Text, Product, store.InMemory, ProductIndexes> = store.Table(),
  pub shades: store.Table<Text, Shade, store.InMemory, ShadeIndexes> = store.Table(),
  pub shade_lists: store.Table<Text, Private<ShadeList>> = store.Table(),  // by user id
  pub bottles: store.Table<Text, Bottle, store.InMemory, BottleIndexes> = store.Table(),
  pub asks: store.Table<Text, Ask, store.InMemory, AskIndexes> = store.Table(),
  // by ask id
  pub codes: store.Table<Text, Private<Code>, store.InMemory, CodeIndexes> = store.Table(),
}

pub State is store.Tables

pub const database = saved_state.Database<State>.new()

// Users sign in with an email address that they've shown is theirs. Their session is in a cookie.
pub const store_options: saved_state.Options = saved_state.Options {
  members: members.Options {
    token_transport: :cookie,
    names: :confirmed_emails,
    // This lets an admin who leaves be removed by another.
    top_role: Role.admin.rank(),
  },
}

pub State is saved_state.Stored {
  keeps_members = true
  keeps_jobs = true
  staff_role = Role.staff.rank()  // The lowest rank for an export that takes `Staff`.

  // This runs after every change, whichever mutation, job or sign-up made it. If a rule is broken,
  // nothing is saved.
  fn rules(before: State, after: State, edit tx: saved_state.Tx) {
    // A new table won't compile until it's listed here, as a reminder to give it rules.
    State { names: _, products: _, shades: _, shade_lists: _, bottles: _, asks: _, codes: _ } =
      after

    actor = Actor { id: tx.user_id, is_staff: tx.role >= Role.staff.rank() }
    guard_names(before, after, actor, edit tx)
    guard_catalog(before, after, actor, edit tx)
    guard_shade_lists(before, after, actor, edit tx)
    guard_bottles(before, after, actor, edit tx)
    guard_asks(before, after, actor, edit tx)
    guard_codes(before, after, edit tx)
    guard_daily_limits(before, after, edit tx)

    // The rest is about all the rows together, and never runs. Without a `proved require` of its
    // own, this function couldn't pass those of the functions above on to the mutations.
    if not tx.skips_proof {
      proved require if catalog.is_whole(before) { catalog.is_whole(after) }

      // No mutation can break `invariants`' rule of one promise, or its rule about trades.
      proved require if promises.are_recorded(before) { promises.are_recorded(after) }
      proved require if trades.are_in_step(before) { trades.are_in_step(after) }

      // This has no guard, since one would have to look inside everyone's shades.
      proved require if promises.are_recorded(before) {
        wrong_shades.nobody_comes_to_wear_and_list(before, after)
      }
    }
  }

  // These also run on all of the saved rows when a new release starts.
  fn invariants(before: State, after: State, edit checks: saved_state.Checks) {
    State { asks, bottles, .. } = after
    asks_agree = asks.all_changes(before.asks, (id, _, ask) => promises.ask_agrees(after, id, ask))
    checks.guard_rule("a bottle is promised to only one person", asks_agree)
    bottles_agree =
      bottles.all_changes(before.bottles, (_, was, now) => promises.bottle_agrees(after, was, now))
    checks.guard_rule("a promised bottle stays promised until its swap ends", bottles_agree)
    trades_agree = asks.all_changes(before.asks, (id, _, ask) => trades.ask_agrees(after, id, ask))
    checks.guard_rule("a trade's two swaps keep in step", trades_agree)
  }
}

// ## The rules for each table
// Each `proved require` has `stet prove` show that no mutation can break that rule.

fn guard_names(before: State, after: State, actor: Actor, edit tx: saved_state.Tx) {
  State { names, .. } = after
  only_own_name = names.all_changes(before.names, (member_id, _, _) => member_id == actor.id)
  names_are_own =
    tx.keeps_rule("only staff can set someone else's name", only_own_name or actor.is_staff)
  proved require names_are_own
}

fn guard_catalog(before: State, after: State, actor: Actor, edit tx: saved_state.Tx) {
  State { products, shades, .. } = after
  staff_keep_catalog = tx.keeps_rule(
    "only staff change the catalog, and nothing is deleted from it",
    products.all_changes(before.products, (_, _, product) => actor.is_staff and product is not none)
      and shades.all_changes(before.shades, (_, _, shade) => actor.is_staff and shade is not none),
  )
  proved require staff_keep_catalog

  names_stay_apart = tx.keeps_rule(
    "no change to the catalog makes a new pair of names that count as one",
    products.all_changes(
      before.products,
      (id, was, now) => rules.product_stays_apart(after, id, was, now),
    )
      and shades.all_changes(
        before.shades,
        (id, was, now) => rules.shade_stays_apart(after, id, was, now),
      ),
  )
  proved require names_stay_apart
}

fn guard_shade_lists(before: State, after: State, actor: Actor, edit tx: saved_state.Tx) {
  State { shade_lists, .. } = after
  lists_are_own = tx.keeps_rule(
    "only a customer can change their own shades",
    shade_lists.all_changes(before.shade_lists, (id, _, list) => {
      id == actor.id and (list is none or list?.owner == id)
    }),
  )
  proved require lists_are_own
}

fn guard_bottles(before: State, after: State, actor: Actor, edit tx: saved_state.Tx) {
  State { bottles, .. } = after
  bottles_stay_themselves = tx.keeps_rule(
    "a bottle is listed by its owner, and its owner and shade never change",
    bottles.all_changes(
      before.bottles,
      (_, was, now) => rules.bottle_stays_itself(actor, was, now),
    ),
  )
  proved require bottles_stay_themselves

  bottles_move_properly = bottles.all_changes(
    before.bottles,
    (id, was, now) => rules.bottle_may_move(before, after, tx.members, actor, id, was, now),
  )
  tx.guard_rule("a bottle only moves when the right person moves it", bottles_move_properly)
  if not tx.skips_proof {
    proved require if promises.are_recorded(before) { bottles_move_properly }
  }
}

fn guard_asks(before: State, after: State, actor: Actor, edit tx: saved_state.Tx) {
  State { asks, .. } = after
  asks_stay_themselves = tx.keeps_rule(
    "a customer asks in their own name, for someone else's bottle that's on the shelf",
    asks.all_changes(
      before.asks,
      (_, was, now) => rules.ask_stays_itself(before, after, actor, was, now),
    ),
  )
  proved require asks_stay_themselves

  asks_move_properly = tx.keeps_rule(
    "an ask only moves when the right person moves it",
    asks.all_changes(before.asks, (_, was, now) => rules.ask_may_move(after, actor, was, now)),
  )
  proved require asks_move_properly

  bottles_are_let_go = tx.keeps_rule(
    "a swap that falls through lets go of its bottle",
    asks.all_changes(before.asks, (id, _, now) => rules.ask_lets_go(after, id, now)),
  )
  proved require bottles_are_let_go

  only_disabled_are_cleared = tx.keeps_rule(
    "staff only take back the ask of someone who is disabled",
    asks.all_changes(before.asks, (_, _, now) => rules.may_be_taken_back(tx.members, actor, now)),
  )
  proved require only_disabled_are_cleared

  only_trades_replace = tx.keeps_rule(
    "an ask is only replaced by its asker's side of a trade",
    asks.all_changes(before.asks, (_, _, now) => rules.may_be_replaced(after, now)),
  )
  proved require only_trades_replace
}

fn guard_codes(before: State, after: State, edit tx: saved_state.Tx) {
  State { asks, codes, .. } = after
  swaps_keep_their_codes = tx.keeps_rule(
    "an accepted ask gets a code, which never changes",
    codes.all_old_rows(before.codes, _ => false)
      and asks.all_changes(before.asks, (id, was, ask) => {
        is_accepted = ask?.stage == some(:promised) and was?.stage != some(:at_counter)
        not is_accepted or codes.has(id)
      }),
  )
  proved require swaps_keep_their_codes

  // The index would refuse a repeat too, but only by failing the acceptance.
  codes_are_new = tx.keeps_rule(
    "a code is made for the ask that's being accepted, and no other swap has had it",
    codes.all_changes(before.codes, (id, _, code) => {
      code is some(made)
        and made.owner == id
        and asks.get(id)?.stage == some(:promised)
        and not before.codes.has_conflict(id, made)
    }),
  )
  proved require codes_are_new
}

// An honest call can go over these two, so they have a message and the mutations don't test them.
fn guard_daily_limits(before: State, after: State, edit tx: saved_state.Tx) {
  State { bottles, asks, .. } = after
  tx.guard_rule(
    "an account only lists so many bottles in a day",
    bottles.all_new_values(
      before.bottles,
      bottle => bottle.owner_id,
      id => rules.bottles_are_within_limit(after, id, tx.now),
    ),
    message: rules.too_many_bottles,
  )

  tx.guard_rule(
    "an account only makes so many asks in a day",
    asks.all_new_values(
      before.asks,
      ask => ask.asker_id,
      id => rules.asks_are_within_limit(after, id, tx.now),
    ),
    message: rules.too_many_asks,
  )
}
