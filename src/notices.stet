// The mail that tells a customer when a swap needs them. It never has a name or a code in it.
import json { Json }
import smtp
import server/backend { Tx }
import server/jobs
import ./access
import ./account_mail
import ./catalog
import ./earlier_notices { NoticeV1 }
import ./mail_settings { Mailer }
import ./rows/asks { Ask, Stage }
import ./state { State, database }
import ./trades

// The address is looked up when the mail is sent.
pub data Notice { user_id: Text, is_owner: Bool, subject: Text, bottle: Text, lasts: Lasts }

pub Notice is Json {
  is_saved = true
  version = 2
  fn upgrade(take old: NoticeV1) -> Notice { earlier_notices.upgrade(old) }
}

// How long a mail is worth sending. One that's held up is tried again in any order, so old news
// could otherwise be the last that someone reads.
pub type Lasts =
  | for_good
  | while_due_in(Mark)
  | while_held(Mark)
  | while_both_due_in(Mark)
  | while_only_other_held(Mark, other_undos: Int)
  | while_held_with_other(Mark, other_undos: Int)
  | while_to_give_back(ask_id: Text)
  | until_another_swap(ask_id: Text)

// A swap, and how many undos it had had when the mail was queued. An undo brings a stage round
// again, so the stage alone can't show that it hasn't moved.
pub data Mark { ask_id: Text, undos: Int }

data Notices {}

Notices is jobs.Queue {
  name = "notices"
  Value = Notice
}

// ## Each mail's subject, and how long it lasts

// News of an ask lasts even if it's taken back, since asking again sends no second mail.
table gift_mail(stage: Stage, is_owner: Bool, swap: Mark) -> (Text, Lasts)? {
  :waiting      | true  | _ => ("Someone has asked for your bottle", :for_good)
  :promised     | false | _ => ("The owner said yes, and your code is ready", :while_due_in(swap))
  :called_off   | _     | _ => ("Your swap has been called off", :until_another_swap(swap.ask_id))
  :turned_away  | false | _ => ("The bottle didn't pass the counter's check", :for_good)
  :at_counter   | false | _ => ("Your bottle is ready to collect", :while_held(swap))
  :to_give_back | true  | _ => ("Your bottle wasn't collected, so please take it back", :while_to_give_back(swap.ask_id))
  :to_give_back | false | _ => ("The counter is no longer holding your bottle", :for_good)
  _             | _     | _ => none
}

// Each person is the owner in one of a trade's swaps and the asker in the other, and hears about
// just one of the two.
table trade_mail(
  stage: Stage,
  other_stage: Stage,
  is_owner: Bool,
  swap: Mark,
  other_undos: Int,
) -> (Text, Lasts)? {
  :promised                   | :promised   | true  | _ | _ => ("Your trade is agreed, so please bring your bottle to the counter", :while_both_due_in(swap))
  :promised                   | :at_counter | true  | _ | _ => ("Your trade is waiting for your bottle", :while_only_other_held(swap, other_undos))
  :at_counter                 | :at_counter | false | _ | _ => ("Your bottle is ready to collect", :while_held_with_other(swap, other_undos))
  :called_off or :turned_away | _           | true  | _ | _ => ("Your trade has fallen through", :until_another_swap(swap.ask_id))
  :to_give_back               | _           | true  | _ | _ => ("Your trade has fallen through, so please come and take your bottle back", :while_to_give_back(swap.ask_id))
  _                           | _           | _     | _ | _ => none
}

// This is the same in a trade, and stays true whatever becomes of the other bottle.
table undo_mail(is_owner: Bool, swap: Mark) -> (Text, Lasts) {
  true  | _ => ("The check-in was a mistake, so please bring your bottle to the counter", :while_due_in(swap))
  false | _ => ("The bottle isn't at the counter after all", :while_due_in(swap))
}

// ## Queuing it

type News = gift | trade(other_stage: Stage, other_undos: Int) | undo

// Queues mail about the stage that an ask has reached.
pub fn announce(db: State, edit tx: Tx, ask_id: Str, ask: Ask) {
  (other_id, other) = trades.other_swap(db, ask) else return queue(db, edit tx, ask_id, ask, :gift)

  // A bottle that leaves the counter changes nothing for the other, so there's no news of that one.
  if ask.stage is :collected | :unclaimed | :returned | :cleared { return }
  queue(db, edit tx, ask_id, ask, :trade(other.stage, other.undos))
  queue(db, edit tx, other_id, other, :trade(ask.stage, ask.undos))
}

pub fn announce_undo(db: State, edit tx: Tx, ask_id: Str, ask: Ask) {
  queue(db, edit tx, ask_id, ask, :undo)
}

// Queues a swap's news for its owner and its asker, except for the one who caused it.
fn queue(db: State, edit tx: Tx, ask_id: Str, ask: Ask, news: News) {
  bottle = access.any_bottle(db, ask.bottle_id)
  (shade, swap) = (catalog.label(db, bottle.shade_id), Mark { ask_id, undos: ask.undos })
  for (user_id, is_owner) in [(bottle.owner_id, true), (ask.asker_id, false)] {
    if user_id == tx.user_id { continue }
    mail: (Text, Lasts)? = match news {
      :gift => gift_mail(ask.stage, is_owner, swap)
      :trade(other_stage, other_undos) =>
        trade_mail(ask.stage, other_stage, is_owner, swap, other_undos)
      :undo => undo_mail(is_owner, swap)
    }

    if mail is some((subject, lasts)) {
      Notices {}.add(edit tx, user_id, Notice {
        user_id,
        is_owner,
        subject,
        bottle: "{shade.product} {shade.name}",
        lasts,
      })
    }
  }
}

// ## Sending it

// Sends the queued mail until the server stops. account_mail logs what's wrong with the settings.
pub fn send_queued() {
  (mailer, site_url) = account_mail.read_settings() catch _ { return }
  Notices {}.run_calls(database, :one_peer, job => send(mailer, site_url, job.value))
}

// If this fails, it's called again later.
fn send(mailer: Mailer, site_url: Href, notice: Notice) {
  member = database.members().get(notice.user_id) else return
  if member.disabled or not notice.is_current(database.state()) { return }
  address = smtp.Address.parse_international(member.name) else return
  link: Href = if notice.is_owner { "{site_url}/my-bottles" } else { "{site_url}/my-asks" }
  mailer.send(address, notice.subject, "{notice.subject}: {notice.bottle}.\n\n{link}\n")
}

// Whether the mail is still worth sending. Otherwise it's dropped.
pub fn Notice.is_current(self, db: State) -> Bool {
  match @lasts {
    :for_good => true
    :while_due_in(swap) => swap.is_still(db, :promised)
    :while_held(swap) => swap.is_still(db, :at_counter)
    :while_both_due_in(swap) =>
      swap.is_still(db, :promised) and swap.other(db)?.stage == some(:promised)
    :while_only_other_held(swap, other_undos) => swap.is_still(db, :promised)
      and swap.other(db) is some(other)
      and other.stage is :at_counter
      and other.undos == other_undos

    // The other bottle may have been collected since, but its check-in has to stand.
    :while_held_with_other(swap, other_undos) =>
      swap.is_still(db, :at_counter) and swap.other(db)?.undos == other_undos
    :while_to_give_back(ask_id) => saved_ask(db, ask_id).stage is :to_give_back
    :until_another_swap(ask_id) => not @has_another_swap(db, saved_ask(db, ask_id))
  }
}

fn Mark.is_still(self, db: State, stage: Stage) -> Bool {
  ask = saved_ask(db, @ask_id)
  ask.stage == stage and ask.undos == @undos
}

// The other swap of its trade.
fn Mark.other(self, db: State) -> Ask? { trades.other_swap(db, saved_ask(db, @ask_id))?.1 }

fn saved_ask(db: State, id: Str) -> Ask { db.asks.get(id) else panic("an ask is never deleted") }

// Whether the reader has agreed another swap of this one's bottle, or of its trade's other bottle.
fn Notice.has_another_swap(self, db: State, ask: Ask) -> Bool {
  has_later_swap(db, ask, @user_id, @is_owner)
    or (trades.other_swap(db, ask) is some((_, other))
      and has_later_swap(db, other, @user_id, false))
}

// Whether this swap was called off, and the reader has another of its bottle that hasn't been.
fn has_later_swap(db: State, ask: Ask, reader_id: Str, is_owner: Bool) -> Bool {
  if ask.stage is not :called_off { return false }
  db.asks.all_with_key(it => it.standing_for, ask.bottle_id).values().any(other => {
    other.stage is not :waiting | :declined and (is_owner or other.asker_id == reader_id)
  })
}
