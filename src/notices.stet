// The mail that tells a customer when a swap needs them. It never has a name or a code in it.
import json { Json }
import smtp
import server/backend { Tx }
import server/jobs
import ./access
import ./account_mail
import ./catalog
import ./mail_settings { Mailer }
import ./rows/asks { Ask, Stage }
import ./state { State, database }
import ./trades

// The address is looked up when the mail is sent. `news` is none in one that an earlier release
// queued.
data Notice { user_id: Text, is_owner: Bool, subject: Text, bottle: Text, news: News? }

// `other_stage` and `other_undos` are those of the other swap, in a trade. News of an undo leaves
// them out, since it stays true whatever becomes of that swap.
data News {
  ask_id: Text,
  stage: Stage,
  other_stage: Stage? = none,
  undos: Int = 0,
  other_undos: Int = 0,
  is_undo: Bool = false,
}

fn News.new(ask_id: Str, ask: Ask, other: Ask?) -> News {
  News {
    ask_id,
    stage: ask.stage,
    other_stage: other?.stage,
    undos: ask.undos,
    other_undos: other?.undos else 0,
  }
}

Notice is Json { is_saved = true }

data Notices {}

Notices is jobs.Queue {
  name = "notices"
  Value = Notice
}

table subject_for(stage: Stage, is_owner: Bool) -> Str? {
  :waiting      | true  => "Someone has asked for your bottle"
  :promised     | false => "The owner said yes, and your code is ready"
  :called_off   | _     => "Your swap has been called off"
  :turned_away  | false => "The bottle didn't pass the counter's check"
  :at_counter   | false => "Your bottle is ready to collect"
  :to_give_back | true  => "Your bottle wasn't collected, so please take it back"
  :to_give_back | false => "The counter is no longer holding your bottle"
  _             | _     => none
}

// Each person is the owner in one of a trade's swaps and the asker in the other, and hears about
// just one of the two.
table trade_subject_for(stage: Stage, other_stage: Stage, is_owner: Bool) -> Str? {
  :promised                   | :promised   | true  => "Your trade is agreed, so please bring your bottle to the counter"
  :promised                   | :at_counter | true  => "Your trade is waiting for your bottle"
  :at_counter                 | :at_counter | false => "Your bottle is ready to collect"
  :called_off or :turned_away | _           | true  => "Your trade has fallen through"
  :to_give_back               | _           | true  => "Your trade has fallen through, so please come and take your bottle back"
  _                           | _           | _     => none
}

table undo_subject_for(is_owner: Bool) -> Str {
  true  => "The check-in was a mistake, so please bring your bottle to the counter"
  false => "The bottle isn't at the counter after all"
}

// Queues mail about the stage that an ask has reached, except to the person who took it there.
pub fn announce(db: State, edit tx: Tx, ask_id: Str, ask: Ask) {
  (other_id, other) =
    trades.other_swap(db, ask) else return queue(db, edit tx, ask, News(ask_id, ask, none))

  // A bottle that leaves the counter changes nothing for the other, so there's no news of that one.
  if ask.stage is :collected | :unclaimed | :returned | :cleared { return }
  queue(db, edit tx, ask, News(ask_id, ask, other))
  queue(db, edit tx, other, News(other_id, other, ask))
}

// Queues mail about an undone check-in, which is the same in a trade.
pub fn announce_undo(db: State, edit tx: Tx, ask_id: Str, ask: Ask) {
  queue(db, edit tx, ask, News { ask_id, stage: :promised, undos: ask.undos, is_undo: true })
}

fn queue(db: State, edit tx: Tx, ask: Ask, news: News) {
  bottle = access.any_bottle(db, ask.bottle_id)
  shade = catalog.label(db, bottle.shade_id)
  for (user_id, is_owner) in [(bottle.owner_id, true), (ask.asker_id, false)] {
    if user_id != tx.user_id and news.subject(is_owner) is some(subject) {
      Notices {}.add(edit tx, user_id, Notice {
        user_id,
        is_owner,
        subject,
        bottle: "{shade.product} {shade.name}",
        news,
      })
    }
  }
}

fn News.subject(self, is_owner: Bool) -> Text? {
  if @is_undo { return undo_subject_for(is_owner) }
  match @other_stage {
    some(other) => trade_subject_for(@stage, other, is_owner)
    none => subject_for(@stage, is_owner)
  }
}

// Sends the queued mail until the server stops. account_mail logs what's wrong with the settings.
pub fn send_queued() {
  (mailer, site_url) = account_mail.read_settings() catch _ { return }
  Notices {}.run_calls(database, :one_peer, job => send(mailer, site_url, job.value))
}

// If this fails, it's called again later.
fn send(mailer: Mailer, site_url: Href, notice: Notice) {
  member = database.members().get(notice.user_id) else return
  if member.disabled or is_overtaken(database.state(), notice) { return }
  address = smtp.Address.parse_international(member.name) else return
  link: Href = if notice.is_owner { "{site_url}/my-bottles" } else { "{site_url}/my-asks" }
  mailer.send(address, notice.subject, "{notice.subject}: {notice.bottle}.\n\n{link}\n")
}

// Mail that's held up is tried again in any order, so old news could be the last that someone
// reads.
fn is_overtaken(db: State, notice: Notice) -> Bool {
  news = notice.news else return false
  ask = db.asks.get(news.ask_id) else panic("an ask is never deleted")
  match news.stage {
    :waiting => false  // They may have asked again, which sends no second mail.
    :promised | :at_counter if is_undone_since(db, ask, news) => true
    :promised if news.is_undo => ask.stage is not :promised
    :promised => ask.stage is not :promised or trades.other_stage(db, ask) != news.other_stage
    :called_off | :turned_away => has_later_swap(db, ask, notice.user_id, notice.is_owner)
      or (trades.other_swap(db, ask) is some((_, other))
        and has_later_swap(db, other, notice.user_id, false))
    // The asker's news stays true whatever becomes of the bottle. An earlier release queued both
    // people's as `returned`.
    :to_give_back | :returned => notice.is_owner and ask.stage is not :to_give_back
    else => ask.stage != news.stage
  }
}

// Whether a check-in of this swap has been undone since the news, or the other bottle's check-in
// that it told of. The stages can't show that, since they may have come round again.
fn is_undone_since(db: State, ask: Ask, news: News) -> Bool {
  ask.undos != news.undos
    or (news.other_stage == some(:at_counter)
      and trades.other_swap(db, ask)?.1.undos != news.other_undos)
}

// Whether this swap was called off, and the reader has another of its bottle that hasn't been.
fn has_later_swap(db: State, ask: Ask, reader_id: Str, is_owner: Bool) -> Bool {
  if ask.stage is not :called_off { return false }
  db.asks.all_with_key(it => it.standing_for, ask.bottle_id).values().any(other => {
    other.stage is not :waiting | :declined and (is_owner or other.asker_id == reader_id)
  })
}
