// The mail that tells a customer when a swap needs them. It never has a name or a code in it.
import json { Json }
import smtp
import server/backend { Tx }
import server/jobs
import ./access
import ./account_mail
import ./catalog
import ./mail_settings { Mailer }
import ./rows/asks { Ask, Stage }
import ./state { State, database }

// The address is looked up when the mail is sent. `news` is none in one that an earlier release
// queued.
data Notice { user_id: Text, is_owner: Bool, subject: Text, bottle: Text, news: News? }

data News { ask_id: Text, stage: Stage }

Notice is Json { is_saved = true }

data Notices {}

Notices is jobs.Queue {
  name = "notices"
  Value = Notice
}

table subject_for(stage: Stage, is_owner: Bool) -> Str? {
  :waiting      | true  => "Someone has asked for your bottle"
  :promised     | false => "The owner said yes, and your code is ready"
  :called_off   | _     => "Your swap has been called off"
  :turned_away  | false => "The bottle didn't pass the counter's check"
  :at_counter   | false => "Your bottle is ready to collect"
  :to_give_back | true  => "Your bottle wasn't collected, so please take it back"
  :to_give_back | false => "The counter is no longer holding your bottle"
  _             | _     => none
}

// Queues mail about the stage that an ask has reached, except to the person who took it there.
pub fn announce(db: State, edit tx: Tx, ask_id: Str, ask: Ask) {
  bottle = access.any_bottle(db, ask.bottle_id)
  shade = catalog.label(db, bottle.shade_id)
  for (user_id, is_owner) in [(bottle.owner_id, true), (ask.asker_id, false)] {
    if user_id != tx.user_id and subject_for(ask.stage, is_owner) is some(subject) {
      Notices {}.add(edit tx, user_id, Notice {
        user_id,
        is_owner,
        subject,
        bottle: "{shade.product} {shade.name}",
        news: News { ask_id, stage: ask.stage },
      })
    }
  }
}

// Sends the queued mail until the server stops. account_mail logs what's wrong with the settings.
pub fn send_queued() {
  (mailer, site_url) = account_mail.read_settings() catch _ { return }
  Notices {}.run_calls(database, :one_peer, job => send(mailer, site_url, job.value))
}

// If this fails, it's called again later.
fn send(mailer: Mailer, site_url: Href, notice: Notice) {
  member = database.members().get(notice.user_id) else return
  if member.disabled or is_overtaken(database.state(), notice) { return }
  address = smtp.Address.parse_international(member.name) else return
  link: Href = if notice.is_owner { "{site_url}/my-bottles" } else { "{site_url}/my-asks" }
  mailer.send(address, notice.subject, "{notice.subject}: {notice.bottle}.\n\n{link}\n")
}

// Mail that's held up is tried again in any order, so old news could be the last that someone
// reads.
fn is_overtaken(db: State, notice: Notice) -> Bool {
  news = notice.news else return false
  ask = db.asks.get(news.ask_id) else panic("an ask is never deleted")
  match news.stage {
    :waiting => false  // They may have asked again, which sends no second mail.
    :called_off => has_later_swap(db, notice, ask.bottle_id)
    // The asker's news stays true whatever becomes of the bottle. An earlier release queued both
    // people's as `returned`.
    :to_give_back | :returned => notice.is_owner and ask.stage is not :to_give_back
    else => ask.stage != news.stage
  }
}

// Whether the reader has another swap of this bottle that hasn't been called off.
fn has_later_swap(db: State, notice: Notice, bottle_id: Str) -> Bool {
  db.asks.all_with_key(it => it.standing_for, bottle_id).values().any(other => {
    other.stage is not :waiting | :declined
      and (notice.is_owner or other.asker_id == notice.user_id)
  })
}
