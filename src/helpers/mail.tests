// Reading the mail about swaps.
import server/scenarios { Checkpoint, checkpoint, last_as_reply, set_peer, wait }

// Lets any earlier mail go out first.
pub fn from_now() -> Checkpoint {
  wait(30s)
  checkpoint()
}

pub fn mail_to(name: Str, since: Checkpoint) -> List<Text> {
  wait(30s)
  since.outgoing_calls("MAIL {name}@example.com")
    .map(call => last_as_reply([call]).body.replace("\r", ""))
}

pub fn subjects_to(name: Str, since: Checkpoint) -> List<Text> {
  mail_to(name, since).map(text => Text(text.cut(':').0))
}

// The mail that a step sends to Ann, and to Bo.
pub fn mail_from(step: fn()) -> (List<Text>, List<Text>) {
  since = from_now()
  step()
  (mail_to("ann", since), mail_to("bo", since))
}

// Takes these steps while mail is down. Returns the outage's end, once the held-up mail has gone.
pub fn during_outage(steps: fn()) -> Checkpoint {
  wait(30s)
  set_peer("smtp", :down)
  steps()
  since = from_now()
  set_peer("smtp", :ok)
  wait(30m)
  since
}

// The mail that Ann and Bo get after an outage, if these steps are taken during it.
pub fn mail_held_up(steps: fn()) -> (List<Text>, List<Text>) {
  since = during_outage(steps)
  (mail_to("ann", since), mail_to("bo", since))
}
