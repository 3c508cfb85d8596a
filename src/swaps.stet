// Moving an ask along, whoever does it.
import calls
import server/backend { Tx }
import ./rows/asks { Ask, Stage }
import ./state { State }

// Refuses a step if the ask isn't where the person's screen showed it, and says what has happened.
pub fn check_stage(ask: Ask, expected: Stage) {
  if ask.stage != expected { fail calls.invalid(what_happened(ask.stage)) }
}

table what_happened(stage: Stage) -> Str {
  :waiting   => "That ask hasn't been accepted."
  :retracted => "That ask has been taken back."
  :declined  => "That ask has been declined."
}

pub fn advance(edit db: State, edit tx: Tx, id: Str, ask: Ask, stage: Stage) {
  db.asks.put(id, Ask { ..ask, stage, changed_at: tx.now })
}
