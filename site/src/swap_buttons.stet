// The buttons by which staff move a swap, and what each asks first.
import calls { Seen }
import widgets/dialog
import widgets/toasts
import ../../src/counter { Swap }
import ./names { full_name }

// In a trade, neither bottle is handed over until both are in.
pub fn is_other_due_in(swap: Swap) -> Bool { swap.traded_for?.stage == some(:promised) }

// From then on there's no going back, so this bottle can only be handed over or cleared.
pub fn is_other_collected(swap: Swap) -> Bool { swap.traded_for?.stage == some(:collected) }

// ## Without the code

pub view UndoButton(swap: Swap, on.done, ...button) {
  <DecisionButton
    swap={swap}
    question="Undo the check-in of {swap.owner}'s {swap.shade.name}?"
    detail="This is for a bottle that the counter doesn't have. It will be due in again, with the same code."
    accept="Undo it"
    on.confirm={
      await Server.counter.undo_check_in(value)
      toasts.show("Check-in undone.")
      await on.done()
    }
    ...
  >
    "Undo check-in"
  </DecisionButton>
}

pub view EndButton(swap: Swap) {
  live question = if swap.traded_for is some(other) {
    "End the trade of {swap.owner}'s {swap.shade.name} for {swap.asker}'s {other.shade.name}?"
  } else {
    "End the swap of {swap.owner}'s {swap.shade.name} for {swap.asker}?"
  }

  live detail = if swap.traded_for is not none {
    "It's a trade, so both of its swaps end. A bottle that's held here stays on this list until its owner takes it back. Any other goes back on the shelf unless its owner is disabled."
  } else if swap.stage is :promised {
    "The code will stop working, and the bottle goes back on the shelf unless its owner is disabled."
  } else {
    "{swap.asker} won't be able to collect the bottle. It stays on this list until {swap.owner} takes it back."
  }

  <DecisionButton
    swap={swap}
    question={@question}
    detail={@detail}
    accept="End it"
    on.confirm={await Server.counter.end(value)}
    class="ghost small"
    aria-label="End the swap for {swap.asker}"
  >
    "End"
  </DecisionButton>
}

pub view ClearButton(swap: Swap) {
  live held_for = if swap.stage is :to_give_back { swap.owner } else { swap.asker }
  live detail = if swap.stage is :to_give_back {
    "This is for an owner who never comes. The code will stop working, and they'll see that the counter no longer holds the bottle."
  } else {
    "This is for someone who never comes for what they traded for. The code will stop working, and both people will see that the counter no longer holds the bottle."
  }

  <DecisionButton
    swap={swap}
    question="Clear {@held_for}'s {swap.shade.name}?"
    detail={@detail}
    accept="Clear it"
    on.confirm={await Server.counter.clear(value)}
    class="ghost small"
    aria-label="Clear {@held_for}'s {swap.shade.name}"
  >
    "Clear"
  </DecisionButton>
}

// Asks first, and then gives `on.confirm` the swap as it was shown.
view DecisionButton(
  swap: Swap,
  question: Str,
  detail: Str,
  accept: Str,
  children: view(),
  on.confirm: Seen<Swap>,
  ...button,
) {
  live decision = calls.deciding_on(swap)

  <button
    on.click={
      if await dialog.confirm(
        question,
        detail: "{described(swap)} {detail}",
        accept: accept,
        is_destructive: true,
      ) {
        await on.confirm(@decision.seen)
      }
    }
    ...
  >
    children()
  </button>
}

// Rows move as other tills work, so each question about one has to say which was pressed.
fn described(swap: Swap) -> Text {
  named = "{full_name(swap.shade)}, from {swap.owner} for {swap.asker}"
  other = swap.traded_for else return "{named}."
  "{named}, in a trade for {swap.asker}'s {full_name(other.shade)}."
}

// ## With the code

pub table Step | label: Str {
  check_in     | "Check in"
  turn_away    | "Turn away"
  hand_over    | "Hand over"
  give_back    | "Give back"
}

pub view StepButton(step: Step, swap: Swap, code: Str, on.done) {
  <button
    class.primary={step is not :turn_away}
    on.click={
      undos = swap.undos  // The swap may move while the question is open.
      if await is_confirmed(step, swap) {
        await take_step(step, swap, code, undos)
        await on.done()
      }
    }
  >
    {step.label}
  </button>
}

fn is_confirmed(step: Step, swap: Swap) -> Bool {
  match step {
    :check_in => true
    :turn_away => await dialog.confirm(
      "Turn this bottle away?",
      detail: if swap.traded_for is none {
        "The swap ends, and the bottle won't go back on the shelf."
      } else {
        "The whole trade ends, and this bottle won't go back on the shelf."
      },
      accept: "Turn it away",
      is_destructive: true,
    )
    :hand_over => await dialog.confirm("Give the bottle to {swap.asker}?", accept: "Give it")
    :give_back => await dialog.confirm("Give the bottle back to {swap.owner}?", accept: "Give it")
  }
}

fn take_step(step: Step, swap: Swap, code: Str, undos: Int) {
  match step {
    :check_in => {
      await Server.counter.check_in(code, undos)
      toasts.show("Checked in. Keep it for {swap.asker}.", kind: :success)
    }
    :turn_away => {
      await Server.counter.turn_away(code, undos)
      toasts.show("Turned away.")
    }
    :hand_over => {
      await Server.counter.hand_over(code, undos)
      toasts.show("Handed over.", kind: :success)
    }
    :give_back => {
      await Server.counter.give_back(code, undos)
      toasts.show("Given back.", kind: :success)
    }
  }
}
