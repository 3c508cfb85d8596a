// Where staff type a customer's code, and record what happens to the bottle.
import calls
import widgets/dialog
import widgets/toasts
import ../../src/counter { OtherBottle, Stage, Swap }
import ./names { full_name }
import ./swatches { BottleHeading }

pub table stage_label(stage: Stage) -> Str {
  :promised                                        => "Due in"
  :at_counter                                      => "Held here"
  :to_give_back                                    => "To give back"
  :collected                                       => "Already collected"
  :called_off                                      => "Called off"
  :turned_away                                     => "Turned away"
  :returned                                        => "Returned to its owner"
  :cleared or :unclaimed                           => "Cleared"
  :waiting or :retracted or :declined or :replaced => "Not accepted"
}

pub view TradeMark(other: OtherBottle) {
  <p class="trade-mark">
    <span class="tag">"Trade"</span>
    " for {full_name(other.shade)} · {stage_label(other.stage)}"
  </p>
}

// Rows move as other tills work, so each question about one has to say which was pressed.
pub fn described(swap: Swap) -> Text {
  named = "{full_name(swap.shade)}, from {swap.owner} for {swap.asker}"
  other = swap.traded_for else return "{named}."
  "{named}, in a trade for {swap.asker}'s {full_name(other.shade)}."
}

pub view UndoButton(swap: Swap, on.done, ...button) {
  live decision = calls.deciding_on(swap)

  <button
    on.click={
      if await dialog.confirm(
        "Undo the check-in of {swap.owner}'s {swap.shade.name}?",
        detail: "{described(swap)} This is for a bottle that the counter doesn't have. It will be due in again, with the same code.",
        accept: "Undo it",
        is_destructive: true,
      ) {
        await Server.counter.undo_check_in(@decision.seen)
        toasts.show("Check-in undone.")
        await on.done()
      }
    }
    ...
  >
    "Undo check-in"
  </button>
}

pub view CodeDesk() {
  var typed = ""
  var code: Text? = none

  // The next customer starts from an empty desk, so a second press can't take the following step.
  fn clear() {
    @typed = ""
    @code = none
    Window.focus("swap-code")
  }

  <div class="desk">
    <form data-never-store="" on.submit={@code = @typed}>
      <label>
        "Customer's code"
        <input
          id="swap-code"
          value={edit @typed}
          on.input={@code = none}
          placeholder="XXX-XXX"
          autocomplete="off"
          spellcheck="false"
          required
          autofocus
        />
      </label>
      <button>"Look up"</button>
    </form>
    <div role="status">
      if @code is some(code) {
        <Lookup key={code} code={code} on.done={clear()}/>
      } else {
        <p class="muted hint">
          "Both people have the same code. One brings the bottle in, and the other collects it."
        </p>
      }
    </div>
  </div>
}

view Lookup(code: Str, on.done) {
  live answer = Server.counter.look_up(code)

  match @answer {
    none => <p class="muted hint">"Looking…"</p>
    some(none) => <p class="alert warning">"No swap has that code."</p>
    some(some(swap)) => {
      <div class="card stack">
        <BottleHeading shade={swap.shade}>
          if swap.stage is :to_give_back {
            <p class="people">"For its owner, " <b>{swap.owner}</b></p>
          } else {
            <p class="people">"From " <b>{swap.owner}</b> " for " <b>{swap.asker}</b></p>
          }
          <p><span class="badge">{stage_label(swap.stage)}</span></p>
          if swap.traded_for is some(other) { <TradeMark other={other}/> }
        </BottleHeading>
        <NextStep swap={swap} code={code} on.done={on.done()}/>
      </div>
    }
  }
}

// A button notes `swap.undos` before it asks, since the swap may move while its question is open.
view NextStep(swap: Swap, code: Str, on.done) {
  live turning_away = if swap.traded_for is none {
    "The swap ends, and the bottle won't go back on the shelf."
  } else {
    "The whole trade ends, and this bottle won't go back on the shelf."
  }

  match swap.stage {
    :promised => {
      <div class="row">
        <p class="step">"Check the shade on the label, and that the seal is intact."</p>
        <button
          on.click={
            undos = swap.undos
            if await dialog.confirm(
              "Turn this bottle away?",
              detail: @turning_away,
              accept: "Turn it away",
              is_destructive: true,
            ) {
              await Server.counter.turn_away(code, undos)
              toasts.show("Turned away.")
              await on.done()
            }
          }
        >
          "Turn away"
        </button>
        <button
          class="primary"
          on.click={
            await Server.counter.check_in(code, swap.undos)
            toasts.show("Checked in. Keep it for {swap.asker}.", kind: :success)
            await on.done()
          }
        >
          "Check in"
        </button>
      </div>
    }
    :at_counter if swap.traded_for?.stage == some(:promised) => {
      <div class="row">
        <p class="step alert warning">
          "Keep this one until the trade's other bottle has been checked in."
        </p>
        <UndoButton swap={swap} on.done={on.done()}/>
      </div>
    }
    :at_counter => {
      <div class="row">
        <p class="step">"Check that this is {swap.asker}."</p>
        if swap.traded_for?.stage != some(:collected) {
          <UndoButton swap={swap} on.done={on.done()}/>
        }
        <button
          class="primary"
          on.click={
            undos = swap.undos
            if await dialog.confirm("Give the bottle to {swap.asker}?", accept: "Give it") {
              await Server.counter.hand_over(code, undos)
              toasts.show("Handed over.", kind: :success)
              await on.done()
            }
          }
        >
          "Hand over"
        </button>
      </div>
    }
    :to_give_back => {
      <div class="row">
        <p class="step">"This swap has ended. Check that this is {swap.owner}."</p>
        <button
          class="primary"
          on.click={
            if await dialog.confirm("Give the bottle back to {swap.owner}?", accept: "Give it") {
              await Server.counter.give_back(code, swap.undos)
              toasts.show("Given back.", kind: :success)
              await on.done()
            }
          }
        >
          "Give back"
        </button>
      </div>
    }
    else => <p class="alert warning">"This swap is over, so its code no longer works."</p>
  }
}
