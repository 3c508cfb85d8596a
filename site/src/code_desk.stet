// Where staff type a customer's code, and record what happens to the bottle.
import ../../src/counter { OtherBottle, Stage, Swap }
import ./names { full_name }
import ./swap_buttons { StepButton, UndoButton, is_other_collected, is_other_due_in }
import ./swatches { BottleHeading }

pub table stage_label(stage: Stage) -> Str {
  :promised                                        => "Due in"
  :at_counter                                      => "Held here"
  :to_give_back                                    => "To give back"
  :collected                                       => "Already collected"
  :called_off                                      => "Called off"
  :turned_away                                     => "Turned away"
  :returned                                        => "Returned to its owner"
  :cleared or :unclaimed                           => "Cleared"
  :waiting or :retracted or :declined or :replaced => "Not accepted"
}

pub view TradeMark(other: OtherBottle) {
  <p class="trade-mark">
    <span class="tag">"Trade"</span>
    " for {full_name(other.shade)} · {stage_label(other.stage)}"
  </p>
}

pub view CodeDesk() {
  var typed = ""
  var code: Text? = none

  // The next customer starts from an empty desk, so a second press can't take the following step.
  fn clear() {
    @typed = ""
    @code = none
    Window.focus("swap-code")
  }

  <div class="desk">
    <form data-never-store="" on.submit={@code = @typed}>
      <label>
        "Customer's code"
        <input
          id="swap-code"
          value={edit @typed}
          on.input={@code = none}
          placeholder="XXX-XXX"
          autocomplete="off"
          spellcheck="false"
          required
          autofocus
        />
      </label>
      <button>"Look up"</button>
    </form>
    <div role="status">
      if @code is some(code) {
        <Lookup key={code} code={code} on.done={clear()}/>
      } else {
        <p class="muted hint">
          "Both people have the same code. One brings the bottle in, and the other collects it."
        </p>
      }
    </div>
  </div>
}

view Lookup(code: Str, on.done) {
  live answer = Server.counter.look_up(code)

  match @answer {
    none => <p class="muted hint">"Looking…"</p>
    some(none) => <p class="alert warning">"No swap has that code."</p>
    some(some(swap)) => {
      <div class="card stack">
        <BottleHeading shade={swap.shade}>
          if swap.stage is :to_give_back {
            <p class="people">"For its owner, " <b>{swap.owner}</b></p>
          } else {
            <p class="people">"From " <b>{swap.owner}</b> " for " <b>{swap.asker}</b></p>
          }
          <p><span class="badge">{stage_label(swap.stage)}</span></p>
          if swap.traded_for is some(other) { <TradeMark other={other}/> }
        </BottleHeading>
        <NextStep swap={swap} code={code} on.done={on.done()}/>
      </div>
    }
  }
}

view NextStep(swap: Swap, code: Str, on.done) {
  match swap.stage {
    :promised => {
      <div class="row">
        <p class="step">"Check the shade on the label, and that the seal is intact."</p>
        <StepButton step={:turn_away} swap={swap} code={code} on.done={on.done()}/>
        <StepButton step={:check_in} swap={swap} code={code} on.done={on.done()}/>
      </div>
    }
    :at_counter if is_other_due_in(swap) => {
      <div class="row">
        <p class="step alert warning">
          "Keep this one until the trade's other bottle has been checked in."
        </p>
        <UndoButton swap={swap} on.done={on.done()}/>
      </div>
    }
    :at_counter => {
      <div class="row">
        <p class="step">"Check that this is {swap.asker}."</p>
        if not is_other_collected(swap) { <UndoButton swap={swap} on.done={on.done()}/> }
        <StepButton step={:hand_over} swap={swap} code={code} on.done={on.done()}/>
      </div>
    }
    :to_give_back => {
      <div class="row">
        <p class="step">"This swap has ended. Check that this is {swap.owner}."</p>
        <StepButton step={:give_back} swap={swap} code={code} on.done={on.done()}/>
      </div>
    }
    else => <p class="alert warning">"This swap is over, so its code no longer works."</p>
  }
}
