// The counter: a code to look up, and the swaps that are under way.
import fields
import extra/data_table
import widgets/relative_time { RelativeTime }
import ../../src/counter { Swap }
import ./code_desk { CodeDesk, TradeMark, stage_label }
import ./layout { StaffArea }
import ./names { full_name }
import ./swap_buttons { ClearButton, EndButton, UndoButton, is_other_collected, is_other_due_in }
import ./swatches { Dot }

data SwapRow { bottle: Text, owner: Text, asker: Text, stage: Text, since: Moment, id: Text }

SwapRow is fields.Fields

fn SwapRow.new(swap: Swap) -> SwapRow {
  SwapRow {
    bottle: full_name(swap.shade),
    owner: swap.owner,
    asker: if swap.stage is :to_give_back { "Its owner" } else { swap.asker },
    stage: stage_label(swap.stage),
    since: swap.since,
    id: swap.id,
  }
}

view CounterScreen() at "/counter" in StaffArea {
  live overview = await Server.counter.overview()
  live swaps = @overview.under_way

  <title>"Counter"</title>
  <header><h1>"Counter"</h1></header>
  <CodeDesk/>
  <dl class="stats">
    <div><dt>"On the shelf"</dt><dd>"{@overview.on_shelf}"</dd></div>
    <div><dt>"Due in"</dt><dd>"{@swaps.count(swap => swap.stage is :promised)}"</dd></div>
    <div>
      <dt>"Held here"</dt>
      <dd>"{@swaps.count(swap => swap.stage is :at_counter | :to_give_back)}"</dd>
    </div>
    <div><dt>"Collected"</dt><dd>"{@overview.collected}"</dd></div>
  </dl>
  <section><SwapTable swaps={@swaps}/></section>
}

view SwapTable(swaps: [Swap]) {
  live columns = [
    data_table.column("bottle", "Bottle", cell_class: "wrap"),
    data_table.column("owner", "From"),
    data_table.column("asker", "For"),
    data_table.column("stage", "Status"),
    data_table.column("since", "Since", searchable: false),
    data_table.actions_column("Actions", width: 200),
  ]
  live table =
    data_table.table(swaps.map(it => SwapRow(it)), row => row.id, @columns, default_sort: "since")

  <header><h2>"Under way"</h2><data_table.Search table={@table}/></header>
  <data_table.Table table={@table} label="Swaps under way" empty="No swaps are under way.">
    view cell(row, field) {
      swap = swaps.first_where(it => it.id == row.id) else return
      match field {
        "bottle" => <div>
          <span class="named-dot"><Dot swatch={swap.shade.swatch}/>{row.bottle}</span>
          if swap.traded_for is some(other) { <TradeMark other={other}/> }
        </div>
        "stage" => <span
          class="badge"
          class.success={swap.stage is :at_counter and not is_other_due_in(swap)}
          class.warning={swap.stage is :to_give_back}
        >
          {row.stage}
        </span>
        "since" => <RelativeTime at={row.since} is_past={true}/>
        "actions" => if swap.stage is :to_give_back or is_other_collected(swap) {
          <ClearButton swap={swap}/>
        } else {
          // An undo changes both rows of a trade. With this key the other row starts afresh, and
          // doesn't take that for someone else's change and refuse the next press.
          <UnderWayButtons key={swap.traded_for?.undos else 0} swap={swap}/>
        }
        else => "{@table.cell_text(row, field)}"
      }
    }
  </data_table.Table>
  <data_table.Footer table={@table}/>
}

view UnderWayButtons(swap: Swap) {
  if swap.stage is :at_counter {
    <UndoButton
      swap={swap}
      class="ghost small"
      aria-label="Undo check-in of {swap.owner}'s {swap.shade.name}"
    />
  }
  <EndButton swap={swap}/>
}
