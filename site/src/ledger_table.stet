// Every figure of every week that has been played.
import extra/data_table
import widgets/tabs
import ../../share/ledger { Week }
import ../../share/progress { Progress }
import ./parts { grouped }

table Attempt | label: Str {
  first       | "First run"
  replay      | "Replay"
}

pub view Ledger(progress: Progress) {
  var attempt = Attempt.replay

  if progress.replay is some(replay) {
    <tabs.Tabs
      id="ledger"
      aria-label="Run"
      items={Attempt.all}
      selected={@attempt}
      on.select={@attempt = value}
    >
      view label(tab) { {tab.label} }
    </tabs.Tabs>
    <tabs.Panel id="ledger">
      <WeekTable weeks={if @attempt is :replay { replay.weeks } else { progress.first.weeks }}/>
    </tabs.Panel>
  } else {
    <WeekTable weeks={progress.first.weeks}/>
  }
}

const headings: List<(Text, Text)> = [
  ("number", "Week"), ("ordered", "Ordered"), ("opening", "Had"), ("arrived", "Arrived"),
  ("lost", "Lost"), ("demand", "Needed"), ("used", "Used"), ("short", "Short"), ("closing", "Left"),
]

view WeekTable(weeks: List<Week>) {
  live columns = headings.map(((field, label)) => data_table.column(field, label, sortable: false))
  live table =
    data_table.table(weeks, week => "{week.number}", @columns, data_table.Query { page_size: 50 })

  <data_table.Table
    table={@table}
    label="Ledger"
    class="ledger pin-first"
    cards={false}
    empty="No weeks have been played yet."
  >
    view cell(week, field) {
      match field {
        "short" if week.short > 0 => <b class="danger">{week.short.with_commas()}</b>
        "lost" if week.lost > 0 => <b class="warning">{week.lost.with_commas()}</b>
        else => "{grouped(@table.cell_text(week, field))}"
      }
    }
  </data_table.Table>
}
