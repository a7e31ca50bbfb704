// A whole scenario, with its hidden weeks, as its instructor reads it.
import fields
import extra/data_table
import ../../share/plan { Plan }
import ./demand_preview { DemandPreview }
import ./parts { Terms }

data WeekRow { week: Int, demand: Int, report: Text }

WeekRow is fields.Fields

pub view PlanOverview(plan: Plan) {
  live rows = List.filled_by(plan.weeks.size, i => WeekRow {
    week: i + 1,
    demand: plan.weeks[i].demand,
    report: plan.weeks[i].report,
  })

  live columns = [
    data_table.column("week", "Week", sortable: false),
    data_table.column("demand", "Demand", sortable: false),
    data_table.column("report", "Field report", sortable: false, cell_class: "wrap"),
  ]
  live table =
    data_table.table(@rows, row => "{row.week}", @columns, data_table.Query { page_size: 50 })

  <p class="passage">{plan.brief.story}</p>
  <Terms brief={plan.brief} week_count={plan.weeks.size}/>
  <section>
    <h2>"The hidden weeks"</h2>
    <DemandPreview plan={plan}/>
    <data_table.Table table={@table} label="Hidden weeks" class="hidden-weeks">
      view cell(row, field) {
        if field == "demand" {
          "{row.demand.with_commas()}"
        } else {
          "{@table.cell_text(row, field)}"
        }
      }
    </data_table.Table>
  </section>
  if not plan.closing_note.is_blank() {
    <section>
      <h2>"Closing note"</h2>
      <p class="passage">{plan.closing_note}</p>
    </section>
  }
}
