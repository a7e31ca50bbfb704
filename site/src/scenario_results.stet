// A scenario's results, for everyone who has started it or for one class.
import csv
import icons { Icon }
import locale
import extra/data_table
import ../../src/classes { ShownClass }
import ../../src/review { Standing }
import ./parts { class_label, grouped, Stat }
import ./spreadsheet { download_sheet, number_cell }
import ./trainee_cells { NameAndAddress, stage_text, StageBadge }
import ./week_chart { Chart, Series, WeekChart }

// `standings` has everyone who has started. It's shown unless `class_id` is one of `classes`.
pub view ScenarioResults(
  id: Text,
  week_count: Int,
  standings: List<Standing>,
  classes: List<ShownClass>,
  edit class_id: Text,
) {
  live chosen_id = classes.first_where(class => class.id == @class_id)?.id

  if not classes.is_empty() {
    <label class="form-column">
      "Results for"
      <select value={@chosen_id else ""} on.change={@class_id = value}>
        <option value="">"Everyone who has started"</option>
        for class in classes {
          <option value={class.id}>{class_label(class, classes)}</option>
        }
      </select>
    </label>
  }
  if @chosen_id is some(chosen_id) {
    <NarrowedResults key={chosen_id} id={id} week_count={week_count} class_id={chosen_id}/>
  } else {
    <Results
      id={id}
      week_count={week_count}
      standings={standings}
      empty="Nobody has started yet. Trainees appear here as soon as they do."
    />
  }
}

view NarrowedResults(id: Text, week_count: Int, class_id: Text) {
  live standings = Server.review.class_standings(id, class_id)

  if @standings.failure is some(error) {
    <p class="alert danger" role="alert">{error.message}</p>
  } else if @standings is some(standings) {
    <Results
      id={id}
      week_count={week_count}
      standings={standings}
      empty="This class has nobody who could play it."
    />
  }
}

view Results(id: Text, week_count: Int, standings: List<Standing>, empty: Str) {
  if standings.is_empty() {
    <p class="empty">{empty}</p>
  } else {
    <ResultTotals standings={standings}/>
    <StandingTable id={id} standings={standings}/>
    if standings.any(it => it.rewound_to is not none) {
      <section>
        <h2>"The weeks they most regret"</h2>
        <RegretChart week_count={week_count} standings={standings}/>
      </section>
    }
  }
}

// Both averages are over the same people, so that they can be compared.
view ResultTotals(standings: [Standing]) {
  finished = standings.filter(it => it.stage == :finished)

  <dl class="stats result-totals">
    <Stat label="Finished" value="{finished.size} of {standings.size}"/>
    <Stat label="Used their rewind" value="{standings.count(it => it.rewound_to is not none)}"/>
    <Stat
      label="Average first run"
      value={average(finished.filter_map(it => it.first_points))}
      note="Of those who have finished"
    />
    <Stat label="Average final score" value={average(finished.filter_map(it => it.final_points))}/>
  </dl>
}

// Rounds to the nearest point.
fn average(points: [Int]) -> Text {
  if points.is_empty() { return "–" }
  (2 * points.sum() + points.size).floor_div(2 * points.size).with_commas()
}

expect average([1, 2]) == "2"
expect average([1, 1, 2]) == "1"
expect average([-1, -1, -2]) == "-1"

view StandingTable(id: Text, standings: List<Standing>) {
  live columns = [
    data_table.column("name", "Trainee", cell_class: "wrap", also_shows: ["email"]),
    data_table.column("stage", "Stage", searchable: false),
    data_table.column("first_points", "First run"),
    data_table.column("rewound_to", "Rewound to"),
    data_table.column("final_points", "Final score"),
    data_table.column("explanation", "Explanation", sortable: false, width: 320),
    data_table.column("has_feedback", "Feedback", searchable: false),
  ]
  live table = data_table.table(standings, it => it.trainee_id, @columns, default_sort: "name")

  <div class="row table-tools">
    <data_table.Search table={@table} label="Search trainees"/>
    <button class="end" on.click={download(standings)}>
      <Icon name={icons.download}/>"Download results"
    </button>
  </div>
  <data_table.Table table={@table} label="Trainees" class="standings">
    view cell(standing, field) {
      match field {
        "name" => <NameAndAddress email={standing.email}>
          if standing.stage is none {
            <span>{standing.name}</span>
          } else {
            <a class="row-link" href="/scenarios/{id}/runs/{standing.trainee_id}">
              {standing.name}
            </a>
          }
        </NameAndAddress>
        "stage" => <StageBadge stage={standing.stage} week={standing.week}/>
        "first_points" | "final_points" => "{grouped(@table.cell_text(standing, field))}"
        "rewound_to" => "{rewind_text(standing)}"
        "has_feedback" => "{feedback_text(standing)}"
        else => "{@table.cell_text(standing, field)}"
      }
    }
  </data_table.Table>
  if @table.page_count > 1 { <data_table.Footer table={@table}/> }
}

fn rewind_text(standing: Standing) -> Text {
  if standing.rewound_to is some(week) { return "Week {week}" }
  if standing.stage == :finished { "No rewind" } else { "" }
}

fn feedback_text(standing: Standing) -> Str {
  if standing.has_feedback { return "Given" }
  if standing.stage == :finished { "To write" } else { "" }
}

fn download(take standings: List<Standing>) {
  locale.sort_by(edit standings, it => it.name)
  var sheet =
    csv.Writer.for_people(',', [:words, :words, :words, :general, :general, :general, :words])
  sheet.write_row([
    "Trainee", "Address", "Stage", "First run", "Rewound to week", "Final score", "Explanation",
  ])
  for it in standings {
    sheet.write_row([
      it.name,
      it.email,
      stage_text(it.stage, it.week),
      number_cell(it.first_points),
      number_cell(it.rewound_to),
      number_cell(it.final_points),
      it.explanation,
    ])
  }

  download_sheet(edit sheet, "results.csv")
}

view RegretChart(week_count: Int, standings: [Standing]) {
  counts = List.filled_by(week_count, i => Int(standings.count(it => it.rewound_to == some(i + 1))))

  <WeekChart
    class="regrets"
    label="How many trainees rewound to each week"
    chart={Chart {
      week_count,
      stacks: [
        [Series { label: "Trainees who rewound to this week", tone: :replay, values: counts }],
      ],
    }}
  />
}
