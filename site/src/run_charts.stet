// The charts of a first run by itself, and of both runs together.
import ../../share/ledger { Week }
import ../../share/plan { Brief }
import ../../share/progress { Progress, Timeline }
import ./week_chart { Chart, Series, Tone, WeekChart }

fn series(label: Str, tone: Tone, run: Timeline, figure: fn(Week) -> Int) -> Series {
  Series { label, tone, values: run.weeks.map(week => figure(week)) }
}

// `considered_week` is one that the trainee is thinking of rewinding to.
pub view RunChart(brief: Brief, progress: Progress, considered_week: Int? = none) {
  if progress.replay is some(replay) {
    <BothRunsChart brief={brief} progress={progress} replay={replay}/>
  } else {
    <FirstRunChart brief={brief} progress={progress} considered_week={considered_week}/>
  }
}

view FirstRunChart(brief: Brief, progress: Progress, considered_week: Int?) {
  first = progress.first
  chart = Chart {
    week_count: progress.week_count,
    stacks: [
      [
        series("Used", :used, first, week => week.used),
        series("Short", :short, first, week => week.short),
      ],
      [series("Lost", :lost, first, week => week.lost)],
    ],
    lines: [series("Left in store", :stock, first, week => week.closing)],
    storage_limit: brief.depot.storage_limit,
    replayed_from: considered_week,
  }

  <WeekChart
    class="stock-chart"
    label="What was used, short, lost and left in each week"
    chart={chart}
  />
}

// This charts the stock on hand, and not what's left. A perfect week and a disastrous one can both
// end with empty shelves.
view BothRunsChart(brief: Brief, progress: Progress, replay: Timeline) {
  chart = Chart {
    week_count: progress.week_count,
    stacks: [[series("Demand", :demand, progress.first, week => week.demand)]],
    lines: [
      series("First run", :first, progress.first, week => week.on_hand()),
      series("Replay", :replay, replay, week => week.on_hand()),
    ],
    storage_limit: brief.depot.storage_limit,
    replayed_from: progress.rewound_to,
  }

  <p class="muted caption">
    "Each line is the stock on hand once the week's delivery is in. Where it's below the top of the bar, the wards ran short."
  </p>
  <WeekChart
    class="stock-chart"
    label="Each week's demand, and the stock on hand in both runs"
    chart={chart}
  />
}

// Three small charts, each of which has the two runs side by side.
pub view RunComparison(progress: Progress, replay: Timeline) {
  <div class="comparison">
    <PairedChart
      class="ordered"
      title="Ordered"
      progress={progress}
      replay={replay}
      figure={week => week.ordered}
    />
    <PairedChart
      class="short"
      title="Ran short"
      progress={progress}
      replay={replay}
      figure={week => week.short}
    />
    <PairedChart
      class="lost"
      title="Lost for lack of room"
      progress={progress}
      replay={replay}
      figure={week => week.lost}
    />
  </div>
}

view PairedChart(
  title: Str,
  progress: Progress,
  replay: Timeline,
  figure: fn(Week) -> Int,
  ...div,
) {
  before = series("First run", :first, progress.first, figure)
  after = series("Replay", :replay, replay, figure)

  // A replay that's under way is compared with the same weeks of the first run.
  total_before = before.values[..after.values.size].sum()
  <div ...>
    <h3>
      {title}
      <span class="muted">
        "{total_before.with_commas()} → {after.values.sum().with_commas()}"
        if progress.turn.stage is :replay { " so far" }
      </span>
    </h3>
    <WeekChart
      label="{title} in each week of both runs"
      chart={Chart { week_count: progress.week_count, stacks: [[before], [after]] }}
    />
  </div>
}
