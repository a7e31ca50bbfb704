// A chart with a column for each week. Only its lines are SVG. The bars, dots and labels are HTML,
// so that they keep their size on a narrow screen.
import ./axis { Axis }

// What a series stands for, which gives it the same color on every screen.
pub type Tone = demand | used | short | lost | stock | first | replay

// `values` begin at week 1, and stop at the last week that's known.
pub data Series { label: Text, tone: Tone, values: List<Int> }

// The series in each of `stacks` are drawn one on top of another, and the stacks side by side.
pub data Chart {
  week_count: Int,
  stacks: List<List<Series>>,
  lines: List<Series> = [],
  storage_limit: Int? = none,
  replayed_from: Int? = none,
}

fn Chart.series(self) -> List<Series> { @stacks.flat_map(stack => stack) + @lines }

fn Chart.largest(self) -> Int {
  var largest = @storage_limit else 0
  for i in 0..@week_count {
    for stack in @stacks {
      largest = max(largest, stack.sum(series => series.values.get(i) else 0))
    }

    for line in @lines { largest = max(largest, line.values.get(i) else 0) }
  }

  largest
}

fn Chart.figures(self, index: Int) -> List<Text> {
  @series().filter_map(
    series => series.values.get(index).map(value => "{series.label} {value.with_commas()}")
  )
}

pub view WeekChart(label: Str, chart: Chart, ...figure) {
  live axis = Axis.reaching(chart.largest())

  <figure class="chart" class.crowded={chart.week_count > 13} ...>
    <Legend chart={chart}/>
    <div class="plot" role="img" aria-label={label}>
      for tick in @axis.ticks() {
        <span class="tick" style.bottom="{@axis.percent(tick)}%">
          <span>{tick.with_commas()}</span>
        </span>
      }
      for i in 0..chart.week_count { <WeekColumn chart={chart} axis={@axis} index={i}/> }
      if chart.storage_limit is some(limit) {
        <span class="limit" style.bottom="{@axis.percent(limit)}%"></span>
      }
      <svg viewBox="0 0 {chart.week_count} 100" preserveAspectRatio="none">
        for line in chart.lines key line.tone {
          <polyline class="tone-{line.tone.name}" points={points(line, @axis)}/>
        }
      </svg>
    </div>
    <span class="axis-title">"Week"</span>
  </figure>
}

fn points(line: Series, axis: Axis) -> Text {
  List
    .filled_by(line.values.size, i => "{F64(i) + 0.5},{100.0 - axis.percent(line.values[i])}")
    .join(" ")
}

view WeekColumn(chart: Chart, axis: Axis, index: Int) {
  number = index + 1
  figures = chart.figures(index)

  <div
    class="week"
    class.unknown={figures.is_empty()}
    class.replayed={chart.replayed_from is some(start) and number >= start}
    class.rewind-point={chart.replayed_from == some(number)}
    data-tip={if not figures.is_empty() { "Week {number}: {figures.join(" · ")}" }}
  >
    for i, stack in chart.stacks key i {
      <div class="pile" class.flat={stack.all(series => (series.values.get(index) else 0) == 0)}>
        for series in stack key series.tone {
          value = series.values.get(index) else continue
          <span class="bar tone-{series.tone.name}" style.height="{axis.percent(value)}%"></span>
        }
      </div>
    }
    for line in chart.lines key line.tone {
      value = line.values.get(index) else continue
      <span class="dot tone-{line.tone.name}" style.bottom="{axis.percent(value)}%"></span>
    }
    <span class="week-number">"{number}"</span>
  </div>
}

view Legend(chart: Chart) {
  <ul class="legend">
    for series in chart.stacks.flat_map(stack => stack) key series.tone {
      <li><span class="swatch tone-{series.tone.name}"></span>{series.label}</li>
    }
    for line in chart.lines key line.tone {
      <li><span class="swatch stroke tone-{line.tone.name}"></span>{line.label}</li>
    }
    if chart.storage_limit is not none {
      <li><span class="swatch stroke of-limit"></span>"Storage limit"</li>
    }
    if chart.replayed_from is not none {
      <li><span class="swatch replayed"></span>"Rewound weeks"</li>
    }
  </ul>
}
