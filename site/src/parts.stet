// Small pieces that several screens draw.
import icons { Icon }
import ../../share/plan { Brief }
import ../../share/status { OverallStatus }
import ../../src/classes { ShownClass }
import ../../src/examples { Example }
import ../../src/teaching { Twin }

pub fn weeks_text(count: Int) -> Text { count.with_noun("week", "weeks") }

pub fn points_text(points: Int) -> Text {
  "{points.with_commas()} {if points == 1 { "point" } else { "points" }}"
}

// A data table writes 12000 where the rest of the page has 12,000.
pub fn grouped(cell_text: Str) -> Text { cell_text.to_int()?.with_commas() else cell_text }

pub table example_label(example: Example) -> Str {
  :flood   => "Gloves in a flood"
  :cholera => "Fluids in a cholera outbreak"
}

pub fn twin_warning(twins: [Twin]) -> Text {
  // An example goes last, so that the titles after it aren't taken for examples too.
  names = twins.sorted_by(twin => twin is :example(_)).map(twin => match twin {
    :example(example) => "the built-in example “{example_label(example)}”"
    :scenario(_, title) => "“{title}”"
  })

  source = if twins.size == 1 { "it" } else { "them" }
  "This scenario has the same demand in every week as {names.join(" and ")}. Trainees may learn the demand from {source}."
}

// An admin runs everyone's classes, so may have to choose between two that have the same name.
pub fn class_label(class: ShownClass, among: [ShownClass]) -> Text {
  is_ambiguous = among.any(other => other.name == class.name and other.creator != class.creator)
  if is_ambiguous { "{class.name} ({class.creator})" } else { class.name }
}

pub view BackLink(href: Href, label: Str) {
  <a class="back-link" href={href}><Icon name={icons.arrow_left}/>{label}</a>
}

pub view StatusBadge(status: OverallStatus) {
  <span class="badge" class.success={status is :open} class.warning={status is :draft}>
    {status.label}
  </span>
}

// One figure in a `<dl class="stats">`.
pub view Stat(label: Str, value: Str, note: Str = "", ...div) {
  <div ...>
    <dt>{label}</dt>
    <dd>{value}</dd>
    if not note.is_empty() { <dd class="muted">{note}</dd> }
  </div>
}

// The figures that a trainee plans around, and how they're scored.
pub view Terms(brief: Brief, week_count: Int) {
  Brief { supply, depot, scoring, .. } = brief

  <dl class="stats terms">
    <Stat label="Length" value={weeks_text(week_count)}/>
    <Stat label="Opening stock" value={supply.amount(depot.opening_stock)}/>
    <Stat label="Storage limit" value={supply.amount(depot.storage_limit)}/>
    <Stat
      label="Delivery delay"
      value={if depot.delay == 0 { "None" } else { weeks_text(depot.delay) }}
    />
  </dl>
  <ul class="scoring">
    <li>"Start with " <b>{points_text(scoring.starting_points)}</b></li>
    <li>
      <b class="danger">"−{scoring.per_unit_short.with_commas()}"</b>
      " for each {supply.unit} short"
    </li>
    <li>
      <b class="warning">"−{scoring.per_unit_lost.with_commas()}"</b> " for each {supply.unit} lost"
    </li>
    <li>
      <b class="primary">"−{scoring.per_week_rewound.with_commas()}"</b> " for each week rewound"
    </li>
  </ul>
}

// `reports` begin at week 1.
pub view FieldLog(reports: [Text]) {
  <details class="field-log">
    <summary>"Field reports"</summary>
    <ul class="list">
      for i, report in reports key i {
        <li><b>"Week {i + 1}"</b> <div class="passage">{report_text(report)}</div></li>
      }
    </ul>
  </details>
}

pub fn report_text(report: Str) -> Text {
  if report.is_blank() { "There's no news this week." } else { report }
}
