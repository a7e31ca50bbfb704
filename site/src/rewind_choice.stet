// The end of the first run, where a trainee picks the week that they regret, or keeps the run.
import calls
import drafts
import editing { Draft }
import icons { Icon }
import widgets/dialog
import ../../share/plan { Brief }
import ../../share/progress { Progress }
import ../../share/run { Explanation, WeekNumber }
import ../../share/score
import ./ledger_table { Ledger }
import ./parts { FieldLog, points_text, Stat, weeks_text }
import ./run_charts { RunChart }

// `week` is none if they keep their first run.
pub data Decision { week: WeekNumber?, explanation: Explanation }

// What the form holds. A group of radio buttons can only be tied to a plain value, so the pick is
// the number of weeks to go back, which is 0 for keeping the run.
data Answer { weeks_back: Int?, explanation: Explanation }

// What the trainee has picked so far.
type Pick = nothing | keep | rewind(WeekNumber)

fn Pick.of(weeks_back: Int?, week_count: Int) -> Pick {
  count = weeks_back else return :nothing
  if count == 0 { return :keep }

  // A rehearsal's draft may be from before the scenario was shortened.
  :rewind(WeekNumber.of(week_count - count + 1) else return :nothing)
}

fn Pick.week(self) -> WeekNumber? {
  if self is :rewind(week) { week } else { none }
}

pub view RewindChoice(
  brief: Brief,
  progress: Progress,
  reports: [Text],
  is_paused: Bool,
  on.decide: Decision,
) {
  var draft = Draft<Answer>.blank()
  live pick = Pick.of(@draft.weeks_back.value(), progress.week_count)

  // Returns false if they think better of it.
  fn decide(answer: Answer) -> Bool {
    if @pick is :nothing {
      fail calls.invalid("Pick a week to go back to, or choose to keep your first run.")
    }

    decision = Decision { week: @pick.week(), explanation: answer.explanation }
    if not await is_sure(brief, progress, decision.week) { return false }
    await on.decide(decision)
    true
  }

  <FirstRunTotals brief={brief} progress={progress}/>
  <section>
    <h2>"Which week do you most regret?"</h2>
    <RunChart brief={brief} progress={progress} considered_week={@pick.week().map(it => Int(it))}/>
    <form edits={edit @draft} key={0} on.submit={if await decide(form) { form.reset() }}>
      <drafts.Autosave name="explanation"/>
      <Tiles brief={brief} progress={progress} weeks_back={edit @draft.weeks_back}/>
      <p class="consequence" role="status">{consequence(brief, progress, @pick)}</p>
      <div>
        <label>
          {question(@pick)} <textarea value={edit @draft.explanation} required></textarea>
        </label>
      </div>
      <div class="row">
        <button class="primary large" disabled={is_paused}>
          match @pick {
            :nothing => "Confirm my choice"
            :keep => "Keep my first run"
            :rewind(week) => { <Icon name={icons.rewind}/> "Rewind to week {week}" }
          }
        </button>
        <span class="muted">"Your instructor will read your explanation."</span>
      </div>
    </form>
  </section>
  <section>
    <h2>"Your first run, week by week"</h2>
    <Ledger progress={progress}/>
  </section>
  <FieldLog reports={reports}/>
}

view FirstRunTotals(brief: Brief, progress: Progress) {
  total = progress.first.score

  <p class="eyebrow">"Your first run is over"</p>
  <dl class="stats totals">
    <Stat
      label="Score"
      value={points_text(total.points)}
      note="Out of {brief.scoring.starting_points.with_commas()}"
    />
    <Stat
      label="Ran short"
      value={brief.supply.amount(total.short)}
      note="Cost {points_text(total.short * brief.scoring.per_unit_short)}"
    />
    <Stat
      label="Lost for lack of room"
      value={brief.supply.amount(total.lost)}
      note="Cost {points_text(total.lost * brief.scoring.per_unit_lost)}"
    />
  </dl>
}

view Tiles(brief: Brief, progress: Progress, edit weeks_back: Draft<Int?>) {
  <div class="tiles" role="radiogroup" aria-label="Week to go back to">
    for week in progress.first.weeks {
      price = score.rewind_price(brief.scoring, progress.week_count, week.number)
      <Tile
        title="Week {week.number}"
        note="Ordered {week.ordered.with_commas()}"
        price="−{price.with_commas()} pts"
        choice={progress.week_count - week.number + 1}
        weeks_back={edit @weeks_back}
      />
    }
    <Tile
      title="No rewind"
      note="Keep this run"
      price="Free"
      choice={0}
      weeks_back={edit @weeks_back}
    />
  </div>
}

view Tile(title: Str, note: Str, price: Str, choice: Int, edit weeks_back: Draft<Int?>) {
  <label class="tile" class.keep={choice == 0}>
    <input
      type="radio"
      name="weeks_back"
      aria-label={title}
      value={choice}
      checked={edit @weeks_back}
    />
    <b>{title}</b>
    <span>{note}</span>
    <span class="price">{price}</span>
  </label>
}

table question(pick: Pick) -> Str {
  :keep => "Why are you keeping this run?"
  else  => "What went wrong that week, and what will you do differently?"
}

fn consequence(brief: Brief, progress: Progress, pick: Pick) -> Text {
  if pick is :keep {
    return "Your final score will be {points_text(progress.first.score.points)}."
  }

  picked = pick.week()
    else return "Pick the first order that you'd change. The ones before it stay as they were."
  price = score.rewind_price(brief.scoring, progress.week_count, picked)
  arrival = picked + brief.depot.delay
  effect: Text = if arrival > progress.week_count {
    "No new order could arrive in time, so you could only lose by it."
  } else {
    "Your first new order would arrive in week {arrival}."
  }

  "You'd replay {weeks_text(progress.week_count - picked + 1)}, at a cost of {points_text(price)}. {effect}"
}

fn is_sure(brief: Brief, progress: Progress, week: WeekNumber?) -> Bool {
  picked = week else return await dialog.confirm(
    "Keep your first run?",
    detail: "You won't be able to rewind afterward.",
    accept: "Keep it",
  )
  price = score.rewind_price(brief.scoring, progress.week_count, picked)
  await dialog.confirm(
    "Use your only rewind on week {picked}?",
    detail: "It costs {points_text(price)}, and the replay's score counts even if it's worse.",
    accept: "Rewind",
  )
}
