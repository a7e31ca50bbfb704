// A run as the trainee and the instructor both look back on it: the scores, the explanation, and
// the two runs charted together.
import ../../share/plan { Brief, Supply }
import ../../share/progress { Progress }
import ../../share/score { Score }
import ./ledger_table { Ledger }
import ./parts { points_text, Stat, weeks_text }
import ./run_charts { RunChart, RunComparison }

// `children` go beside the explanation.
pub view RunReport(
  brief: Brief,
  progress: Progress,
  best_points: Int,
  explanation_title: Str,
  children: view(),
) {
  <Scores brief={brief} progress={progress} best_points={best_points}/>
  if progress.explanation is some(explanation) {
    <div class="remarks">
      <div class="card explanation">
        <h2>{explanation_title}</h2>
        <p class="verdict">{verdict(progress)}</p>
        <blockquote class="passage">{explanation}</blockquote>
      </div>
      children()
    </div>
  }
  <section>
    <h2>
      if progress.replay is none { "The first run" } else { "Both runs together" }
    </h2>
    <RunChart brief={brief} progress={progress}/>
    if progress.replay is some(replay) { <RunComparison progress={progress} replay={replay}/> }
  </section>
  <section>
    <h2>"Week by week"</h2>
    <Ledger progress={progress}/>
  </section>
}

view Scores(brief: Brief, progress: Progress, best_points: Int) {
  stage = progress.turn.stage

  <dl class="stats scores">
    <Stat
      label={if stage is :first_run { "First run so far" } else { "First run" }}
      value={progress.first.score.points.with_commas()}
      note={mistakes(brief.supply, progress.first.score)}
    />
    if progress.replay is some(replay) and progress.rewound_to is some(week) {
      <Stat
        label={if stage is :replay { "Replay so far" } else { "Replay" }}
        value={(replay.score.points + replay.score.rewind_price).with_commas()}
        note={mistakes(brief.supply, replay.score)}
      />
      <Stat
        label="Rewind"
        value="−{replay.score.rewind_price.with_commas()}"
        note="{weeks_text(progress.week_count - week + 1)} back"
      />
    }
    if progress.final_points() is some(points) {
      <Stat
        class="final"
        label="Final score"
        value={points.with_commas()}
        note="Perfect foresight scores {best_points.with_commas()}"
      />
    }
  </dl>
}

fn mistakes(supply: Supply, score: Score) -> Text {
  "{supply.amount(score.short)} short, {score.lost.with_commas()} lost"
}

fn verdict(progress: Progress) -> Text {
  week = progress.rewound_to else return "Kept the first run, and didn't rewind."
  points = progress.final_points() else return "Rewound to week {week}, and is still replaying."
  gain = points - progress.first.score.points
  if gain == 0 { return "Rewound to week {week}, and broke even." }
  "Rewound to week {week}, and came out {points_text(gain.abs())} {if gain > 0 { "ahead" } else { "behind" }}."
}
