// Draws whichever stage of a scenario its player has reached. The screen that draws this decides
// what becomes of their moves.
import ../../share/exercise { Exercise }
import ../../share/run { Stage }
import ./briefing { Briefing }
import ./debrief { FinishedRun }
import ./desk { Desk, Order }
import ./rewind_choice { Decision, RewindChoice }

pub view Stages(exercise: Exercise, on.start, on.order: Order, on.decide: Decision) {
  live is_paused = exercise.status is :closed and exercise.debrief is none
  live stage = exercise.progress?.turn.stage

  // Each stage looks like a new screen, so it should begin at the top as one would.
  task begin_at_top {
    restart on @stage, exercise.id

    Window.scroll("html", 0, 0)
  }

  Exercise { brief, week_count, reports, .. } = exercise

  <header>
    <hgroup><h1>{brief.title}</h1><p>{brief.supply.name}</p></hgroup>
    if @stage is some(current) { <Steps current={current}/> }
  </header>
  if @is_paused {
    <p class="alert warning" role="status">
      "Your instructor has closed this scenario. Your run is saved, and you can go on if they reopen it."
    </p>
  }
  match exercise.progress {
    none => <Briefing brief={brief} week_count={week_count} on.start={await on.start()}/>
    some(progress) if exercise.debrief is some(debrief) => <FinishedRun
      exercise={exercise}
      progress={progress}
      debrief={debrief}
    />
    some(progress) if progress.turn.stage is :choosing => <RewindChoice
      brief={brief}
      progress={progress}
      reports={reports}
      is_paused={@is_paused}
      on.decide={await on.decide(value)}
    />
    some(progress) => <Desk
      brief={brief}
      progress={progress}
      reports={reports}
      is_paused={@is_paused}
      on.order={await on.order(value)}
    />
  }
}

view Steps(current: Stage) {
  <ol class="steps" aria-label="Stages">
    for stage in Stage.all {
      <li aria-current={if stage == current { "step" }}>
        {step_name(stage)}
      </li>
    }
  </ol>
}

table step_name(stage: Stage) -> Str {
  :first_run => "First run"
  :choosing  => "Rewind"
  :replay    => "Replay"
  :finished  => "Debrief"
}
