// A trainee's screen for one scenario, which shows whichever stage they've reached.
import ../../share/run { Stage }
import ../../src/training { Exercise }
import ./briefing { Briefing }
import ./debrief { FinishedRun }
import ./desk { Desk }
import ./layout { Shell }
import ./parts { BackLink }
import ./rewind_choice { RewindChoice }

view ExerciseScreen(id: Text) at "/exercises/{id}" in Shell {
  live exercise = await Server.training.one(id)
  live is_paused = @exercise.status is :closed and @exercise.debrief is none
  live stage = @exercise.progress?.turn.stage

  // Each stage looks like a new screen, so it should begin at the top as one would.
  task begin_at_top {
    restart on @stage

    Window.scroll("html", 0, 0)
  }

  <title>{@exercise.brief.title}</title>
  <BackLink href="/" label="Scenarios"/>
  <header>
    <hgroup><h1>{@exercise.brief.title}</h1><p>{@exercise.brief.supply.name}</p></hgroup>
    if @stage is some(current) { <Steps current={current}/> }
  </header>
  if @is_paused {
    <p class="alert warning" role="status">
      "Your instructor has closed this scenario. Your run is saved, and you can go on if they reopen it."
    </p>
  }
  <CurrentStage exercise={@exercise} is_paused={@is_paused}/>
}

view CurrentStage(exercise: Exercise, is_paused: Bool) {
  Exercise { id, brief, week_count, reports, .. } = exercise

  match exercise.progress {
    none => <Briefing
      brief={brief}
      week_count={week_count}
      on.start={await Server.training.start(id)}
    />
    some(progress) if exercise.debrief is some(debrief) => <FinishedRun
      exercise={exercise}
      progress={progress}
      debrief={debrief}
    />
    some(progress) if progress.turn.stage is :choosing => <RewindChoice
      brief={brief}
      progress={progress}
      reports={reports}
      is_paused={is_paused}
      on.decide={await Server.training.choose(id, value.week, value.explanation)}
    />
    some(progress) => <Desk
      brief={brief}
      progress={progress}
      reports={reports}
      is_paused={is_paused}
      on.order={await Server.training.order(id, progress.turn, value.quantity)}
    />
  }
}

view Steps(current: Stage) {
  <ol class="steps" aria-label="Stages">
    for stage in Stage.all {
      <li aria-current={if stage == current { "step" }}>
        {step_name(stage)}
      </li>
    }
  </ol>
}

table step_name(stage: Stage) -> Str {
  :first_run => "First run"
  :choosing  => "Rewind"
  :replay    => "Replay"
  :finished  => "Debrief"
}
