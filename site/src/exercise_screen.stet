// A trainee's screen for one scenario, which shows whichever stage they've reached.
import ../../src/training { Exercise }
import ./briefing { Briefing }
import ./desk { Desk }
import ./layout { Shell }
import ./parts { BackLink }

view ExerciseScreen(id: Text) at "/exercises/{id}" in Shell {
  live exercise = await Server.training.one(id)
  live is_paused = @exercise.status is :closed and @exercise.debrief is none

  <title>{@exercise.brief.title}</title>
  <BackLink href="/" label="Scenarios"/>
  <header><h1>{@exercise.brief.title}</h1></header>
  if @is_paused {
    <p class="alert warning" role="status">
      "Your instructor has closed this scenario. Your run is saved, and you can go on if they reopen it."
    </p>
  }
  if @exercise.progress is some(progress) {
    <Desk
      brief={@exercise.brief}
      progress={progress}
      reports={@exercise.reports}
      is_paused={@is_paused}
      on.order={await Server.training.order(id, progress.turn, value.quantity)}
    />
  } else {
    <Briefing
      brief={@exercise.brief}
      week_count={@exercise.week_count}
      on.start={await Server.training.start(id)}
    />
  }
}
