// The first screen, which lists the scenarios that someone teaches, and those that they can play.
import icons { Icon }
import router
import widgets/menus
import ../../share/exercise { Exercise }
import ../../share/plan { Brief }
import ../../src/account
import ../../src/examples { Example }
import ../../src/teaching { ListedScenario }
import ../../src/training
import ./layout { Shell }
import ./parts { example_label, points_text, StatusBadge, weeks_text }

view HomeScreen() at "/" in Shell {
  live is_staff = await Server.account.is_staff()
  live taught = await Server.teaching.list()
  live exercises = await Server.training.list()

  if @is_staff {
    <TaughtList scenarios={@taught}/>
    if not @exercises.is_empty() {
      <section>
        <h2>"Other instructors' scenarios to play"</h2>
        <ExerciseCards exercises={@exercises}/>
      </section>
    }
  } else {
    <header>
      <hgroup>
        <h1>"Your scenarios"</h1>
        <p>"Keep a field hospital supplied, one week at a time. You get one rewind in each."</p>
      </hgroup>
    </header>
    if @exercises.is_empty() {
      <p class="empty">
        "Nothing is open yet. A scenario will appear here as soon as your instructor opens it."
      </p>
    }
    <ExerciseCards exercises={@exercises}/>
  }
}

view ExerciseCards(exercises: [Exercise]) {
  <ul class="cards exercises">
    for exercise in exercises {
      stage = exercise.progress?.turn.stage
      <li class="card">
        <span class="badge" class.success={stage == :finished} class.primary={stage != :finished}>
          {stage?.label else "New"}
        </span>
        <h2><a href="/exercises/{exercise.id}">{exercise.brief.title}</a></h2>
        <Summary brief={exercise.brief} week_count={exercise.week_count}/>
        <footer>
          <b>{next_step(exercise)}</b>
          if not exercise.feedback.is_blank() { <span class="muted">"You have feedback"</span> }
        </footer>
      </li>
    }
  </ul>
}

fn next_step(exercise: Exercise) -> Text {
  progress = exercise.progress else return "Read the briefing"
  if progress.final_points() is some(points) { return "Final score: {points_text(points)}" }
  if exercise.status is :closed { return "Paused by your instructor" }
  if progress.turn.stage is :choosing { return "Decide whether to rewind" }
  "Go on with week {progress.turn.week} of {progress.week_count}"
}

view TaughtList(scenarios: [ListedScenario]) {
  <header>
    <hgroup>
      <h1>"Scenarios you teach"</h1>
      <p>"Write an emergency, open it to trainees, and see what they'd do differently."</p>
    </hgroup>
    <div class="row">
      <ExampleMenu/>
      <a class="button primary" href="/new-scenario"><Icon name={icons.plus}/>"New scenario"</a>
    </div>
  </header>
  if scenarios.is_empty() {
    <p class="empty">"There are no scenarios yet. Write your own, or start from an example."</p>
  }
  <ul class="cards taught">
    for scenario in scenarios {
      <li class="card">
        <StatusBadge status={scenario.status}/>
        <h2><a href="/scenarios/{scenario.id}">{scenario.brief.title}</a></h2>
        <Summary brief={scenario.brief} week_count={scenario.week_count}/>
        <footer>
          <span>"{scenario.started} started"</span>
          <span class="muted">"By {scenario.author}"</span>
        </footer>
      </li>
    }
  </ul>
}

view ExampleMenu() {
  action load(example: Example) {
    skip if running

    id = await Server.teaching.add_example(example)
    router.push("/scenarios/{id}")
  }

  <menus.Menu>
    view label() { "Start from an example" <Icon name={icons.chevron_down}/> }
    for example in Example.all {
      <menus.MenuItem on.click={load(example)}>{example_label(example)}</menus.MenuItem>
    }
  </menus.Menu>
}

view Summary(brief: Brief, week_count: Int) {
  <p class="summary">"{brief.supply.name} · {weeks_text(week_count)}"</p>
  <p class="excerpt">{brief.story}</p>
}
