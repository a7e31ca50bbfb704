// The first screen, which lists the scenarios that someone teaches.
import icons { Icon }
import router
import widgets/menus
import ../../share/plan { Brief }
import ../../src/account
import ../../src/examples { Example }
import ../../src/teaching { ListedScenario }
import ./layout { Shell }
import ./parts { StatusBadge, weeks_text }

view HomeScreen() at "/" in Shell {
  live is_staff = await Server.account.is_staff()
  live taught = await Server.teaching.list()

  if @is_staff { <TaughtList scenarios={@taught}/> }
}

view TaughtList(scenarios: [ListedScenario]) {
  <header>
    <hgroup>
      <h1>"Scenarios you teach"</h1>
      <p>"Write an emergency, open it to trainees, and see what they'd do differently."</p>
    </hgroup>
    <div class="row">
      <ExampleMenu/>
      <a class="button primary" href="/new-scenario"><Icon name={icons.plus}/>"New scenario"</a>
    </div>
  </header>
  if scenarios.is_empty() {
    <p class="empty">"There are no scenarios yet. Write your own, or start from an example."</p>
  }
  <ul class="cards taught">
    for scenario in scenarios {
      <li class="card">
        <StatusBadge status={scenario.status}/>
        <h2><a href="/scenarios/{scenario.id}">{scenario.brief.title}</a></h2>
        <Summary brief={scenario.brief} week_count={scenario.week_count}/>
        <footer>
          <span>"{scenario.started} started"</span>
          <span class="muted">"By {scenario.author}"</span>
        </footer>
      </li>
    }
  </ul>
}

table example_label(example: Example) -> Str {
  :flood   => "Gloves in a flood"
  :cholera => "Fluids in a cholera outbreak"
}

view ExampleMenu() {
  action load(example: Example) {
    skip if running

    id = await Server.teaching.add_example(example)
    router.push("/scenarios/{id}")
  }

  <menus.Menu>
    view label() { "Start from an example" <Icon name={icons.chevron_down}/> }
    for example in Example.all {
      <menus.MenuItem on.click={load(example)}>{example_label(example)}</menus.MenuItem>
    }
  </menus.Menu>
}

view Summary(brief: Brief, week_count: Int) {
  <p class="summary">"{brief.supply.name} · {weeks_text(week_count)}"</p>
  <p class="excerpt">{brief.story}</p>
}
