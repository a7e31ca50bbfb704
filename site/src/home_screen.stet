// The first screen, which lists the scenarios that someone teaches.
import ../../src/teaching
import ./layout { Shell }

view HomeScreen() at "/" in Shell {
  live taught = await Server.teaching.list()

  <h1>"Scenarios"</h1>
  if @taught.is_empty() { <p class="empty">"There are no scenarios yet."</p> }
  <ul class="list">
    for scenario in @taught { <li>{scenario.brief.title}</li> }
  </ul>
}
