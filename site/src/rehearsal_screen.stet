// An instructor tries their scenario as a trainee would. It's played in the page, by the same rules
// as on the server, so it's never among the results and doesn't stop the scenario being edited.
import ../../share/exercise { Exercise }
import ../../share/plan { Plan }
import ../../share/revealed { Revealed }
import ../../share/run { Run }
import ../../src/teaching
import ./layout { Shell }
import ./parts { BackLink }
import ./stages { Stages }

view RehearsalScreen(id: Text) at "/scenarios/{id}/rehearsal" in Shell {
  live scenario = await Server.teaching.one(id)

  <title>"Rehearse {@scenario.plan.brief.title}"</title>
  <BackLink href="/scenarios/{id}" label="Leave the rehearsal"/>

  // If weeks are added or removed meanwhile, the run may no longer fit, so it starts over.
  <Rehearsal key={@scenario.plan.weeks.size} id={id} plan={@scenario.plan}/>
}

view Rehearsal(id: Text, plan: Plan) {
  var run: Run? = none

  <div class="alert row">
    <span>"This is a rehearsal. You see what a trainee would, and nothing is saved."</span>
    if @run is not none {
      <button class="small end" on.click={@run = none}>"Start over"</button>
    }
  </div>
  <Stages
    exercise={Exercise.of(id, :open, Revealed.of(plan, @run), @run, "")}
    on.start={@run = Run {}}
    on.order={@run = @run?.after_order(plan.weeks.size, value.turn, value.quantity)}
    on.decide={@run = @run?.after_choice(plan.weeks.size, value.week, value.explanation)}
  />
}
