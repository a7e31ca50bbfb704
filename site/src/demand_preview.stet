// A scenario's demand, with two scores that tell its author how hard it is.
import ../../share/plan { Plan }
import ../../share/score
import ./parts { points_text }
import ./week_chart { Chart, Series, WeekChart }

pub view DemandPreview(plan: Plan) {
  live best = score.best_score(plan)
  live demand = Series {
    label: "Demand",
    tone: :demand,
    values: plan.weeks.map(week => Int(week.demand)),
  }

  <WeekChart
    label="Demand in each week"
    chart={Chart {
      week_count: plan.weeks.size,
      stacks: [[@demand]],
      storage_limit: plan.brief.depot.storage_limit,
    }}
  />
  <p class="benchmarks">
    "Perfect foresight scores " <b>{points_text(@best.points)}</b>
    ". Ordering the first week's demand every week scores "
    <b>{points_text(score.steady_score(plan).points)}</b> "."
  </p>
  if @best.short > 0 {
    <p class="alert warning">
      "Even perfect orders leave the wards {plan.brief.supply.amount(@best.short)} short. Raise the opening stock or the storage limit, unless that's the lesson."
    </p>
  }
}
