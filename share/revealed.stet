// The part of a scenario that a trainee has reached. All that they're sent is made from this.
import ./plan { Brief, Plan, Quantity }
import ./run { Run }
import ./score

pub data Revealed {
  brief: Brief,
  week_count: Size,
  demand: List<Quantity>,  // of the weeks that they've played
  reports: List<Text>,     // of those weeks, and the one that they're ordering for
  debrief: Debrief?,       // once they've finished
}

// The best score depends on every week's demand, so it's as secret as they are.
pub data Debrief { closing_note: Text, best_points: Int }

// `run` is none until the trainee starts.
pub fn Revealed.of(plan: Plan, run: Run?) -> Revealed {
  claim result.demand.size == (run?.first_orders.size else 0)
  claim every i, demand in result.demand { demand == plan.weeks[i].demand }
  claim result.reports.size
    == (if run is none { 0 } else { min(result.demand.size + 1, plan.weeks.size) })
  claim every i, report in result.reports { report == plan.weeks[i].report }
  claim (result.debrief is not none) == (run is some(started) and started.is_over())
  claim if result.debrief is some(debrief) { debrief.closing_note == plan.closing_note }

  week_count = plan.weeks.size
  played = run?.first_orders.size else 0
  reached = if run is none { 0 } else { min(played + 1, week_count) }
  is_finished = run is some(started) and started.stage(week_count) is :finished
  Revealed {
    brief: plan.brief,
    week_count,
    demand: plan.weeks[..played].map(week => week.demand),
    reports: plan.weeks[..reached].map(week => week.report),
    debrief: if is_finished { debrief_of(plan) } else { none },
  }
}

fn debrief_of(plan: Plan) -> Debrief {
  Debrief { closing_note: plan.closing_note, best_points: score.best_score(plan).points }
}
