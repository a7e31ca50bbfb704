// Points. A trainee starts with the scenario's, and loses some for each shortage, each loss and
// each week that they rewind.
import ./ledger
import ./ledger { Week }
import ./plan { max_weeks, Plan, Quantity, Scoring }

// `short` and `lost` count units, and the other two count points.
pub data Score { short: Int, lost: Int, rewind_price: Int, points: Int }

pub fn score(scoring: Scoring, weeks: [Week], rewind_price: Int = 0) -> Score {
  claim result.points
    == scoring.starting_points
      - scoring.per_unit_short * weeks.sum(week => week.short)
      - scoring.per_unit_lost * weeks.sum(week => week.lost)
      - rewind_price

  claim result.rewind_price == rewind_price

  // However a trainee orders, a shortage or a loss never earns them anything.
  claim result.points <= scoring.starting_points - rewind_price

  (short, lost) = (weeks.sum(week => week.short), weeks.sum(week => week.lost))
  penalties = scoring.per_unit_short * short + scoring.per_unit_lost * lost + rewind_price
  Score { short, lost, rewind_price, points: scoring.starting_points - penalties }
}

// The price of replaying from the start of `week` to the end.
pub fn rewind_price(scoring: Scoring, week_count: Int, week: Int) -> Int {
  scoring.per_week_rewound * (week_count - week + 1)
}

pub proof fn further_back_costs_more(
  scoring: Scoring,
  week_count: Size,
  earlier: Size,
  later: Size,
) {
  require 1 <= earlier < later <= week_count <= max_weeks
  claim rewind_price(scoring, week_count, earlier) > rewind_price(scoring, week_count, later)
  claim rewind_price(scoring, week_count, later) > 0
}

// The weeks as they'd go for someone who knew the demand. Each order brings what its week will be
// missing, or as much of that as fits, so nothing is lost and no shortage could have been avoided.
pub fn perfect_run(scenario: Plan) -> List<Week> {
  depot = scenario.brief.depot
  demand = scenario.demand()
  var orders = List<Quantity>(), stock: Int = depot.opening_stock
  for i, needed in demand {
    if i >= depot.delay {
      missing = max(0, min(needed, depot.storage_limit) - stock)
      orders.push(missing)
      stock += missing
    }

    stock = max(0, stock - needed)
  }

  orders.grow_by(demand.size - orders.size, 0)
  ledger.play(depot, demand, orders)
}

pub fn best_score(scenario: Plan) -> Score { score(scenario.brief.scoring, perfect_run(scenario)) }

// The score of someone who never reacts, and orders the first week's demand every week.
pub fn steady_score(scenario: Plan) -> Score {
  demand = scenario.demand()
  orders = List.filled(demand.size, demand[0])
  score(scenario.brief.scoring, ledger.play(scenario.brief.depot, demand, orders))
}
