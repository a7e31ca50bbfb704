// Points. A trainee starts with the scenario's, and loses some for each shortage, each loss and
// each week that they rewind.
import ./ledger
import ./ledger { Week }
import ./plan { Depot, max_weeks, Plan, Quantity, Scoring }

// `short` and `lost` count units, and the other two count points.
pub data Score { short: Int, lost: Int, rewind_price: Int, points: Int }

pub fn score(scoring: Scoring, weeks: [Week], rewind_price: Int = 0) -> Score {
  claim result.points
    == scoring.starting_points
      - scoring.per_unit_short * weeks.sum(week => week.short)
      - scoring.per_unit_lost * weeks.sum(week => week.lost)
      - rewind_price

  claim result.rewind_price == rewind_price

  // However a trainee orders, a shortage or a loss never earns them anything.
  claim result.points <= scoring.starting_points - rewind_price

  (short, lost) = (weeks.sum(week => week.short), weeks.sum(week => week.lost))
  penalties = scoring.per_unit_short * short + scoring.per_unit_lost * lost + rewind_price
  Score { short, lost, rewind_price, points: scoring.starting_points - penalties }
}

// The price of replaying from the start of `week` to the end.
pub fn rewind_price(scoring: Scoring, week_count: Int, week: Int) -> Int {
  scoring.per_week_rewound * (week_count - week + 1)
}

pub proof fn further_back_costs_more(
  scoring: Scoring,
  week_count: Size,
  earlier: Size,
  later: Size,
) {
  require 1 <= earlier < later <= week_count <= max_weeks
  claim rewind_price(scoring, week_count, earlier) > rewind_price(scoring, week_count, later)
  claim rewind_price(scoring, week_count, later) > 0
}

// The weeks as they'd go for someone who knew the demand. Each order brings what its week will be
// missing, or as much of that as fits, so nothing is lost and no shortage could have been avoided.
pub fn perfect_run(scenario: Plan) -> List<Week> {
  claim ledger.is_ledger(
    result,
    scenario.brief.depot,
    scenario.demand(),
    result.map(week => week.ordered),
  )
  claim result.size == scenario.weeks.size
  claim every i, week in result {
    week.lost == 0
      and if i >= scenario.brief.depot.delay {
        week.short == max(0, week.demand - scenario.brief.depot.storage_limit)
      }
  }

  depot = scenario.brief.depot
  demand = scenario.demand()
  var orders = List<Quantity>(), stock: Int = depot.opening_stock
  for i, needed in demand {
    invariant stock == perfect_stock(depot, demand, i) and orders.size == max(0, i - depot.delay)
    invariant every j, order in orders { order == perfect_delivery(depot, demand, j + depot.delay) }

    if i >= depot.delay {
      missing = max(0, min(needed, depot.storage_limit) - stock)
      orders.push(missing)
      stock += missing
    }

    stock = max(0, stock - needed)
  }

  orders.grow_by(demand.size - orders.size, 0)
  weeks = ledger.play(depot, demand, orders)
  prove every i in 0..weeks.size { weeks[i].opening == perfect_stock(depot, demand, i) }
  weeks
}

// What's in the store after this many weeks of a perfect run.
spec fn perfect_stock(depot: Depot, demand: [Quantity], played: Int) -> Int {
  claim 0 <= result <= depot.storage_limit

  if played <= 0 or played > demand.size { return depot.opening_stock }
  (before, needed) = (perfect_stock(depot, demand, played - 1), demand[played - 1])
  on_hand = if played <= depot.delay {
    before
  } else {
    max(before, min(needed, depot.storage_limit))
  }

  max(0, on_hand - needed)
}

spec fn perfect_delivery(depot: Depot, demand: [Quantity], i: Int) -> Int {
  if i < depot.delay { return 0 }
  max(0, min(demand[i], depot.storage_limit) - perfect_stock(depot, demand, i))
}

pub proof fn nothing_beats_foresight(scenario: Plan, orders: [Quantity], weeks: [Week]) {
  require orders.size == scenario.weeks.size
  require ledger.is_ledger(weeks, scenario.brief.depot, scenario.demand(), orders)
  claim if best_score(scenario) returns best {
    if score(scenario.brief.scoring, weeks) returns other { other.points <= best.points }
  }

  if perfect_run(scenario) returns perfect {
    prove every i in 0..scenario.brief.depot.delay {
      perfect[i].closing == weeks[i].closing and perfect[i].short == weeks[i].short
    }

    prove every i in 0..weeks.size { perfect[i].short <= weeks[i].short }
    prove perfect.sum(week => week.short) <= weeks.sum(week => week.short)
    prove perfect.sum(week => week.lost) == 0
  }
}

pub fn best_score(scenario: Plan) -> Score { score(scenario.brief.scoring, perfect_run(scenario)) }

// The score of someone who never reacts, and orders the first week's demand every week.
pub fn steady_score(scenario: Plan) -> Score {
  demand = scenario.demand()
  orders = List.filled(demand.size, demand[0])
  score(scenario.brief.scoring, ledger.play(scenario.brief.depot, demand, orders))
}
