import ./plan { Brief, Depot, gloves, HiddenWeek }

test "shortages, losses and the rewind each have their own price" {
  weeks = ledger.play(gloves.brief.depot, gloves.demand(), [10, 60, 130, 7])
  expect score(gloves.brief.scoring, weeks)
    == Score { short: 25, lost: 30, rewind_price: 0, points: 815 }
  expect score(gloves.brief.scoring, weeks, rewind_price: 900).points == -85
}

test "a rewind is paid for by the week, counting the chosen one" {
  expect [1, 2, 3, 4].map(week => rewind_price(gloves.brief.scoring, 4, week)) == [60, 45, 30, 15]
}

test "a perfect run orders just what each week will be missing" {
  expect perfect_run(gloves).map(week => week.ordered) == [5, 90, 45, 0]
  expect best_score(gloves).points == 1_000
}

// Steady orders of 20 go 55 short in week 3, and 25 in week 4.
expect steady_score(gloves).points == 600

type Small = Int where 0 <= it <= 6

test "no orders beat the best score" (
  limit: Small,
  stock: Small,
  delay: Small,
  plays: [(Small, Small); 5],
) {
  depot = Depot { storage_limit: limit + 1, opening_stock: min(stock, limit + 1), delay: delay % 5 }
  scenario = Plan {
    brief: Brief { ..gloves.brief, depot },
    weeks: plays.map(it => HiddenWeek { demand: it.0, report: "" }),
    closing_note: "",
  }

  // Ordering a whole store's worth every week leaves only the shortages that nobody could avoid.
  always_full = ledger.play(depot, scenario.demand(), List<Quantity>.filled(5, limit + 1))
  best = best_score(scenario)
  expect best.lost == 0 and best.short == always_full.sum(week => week.short)

  orders: List<Quantity> = plays.map(it => it.1)
  expect score(gloves.brief.scoring, ledger.play(depot, scenario.demand(), orders)).points
    <= best.points
}
