// How much of an order would be lost on arrival, as far as its trainee can know. This is worked out
// from what's on their screen, so trying numbers tells them nothing of the demand ahead.
import ./ledger
import ./plan { Brief, Depot, max_quantity, Quantity }
import ./progress { Progress }

// `lost` is sure to be lost in `week`, and costs `points`. It's exact unless more could be, if the
// wards use little in weeks that the trainee hasn't played.
pub data Overflow { week: Int, lost: Quantity, points: Int, is_exact: Bool }

// Judges an order for the week that's due. Gives none if it may all fit, or would never arrive.
pub fn Overflow.of(brief: Brief, progress: Progress, quantity: Quantity) -> Overflow? {
  orders = progress.current().weeks.map(week => week.ordered) + [quantity]
  arrival = orders.size + brief.depot.delay
  if arrival > progress.week_count { return none }

  // In a replay that's every week's demand, so there's nothing to guess.
  known = progress.first.weeks.map(week => week.demand)
  least = last_order_loss(brief.depot, orders, known, guess: max_quantity)
  if least == 0 { return none }

  most = last_order_loss(brief.depot, orders, known, guess: 0)
  points = least * brief.scoring.per_unit_lost
  Overflow { week: arrival, lost: least, points, is_exact: least == most }
}

// What's lost as the last order arrives, if each week after the `known` ones needs `guess`.
fn last_order_loss(
  depot: Depot,
  orders: [Quantity],
  known: [Quantity],
  guess: Quantity,
) -> Quantity {
  arrival = orders.size + depot.delay
  demand = known + List.filled(arrival, guess)
  ledger.play(depot, demand, orders + List<Quantity>.filled(depot.delay, 0))[arrival - 1].lost
}
