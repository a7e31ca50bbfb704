// How much of an order would be lost on arrival, as far as its trainee can know. This is worked out
// from what's on their screen, so trying numbers tells them nothing of the demand ahead.
import ./ledger
import ./ledger { Week }
import ./plan { Brief, Depot, max_quantity, Quantity }
import ./progress { Progress }

// `lost` is sure to be lost in `week`, and costs `points`. It's exact unless more could be, if the
// wards use little in weeks that the trainee hasn't played.
pub data Overflow { week: Int, lost: Quantity, points: Int, is_exact: Bool }

// Judges an order for the week that's due. Gives none if it may all fit, or would never arrive.
pub fn Overflow.of(brief: Brief, progress: Progress, quantity: Quantity) -> Overflow? {
  arrival = progress.current().weeks.size + 1 + brief.depot.delay
  if arrival > progress.week_count { return none }

  least = forecast(brief.depot, progress, quantity, guess: max_quantity)[arrival - 1].lost
  if least == 0 { return none }

  most = forecast(brief.depot, progress, quantity, guess: 0)[arrival - 1].lost
  points = least * brief.scoring.per_unit_lost
  Overflow { week: arrival, lost: least, points, is_exact: least == most }
}

// The run's weeks until this order arrives, if each one that the first run hasn't played needs
// `guess`. In a replay there are none of those.
fn forecast(depot: Depot, progress: Progress, quantity: Quantity, guess: Quantity) -> List<Week> {
  var orders = progress.current().weeks.map(week => week.ordered)
  orders.push(quantity)
  orders.grow_by(depot.delay, 0)
  known = progress.first.weeks.map(week => week.demand)
  ledger.play(depot, known + List.filled(orders.size, guess), orders)
}

// ## The question is true to the table

// Whether `table` is one way that the run could end, with `quantity` as its next order. The later
// orders can be anything, and so can the demand that the trainee hasn't reached.
spec fn could_end_as(table: [Week], depot: Depot, progress: Progress, quantity: Quantity) -> Bool {
  played = progress.current().weeks
  table.size == progress.week_count
    and played.size < table.size
    and played.size <= progress.first.weeks.size <= table.size
    and adds_up(table, depot)
    and table[played.size].ordered == quantity
    and (every i, week in played { table[i].ordered == week.ordered })
    and (every i, week in progress.first.weeks { table[i].demand == week.demand })
}

pub proof fn question_is_true(brief: Brief, progress: Progress, quantity: Quantity, table: [Week]) {
  require could_end_as(table, brief.depot, progress, quantity)

  spec arrival = progress.current().weeks.size + 1 + brief.depot.delay
  spec lost = if arrival <= table.size { table[arrival - 1].lost } else { 0 }

  // Nobody is asked about an order that would all fit, or told of more than they'd lose.
  claim if Overflow.of(brief, progress, quantity) returns some(told) {
    told.week == arrival
      and 0 < told.lost <= lost
      and (if told.is_exact { told.lost == lost })
      and told.points == told.lost * brief.scoring.per_unit_lost
  }

  // Once the demand before the arrival is known, every loss is asked about, and exactly.
  claim if Overflow.of(brief, progress, quantity) returns answer {
    if arrival - 1 <= progress.first.weeks.size and lost > 0 { answer?.is_exact == true }
  }

  // Whatever is hidden, they're told of all that wouldn't fit in an empty store.
  claim if Overflow.of(brief, progress, quantity) returns answer {
    if arrival <= table.size {
      (answer?.lost else 0) >= quantity - brief.depot.storage_limit
    }
  }

  if arrival <= table.size
      and forecast(brief.depot, progress, quantity, max_quantity) returns busy
      and forecast(brief.depot, progress, quantity, 0) returns quiet {
    using_less_leaves_more(brief.depot, table, busy, arrival - 1)
    using_less_leaves_more(brief.depot, quiet, table, arrival - 1)
    if arrival - 1 <= progress.first.weeks.size {
      using_less_leaves_more(brief.depot, busy, quiet, arrival - 1)
    }
  }
}

spec fn adds_up(weeks: [Week], depot: Depot) -> Bool {
  ledger.is_ledger(weeks, depot, weeks.map(it => it.demand), weeks.map(it => it.ordered))
}

proof fn using_less_leaves_more(depot: Depot, quiet: [Week], busy: [Week], count: Int) {
  require adds_up(quiet, depot) and adds_up(busy, depot) and 0 <= count < min(quiet.size, busy.size)
  require every i in 0..count {
    quiet[i].arrived == busy[i].arrived and quiet[i].demand <= busy[i].demand
  }

  claim quiet[count].opening >= busy[count].opening

  if count > 0 { using_less_leaves_more(depot, quiet, busy, count - 1) }
}
