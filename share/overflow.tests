import ./plan { gloves, HiddenWeek, Plan }
import ./revealed { Revealed }
import ./run { Choice, Rewind, Run }

// Judges an order from just what the trainee would be sent.
fn overflow(plan: Plan, run: Run, quantity: Quantity) -> Overflow? {
  known = Revealed.of(plan, run)
  Overflow.of(plan.brief, Progress.of(plan.brief, known.week_count, known.demand, run), quantity)
}

pub fn with_delay(delay: plan.Delay) -> Plan {
  Plan { ..gloves, brief: Brief { ..gloves.brief, depot: Depot { ..gloves.brief.depot, delay } } }
}

fn first_run(orders: List<Quantity>) -> Run { Run { first_orders: orders } }

fn replay(first_orders: List<Quantity>, rewind: Rewind) -> Run {
  Run { first_orders, choice: Choice { explanation: "I ran short.", rewind } }
}

fn exactly(lost: Quantity, week: Int, points: Int) -> Overflow? {
  Overflow { week, lost, points, is_exact: true }
}

test "with no delay, an order has to fit beside what's in the store" {
  swabs = with_delay(0)
  expect overflow(swabs, first_run([]), 50) is none
  expect overflow(swabs, first_run([]), 51) == exactly(1, 1, 2)
  expect overflow(swabs, first_run([]), 500) == exactly(450, 1, 900)
  expect overflow(swabs, first_run([0, 0, 0]), 101) == exactly(1, 4, 2)
}

test "an empty store with nothing on the way loses the same, whatever the demand" {
  expect overflow(gloves, first_run([0, 0]), 100) is none
  expect overflow(gloves, first_run([0, 0]), 450) == exactly(350, 4, 700)
}

test "an order that would arrive after the last week loses nothing" {
  expect overflow(gloves, first_run([0, 0, 45]), 9_999) is none
  expect overflow(with_delay(2), first_run([0, 0]), 9_999) is none
}

test "a first run only counts what's lost however much the wards use meanwhile" {
  // Week 1 leaves 30 boxes, so these would really lose 30 and 330.
  expect overflow(gloves, first_run([]), 100) is none
  expect overflow(gloves, first_run([]), 400)
    == Overflow { week: 2, lost: 300, points: 600, is_exact: false }

  // The store is empty, but a box is on the way.
  expect overflow(gloves, first_run([0, 1]), 450)
    == Overflow { week: 4, lost: 350, points: 700, is_exact: false }
}

test "a replay counts the demand ahead, and its own orders on the way" {
  from_start = replay([0, 0, 0, 0], Rewind { week: 1, orders: [] })
  expect overflow(gloves, from_start, 70) is none
  expect overflow(gloves, from_start, 71) == exactly(1, 2, 2)
  expect overflow(gloves, replay([0, 0, 0, 0], Rewind { week: 1, orders: [70] }), 60)
    == exactly(25, 3, 50)

  // Week 1's order is from before the rewind, and its own loss isn't counted again.
  expect overflow(gloves, replay([400, 9, 9, 9], Rewind { week: 2, orders: [] }), 36)
    == exactly(1, 3, 2)
}

// ## A model, which tries every demand that the trainee can't rule out

type Few = Int where 0 <= it <= 5
type FourWeeks = List<Few> where it.size == 4

// Moves one box at a time, and gives what's lost as the last order arrives.
fn lost_by_model(depot: Depot, demand: [Int], orders: [Int]) -> Int {
  var shelf: Int = depot.opening_stock, lost = 0
  for i, delivery in List.filled(depot.delay, 0) + orders {
    lost = 0
    for _ in 0..delivery {
      if shelf < depot.storage_limit { shelf += 1 } else { lost += 1 }
    }

    shelf = max(0, shelf - demand[i])
  }

  lost
}

fn possible_demands(known: [Int]) -> List<List<Int>> {
  if known.size == 4 { return [known] }
  [0, 1, 2, 3].flat_map(next => possible_demands(known + [next]))
}

test "the overflow is the least that any possible demand would lose" (
  demand: FourWeeks,
  orders: FourWeeks,
  stock: Few,
  is_replay: Bool,
) {
  quantities: List<Quantity> = orders.map(it => Quantity(it))
  for delay in 0..4 {
    depot = Depot { storage_limit: 3, opening_stock: min(stock, 3), delay }
    weeks = demand.map(it => HiddenWeek { demand: it, report: "" })
    plan = Plan { ..gloves, brief: Brief { ..gloves.brief, depot }, weeks }
    for played in 0..4 - delay {
      run = if is_replay {
        replay([1, 2, 3, 4], Rewind { week: 1, orders: quantities[..played] })
      } else {
        first_run(quantities[..played])
      }

      known = demand[..if is_replay { 4 } else { played }].map(it => Int(it))
      placed = orders[..played + 1].map(it => Int(it))
      losses = possible_demands(known).map(it => lost_by_model(depot, it, placed))
      (least, most) = (losses.min() else never, losses.max() else never)
      expect overflow(plan, run, quantities[played])
        == if least == 0 {
          none
        } else {
          some(Overflow {
            week: played + 1 + delay,
            lost: least,
            points: 2 * least,
            is_exact: least == most,
          })
        }
    }
  }
}
