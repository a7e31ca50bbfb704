const depot = Depot { storage_limit: 100, opening_stock: 50, delay: 1 }

test "a run that goes short and overflows, worked out by hand" {
  weeks = play(depot, [20, 35, 90, 45], [10, 60, 130, 7])
  expect weeks.map(week => week.opening) == [50, 30, 5, 0]
  expect weeks.map(week => week.arrived) == [0, 10, 60, 130]
  expect weeks.map(week => week.lost) == [0, 0, 0, 30]
  expect weeks.map(week => week.used) == [20, 35, 65, 45]
  expect weeks.map(week => week.short) == [0, 0, 25, 0]
  expect weeks.map(week => week.closing) == [30, 5, 0, 55]
}

test "a delivery is shelved before the wards draw on it, so their use makes no room for it" {
  week = play(Depot { ..depot, delay: 0 }, [80], [80])[0]
  expect (week.lost, week.used, week.closing) == (30, 80, 20)
}

test "only the orders that haven't arrived are on the road" {
  slow = Depot { ..depot, delay: 3 }
  expect on_the_road(slow, play(slow, [1, 1, 1, 1], [10, 20, 0, 40]))
    == [Delivery { week: 5, quantity: 20 }, Delivery { week: 7, quantity: 40 }]
  expect on_the_road(slow, []).is_empty()
}

// The model moves one box at a time, and keeps the lorries in a queue.
test "the ledger matches a box-by-box model" (
  limit: u8,
  stock: u8,
  delay: u8,
  plays: List<(u8, u8)>,
) {
  small = Depot {
    storage_limit: Int(limit) + 1,
    opening_stock: Int(min(stock, limit)),
    delay: Int(delay % 4),
  }

  demand: List<Quantity> = plays.map(it => Quantity.of(Int(it.0)) else never)
  orders: List<Quantity> = plays.map(it => Quantity.of(Int(it.1)) else never)
  var shelf: Int = small.opening_stock, road: List<Int> = List.filled(small.delay, 0)
  for i, week in play(small, demand, orders) {
    var lost = 0, short = 0
    road.push(orders[i])
    for _ in 0..road.remove(0) {
      if shelf < small.storage_limit { shelf += 1 } else { lost += 1 }
    }

    for _ in 0..demand[i] {
      if shelf > 0 { shelf -= 1 } else { short += 1 }
    }

    expect week.lost == lost and week.short == short and week.closing == shelf
  }
}
