const week_count = 4

fn with_orders(start: Run, orders: [Quantity]) -> Run {
  var run = copy start
  for quantity in orders {
    run = run.after_order(week_count, run.turn(week_count), quantity)
  }

  run
}

fn played_through() -> Run { with_orders(Run {}, [10, 60, 130, 7]) }

test "a run goes through its first run, the choice and the replay, and then ends" {
  expect Run {}.turn(week_count) == Turn { stage: :first_run, week: 1 }
  expect with_orders(Run {}, [1, 2, 3]).turn(week_count) == Turn { stage: :first_run, week: 4 }
  expect played_through().stage(week_count) is :choosing

  rewound = played_through().after_choice(week_count, 3, "Too much.")
  expect rewound.turn(week_count) == Turn { stage: :replay, week: 3 }
  expect with_orders(rewound, [45]).turn(week_count) == Turn { stage: :replay, week: 4 }

  finished = with_orders(rewound, [45, 0])
  expect finished.stage(week_count) is :finished
  expect finished.first_orders == [10, 60, 130, 7]
  expect finished.replay_orders() == some([10, 60, 45, 0])
  expect with_orders(finished, [1]) fails e and e.message.contains("no order to place")
}

test "the first week and the last can both be chosen, and no later one" {
  expect played_through().after_choice(week_count, 1, "All of it.").replay_orders() == some([])
  expect played_through().after_choice(week_count, 4, "The end.").replay_orders()
    == some([10, 60, 130])
  expect played_through().after_choice(week_count, 5, "Later.") fails e
    and e.message == "This scenario only has 4 weeks."
}

test "keeping the first run ends it, and gives up the rewind" {
  kept = played_through().after_choice(week_count, none, "It went well.")
  expect kept.stage(week_count) is :finished and kept.replay_orders() is none
  expect kept.after_choice(week_count, 2, "On second thoughts.") fails e
    and e.message == "You've already chosen to keep your first run."
}

test "there's no rewind before the end, and no second one" {
  expect with_orders(Run {}, [1, 2, 3]).after_choice(week_count, 1, "Early.") fails e
    and e.message == "Play every week before you choose."

  rewound = played_through().after_choice(week_count, 4, "Once.")
  expect each(copy rewound, with_orders(rewound, [0])).after_choice(week_count, 1, "Twice.") fails e
    and e.message == "You've already used your one rewind."
}

test "a late order from the first run doesn't land in the same week of the replay" {
  rewound = played_through().after_choice(week_count, 2, "Too little.")
  expect rewound.after_order(week_count, Turn { stage: :first_run, week: 2 }, 60) fails e
    and e.message == "That order wasn't placed, since your run is now at week 2."
}
