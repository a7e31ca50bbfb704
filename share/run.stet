// A trainee's way through one scenario: a first run, one choice, and perhaps a replay. A run only
// knows how many weeks there are, so nothing that it refuses can give the demand away.
import calls
import ./plan { max_weeks, Quantity }

pub type WeekNumber = Int where 1 <= it <= max_weeks, "Choose a week."

pub type Explanation = Text
  where not it.is_blank() and it.char_count() <= 2_000,
    "Explain your choice, in up to 2,000 characters."

// `orders` begin at `week`. The earlier ones are only stored in the first run, so a replay can't
// disagree with it about them.
pub data Rewind { week: WeekNumber, orders: List<Quantity> }

// `rewind` is none if the trainee kept their first run.
pub data Choice { explanation: Explanation, rewind: Rewind? }

pub data Run { first_orders: List<Quantity> = [], choice: Choice? = none }
  where fits_within(choice?.rewind, first_orders.size)

fn fits_within(rewind: Rewind?, week_count: Size) -> Bool {
  Rewind { week, orders } = rewind else return true
  week <= week_count and week - 1 + orders.size <= week_count
}

pub table Stage | label: Str {
  first_run     | "First run"
  choosing      | "Choosing"
  replay        | "Replaying"
  finished      | "Finished"
}

// Which order is due. The page sends this with an order, so that one which is late, or is from a
// screen that's out of date, can't land in another week.
pub data Turn { stage: Stage, week: Int }

// Whether the trainee has kept their first run, or has replayed every week from the chosen one on.
pub spec fn Run.is_over(self) -> Bool {
  choice = @choice else return false
  rewind = choice.rewind else return true
  rewind.week - 1 + rewind.orders.size == @first_orders.size
}

pub fn Run.stage(self, week_count: Int) -> Stage {
  claim (result is :first_run) == (@choice is none and @first_orders.size < week_count)
  claim (result is :choosing) == (@choice is none and @first_orders.size >= week_count)
  claim (result is :finished) == @is_over()

  choice = @choice else return if @first_orders.size < week_count { :first_run } else { :choosing }
  rewind = choice.rewind else return :finished
  if rewind.week + rewind.orders.size <= @first_orders.size { :replay } else { :finished }
}

pub fn Run.turn(self, week_count: Int) -> Turn {
  claim result.stage == @stage(week_count)

  // The week that's due is the first without an order, in the run that's being played.
  claim result.week == (@replay_orders() else @first_orders).size + 1

  week = if @choice?.rewind is some(rewind) {
    rewind.week + rewind.orders.size
  } else {
    @first_orders.size + 1
  }

  Turn { stage: @stage(week_count), week }
}

// The second run's orders from week 1 on, or none if the trainee hasn't rewound.
pub fn Run.replay_orders(self) -> List<Quantity>? {
  claim if @choice?.rewind is some(rewind) {
    result is some(orders)
      and orders.size == rewind.week - 1 + rewind.orders.size
      and orders[..rewind.week - 1] == @first_orders[..rewind.week - 1]
      and orders[rewind.week - 1..] == rewind.orders
  } else {
    result is none
  }

  Rewind { week, orders } = try @choice?.rewind
  @first_orders[..week - 1] + orders
}

pub fn Run.after_order(self, week_count: Int, turn: Turn, quantity: Quantity) -> Run {
  claim succeeds == (turn == @turn(week_count) and turn.stage is :first_run | :replay)
  claim if succeeds and turn.stage is :first_run {
    result.first_orders == @first_orders + [quantity] and result.choice is none
  }

  claim if succeeds and @choice is some(choice) and choice.rewind is some(rewind) {
    result.first_orders == @first_orders
      and result.choice is some(kept)
      and kept.explanation == choice.explanation
      and kept.rewind is some(replay)
      and replay.week == rewind.week
      and replay.orders == rewind.orders + [quantity]
  }

  due = @turn(week_count)
  if due.stage is :choosing | :finished {
    fail calls.invalid("Every week has been played, so there's no order to place.")
  }

  if turn != due {
    fail calls.invalid("That order wasn't placed, since your run is now at week {due.week}.")
  }

  if @choice is some(choice) and choice.rewind is some(rewind) {
    longer = Rewind { week: rewind.week, orders: rewind.orders + [quantity] }
    Run { first_orders: @first_orders, choice: Choice { ..choice, rewind: longer } }
  } else {
    Run { first_orders: @first_orders + [quantity] }
  }
}

// Rewinds to the start of `week`, or keeps the first run if that's none.
pub fn Run.after_choice(self, week_count: Int, week: WeekNumber?, explanation: Explanation) -> Run {
  claim succeeds
    == (@choice is none
      and @first_orders.size >= week_count
      and (week is none or (week else 1) <= week_count))
  claim if succeeds {
    result.first_orders == @first_orders
      and result.choice is some(choice)
      and choice.explanation == explanation
      and choice.rewind?.week == week
      and (choice.rewind?.orders.size else 0) == 0
  }

  if @choice is some(choice) {
    if choice.rewind is none {
      fail calls.invalid("You've already chosen to keep your first run.")
    }

    fail calls.invalid("You've already used your one rewind.")
  }

  if @first_orders.size < week_count { fail calls.invalid("Play every week before you choose.") }
  if week is some(chosen) and chosen > week_count {
    fail calls.invalid("This scenario only has {week_count} weeks.")
  }

  rewind = week.map(chosen => Rewind { week: chosen, orders: [] })
  Run { first_orders: @first_orders, choice: Choice { explanation, rewind } }
}
