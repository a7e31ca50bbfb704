// A run as the screens show it, to the trainee and to the instructor alike.
import ./ledger
import ./ledger { Week }
import ./plan { Brief, Quantity }
import ./run { Run, Turn }
import ./score
import ./score { Score }

// The weeks that have been played in one of the two runs, and the score so far.
pub data Timeline { weeks: List<Week>, score: Score }

pub data Progress {
  week_count: Int,
  turn: Turn,
  first: Timeline,
  replay: Timeline?,
  rewound_to: Int?,
  explanation: Text?,
}

// Whether this has the weeks that come of these orders, and the points that those earn.
pub spec fn Timeline.is_true_to(
  self,
  brief: Brief,
  demand: [Quantity],
  orders: [Quantity],
  rewind_price: Int,
) -> Bool {
  ledger.is_ledger(@weeks, brief.depot, demand, orders)
    and @score.short == @weeks.sum(week => week.short)
    and @score.lost == @weeks.sum(week => week.lost)
    and @score.rewind_price == rewind_price
    and @score.points
      == brief.scoring.starting_points
        - brief.scoring.per_unit_short * @score.short
        - brief.scoring.per_unit_lost * @score.lost
        - rewind_price
}

// Whether both runs, and the choice between them, are shown as the trainee played them.
pub spec fn Progress.is_true_to(
  self,
  brief: Brief,
  week_count: Size,
  demand: [Quantity],
  run: Run,
) -> Bool {
  // A replay has the first run's earlier orders and then the new ones, and pays for every week from
  // the chosen one on.
  has_true_replay = if run.choice?.rewind is some(rewind) {
    orders = run.first_orders[..rewind.week - 1] + rewind.orders
    price = brief.scoring.per_week_rewound * (week_count - rewind.week + 1)
    @rewound_to == rewind.week
      and @replay is some(replay)
      and replay.is_true_to(brief, demand, orders, price)
  } else {
    @rewound_to is none and @replay is none
  }

  // The first run is shown whole and pays no price, whatever was chosen afterward.
  @first.is_true_to(brief, demand, run.first_orders, 0)
    and has_true_replay
    and @week_count == week_count
    and @turn == run.turn(week_count)
    and @explanation == run.choice?.explanation
}

// `demand` only has to cover the weeks that the first run has played.
pub fn Progress.of(brief: Brief, week_count: Size, demand: [Quantity], run: Run) -> Progress {
  claim result.is_true_to(brief, week_count, demand, run)
  claim every week in result.current().weeks { week.is_sound(brief.depot.storage_limit) }

  // There's a final score once the last run has been played out, and it's that run's.
  claim result.final_points()
    == if not run.is_over() {
      none
    } else if result.replay is some(replay) {
      some(replay.score.points)
    } else {
      some(result.first.score.points)
    }

  rewound_to = run.choice?.rewind?.week
  price = rewound_to.map(week => score.rewind_price(brief.scoring, week_count, week)) else 0
  Progress {
    week_count,
    turn: run.turn(week_count),
    first: timeline(brief, demand, run.first_orders, 0),
    replay: run.replay_orders().map(orders => timeline(brief, demand, orders, price)),
    rewound_to,
    explanation: run.choice?.explanation,
  }
}

fn timeline(brief: Brief, demand: [Quantity], orders: [Quantity], rewind_price: Int) -> Timeline {
  weeks = ledger.play(brief.depot, demand, orders)
  Timeline { score: score.score(brief.scoring, weeks, rewind_price), weeks }
}

// The run that counts. That's the replay once there is one, even if it's worse.
pub fn Progress.current(self) -> Timeline { @replay else @first }

pub fn Progress.final_points(self) -> Int? {
  if @turn.stage is :finished { @current().score.points } else { none }
}

// ## What a rewind must never do

// It can't change the past. Every figure of the weeks before the chosen one is as it was.
pub proof fn rewinding_keeps_the_past(brief: Brief, demand: [Quantity], run: Run) {
  claim if Progress.of(brief, demand.size, demand, run) returns shown {
    if run.choice?.rewind is some(rewind) {
      every i in 0..rewind.week - 1 { shown.current().weeks[i] == shown.first.weeks[i] }
    }
  }
}

// It can't be free. A trainee who just repeats their orders ends with fewer points than they had.
pub proof fn rewinding_is_never_free(brief: Brief, demand: [Quantity], run: Run) {
  claim if Progress.of(brief, demand.size, demand, run) returns shown {
    if run.choice?.rewind is some(rewind) and rewind.orders == run.first_orders[rewind.week - 1..] {
      shown.final_points() is some(points) and points < shown.first.score.points
    }
  }
}
