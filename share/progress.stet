// A run as the screens show it, to the trainee and to the instructor alike.
import ./ledger
import ./ledger { Week }
import ./plan { Brief, Quantity }
import ./run { Run, Turn }
import ./score
import ./score { Score }

// The weeks that have been played in one of the two runs, and the score so far.
pub data Timeline { weeks: List<Week>, score: Score }

pub data Progress {
  week_count: Int,
  turn: Turn,
  first: Timeline,
  replay: Timeline?,
  rewound_to: Int?,
  explanation: Text?,
}

// `demand` only has to cover the weeks that the first run has played.
pub fn Progress.of(brief: Brief, week_count: Size, demand: [Quantity], run: Run) -> Progress {
  claim every week in result.first.weeks { week.is_sound(brief.depot.storage_limit) }
  claim every week in result.current().weeks { week.is_sound(brief.depot.storage_limit) }

  // The first run is shown whole and pays no price, whatever was chosen afterward.
  claim result.first.weeks.size == run.first_orders.size and result.first.score.rewind_price == 0
  claim every i, week in result.first.weeks { week.ordered == run.first_orders[i] }

  // A replay has the first run's earlier orders, and pays for every week from the chosen one on.
  claim if run.choice?.rewind is some(rewind) {
    result.replay is some(replay)
      and (every i in 0..rewind.week - 1 { replay.weeks[i].ordered == run.first_orders[i] })
      and replay.score.rewind_price
        == brief.scoring.per_week_rewound * (week_count - rewind.week + 1)
  } else {
    result.replay is none
  }

  rewound_to = run.choice?.rewind?.week
  price = rewound_to.map(week => score.rewind_price(brief.scoring, week_count, week)) else 0
  Progress {
    week_count,
    turn: run.turn(week_count),
    first: timeline(brief, demand, run.first_orders, 0),
    replay: run.replay_orders().map(orders => timeline(brief, demand, orders, price)),
    rewound_to,
    explanation: run.choice?.explanation,
  }
}

fn timeline(brief: Brief, demand: [Quantity], orders: [Quantity], rewind_price: Int) -> Timeline {
  weeks = ledger.play(brief.depot, demand, orders)
  Timeline { score: score.score(brief.scoring, weeks, rewind_price), weeks }
}

// The run that counts. That's the replay once there is one, even if it's worse.
pub fn Progress.current(self) -> Timeline { @replay else @first }

pub fn Progress.final_points(self) -> Int? {
  if @turn.stage is :finished { @current().score.points } else { none }
}
