// Proofs that a trainee's call is accepted just when it's fair, is saved as it was sent, and
// changes nothing else. A server that refused everything, saved other figures or also played
// another of their runs would still keep `State.rules`. Nothing calls these.
import server/backend { User }
import ../../share/plan { Quantity }
import ../../share/run { Choice, Explanation, Rewind, Run, Turn, WeekNumber }
import ../state { State }
import ../training
import ./saved_rows { SavedRun }

// Starting gives an empty run, and starting again leaves the run as it was.
pub fn start_is_saved(edit db: State, user: User, saved: SavedRun, is_new: Bool) -> ProofOnly<Bool>
    fails nothing {
  claim result

  if not (saved.is_saved_in(db) and saved.is_played_by(user)) { return proof_only(true) }
  if is_new { db.runs.remove((saved.id, user.id)) }
  spec is_fair = is_open_to_trainee(db, saved)
  spec before = db
  training.start(user, edit db, saved.id) catch _ { return proof_only(not is_fair) }
  proof_only(is_fair and has_run(before, db, saved, if is_new { Run {} } else { saved.run }))
}

pub fn order_is_saved(
  edit db: State,
  user: User,
  saved: SavedRun,
  turn: Turn,
  quantity: Quantity,
) -> ProofOnly<Bool> fails nothing {
  claim result

  if not (saved.is_saved_in(db) and saved.is_played_by(user)) { return proof_only(true) }
  spec is_fair = is_open_to_trainee(db, saved)
    and turn == saved.run.turn(saved.scenario.plan.weeks.size)
    and turn.stage is :first_run | :replay
  spec before = db
  training.order(user, edit db, saved.id, turn, quantity) catch _ { return proof_only(not is_fair) }

  Run { first_orders, choice } = saved.run
  longer = if choice is some(made) and made.rewind is some(rewind) {
    Run {
      first_orders,
      choice: Choice { ..made, rewind: Rewind { ..rewind, orders: rewind.orders + [quantity] } },
    }
  } else {
    Run { first_orders: first_orders + [quantity] }
  }

  proof_only(is_fair and has_run(before, db, saved, longer))
}

pub fn choice_is_saved(
  edit db: State,
  user: User,
  saved: SavedRun,
  week: WeekNumber?,
  explanation: Explanation,
) -> ProofOnly<Bool> fails nothing {
  claim result

  if not (saved.is_saved_in(db) and saved.is_played_by(user)) { return proof_only(true) }
  week_count = saved.scenario.plan.weeks.size
  spec is_fair = is_open_to_trainee(db, saved)
    and saved.run.choice is none
    and saved.run.first_orders.size >= week_count
    and (week else 1) <= week_count
  spec before = db
  training.choose(user, edit db, saved.id, week, explanation) catch _ {
    return proof_only(not is_fair)
  }

  choice = Choice { explanation, rewind: week.map(chosen => Rewind { week: chosen, orders: [] }) }
  proof_only(is_fair and has_run(before, db, saved, Run { ..saved.run, choice }))
}

spec fn is_open_to_trainee(db: State, saved: SavedRun) -> Bool {
  saved.scenario.for_everyone is :open or any class_id in db.openings.row(saved.id) else [] {
    db.enrolments.row((class_id, saved.trainee_id)) is not none
  }
}

// Whether the saved run is now `run`, and every other row is as it was.
spec fn has_run(before: State, after: State, saved: SavedRun, run: Run) -> Bool {
  SavedRun { ..saved, run }.is_saved_in(after)
    and identical(after, State { ..before, runs: after.runs })
    and every key: (Text, Text) {
      key == (saved.id, saved.trainee_id) or after.runs.row(key) == before.runs.row(key)
    }
}
