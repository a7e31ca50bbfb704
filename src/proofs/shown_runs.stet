// Proofs that the server shows a run as it's saved, to the trainee and to their instructor. They
// call the queries, or the function that a query reads with, so they cover the code that feeds
// `Progress.of`. Nothing calls them.
import server/backend { User }
import server/members { Member, Members }
import ../../share/progress { Progress }
import ../access
import ../gradebook
import ../review
import ../review { Standing }
import ../state { State }
import ../training
import ./saved_rows { SavedRun }

spec fn shows(progress: Progress, saved: SavedRun) -> Bool {
  plan = saved.scenario.plan
  progress.is_true_to(plan.brief, plan.weeks.size, plan.weeks.map(week => week.demand), saved.run)
}

// That holds even if the scenario has been closed.
pub fn trainee_sees_their_run(db: State, user: User, saved: SavedRun) -> ProofOnly<Bool>
    fails nothing {
  claim result

  if not (saved.is_saved_in(db) and saved.is_played_by(user)) { return proof_only(true) }
  exercise = training.one(user, db, saved.id) catch _ { return proof_only(false) }
  shown = exercise.progress else return proof_only(false)

  // A trainee's reply is made from just the weeks that they've played.
  spec plan = saved.scenario.plan
  spec revealed = plan.weeks[..saved.run.first_orders.size].map(week => week.demand)
  prove shown.is_true_to(plan.brief, plan.weeks.size, revealed, saved.run)
  proof_only(shows(shown, saved))
}

pub fn teacher_sees_the_run(
  db: State,
  accounts: Members,
  user: User,
  saved: SavedRun,
) -> ProofOnly<Bool> fails nothing {
  claim result

  if not (saved.is_saved_in(db) and saved.is_taught_by(user)) { return proof_only(true) }
  shown = review.reviewed(db, accounts, user, saved.id, saved.trainee_id) catch _ {
    return proof_only(false)
  }

  proof_only(
    shows(shown.progress, saved) and is_address_of(shown.email, accounts, saved.trainee_id)
  )
}

// The results have a row for the trainee, with their address and the scores that their own screen
// has.
pub fn results_agree(db: State, accounts: Members, user: User, saved: SavedRun) -> ProofOnly<Bool>
    fails nothing {
  claim result

  if not (saved.is_saved_in(db) and saved.is_taught_by(user)) { return proof_only(true) }
  shown = review.reviewed(db, accounts, user, saved.id, saved.trainee_id) catch _ {
    return proof_only(false)
  }

  rows = review.started(db, accounts, user, saved.id) catch _ { return proof_only(false) }
  spec keys = db.runs.all().under(saved.id).keys()
  prove any k in keys { k == (saved.id, saved.trainee_id) }
  prove access.find_work(db, user, saved.id, saved.trainee_id) is not none
  prove any work in access.all_work(db, user, saved.id) { work.trainee_id == saved.trainee_id }

  prove any row in rows { row.trainee_id == saved.trainee_id }
  proof_only(
    (any row in rows { row.trainee_id == saved.trainee_id }) and every row in rows {
      if row.trainee_id == saved.trainee_id {
        agree(row, shown.progress) and is_address_of(row.email, accounts, saved.trainee_id)
      }
    }
  )
}

// Nobody is in a scenario's results twice, or without having started it.
pub fn results_have_no_extras(db: State, accounts: Members, user: User, id: Text) -> ProofOnly<Bool>
    fails nothing {
  claim result

  rows = review.started(db, accounts, user, id) catch _ { return proof_only(true) }
  spec keys = db.runs.all().under(id).keys()
  prove every i, key in keys {
    key.0 == id and every j in 0..i { keys[j].1 != key.1 }
  }

  proof each_found_once(db, user, id, keys)
  spec have_started = every row in rows { db.runs.row((id, row.trainee_id)) is not none }
  spec are_different = every i, row in rows {
    every j in 0..i { rows[j].trainee_id != row.trainee_id }
  }

  proof_only(have_started and are_different)
}

proof fn each_found_once(db: State, user: User, id: Text, keys: [(Text, Text)]) {
  require every i, key in keys {
    every j in 0..i { keys[j].1 != key.1 }
  }

  spec found = keys.filter_map(((_, trainee_id)) => access.find_work(db, user, id, trainee_id))
  claim every work in found {
    any key in keys { key.1 == work.trainee_id }
  }

  claim every i, work in found {
    every j in 0..i { found[j].trainee_id != work.trainee_id }
  }

  if keys.size > 0 { each_found_once(db, user, id, keys[..keys.size - 1]) }
}

// A member's row in narrowed results, and their mark in a gradebook, have the scores that their own
// screen has. The row has their address too.
pub fn member_scores_agree(
  db: State,
  accounts: Members,
  user: User,
  saved: SavedRun,
  member: Member,
) -> ProofOnly<Bool> fails nothing {
  claim result

  if not (saved.is_saved_in(db) and saved.is_taught_by(user) and member.id == saved.trainee_id) {
    return proof_only(true)
  }

  shown = review.reviewed(db, accounts, user, saved.id, member.id) catch _ {
    return proof_only(false)
  }

  taught = access.find_scenario(db, user, saved.id) else return proof_only(false)
  row = review.find_standing(db, user, taught, member) else return proof_only(false)
  mark = gradebook.find_mark(db, user, taught, member) else return proof_only(false)
  proof_only(
    agree(row, shown.progress)
      and row.email == member.name
      and (mark.stage, mark.first_points, mark.final_points)
        == (row.stage, row.first_points, row.final_points)
  )
}

spec fn is_address_of(email: Text, accounts: Members, id: Text) -> Bool {
  if accounts.get(id) is some(member) { email == member.name }
}

spec fn agree(row: Standing, progress: Progress) -> Bool {
  row.stage == progress.turn.stage
    and row.first_points
      == (if row.stage == :first_run { none } else { some(progress.first.score.points) })
    and row.rewound_to == progress.rewound_to
    and row.final_points == progress.final_points()
}

// The proofs above are about calls that return. These always do, since `State.rules` keeps a first
// run within its scenario's weeks.
pub fn showing_never_panics(db: State, accounts: Members, user: User, saved: SavedRun) {
  claim never panics

  if not saved.is_saved_in(db) { return }
  if saved.run.first_orders.size > saved.scenario.plan.weeks.size { return }
  if saved.is_played_by(user) { _ = training.one(user, db, saved.id) }
  if saved.is_taught_by(user) {
    _ = review.reviewed(db, accounts, user, saved.id, saved.trainee_id)
  }
}
