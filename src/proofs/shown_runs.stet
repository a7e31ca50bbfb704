// Proofs that the server shows a run as it's saved, to the trainee and to their instructor. They
// call the queries, or the function that a query reads with, so they cover the code that feeds
// `Progress.of`. Nothing calls them.
import server/backend { User }
import server/members { Member, Members }
import server/private_rows { Private }
import ../../share/progress { Progress }
import ../../share/run { Run }
import ../access
import ../gradebook
import ../review
import ../review { Standing }
import ../roles { Role }
import ../state { Scenario, State }
import ../training

// One trainee's run of one scenario. The rest of the State can be anything.
pub data Attempt { id: Text, author_id: Text, scenario: Scenario, trainee_id: Text, run: Run }

pub fn Attempt.is_saved_in(self, db: State) -> Bool {
  db.scenarios.get(@id) == Private(@author_id, @scenario)
    and db.runs.get((@id, @trainee_id)) == Private(@trainee_id, @run)
}

pub fn Attempt.is_played_by(self, user: User) -> Bool {
  user.id == @trainee_id and user.id != @author_id and user.role < Role.admin.rank()
}

pub fn Attempt.is_taught_by(self, user: User) -> Bool {
  user.role >= Role.admin.rank() or (user.role >= Role.instructor.rank() and user.id == @author_id)
}

spec fn Attempt.is_shown_by(self, progress: Progress) -> Bool {
  plan = @scenario.plan
  progress.is_true_to(plan.brief, plan.weeks.size, plan.weeks.map(week => week.demand), @run)
}

// That holds even if the scenario has been closed.
pub fn trainee_sees_their_run(db: State, user: User, attempt: Attempt) -> ProofOnly<Bool>
    fails nothing {
  claim result

  if not (attempt.is_saved_in(db) and attempt.is_played_by(user)) { return proof_only(true) }
  exercise = training.one(user, db, attempt.id) catch _ { return proof_only(false) }
  shown = exercise.progress else return proof_only(false)

  // A trainee's reply is made from just the weeks that they've played.
  spec plan = attempt.scenario.plan
  spec revealed = plan.weeks[..attempt.run.first_orders.size].map(week => week.demand)
  prove shown.is_true_to(plan.brief, plan.weeks.size, revealed, attempt.run)
  proof_only(attempt.is_shown_by(shown))
}

pub fn teacher_sees_the_run(
  db: State,
  accounts: Members,
  user: User,
  attempt: Attempt,
) -> ProofOnly<Bool> fails nothing {
  claim result

  if not (attempt.is_saved_in(db) and attempt.is_taught_by(user)) { return proof_only(true) }
  shown = review.reviewed(db, accounts, user, attempt.id, attempt.trainee_id) catch _ {
    return proof_only(false)
  }

  proof_only(
    attempt.is_shown_by(shown.progress) and is_address_of(shown.email, accounts, attempt.trainee_id)
  )
}

// The class list has a row for the trainee, with their address and the scores that their own screen
// has.
pub fn class_list_agrees(
  db: State,
  accounts: Members,
  user: User,
  attempt: Attempt,
) -> ProofOnly<Bool> fails nothing {
  claim result

  if not (attempt.is_saved_in(db) and attempt.is_taught_by(user)) { return proof_only(true) }
  shown = review.reviewed(db, accounts, user, attempt.id, attempt.trainee_id) catch _ {
    return proof_only(false)
  }

  rows = review.started(db, accounts, user, attempt.id) catch _ { return proof_only(false) }
  spec keys = db.runs.all().under(attempt.id).keys()
  prove any k in keys { k == (attempt.id, attempt.trainee_id) }
  prove access.find_work(db, user, attempt.id, attempt.trainee_id) is not none
  prove any work in access.class_work(db, user, attempt.id) {
    work.trainee_id == attempt.trainee_id
  }

  prove any row in rows { row.trainee_id == attempt.trainee_id }
  proof_only(
    (any row in rows { row.trainee_id == attempt.trainee_id }) and every row in rows {
      if row.trainee_id == attempt.trainee_id {
        agree(row, shown.progress) and is_address_of(row.email, accounts, attempt.trainee_id)
      }
    }
  )
}

// Nobody is counted twice in a class, or in a scenario that they haven't started.
pub fn class_list_has_no_extras(
  db: State,
  accounts: Members,
  user: User,
  id: Text,
) -> ProofOnly<Bool> fails nothing {
  claim result

  rows = review.started(db, accounts, user, id) catch _ { return proof_only(true) }
  spec keys = db.runs.all().under(id).keys()
  prove every i, key in keys {
    key.0 == id and every j in 0..i { keys[j].1 != key.1 }
  }

  proof each_found_once(db, user, id, keys)
  spec have_started = every row in rows { db.runs.row((id, row.trainee_id)) is not none }
  spec are_different = every i, row in rows {
    every j in 0..i { rows[j].trainee_id != row.trainee_id }
  }

  proof_only(have_started and are_different)
}

proof fn each_found_once(db: State, user: User, id: Text, keys: [(Text, Text)]) {
  require every i, key in keys {
    every j in 0..i { keys[j].1 != key.1 }
  }

  spec found = keys.filter_map(((_, trainee_id)) => access.find_work(db, user, id, trainee_id))
  claim every work in found {
    any key in keys { key.1 == work.trainee_id }
  }

  claim every i, work in found {
    every j in 0..i { found[j].trainee_id != work.trainee_id }
  }

  if keys.size > 0 { each_found_once(db, user, id, keys[..keys.size - 1]) }
}

// A member's row in narrowed results, and their mark in a gradebook, have the scores that their own
// screen has. The row has their address too.
pub fn member_scores_agree(
  db: State,
  accounts: Members,
  user: User,
  attempt: Attempt,
  member: Member,
) -> ProofOnly<Bool> fails nothing {
  claim result

  if not (attempt.is_saved_in(db)
      and attempt.is_taught_by(user)
      and member.id == attempt.trainee_id) {
    return proof_only(true)
  }

  shown = review.reviewed(db, accounts, user, attempt.id, member.id) catch _ {
    return proof_only(false)
  }

  subject = gradebook.find_subject(db, user, attempt.id) else return proof_only(false)
  row = review.find_standing(db, user, attempt.id, subject.taught, member)
    else return proof_only(false)
  mark = gradebook.find_mark(db, user, subject, member) else return proof_only(false)
  proof_only(
    agree(row, shown.progress)
      and row.email == member.name
      and (mark.stage, mark.first_points, mark.final_points)
        == (row.stage, row.first_points, row.final_points)
  )
}

spec fn is_address_of(email: Text, accounts: Members, id: Text) -> Bool {
  if accounts.get(id) is some(member) { email == member.name }
}

spec fn agree(row: Standing, progress: Progress) -> Bool {
  row.stage == progress.turn.stage
    and row.first_points
      == (if row.stage == :first_run { none } else { some(progress.first.score.points) })
    and row.rewound_to == progress.rewound_to
    and row.final_points == progress.final_points()
}

// The proofs above are about calls that return. These always do, since `State.rules` keeps a first
// run within its scenario's weeks.
pub fn showing_never_panics(db: State, accounts: Members, user: User, attempt: Attempt) {
  claim never panics

  if not attempt.is_saved_in(db) { return }
  if attempt.run.first_orders.size > attempt.scenario.plan.weeks.size { return }
  if attempt.is_played_by(user) { _ = training.one(user, db, attempt.id) }
  if attempt.is_taught_by(user) {
    _ = review.reviewed(db, accounts, user, attempt.id, attempt.trainee_id)
  }
}
