// Proofs that an instructor's call is accepted just when it's fair, is saved as it was sent, and
// changes nothing else. `State.rules` would allow an edit that opened its scenario, or feedback
// that went to another trainee. Nothing calls these.
import calls { Edit, Seen }
import server/backend { Tx, User }
import server/private_rows { Private }
import ../../share/plan { Passage, Plan }
import ../../share/roles { Role }
import ../review
import ../state { Scenario, State }
import ../teaching
import ../teaching { ShownScenario }
import ./saved_rows { SavedRun, SavedScenario }

// Whether the scenario with this id is now `row`, and every other row is as it was.
spec fn has_scenario(before: State, after: State, id: Text, row: Private<Scenario>?) -> Bool {
  after.scenarios.row(id) == row
    and identical(after, State { ..before, scenarios: after.scenarios })
    and every other: Text {
      other == id or after.scenarios.row(other) == before.scenarios.row(other)
    }
}

// The same, but that it's no longer open to any class.
spec fn has_closed_scenario(
  before: State,
  after: State,
  id: Text,
  row: Private<Scenario>?,
) -> Bool {
  has_scenario(State { ..before, openings: after.openings }, after, id, row) and every key: Text {
    after.openings.row(key) == if key == id { none } else { before.openings.row(key) }
  }
}

// A new scenario is a draft, so no trainee sees it until it's opened.
pub fn new_scenario_is_saved(edit db: State, edit tx: Tx, user: User, plan: Plan) -> ProofOnly<Bool>
    fails nothing {
  claim result

  is_fair = user.role >= Role.instructor.rank()
  spec before = db
  id = teaching.add(user, edit db, edit tx, plan) catch _ { return proof_only(not is_fair) }
  draft = Private(user.id, Scenario { plan, for_everyone: :draft })
  proof_only(is_fair and before.scenarios.row(id) is none and has_scenario(before, db, id, draft))
}

// An edit never opens or closes its scenario.
pub fn edit_is_saved(
  edit db: State,
  user: User,
  saved: SavedScenario,
  change: Edit<Plan>,
) -> ProofOnly<Bool> fails nothing {
  claim result

  if not saved.is_taught_in(db, user) { return proof_only(true) }
  typed: Plan? = change.over(saved.scenario.plan) catch _ { none }
  is_fair = typed is not none and db.runs.count_under(saved.id) == 0
  spec before = db
  _ = teaching.update(user, edit db, saved.id, change) catch _ { return proof_only(not is_fair) }
  edited = typed.map(plan => Private(saved.author_id, Scenario { ..saved.scenario, plan }))
  proof_only(is_fair and has_scenario(before, db, saved.id, edited))
}

pub fn opening_to_everyone_is_saved(
  edit db: State,
  user: User,
  saved: SavedScenario,
  seen: Seen<ShownScenario>,
  is_open: Bool,
) -> ProofOnly<Bool> fails nothing {
  claim result

  if not (saved.is_taught_in(db, user) and seen.value.id == saved.id) { return proof_only(true) }

  is_fair = saved.is_seen_as(db, user, seen)
  spec before = db
  teaching.set_open(user, edit db, seen, is_open) catch _ { return proof_only(not is_fair) }
  changed = Scenario { ..saved.scenario, for_everyone: if is_open { :open } else { :closed } }
  proof_only(is_fair and has_scenario(before, db, saved.id, Private(saved.author_id, changed)))
}

pub fn closing_is_saved(
  edit db: State,
  user: User,
  saved: SavedScenario,
  seen: Seen<ShownScenario>,
) -> ProofOnly<Bool> fails nothing {
  claim result

  if not (saved.is_taught_in(db, user) and seen.value.id == saved.id) { return proof_only(true) }

  is_fair = saved.is_seen_as(db, user, seen)
  spec before = db
  teaching.close(user, edit db, seen) catch _ { return proof_only(not is_fair) }
  closed = Private(saved.author_id, Scenario { ..saved.scenario, for_everyone: :closed })
  proof_only(is_fair and has_closed_scenario(before, db, saved.id, closed))
}

pub fn deletion_is_saved(
  edit db: State,
  user: User,
  saved: SavedScenario,
  seen: Seen<ShownScenario>,
) -> ProofOnly<Bool> fails nothing {
  claim result

  if not (saved.is_taught_in(db, user) and seen.value.id == saved.id) { return proof_only(true) }

  is_fair = saved.is_seen_as(db, user, seen) and db.runs.count_under(saved.id) == 0
  spec before = db
  teaching.delete(user, edit db, seen) catch _ { return proof_only(not is_fair) }
  proof_only(is_fair and has_closed_scenario(before, db, saved.id, none))
}

// Feedback goes to the trainee whom it was written for, and to nobody else. `earlier` is what they
// had been given, if anything.
pub fn feedback_is_saved(
  edit db: State,
  user: User,
  saved: SavedRun,
  earlier: Passage?,
  change: Edit<Passage>,
) -> ProofOnly<Bool> fails nothing {
  claim result

  SavedRun { id, trainee_id, .. } = saved
  if not (saved.is_saved_in(db) and saved.is_taught_by(user)) { return proof_only(true) }
  if db.feedback.get((id, trainee_id)) != earlier.map(text => Private(trainee_id, text)) {
    return proof_only(true)
  }

  typed: Passage? = change.over(earlier else "") catch _ { none }
  spec is_fair = typed is not none and saved.run.is_over()
  spec before = db
  _ = review.give_feedback(user, edit db, id, trainee_id, change) catch _ {
    return proof_only(not is_fair)
  }

  given = typed.map(text => Private(trainee_id, text))
  proof_only(
    is_fair
      and db.feedback.row((id, trainee_id)) == given
      and identical(db, State { ..before, feedback: db.feedback })
      and every key: (Text, Text) {
        key == (id, trainee_id) or db.feedback.row(key) == before.feedback.row(key)
      }
  )
}
