// Proofs that what a trainee is sent about a scenario doesn't depend on what's hidden from them.
// Each asks for the scenario twice, changing only a secret in between. Nothing calls them.
import server/backend { User }
import server/private_rows { Private }
import ../share/plan { Passage, Plan, Status }
import ../share/revealed { Revealed }
import ../share/run { Run }
import ./state { Scenario, State }
import ./training

// During a first run, the later weeks and the closing note could be anything at all.
pub fn weeks_ahead_are_hidden(
  edit db: State,
  user: User,
  id: Text,
  author_id: Text,
  status: Status,
  run: Run,
  plan: Plan,
  other: Plan,
) -> ProofOnly<Bool> fails nothing {
  claim result

  if run.choice is not none or not agree_until(plan, other, run.first_orders.size) {
    return proof_only(true)
  }

  // The reply is made from what's revealed, and that's the same for both plans.
  proof reveals_the_same(plan, other, run)

  db.runs.put((id, user.id), Private(user.id, run))
  db.scenarios.put(id, Private(author_id, Scenario { plan, status }))
  before = reply(() => training.one(user, db, id))
  db.scenarios.put(id, Private(author_id, Scenario { plan: other, status }))
  after = reply(() => training.one(user, db, id))
  proof_only(identical(before, after))
}

proof fn reveals_the_same(plan: Plan, other: Plan, run: Run) {
  require run.choice is none and agree_until(plan, other, run.first_orders.size)
  claim identical(Revealed.of(plan, run), Revealed.of(other, run))
}

// Whether two plans have the same terms, the same played weeks, and the same report for the next.
fn agree_until(plan: Plan, other: Plan, played: Size) -> Bool {
  plan.brief == other.brief
    and played < plan.weeks.size
    and plan.weeks.size == other.weeks.size
    and plan.weeks[..played] == other.weeks[..played]
    and plan.weeks[played].report == other.weeks[played].report
}

// Another trainee's run and feedback could be anything at all, or not be there.
pub fn other_runs_are_hidden(
  edit db: State,
  user: User,
  id: Text,
  key: (Text, Text),
  run: Run,
  feedback: Passage,
) -> ProofOnly<Bool> fails nothing {
  claim result

  if key.1 == user.id { return proof_only(true) }
  before = reply(() => training.one(user, db, id))
  db.runs.put(key, Private(key.1, run))
  db.feedback.put(key, Private(key.1, feedback))
  after = reply(() => training.one(user, db, id))
  proof_only(identical(before, after))
}

// A refusal could give a secret away too, so it's compared as well.
type Reply<T, E> = shown(T) | refused(E)

fn reply<T, E>(ask: fn() -> T fails E) -> Reply<T, E> {
  :shown(ask() catch refusal { return :refused(refusal) })
}
