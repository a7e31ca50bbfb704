// Proofs that what a trainee is sent doesn't depend on what's hidden from them. Each makes the same
// call on two States that differ only in secrets, and compares the replies. Nothing calls them.
part class_secrecy
part secrecy_lemmas

import calls { Edit, Seen }
import server/backend { User }
import server/members { Member, Members }
import server/private_rows { Private }
import ../../share/plan { Passage, Plan, Quantity }
import ../../share/roles { Role }
import ../../share/run { Explanation, Run, Turn, WeekNumber }
import ../review
import ../state { State }
import ../teaching
import ../teaching { ShownScenario }
import ../training

// ## What a trainee may know
// This shares no code with access.stet or revealed.stet. All that it doesn't mention is secret,
// such as everyone else's runs and feedback, every class, and whom else a scenario is open to.

// Whether two States agree on all that the user may know of one scenario, as a trainee.
spec fn agree_on(db: State, other: State, user: User, id: Text) -> Bool {
  own = (id, user.id)
  if db.runs.row(own) != other.runs.row(own) { return false }
  if db.feedback.row(own) != other.feedback.row(own) { return false }

  // Unless it's open to them or they've started it, they may not even know that it exists.
  run = db.runs.row(own)?.read(private_rows.read_as(user.id))
  (first, second) = (contents(db.scenarios.row(id)), contents(other.scenarios.row(id)))
  (is_open, is_other_open) = (is_open_to(db, user, id), is_open_to(other, user, id))
  if run is none and not is_open and not is_other_open { return true }

  db.scenarios.row(id)?.owner == other.scenarios.row(id)?.owner
    and is_open == is_other_open
    and (first is none) == (second is none)
    and if first is some(a) and second is some(b) { agree_so_far(a.plan, b.plan, run) }
}

spec fn is_open_to(db: State, user: User, id: Text) -> Bool {
  scenario = contents(db.scenarios.row(id)) else return false
  scenario.for_everyone is :open or any class_id in db.openings.row(id) else [] {
    db.enrolments.row((class_id, user.id)) is not none
  }
}

// Whether two plans agree on as much as this run has reached.
spec fn agree_so_far(plan: Plan, other: Plan, run: Run?) -> Bool {
  if plan.brief != other.brief or plan.weeks.size != other.weeks.size { return false }

  // Before they start, that's no week at all. The closing note is secret until they've finished.
  started = run else return true
  if started.is_over() { return plan == other }

  played = started.first_orders.size
  every i in 0..plan.weeks.size {
    (if i < played { plan.weeks[i].demand == other.weeks[i].demand })
      and (if i <= played { plan.weeks[i].report == other.weeks[i].report })
  }
}

spec fn contents<T: Copy + Owned>(row: Private<T>?) -> T? {
  stored = try row
  stored.read(private_rows.read_as(stored.owner))
}

// ## A trainee's queries

pub fn screen_keeps_secrets(db: State, other: State, user: User, id: Text) -> ProofOnly<Bool>
    fails nothing {
  claim result

  first = reply(() => training.one(user, db, id))
  second = reply(() => training.one(user, other, id))
  proof same_seat(db, other, user, id)
  proof_only(if agree_on(db, other, user, id) { identical(first, second) })
}

pub fn list_keeps_secrets(db: State, other: State, user: User) -> ProofOnly<Bool> fails nothing {
  claim result

  first = training.list(user, db) catch _ { return proof_only(false) }
  second = training.list(user, other) catch _ { return proof_only(false) }

  // The two walks may pass different drafts, but they keep the same scenarios, in the same order.
  ids = db.scenarios.all().reversed().keys()
  other_ids = other.scenarios.all().reversed().keys()
  spec agree = every id: Text { agree_on(db, other, user, id) }
  prove if agree { identical(first, second) } by {
    prove every id in ids { is_matched(db, other, user, id, other_ids) } by {
      same_seat(db, other, user, id)
    }

    prove every id in other_ids { is_matched(other, db, user, id, ids) } by {
      same_seat(db, other, user, id)
    }

    same_finds(
      ids,
      other_ids,
      id => training.find(db, user, id),
      id => training.find(other, user, id),
    )
  }

  proof_only(if agree { identical(first, second) })
}

// ## A trainee's writes
// An order that's accepted is meant to reveal its week. But whether it's accepted, and why not,
// give nothing away. run_saving.stet proves that all it saves is what the trainee sent.

pub type Move = start | order(Turn, Quantity) | choose(WeekNumber?, Explanation)

fn make_move(edit db: State, user: User, id: Text, move: Move) {
  match move {
    :start => training.start(user, edit db, id)
    :order(turn, quantity) => training.order(user, edit db, id, turn, quantity)
    :choose(week, explanation) => training.choose(user, edit db, id, week, explanation)
  }
}

pub fn moves_keep_secrets(
  edit db: State,
  edit other: State,
  user: User,
  id: Text,
  move: Move,
) -> ProofOnly<Bool> fails nothing {
  claim result

  spec agree = agree_on(db, other, user, id)
  proof same_seat(db, other, user, id)
  first = reply(() => make_move(edit db, user, id, move))
  second = reply(() => make_move(edit other, user, id, move))
  proof_only(if agree { identical(first, second) })
}

// ## The instructors' calls

// Every export of teaching.stet and review.stet that's about one scenario. Add a case for a new
// one.
pub type TeacherCall =
  | scenario(id: Text)
  | twins(id: Text)
  | update(id: Text, change: Edit<Plan>)
  | set_open(seen: Seen<ShownScenario>, is_open: Bool)
  | set_open_to_class(seen: Seen<ShownScenario>, class_id: Text, is_open: Bool)
  | close(seen: Seen<ShownScenario>)
  | delete(seen: Seen<ShownScenario>)
  | standings(accounts: Members, id: Text)
  | class_standings(accounts: Members, id: Text, class_id: Text)
  | review(accounts: Members, id: Text, trainee_id: Text)
  | give_feedback(id: Text, trainee_id: Text, change: Edit<Passage>)

spec fn TeacherCall.id(self) -> Text {
  match self {
    :scenario(id)
      | :twins(id)
      | :update(id, _)
      | :standings(_, id)
      | :class_standings(_, id, _)
      | :review(_, id, _)
      | :give_feedback(id, _, _) => id
    :set_open(seen, _) | :set_open_to_class(seen, _, _) | :close(seen) | :delete(seen) =>
      seen.value.id
  }
}

fn make_call(edit db: State, user: User, call: TeacherCall) {
  match call {
    :scenario(id) => _ = teaching.one(user, db, id)
    :twins(id) => _ = teaching.twins(user, db, id)
    :update(id, change) => _ = teaching.update(user, edit db, id, change)
    :set_open(seen, is_open) => teaching.set_open(user, edit db, seen, is_open)
    :set_open_to_class(seen, class_id, is_open) =>
      teaching.set_open_to_class(user, edit db, seen, class_id, is_open)
    :close(seen) => teaching.close(user, edit db, seen)
    :delete(seen) => teaching.delete(user, edit db, seen)
    :standings(accounts, id) => _ = review.started(db, accounts, user, id)
    :class_standings(accounts, id, class_id) =>
      _ = review.narrowed(db, accounts, user, id, class_id)
    :review(accounts, id, trainee_id) => _ = review.reviewed(db, accounts, user, id, trainee_id)
    :give_feedback(id, trainee_id, change) =>
      _ = review.give_feedback(user, edit db, id, trainee_id, change)
  }
}

spec fn teaches(db: State, user: User, id: Text) -> Bool {
  db.scenarios.row(id) is some(stored)
    and (user.role >= Role.admin.rank()
      or (user.role >= Role.instructor.rank() and user.id == stored.owner))
}

// Whoever doesn't teach a scenario is refused, just as if there were no such scenario. So they
// can't even confirm a guess at it.
pub fn strangers_are_refused(
  edit db: State,
  edit other: State,
  user: User,
  call: TeacherCall,
) -> ProofOnly<Bool> fails nothing {
  claim result

  spec is_stranger = not teaches(db, user, call.id()) and not teaches(other, user, call.id())
  first = reply(() => make_call(edit db, user, call))
  second = reply(() => make_call(edit other, user, call))
  proof_only(if is_stranger { first is :refused(_) and identical(first, second) })
}

pub fn only_their_scenarios_are_listed(db: State, user: User) -> ProofOnly<Bool> fails nothing {
  claim result

  listed = teaching.list(user, db) catch _ { return proof_only(false) }
  proof_only(every scenario in listed { teaches(db, user, scenario.id) })
}

// Whether two States agree on this scenario, whom it's open to and its number of runs, if the user
// teaches it in either.
spec fn agree_on_taught(db: State, other: State, user: User, id: Text) -> Bool {
  if not teaches(db, user, id) and not teaches(other, user, id) { return true }
  identical(db.scenarios.row(id), other.scenarios.row(id))
    and db.runs.count_in(:under(id)) == other.runs.count_in(:under(id))
    and db.openings.row(id) == other.openings.row(id)
}

// A twin warning doesn't depend on any scenario that the user doesn't teach.
pub fn twins_keep_secrets(db: State, other: State, user: User, id: Text) -> ProofOnly<Bool>
    fails nothing {
  claim result

  first = reply(() => teaching.twins(user, db, id))
  second = reply(() => teaching.twins(user, other, id))
  ids = db.scenarios.all().reversed().keys()
  other_ids = other.scenarios.all().reversed().keys()
  spec agree = every key: Text { agree_on_taught(db, other, user, key) }
  found = access.scenario(db, user, id) catch _ {
    return proof_only(if agree { identical(first, second) })
  }

  demand = found.scenario.plan.demand()
  prove if agree { identical(first, second) } by {
    same_finds(
      ids,
      other_ids,
      key => teaching.find_twin(db, user, id, demand, key),
      key => teaching.find_twin(other, user, id, demand, key),
    )
  }

  proof_only(if agree { identical(first, second) })
}

// A refusal could give a secret away too, so it's compared as well.
type Reply<T, E> = shown(T) | refused(E)

fn reply<T, E>(ask: fn() -> T fails E) -> Reply<T, E> {
  :shown(ask() catch refusal { return :refused(refusal) })
}
