// Proofs that what a trainee is sent doesn't depend on what's hidden from them. Each makes the same
// call on two States that differ only in secrets, and compares the replies. Nothing calls them.
part secrecy_lemmas

import server/backend { User }
import server/private_rows { Private }
import ../share/plan { Plan, Quantity }
import ../share/run { Explanation, Run, Turn, WeekNumber }
import ./state { State }
import ./training

// ## What a trainee may know
// This shares no code with access.stet or revealed.stet. All that it doesn't mention is secret,
// such as everyone else's runs and feedback.

// Whether two States agree on all that the user may know of one scenario, as a trainee.
spec fn agree_on(db: State, other: State, user: User, id: Text) -> Bool {
  own = (id, user.id)
  if db.runs.row(own) != other.runs.row(own) { return false }
  if db.feedback.row(own) != other.feedback.row(own) { return false }

  // Unless a scenario is open or they've started it, they may not even know that it exists.
  run = db.runs.row(own)?.read(private_rows.read_as(user.id))
  (first, second) = (contents(db.scenarios.row(id)), contents(other.scenarios.row(id)))
  if run is none and first?.status != :open and second?.status != :open { return true }

  db.scenarios.row(id)?.owner == other.scenarios.row(id)?.owner
    and first?.status == second?.status
    and if first is some(a) and second is some(b) { agree_so_far(a.plan, b.plan, run) }
}

// Whether two plans agree on as much as this run has reached.
spec fn agree_so_far(plan: Plan, other: Plan, run: Run?) -> Bool {
  if plan.brief != other.brief or plan.weeks.size != other.weeks.size { return false }

  // Before they start, that's no week at all. The closing note is secret until they've finished.
  started = run else return true
  if started.is_over() { return plan == other }

  played = started.first_orders.size
  every i in 0..plan.weeks.size {
    (if i < played { plan.weeks[i].demand == other.weeks[i].demand })
      and (if i <= played { plan.weeks[i].report == other.weeks[i].report })
  }
}

spec fn contents<T: Copy + Owned>(row: Private<T>?) -> T? {
  stored = try row
  stored.read(private_rows.read_as(stored.owner))
}

// ## A trainee's queries

pub fn screen_keeps_secrets(db: State, other: State, user: User, id: Text) -> ProofOnly<Bool>
    fails nothing {
  claim result

  first = reply(() => training.one(user, db, id))
  second = reply(() => training.one(user, other, id))
  proof same_seat(db, other, user, id)
  proof_only(if agree_on(db, other, user, id) { identical(first, second) })
}

pub fn list_keeps_secrets(db: State, other: State, user: User) -> ProofOnly<Bool> fails nothing {
  claim result

  first = training.list(user, db) catch _ { return proof_only(false) }
  second = training.list(user, other) catch _ { return proof_only(false) }

  // The two walks may pass different drafts, but they keep the same scenarios, in the same order.
  ids = db.scenarios.all().reversed().keys()
  other_ids = other.scenarios.all().reversed().keys()
  spec agree = every id: Text { agree_on(db, other, user, id) }
  prove ids.strictly_sorted((a, b) => a > b)
  prove other_ids.strictly_sorted((a, b) => a > b)
  prove every id: Text { ids.has(id) == (db.scenarios.row(id) is not none) }
  prove every id: Text { other_ids.has(id) == (other.scenarios.row(id) is not none) }
  prove identical(first, ids.filter_map(id => training.find(db, user, id)))
  prove identical(second, other_ids.filter_map(id => training.find(other, user, id)))
  prove if agree { identical(first, second) } by {
    prove every id in ids {
      training.find(db, user, id) is none
        or (other_ids.has(id)
          and identical(training.find(db, user, id), training.find(other, user, id)))
    } by {
      same_seat(db, other, user, id)
    }

    prove every id in other_ids {
      training.find(other, user, id) is none
        or (ids.has(id) and identical(training.find(db, user, id), training.find(other, user, id)))
    } by {
      same_seat(db, other, user, id)
    }

    same_finds(
      ids,
      other_ids,
      id => training.find(db, user, id),
      id => training.find(other, user, id),
    )
  }

  proof_only(if agree { identical(first, second) })
}

// A refusal could give a secret away too, so it's compared as well.
type Reply<T, E> = shown(T) | refused(E)

fn reply<T, E>(ask: fn() -> T fails E) -> Reply<T, E> {
  :shown(ask() catch refusal { return :refused(refusal) })
}
