// The tests behind `State.rules`. Each compares the State before a change with the State after it.
// They share no code with access.stet or the mutations, so that one slip can't be in both.
import smtp
import server/private_rows { Private }
import server/saved_state { Tx }
import ../share/plan { Quantity }
import ../share/roles { Role }
import ../share/run { Run }
import ./state { State }

// Each new account gets a row in `names`.
pub fn new_invitees_can_be_mailed(before: State, after: State, tx: Tx) -> Bool {
  after.names.all_changes(before.names, (id, was, _) => {
    member = tx.members.get(id) else return true
    was is not none
      or not member.invited
      or smtp.Address.parse_international(member.name) is not none
  })
}

pub fn sponsors_are_recorded(after: State, tx: Tx) -> Bool {
  tx.members.new_roles().all(given => {
    not is_invited_as_staff(tx, given.id) or after.sponsors.get(given.id) == tx.user_id
  })
}

// Disabling an admin changes none of these rows, so this reads them all.
pub fn sponsors_are_admins(after: State, tx: Tx) -> Bool {
  after.sponsors.all().to_list().all(((invitee_id, sponsor_id)) => {
    not is_invited_as_staff(tx, invitee_id)
      or (tx.members.get(sponsor_id) is some(sponsor)
        and sponsor.role >= Role.admin.rank()
        and not sponsor.disabled)
  })
}

pub fn only_teachers_write(before: State, after: State, tx: Tx) -> Bool {
  after.scenarios.all_changes(before.scenarios, (_, was, now) => {
    earlier = was else return now?.owner == tx.user_id and tx.role >= Role.instructor.rank()
    is_by_teacher(tx, earlier.owner) and (now is none or now?.owner == earlier.owner)
  })
}

pub fn started_plans_stand(before: State, after: State) -> Bool {
  after.scenarios.all_changes(before.scenarios, (id, was, now) => {
    after.runs.count_under(id) == 0 or was is none or contents(now)?.plan == contents(was)?.plan
  })
}

pub fn only_trainees_play(before: State, after: State, tx: Tx) -> Bool {
  after.runs.all_changes(before.runs, ((scenario_id, trainee_id), _, now) => {
    scenario = after.scenarios.get(scenario_id) else return false
    trainee_id == tx.user_id
      and now?.owner == tx.user_id
      and (contents(scenario)?.for_everyone == :open
        or is_in_open_class(after, scenario_id, trainee_id))
      and scenario.owner != tx.user_id
      and not is_by_teacher(tx, scenario.owner)
  })
}

pub fn history_stands(before: State, after: State) -> Bool {
  after.runs.all_changes(before.runs, (_, was, now) => {
    earlier = contents(was) else return true
    contents(now) is some(later) and continues(earlier, later)
  })
}

pub fn choice_comes_last(before: State, after: State) -> Bool {
  after.runs.all_changes(before.runs, ((scenario_id, _), was, now) => {
    // Once there's a choice, `history_stands` keeps the first run as it is.
    if contents(was)?.choice is not none { return true }
    run = contents(now) else return true
    week_count = contents(after.scenarios.get(scenario_id))?.plan.weeks.size else return false
    if run.choice is none {
      run.first_orders.size <= week_count
    } else {
      run.first_orders.size == week_count
    }
  })
}

pub fn feedback_follows_finish(before: State, after: State, tx: Tx) -> Bool {
  after.feedback.all_changes(before.feedback, ((scenario_id, trainee_id), _, now) => {
    scenario = after.scenarios.get(scenario_id) else return false
    run = contents(after.runs.get((scenario_id, trainee_id))) else return false
    is_by_teacher(tx, scenario.owner) and now?.owner == trainee_id and is_finished(run)
  })
}

pub fn only_runners_write(before: State, after: State, tx: Tx) -> Bool {
  after.classes.all_changes(before.classes, (id, was, now) => {
    earlier = was else return now?.owner == tx.user_id and tx.role >= Role.instructor.rank()
    is_by_runner(before, tx, id) and (now is none or now?.owner == earlier.owner)
  })
}

pub fn only_runners_enrol(before: State, after: State, tx: Tx) -> Bool {
  after.enrolments.all_changes(before.enrolments, ((class_id, _), _, now) => {
    now is none or is_by_runner(after, tx, class_id)
  })
}

pub fn only_runners_remove(before: State, after: State, tx: Tx) -> Bool {
  after.enrolments.all_changes(before.enrolments, ((class_id, member_id), _, now) => {
    now is not none or is_by_runner(before, tx, class_id) or tx.members.get(member_id) is none
  })
}

// An opening also ends when its class is deleted, or when a teacher closes the scenario altogether.
pub fn only_teaching_runners_open(before: State, after: State, tx: Tx) -> Bool {
  after.openings.all_changes(before.openings, (scenario_id, was, now) => {
    (earlier, later) = (was else [], now else [])
    teaches =
      before.scenarios.get(scenario_id) is some(scenario) and is_by_teacher(tx, scenario.owner)
    is_closed_altogether =
      later.is_empty() and contents(after.scenarios.get(scenario_id))?.for_everyone != :open
    may_open = later.all(id => earlier.has(id) or (teaches and is_by_runner(after, tx, id)))
    may_close = earlier.all(id => {
      later.has(id)
        or not after.classes.has(id)
        or (teaches and (is_by_runner(after, tx, id) or is_closed_altogether))
    })

    may_open and may_close
  })
}

// A name is only removed when its invitation is withdrawn.
pub fn nothing_is_left_behind(before: State, after: State) -> Bool {
  of_classes = after.classes.all_changes(before.classes, (id, _, now) => {
    now is not none
      or (after.enrolments.count_under(id) == 0
        and after.openings.all().values().all(ids => not ids.has(id)))
  })

  of_members = after.names.all_changes(before.names, (id, _, now) => {
    now is not none or after.enrolments.count_by(it => it.member, id) == 0
  })

  of_scenarios = after.scenarios.all_changes(before.scenarios, (id, _, now) => {
    now is not none or not after.openings.has(id)
  })

  of_classes and of_members and of_scenarios
}

fn is_invited_as_staff(tx: Tx, id: Str) -> Bool {
  tx.members.get(id) is some(member) and member.invited and member.role >= Role.instructor.rank()
}

fn is_by_teacher(tx: Tx, author_id: Str) -> Bool {
  tx.role >= Role.admin.rank() or (tx.role >= Role.instructor.rank() and tx.user_id == author_id)
}

fn is_by_runner(db: State, tx: Tx, class_id: Str) -> Bool {
  creator_id = db.classes.get(class_id)?.owner else return false
  tx.role >= Role.admin.rank() or (tx.role >= Role.instructor.rank() and tx.user_id == creator_id)
}

fn is_in_open_class(db: State, scenario_id: Str, member_id: Str) -> Bool {
  class_ids = db.openings.get(scenario_id) else return false
  class_ids.any(class_id => db.enrolments.has((class_id, member_id)))
}

// Whether `later` only adds to the end of `earlier`.
fn continues(earlier: Run, later: Run) -> Bool {
  choice = earlier.choice else return begins_with(later.first_orders, earlier.first_orders)
  later.first_orders == earlier.first_orders
    and later.choice?.explanation == choice.explanation
    and later.choice?.rewind?.week == choice.rewind?.week
    and begins_with(later.choice?.rewind?.orders else [], choice.rewind?.orders else [])
}

fn is_finished(run: Run) -> Bool {
  choice = run.choice else return false
  rewind = choice.rewind else return true
  rewind.week - 1 + rewind.orders.size == run.first_orders.size
}

fn begins_with(orders: [Quantity], start: [Quantity]) -> Bool {
  orders.size >= start.size and orders[..start.size] == start
}

// This opens anyone's row. The claim in main.stet stops all but `State.rules` from reaching it.
fn contents<T: Copy + Owned>(row: Private<T>?) -> T? {
  stored = try row
  stored.read(private_rows.read_as(stored.owner))
}
