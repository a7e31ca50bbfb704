// These tests break each rule in `State.rules` on purpose. The mutations never do, so nothing else
// would notice if a rule were weakened or removed.
import server/scenarios
import ../share/plan { gloves, Quantity }
import ../share/run { Choice, Rewind }

fn scenario_by(author_id: Str, for_everyone: EveryoneStatus = :open) -> Private<Scenario> {
  Private(author_id, Scenario { plan: gloves, for_everyone })
}

// Ida has written one scenario, which is open.
fn with_scenario() -> State {
  var sample = State {}
  sample.scenarios.insert("flood", scenario_by("ida"))
  sample
}

fn is_allowed(before: State, user_id: Str, role: Role, make_edit: fn(edit State)) -> Bool {
  var after = copy before, tx = saved_state.fake_tx(user_id, Moment.epoch(), role.rank())
  make_edit(edit after)
  saved_state.run_rules(before, after, edit tx)
  tx.broken_rule is none
}

test "only staff can set someone else's name" {
  expect is_allowed(State {}, "ann", :trainee, db => db.names.put("ann", "Ann"))
  expect not is_allowed(State {}, "bo", :trainee, db => db.names.put("ann", "Ann"))
  expect is_allowed(State {}, "ida", :instructor, db => db.names.put("ann", "Ann"))
}

// ## Invitations

// Returns the id of a new account, which is only invited if it has no password.
fn add_member(edit tx: saved_state.Tx, name: Str, password: members.PasswordHash) -> Text {
  copy members.add_account(edit tx, "{name}@example.com", password, database).id
}

test "nobody is newly invited at an address that the site won't mail" with scenarios {
  ((login, is_mailable), is_new) = (each(("tim", true), ("t%m", false)), each(false, true))
  var tx = saved_state.fake_tx("ida", Moment.epoch(), Role.instructor.rank())
  var before = State {}, after = State {}
  id = add_member(edit tx, login, members.no_password())
  if not is_new { before.names.put(id, "Timothy") }
  after.names.put(id, "Tim")
  saved_state.run_rules(before, after, edit tx)
  expect (tx.broken_rule is none) == (is_mailable or not is_new)
}

// Max gives Kit's invitation a role, and it's recorded as resting on Max, on Meg or on nobody.
fn may_invite(
  role: Role,
  sponsor: Text?,
  max_role: Role = :admin,
  is_disabled: Bool = false,
) -> Bool {
  var setup = saved_state.fake_tx("", Moment.epoch()), after = State {}
  password = with saved_state.Store = database.open(store_options) {
    members.hash_password("a-password", database)
  }

  (max, meg) = (add_member(edit setup, "max", password), add_member(edit setup, "meg", password))
  kit = add_member(edit setup, "kit", members.no_password())
  for (id, given) in [(copy max, max_role), (copy meg, Role.admin), (copy kit, role)] {
    members.set_role(edit setup, id, given.rank(), members.allowed_by_app(), database)
  }

  if is_disabled {
    members.disable(edit setup, max, members.allowed_by_app(), database)
  }

  if sponsor is some(name) {
    after.sponsors.put(kit, if name == "max" { max } else { meg })
  }

  var tx = saved_state.fake_tx(max, Moment.epoch(), Role.admin.rank())
  tx.members = setup.members
  saved_state.run_rules(State {}, after, edit tx)
  tx.broken_rule is none
}

test "an invitation to be staff rests on whoever sets its role" with scenarios {
  role = each(Role.instructor, Role.admin)
  expect may_invite(role, "max") and may_invite(:trainee, none)
  expect not may_invite(role, none) and not may_invite(role, "meg")
}

test "no invitation to be staff outlasts the admin it rests on" with scenarios {
  role = each(Role.instructor, Role.admin)
  expect not may_invite(role, "max", max_role: :instructor)
  expect not may_invite(role, "max", is_disabled: true)
}

// ## Scenarios

test "only an instructor can add a scenario, and only in their own name" {
  expect is_allowed(State {}, "ida", :instructor, db => db.scenarios.put("1", scenario_by("ida")))
  expect not is_allowed(State {}, "ann", :trainee, db => db.scenarios.put("1", scenario_by("ann")))
  expect not is_allowed(State {}, "jo", :admin, db => db.scenarios.put("1", scenario_by("ida")))
}

test "only those who teach a scenario can change or remove it" {
  (user_id, role, teaches) = each(
    ("ida", Role.instructor, true),
    ("jo", Role.admin, true),
    ("jo", Role.instructor, false),
    ("ida", Role.trainee, false),
  )

  closed = scenario_by("ida", :closed)
  expect is_allowed(with_scenario(), user_id, role, db => db.scenarios.put("flood", closed))
    == teaches
  expect is_allowed(with_scenario(), user_id, role, db => db.scenarios.remove("flood")) == teaches
}

test "a scenario's author stays the same" {
  expect not is_allowed(
    with_scenario(),
    "jo",
    :admin,
    db => db.scenarios.put("flood", scenario_by("jo")),
  )
}

// ## Runs

fn with_run(run: Run, for_everyone: EveryoneStatus = :open) -> State {
  var sample = State {}
  sample.scenarios.insert("flood", scenario_by("ida", for_everyone))
  put_run(edit sample, "ann", run)
  sample
}

fn put_run(edit db: State, trainee_id: Str, run: Run) {
  db.runs.put(("flood", trainee_id), Private(trainee_id, run))
}

fn may_become(earlier: Run, later: Run) -> Bool {
  is_allowed(with_run(earlier), "ann", :trainee, db => put_run(edit db, "ann", later))
}

fn ordered(first_orders: List<Quantity>) -> Run { Run { first_orders } }

fn chosen(rewind: Rewind?, explanation: run.Explanation = "Why.") -> Run {
  Run { first_orders: [1, 2, 3, 4], choice: Choice { explanation, rewind } }
}

test "a scenario that has been started can be closed, but not edited or deleted" {
  started = with_run(Run {})
  edited =
    Private("ida", Scenario { plan: Plan { ..gloves, closing_note: "" }, for_everyone: :open })
  expect is_allowed(
    started,
    "ida",
    :instructor,
    db => db.scenarios.put("flood", scenario_by("ida", :closed)),
  )
  expect is_allowed(with_scenario(), "ida", :instructor, db => db.scenarios.put("flood", edited))
  expect not is_allowed(started, "ida", :instructor, db => db.scenarios.put("flood", edited))
  expect not is_allowed(started, "ida", :instructor, db => db.scenarios.remove("flood"))
}

test "only its trainee can add to a run, and nobody can delete one" {
  (user_id, role) = each(("ann", Role.trainee), ("bo", Role.trainee), ("ida", Role.instructor))
  started = with_run(Run {})
  expect is_allowed(started, user_id, role, db => put_run(edit db, "ann", ordered([1])))
    == (user_id == "ann")
  expect not is_allowed(started, user_id, role, db => db.runs.remove(("flood", "ann")))
}

test "a run is saved under its own trainee, and belongs to them" {
  (trainee_id, owner) = each(("ann", "bo"), ("bo", "ann"))
  expect not is_allowed(
    with_scenario(),
    "ann",
    :trainee,
    db => db.runs.put(("flood", trainee_id), Private(owner, Run {})),
  )
}

test "a scenario is only played while it's open, and not by its author or an admin" {
  expect is_allowed(with_scenario(), "jo", :instructor, db => put_run(edit db, "jo", Run {}))
  expect not is_allowed(with_scenario(), "jo", :admin, db => put_run(edit db, "jo", Run {}))
  expect not is_allowed(with_scenario(), "ida", :trainee, db => put_run(edit db, "ida", Run {}))
  expect not is_allowed(State {}, "ann", :trainee, db => put_run(edit db, "ann", Run {}))
  expect not is_allowed(
    with_run(Run {}, :closed),
    "ann",
    :trainee,
    db => put_run(edit db, "ann", ordered([1])),
  )
}

test "an order is never changed or taken back" {
  expect may_become(ordered([1, 2]), ordered([1, 2, 3]))
  expect not may_become(ordered([1, 2]), each(ordered([1, 9]), ordered([9, 2, 3]), ordered([1])))
}

test "a replay can only go on, and the choice and the first run stay as they were" {
  rewound = chosen(Rewind { week: 2, orders: [7] })
  expect may_become(rewound, chosen(Rewind { week: 2, orders: [7, 8] }))
  expect not may_become(
    rewound,
    each(
      chosen(Rewind { week: 2, orders: [8] }),
      chosen(Rewind { week: 2, orders: [] }),
      chosen(Rewind { week: 1, orders: [7] }),
      chosen(Rewind { week: 2, orders: [7] }, "Another reason."),
      chosen(none),
      ordered([1, 2, 3, 4]),
      Run { ..rewound, first_orders: [1, 2, 3, 9] },
    ),
  )

  expect not may_become(chosen(none), chosen(Rewind { week: 2, orders: [] }))
}

test "a first run has one order a week, and the choice comes after the last" {
  expect may_become(ordered([1, 2, 3, 4]), chosen(none))
  expect not may_become(ordered([1, 2, 3, 4]), ordered([1, 2, 3, 4, 5]))
  expect not may_become(ordered([1, 2, 3]), Run { ..chosen(none), first_orders: [1, 2, 3] })
}

fn may_give_feedback(run: Run, user_id: Str, role: Role, owner: Str = "ann") -> Bool {
  is_allowed(
    with_run(run),
    user_id,
    role,
    db => db.feedback.put(("flood", "ann"), Private<Passage>(owner, "Good.")),
  )
}

test "only those who teach a scenario give feedback, and only on a finished run" {
  finished = each(chosen(none), chosen(Rewind { week: 3, orders: [0, 0] }))
  expect may_give_feedback(finished, "ida", :instructor)
  expect not may_give_feedback(finished, "ida", :instructor, owner: "bo")
  expect not may_give_feedback(finished, "jo", :instructor)
  expect not may_give_feedback(finished, "ann", :trainee)
  expect not may_give_feedback(ordered([1, 2, 3, 4]), "ida", :instructor)
  expect not may_give_feedback(chosen(Rewind { week: 3, orders: [0] }), "ida", :instructor)
}

test "there's no feedback without a run" {
  expect not is_allowed(
    each(State {}, with_scenario()),
    "jo",
    :admin,
    db => db.feedback.put(("flood", "ann"), Private<Passage>("ann", "Week 3 is 90.")),
  )
}

// ## Classes

fn class_by(creator_id: Str, name: ClassName = "Spring") -> Private<Class> {
  Private(creator_id, Class { name })
}

// Jo runs one class. Ida's scenario isn't open to everyone.
fn with_class() -> State {
  var sample = State {}
  sample.scenarios.insert("flood", scenario_by("ida", :closed))
  sample.classes.insert("spring", class_by("jo"))
  sample
}

// Some people, and whether each runs Jo's class.
const runners: List<(Text, Role, Bool)> = [
  ("jo", :instructor, true),
  ("max", :admin, true),
  ("ida", :instructor, false),
  ("jo", :trainee, false),
]

test "only staff can add a class, in their own name, and its creator stays the same" {
  expect is_allowed(State {}, "jo", :instructor, db => db.classes.put("1", class_by("jo")))
  expect not is_allowed(State {}, "ann", :trainee, db => db.classes.put("1", class_by("ann")))
  expect not is_allowed(State {}, "max", :admin, db => db.classes.put("1", class_by("jo")))
  expect not is_allowed(
    with_class(),
    "max",
    :admin,
    db => db.classes.put("spring", class_by("max")),
  )
}

test "only those who run a class can change or remove it" {
  (user_id, role, runs) = each(runners)
  renamed = class_by("jo", "Summer")
  expect is_allowed(with_class(), user_id, role, db => db.classes.put("spring", renamed)) == runs
  expect is_allowed(with_class(), user_id, role, db => db.classes.remove("spring")) == runs
}

fn with_member() -> State {
  var sample = with_class()
  sample.names.put("ann", "Ann")
  sample.enrolments.put(("spring", "ann"), ())
  sample
}

test "only those who run a class enrol people in it" {
  (user_id, role, runs) = each(runners)
  expect is_allowed(with_class(), user_id, role, db => db.enrolments.put(("spring", "ann"), ()))
    == runs
  expect not is_allowed(with_class(), user_id, role, db => db.enrolments.put(("gone", "ann"), ()))
}

test "only those who run a class remove someone who still has an account" with scenarios {
  (user_id, role, runs) = each(runners)
  var tx = saved_state.fake_tx(user_id, Moment.epoch(), role.rank()), before = with_class()
  before.enrolments.put(("spring", add_member(edit tx, "ann", members.no_password())), ())
  saved_state.run_rules(before, with_class(), edit tx)
  expect (tx.broken_rule is none) == runs
}

test "no enrolment outlasts its class or its member" {
  (is_class, is_tidy) = (each(false, true), each(false, true))
  expect is_tidy == is_allowed(with_member(), "jo", :instructor, db => {
    if is_class { db.classes.remove("spring") } else { db.names.remove("ann") }
    if is_tidy { db.enrolments.remove(("spring", "ann")) }
  })
}

fn with_opening(for_everyone: EveryoneStatus = :closed) -> State {
  var sample = with_member()
  sample.scenarios.put("flood", scenario_by("ida", for_everyone))
  sample.openings.put("flood", ["spring"])
  sample
}

fn plays(sample: State, id: Str) -> Bool {
  is_allowed(sample, id, :trainee, db => put_run(edit db, id, Run {}))
}

test "a scenario that's only open to a class is only played by its members" {
  var elsewhere = with_opening()
  elsewhere.enrolments.put(("autumn", "bo"), ())
  elsewhere.openings.put("storm", ["autumn"])
  expect plays(elsewhere, "ann") and not plays(elsewhere, "bo") and not plays(with_member(), "ann")
}

test "opening or closing for one class takes someone who teaches the scenario and runs the class" {
  (user_id, role) = each(("ida", Role.instructor), ("jo", Role.instructor), ("max", Role.admin))
  is_both = role is :admin
  expect is_allowed(with_member(), user_id, role, db => db.openings.put("flood", ["spring"]))
    == is_both
  expect is_allowed(with_opening(:open), user_id, role, db => db.openings.remove("flood"))
    == is_both

  // This closes it altogether, unless another class is left.
  var sample = with_opening()
  expect is_allowed(sample, user_id, role, db => db.openings.remove("flood")) == (user_id != "jo")
  sample.openings.put("flood", ["spring", "autumn"])
  expect is_allowed(sample, user_id, role, db => db.openings.put("flood", ["autumn"])) == is_both
}

test "no opening outlasts its class or its scenario" {
  (is_class, is_tidy) = (each(false, true), each(false, true))
  expect is_tidy == is_allowed(with_opening(), "max", :admin, db => {
    db.enrolments.remove(("spring", "ann"))
    if is_class { db.classes.remove("spring") } else { db.scenarios.remove("flood") }
    if is_tidy { db.openings.remove("flood") }
  })
}
