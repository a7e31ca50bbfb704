// These tests break each rule in `State.rules` on purpose. The mutations never do, so nothing else
// would notice if a rule were weakened or removed.
import ../share/plan { gloves }

fn scenario_by(author_id: Str, status: Status = :open) -> Private<Scenario> {
  Private(author_id, Scenario { plan: gloves, status })
}

// Ida has written one scenario, which is open.
fn with_scenario() -> State {
  var sample = State {}
  sample.scenarios.insert("flood", scenario_by("ida"))
  sample
}

fn is_allowed(before: State, user_id: Str, role: Role, make_edit: fn(edit State)) -> Bool {
  var after = copy before, tx = saved_state.fake_tx(user_id, Moment.epoch(), role.rank())
  make_edit(edit after)
  saved_state.run_rules(before, after, edit tx)
  tx.broken_rule is none
}

test "only staff can set someone else's name" {
  expect is_allowed(State {}, "ann", :trainee, db => db.names.put("ann", "Ann"))
  expect not is_allowed(State {}, "bo", :trainee, db => db.names.put("ann", "Ann"))
  expect is_allowed(State {}, "ida", :instructor, db => db.names.put("ann", "Ann"))
}

test "only an instructor can add a scenario, and only in their own name" {
  expect is_allowed(State {}, "ida", :instructor, db => db.scenarios.put("1", scenario_by("ida")))
  expect not is_allowed(State {}, "ann", :trainee, db => db.scenarios.put("1", scenario_by("ann")))
  expect not is_allowed(State {}, "jo", :admin, db => db.scenarios.put("1", scenario_by("ida")))
}

test "only those who teach a scenario can change or remove it" {
  (user_id, role, teaches) = each(
    ("ida", Role.instructor, true),
    ("jo", Role.admin, true),
    ("jo", Role.instructor, false),
    ("ida", Role.trainee, false),
  )

  closed = scenario_by("ida", :closed)
  expect is_allowed(with_scenario(), user_id, role, db => db.scenarios.put("flood", closed))
    == teaches
  expect is_allowed(with_scenario(), user_id, role, db => db.scenarios.remove("flood")) == teaches
}

test "a scenario's author stays the same" {
  expect not is_allowed(
    with_scenario(),
    "jo",
    :admin,
    db => db.scenarios.put("flood", scenario_by("jo")),
  )
}
