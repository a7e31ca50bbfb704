// The scenarios that an instructor writes, whom they're open to, and their twins.
import calls { Edit, Seen }
import server/backend { Tx, User }
import server/private_rows { Private }
import ../share/plan { Brief, Plan, Quantity }
import ../share/status { EveryoneStatus, OverallStatus }
import ./access
import ./access { ManagedClass, TaughtScenario }
import ./account
import ./examples { Example }
import ./state { Class, Scenario, State }

pub data ListedScenario {
  key id: Text,
  brief: Brief,
  week_count: Int,
  status: OverallStatus,
  author: Text,
  started: Int,
}

// Gives the scenarios that the user teaches, newest first. A trainee has none.
export query list(user: User, db: State) -> List<ListedScenario> {
  var listed = List<ListedScenario>()
  for row in db.scenarios.all().reversed() {
    scenario = access.taught(user, row.value()) else continue
    listed.push(ListedScenario {
      id: row.key(),
      brief: scenario.plan.brief,
      week_count: scenario.plan.weeks.size,
      status: overall_status(db, row.key(), scenario.for_everyone),
      author: account.name_of(db, row.value().owner),
      started: db.runs.count_under(row.key()),
    })
  }

  listed
}

fn overall_status(db: State, id: Str, for_everyone: EveryoneStatus) -> OverallStatus {
  if not db.open_classes(id).is_empty() { return :open }
  match for_everyone {
    :draft => :draft
    :open => :open
    :closed => :closed
  }
}

// Whom a scenario is open to. The classes that the user doesn't run are only counted.
pub data Audience { has_everyone: Bool = false, class_ids: List<Text> = [], other_classes: Int = 0 }

// A scenario as an instructor saw it. The page passes this back when they open, close or delete it,
// so that they never act on one that has changed since.
pub data ShownScenario { key id: Text, plan: Plan, status: OverallStatus, audience: Audience }

fn shown(db: State, user: User, id: Str, scenario: Scenario) -> ShownScenario {
  open_classes = db.open_classes(id)
  class_ids = open_classes.filter(class_id => access.find_class(db, user, class_id) is not none)
  ShownScenario {
    id,
    plan: scenario.plan,
    status: overall_status(db, id, scenario.for_everyone),
    audience: Audience {
      has_everyone: scenario.for_everyone is :open,
      other_classes: open_classes.size - class_ids.size,
      class_ids,
    },
  }
}

export query one(user: User, db: State, id: Text) -> ShownScenario {
  shown(db, user, id, access.scenario(db, user, id).scenario)
}

// Something with the same demand as a scenario, from which a trainee might learn it.
pub type Twin = example(Example) | scenario(id: Text, title: Text)

// Gives the twins to warn of: any example, and then the user's other scenarios that a trainee could
// have played, newest first. It mustn't look at those that the user doesn't teach.
export query twins(user: User, db: State, id: Text) -> List<Twin> {
  demand = access.scenario(db, user, id).scenario.plan.demand()
  same_examples = Example.all.filter(example => example.plan().demand() == demand)
  ids = db.scenarios.all().reversed().keys()
  same_examples.map(example => Twin.example(example))
    + ids.filter_map(other_id => find_twin(db, user, id, demand, other_id))
}

pub fn find_twin(db: State, user: User, id: Str, demand: [Quantity], other_id: Str) -> Twin? {
  if other_id == id { return none }
  Scenario { plan, for_everyone } = try access.taught(user, try db.scenarios.get(other_id))
  is_exposed =
    overall_status(db, other_id, for_everyone) is :open or db.runs.count_under(other_id) > 0
  if is_exposed and plan.demand() == demand { :scenario(other_id, plan.brief.title) } else { none }
}

// Saves a new draft, and returns its id.
export mutation add(user: User, edit db: State, edit tx: Tx, plan: Plan) -> Text {
  access.check_is_instructor(user)
  id = tx.new_id()
  db.scenarios.insert(id, Private(user.id, Scenario { plan, for_everyone: :draft }))
  id
}

export mutation add_example(user: User, edit db: State, edit tx: Tx, example: Example) -> Text {
  add(user, edit db, edit tx, example.plan())
}

export mutation update(user: User, edit db: State, id: Text, change: Edit<Plan>) -> Plan {
  TaughtScenario { author_id, scenario, .. } = access.scenario(db, user, id)
  check_not_started(db, id)
  plan = change.over(scenario.plan)
  db.scenarios.put(id, Private(author_id, Scenario { ..scenario, plan }))
  plan
}

// Opens the scenario to everyone, or ends that. Its classes aren't affected.
export mutation set_open(user: User, edit db: State, seen: Seen<ShownScenario>, is_open: Bool) {
  id = seen.value.id
  TaughtScenario { author_id, scenario, .. } = access.scenario(db, user, id)
  seen.check_unchanged(shown(db, user, id, scenario))
  for_everyone: EveryoneStatus = if is_open { :open } else { :closed }
  db.scenarios.put(id, Private(author_id, Scenario { ..scenario, for_everyone }))
}

export mutation set_open_to_class(
  user: User,
  edit db: State,
  seen: Seen<ShownScenario>,
  class_id: Text,
  is_open: Bool,
) {
  id = seen.value.id
  TaughtScenario { author_id, scenario, .. } = access.scenario(db, user, id)
  ManagedClass { creator_id, class, .. } = access.class(db, user, class_id)
  seen.check_unchanged(shown(db, user, id, scenario))
  others = db.open_classes(id).filter(it => it != class_id)
  if not is_open { return db.openings.put(id, others) }

  db.openings.put(id, others + [copy class_id])

  // It's no longer a draft, even once this class has gone, but it still isn't open to everyone.
  if scenario.for_everyone is :draft {
    db.scenarios.put(id, Private(author_id, Scenario { ..scenario, for_everyone: :closed }))
  }

  if not class.scenario_ids.has(id) {
    scenario_ids = class.scenario_ids + [copy id]
    db.classes.put(class_id, Private(creator_id, Class { ..class, scenario_ids }))
  }
}

// Closes the scenario to everyone and to every class, including those that the user doesn't run.
export mutation close(user: User, edit db: State, seen: Seen<ShownScenario>) {
  set_open(user, edit db, seen, false)
  db.openings.remove(seen.value.id)
}

export mutation delete(user: User, edit db: State, seen: Seen<ShownScenario>) {
  id = seen.value.id
  seen.check_unchanged(shown(db, user, id, access.scenario(db, user, id).scenario))
  check_not_started(db, id)
  db.scenarios.remove(id)
  db.openings.remove(id)
}

fn check_not_started(db: State, id: Str) {
  if db.runs.count_under(id) > 0 {
    fail calls.invalid(
      "A trainee has started this scenario, so it can't be edited or deleted. You can make a copy of it."
    )
  }
}
