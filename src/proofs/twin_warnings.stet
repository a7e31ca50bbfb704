// Proofs that a teacher is told of just the twins that they should be. secrecy.stet proves that
// other people's scenarios make no difference. Nothing calls these.
import server/backend { User }
import ../../share/plan { Plan, Quantity }
import ../access
import ../examples { Example }
import ../state { State }
import ../teaching
import ../teaching { Twin }
import ./saved_rows { SavedScenario }

spec fn are_twins(plan: Plan, other: Plan) -> Bool {
  plan.weeks.size == other.weeks.size
    and every i in 0..plan.weeks.size { plan.weeks[i].demand == other.weeks[i].demand }
}

pub fn examples_are_named(
  db: State,
  user: User,
  saved: SavedScenario,
  example: Example,
) -> ProofOnly<Bool> fails nothing {
  claim result

  if not saved.is_taught_in(db, user) { return proof_only(true) }
  named = teaching.twins(user, db, saved.id) catch _ { return proof_only(false) }
  (plan, demand) = (saved.scenario.plan, saved.scenario.plan.demand())
  other_demand = example.plan().demand()
  proof same_demand(plan, example.plan(), demand, other_demand)
  prove Example.all.has(example)
  spec examples = Example.all.filter(it => it.plan().demand() == demand).map(it => Twin.example(it))
  spec found = db.scenarios.all()
    .reversed()
    .keys()
    .filter_map(key => teaching.find_twin(db, user, saved.id, demand, key))
  prove named == examples + found
  prove every twin in found { twin is :scenario(_, _) }
  prove examples.has(Twin.example(example)) == (other_demand == demand)
  proof_only(named.has(Twin.example(example)) == are_twins(saved.scenario.plan, example.plan()))
}

pub fn scenarios_are_named(
  db: State,
  user: User,
  saved: SavedScenario,
  other: SavedScenario,
) -> ProofOnly<Bool> fails nothing {
  claim result

  if not (saved.is_taught_in(db, user) and other.is_taught_in(db, user)) { return proof_only(true) }

  named = teaching.twins(user, db, saved.id) catch _ { return proof_only(false) }
  spec should_warn = other.id != saved.id
    and are_twins(saved.scenario.plan, other.scenario.plan)
    and (other.scenario.for_everyone is :open
      or (db.openings.row(other.id) else []).size > 0
      or db.runs.count_in(:under(other.id)) > 0)
  twin = Twin.scenario(other.id, other.scenario.plan.brief.title)
  taught = access.scenario(db, user, saved.id) catch _ { return proof_only(false) }
  demand = taught.scenario.plan.demand()
  ids = db.scenarios.all().reversed().keys()
  spec found = ids.filter_map(key => teaching.find_twin(db, user, saved.id, demand, key))
  prove named.has(twin) == found.has(twin)
  other_demand = other.scenario.plan.demand()
  proof same_demand(saved.scenario.plan, other.scenario.plan, demand, other_demand)
  own = teaching.find_twin(db, user, saved.id, demand, other.id)
  prove (own == some(twin)) == should_warn
  prove ids.has(other.id)
  prove if should_warn { found.has(twin) }
  prove if found.has(twin) { should_warn }
  proof_only(named.has(twin) == should_warn)
}

proof fn same_demand(plan: Plan, other: Plan, demand: [Quantity], other_demand: [Quantity]) {
  require demand == plan.weeks.map(week => week.demand)
  require other_demand == other.weeks.map(week => week.demand)
  claim are_twins(plan, other) == (other_demand == demand)
}
