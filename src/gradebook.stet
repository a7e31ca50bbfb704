// A class's scores in all of its scenarios.
import fields
import server/backend { Request, User }
import server/members { Member, Members }
import ../share/run { Stage }
import ./access
import ./access { TaughtScenario }
import ./account
import ./review
import ./state { database, State }

pub data Gradebook { columns: List<GradebookColumn>, rows: List<GradebookRow> }
pub data GradebookColumn { key id: Text, title: Text }

// There's a mark for each column, which is none for someone whom that scenario's results leave out.
pub data GradebookRow { key id: Text, name: Text, email: Text, marks: List<Mark?> }

pub GradebookRow is fields.Fields

// The part of a `review.Standing` that's graded.
pub data Mark { stage: Stage?, week: Int, first_points: Int?, final_points: Int? }

export query one(user: User, request: Request, id: Text) -> Gradebook {
  accounts = database.members()
  database.read(request, db => gradebook_of(db, accounts, user, id))
}

pub fn gradebook_of(db: State, accounts: Members, user: User, class_id: Str) -> Gradebook {
  // An admin may have opened other people's scenarios to this class.
  scenario_ids = access.class(db, user, class_id).class.scenario_ids
  scenarios = scenario_ids.filter_map(id => access.find_scenario(db, user, id))
  members = access.class_members(db, accounts, user, class_id)
  Gradebook {
    columns: scenarios.map(it => GradebookColumn {
      id: it.id,
      title: it.scenario.plan.brief.title,
    }),
    rows: members.map(member => row_of(db, user, scenarios, member)),
  }
}

pub fn row_of(db: State, user: User, scenarios: [TaughtScenario], member: Member) -> GradebookRow {
  GradebookRow {
    id: member.id,
    name: account.name_of(db, member.id),
    email: member.name,
    marks: scenarios.map(taught => find_mark(db, user, taught, member)),
  }
}

pub fn find_mark(db: State, user: User, taught: TaughtScenario, member: Member) -> Mark? {
  review.Standing { stage, week, first_points, final_points, .. } =
    try review.find_standing(db, user, taught, member)
  Mark { stage, week, first_points, final_points }
}
