// The scenarios that an instructor writes and runs.
import server/backend { User }
import ../share/plan { Brief, Status }
import ./access
import ./account
import ./state { State }

pub data ListedScenario {
  key id: Text,
  brief: Brief,
  week_count: Int,
  status: Status,
  author: Text,
}

// Gives the scenarios that the user teaches, newest first. A trainee has none.
export query list(user: User, db: State) -> List<ListedScenario> {
  var listed = List<ListedScenario>()
  for row in db.scenarios.all().reversed() {
    scenario = access.taught(user, row.value()) else continue
    listed.push(ListedScenario {
      id: row.key(),
      brief: scenario.plan.brief,
      week_count: scenario.plan.weeks.size,
      status: scenario.status,
      author: account.name_of(db, row.value().owner),
    })
  }

  listed
}
