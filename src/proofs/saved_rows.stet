// The rows that a proof is about. It's given one of these, and the rest of the State can be
// anything. They say for themselves who teaches, plays or runs each, and share no code with
// access.stet.
import calls { Seen }
import server/backend { User }
import server/private_rows { Private }
import ../../share/roles { Role }
import ../../share/run { Run }
import ../state { Class, Scenario, State }
import ../teaching { ShownScenario }

pub data SavedScenario { id: Text, author_id: Text, scenario: Scenario }

pub fn SavedScenario.is_taught_in(self, db: State, user: User) -> Bool {
  db.scenarios.get(@id) == Private(@author_id, @scenario)
    and (user.role >= Role.admin.rank()
      or (user.role >= Role.instructor.rank() and user.id == @author_id))
}

// class_secrecy.stet proves what `teaching.one` shows.
pub fn SavedScenario.is_seen_as(self, db: State, user: User, seen: Seen<ShownScenario>) -> Bool {
  shown = teaching.one(user, db, @id) catch _ { return false }
  seen.check_unchanged(shown) catch _ { return false }
  true
}

// One trainee's run of one scenario.
pub data SavedRun { id: Text, author_id: Text, scenario: Scenario, trainee_id: Text, run: Run }

pub fn SavedRun.is_saved_in(self, db: State) -> Bool {
  db.scenarios.get(@id) == Private(@author_id, @scenario)
    and db.runs.get((@id, @trainee_id)) == Private(@trainee_id, @run)
}

pub fn SavedRun.is_played_by(self, user: User) -> Bool {
  user.id == @trainee_id and user.id != @author_id and user.role < Role.admin.rank()
}

pub fn SavedRun.is_taught_by(self, user: User) -> Bool {
  user.role >= Role.admin.rank() or (user.role >= Role.instructor.rank() and user.id == @author_id)
}

pub data SavedClass { id: Text, creator_id: Text, class: Class }

pub fn SavedClass.is_run_in(self, db: State, user: User) -> Bool {
  db.classes.get(@id) == Private(@creator_id, @class)
    and (user.role >= Role.admin.rank()
      or (user.role >= Role.instructor.rank() and user.id == @creator_id))
}
