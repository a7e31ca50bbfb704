// What staff set up before anyone plays: scenarios, classes, and whom each scenario is open to.
import calls { Seen }
import server/scenarios { TestClient }
import ../../share/plan { Brief, gloves, HiddenWeek, Name, Plan, Quantity }
import ../classes { ClassName }
import ../enrolment { Tally }
import ../teaching { ShownScenario }
import ./accounts { email_of }

// ## Scenarios

pub fn titled(title: Name) -> Plan { Plan { ..gloves, brief: Brief { ..gloves.brief, title } } }

pub fn with_demand(title: Name, demand: [Quantity]) -> Plan {
  Plan { ..titled(title), weeks: demand.map(it => HiddenWeek { demand: it, report: title }) }
}

pub fn as_seen(teacher: TestClient, id: Str) -> Seen<ShownScenario> {
  Seen.of(teacher.send(Server.teaching.one(id)))
}

pub fn set_is_open(teacher: TestClient, id: Str, is_open: Bool) {
  teacher.send(Server.teaching.set_open(as_seen(teacher, id), is_open))
}

// Writes a scenario, opens it, and returns its id.
pub fn opened(teacher: TestClient, plan: Plan = gloves) -> Text {
  id = teacher.send(Server.teaching.add(plan))
  set_is_open(teacher, id, true)
  id
}

// ## Classes

// Creates a class with these members, and returns its id.
pub fn class_of(runner: TestClient, name: ClassName, members: [Str]) -> Text {
  id = runner.send(Server.classes.add(name))
  _ = enrol(runner, id, members)
  id
}

pub fn enrol(runner: TestClient, id: Str, names: [Str]) -> Tally {
  runner.send(Server.enrolment.add(id, lines_for(names)))
}

pub fn lines_for(names: [Str]) -> Text { names.map(name => "{name}, {email_of(name)}").join("\n") }

// A paste with a repeated address, a blank line, a tab, and a comma in a name.
pub const six_lines = """
  Annie, ANN@example.com
  Okafor, Tom, tom@example.com

  Bo\tbo@example.com
  Thomas, tom@example.com
  Kit, kit@example.com
  """

pub fn delete_class(runner: TestClient, id: Str) {
  runner.send(Server.classes.delete(Seen.of(runner.send(Server.classes.one(id)))))
}

pub fn set_open_to(teacher: TestClient, id: Str, class_id: Str, is_open: Bool) {
  teacher.send(Server.teaching.set_open_to_class(as_seen(teacher, id), class_id, is_open))
}

// Writes a scenario, opens it to these classes, and returns its id.
pub fn opened_to(teacher: TestClient, class_ids: [Text], plan: Plan = gloves) -> Text {
  id = teacher.send(Server.teaching.add(plan))
  for class_id in class_ids { set_open_to(teacher, id, class_id, true) }
  id
}

// Gives "Pat 001" and so on.
pub fn pat(number: Int) -> Text { "Pat {number.zero_pad(3)}" }

// Pastes 120 Pats into a new class, and opens a scenario to it. Returns the ids of both.
pub fn with_many_pats(teacher: TestClient) -> (Text, Text) {
  class_id = class_of(teacher, "Spring", [])
  lines = List.filled_by(120, i => "{pat(i + 1)}, pat{(i + 1).zero_pad(3)}@example.com")
  _ = teacher.send(Server.enrolment.add(class_id, lines.join("\n")))
  (copy class_id, opened_to(teacher, [class_id], titled("Gloves")))
}
