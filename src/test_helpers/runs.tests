// Playing a scenario and giving feedback, by the calls and not through the page.
import calls { Edit }
import server/scenarios { TestClient }
import ../../share/plan { Passage, Quantity }
import ../../share/progress { Progress }
import ../review
import ../training
import ./accounts { joined }
import ./courses { class_of, opened, opened_to, titled }

// In `gloves`, these go 25 short in week 3 and lose 30 in week 4, which leaves 815 points.
pub const first_orders: List<Quantity> = [10, 60, 130, 7]

pub fn progress_of(trainee: TestClient, id: Str) -> Progress {
  trainee.send(Server.training.one(id)).progress else panic("they haven't started")
}

// Starts the scenario if need be, and places these orders from the week that's due.
pub fn place_orders(trainee: TestClient, id: Str, orders: [Quantity]) {
  trainee.send(Server.training.start(id))
  for quantity in orders {
    trainee.send(Server.training.order(id, progress_of(trainee, id).turn, quantity))
  }
}

// Plays `gloves` to the end. The replay has no shortage or loss, and its rewind costs 45 points.
pub fn finish_with_rewind(trainee: TestClient, id: Str) {
  place_orders(trainee, id, first_orders)
  trainee.send(Server.training.choose(id, 2, "I ignored the buses."))
  place_orders(trainee, id, [90, 45, 0])
}

pub fn write_feedback(teacher: TestClient, id: Str, trainee_id: Str, text: Passage) {
  _ = teacher.send(Server.review.give_feedback(id, trainee_id, Edit<Passage>.of("", text)))
}

pub data Course { id: Text, spring: Text, autumn: Text }

// Ann has 815 and 955, Bo 300 and Eve 1,000. Cy is in week 3, and Di hasn't started.
pub fn with_two_classes(ida: TestClient) -> Course {
  (eve, _, cy, bo, ann) = (joined("Eve"), joined("Di"), joined("Cy"), joined("Bo"), joined("Ann"))
  spring = class_of(ida, "Spring", ["Ann", "Bo", "Cy", "Di"])
  autumn = class_of(ida, "Autumn", ["Ann", "Eve"])
  id = opened_to(ida, [copy spring, copy autumn], titled("Gloves"))
  finish_with_rewind(ann, id)
  place_orders(bo, id, [0, 0, 0, 0])
  place_orders(eve, id, [40, 60, 40, 0])
  for keeper in [bo, eve] { keeper.send(Server.training.choose(id, none, "Kept.")) }
  place_orders(cy, id, [5, 5])
  Course { id, spring, autumn }
}

// Ann has rewound and finished, Bo is replaying, Cy kept a run that went 5 short and lost 1, and Di
// is in her third week. They join out of order, to show that the list is sorted.
pub fn with_four_runs(teacher: TestClient) -> Text {
  id = opened(teacher)
  (di, cy, bo, ann) = (joined("Di"), joined("Cy"), joined("Bo"), joined("Ann"))
  finish_with_rewind(ann, id)
  place_orders(bo, id, [0, 0, 0, 0])
  bo.send(Server.training.choose(id, 2, "=I ordered nothing."))
  place_orders(cy, id, [0, 101, 35, 0])
  cy.send(Server.training.choose(id, none, "Close enough."))
  place_orders(di, id, [5, 5])
  id
}
