// Wherever a teacher reads a score or writes feedback, the address says whose it is.
import test_tabs { BrowserTab, css, in_row }
import server/scenarios { TestClient }
import ../share/plan { Quantity }
import ./main { play }
import ./test_helpers/accounts { email_of, instructor, joined }
import ./test_helpers/courses { class_of, opened, titled }
import ./test_helpers/runs { place_orders }
import ./test_helpers/screens { downloaded, result_rows }
import ./training

with scenarios, test_tabs

fn finish(trainee: TestClient, id: Str, orders: [Quantity]) {
  place_orders(trainee, id, orders)
  trainee.send(Server.training.choose(id, none, "Kept."))
}

// Each row's trainee and final score.
fn listed(tab: BrowserTab) -> List<Text> { result_rows(tab).map(row => "{row[0]}: {row[4]}") }

test "two trainees called Maria Silva are told apart by their addresses" {
  play(() => {
    (ida, _) = (instructor(), joined("Bo"))
    id = opened(ida, titled("Gloves"))
    finish(joined("Maria Silva", login: "maria"), id, [5, 90, 45, 0])
    finish(joined("Maria Silva", login: "msilva"), id, [0, 0, 0, 0])
    _ = class_of(ida, "Spring", ["maria", "msilva", "Bo"])
    tab = ida.open_tab("/scenarios/{id}")
    expect listed(tab)
      == ["Maria Silva maria@example.com: 1,000", "Maria Silva msilva@example.com: 300"]
    expect downloaded(tab, "Download results") == [
      ["Trainee", "Address", "Stage", "First run", "Rewound to week", "Final score", "Explanation"],
      ["Maria Silva", "maria@example.com", "Finished", "1000", "", "1000", "Kept."],
      ["Maria Silva", "msilva@example.com", "Finished", "300", "", "300", "Kept."],
    ]

    tab.type("Search trainees", "msilva")
    expect listed(tab) == ["Maria Silva msilva@example.com: 300"]
    tab.click("Maria Silva")
    expect tab.has_text(css("main > header"), "msilva@example.com")
    expect tab.texts(css(".final dd:not(.muted)")) == ["300"]

    tab.visit("/scenarios/{id}")
    tab.type("Results for", "Spring")
    expect listed(tab)[0] == "Bo bo@example.com: "
    expect downloaded(tab, "Download results")[1]
      == ["Bo", "bo@example.com", "Not started", "", "", "", ""]
  })
}

// ## Any names

type Called = maria | bo
type Reached = nowhere | first_run | finish
data Trainee { called: Called, reached: Reached, is_member: Bool }
type Trainees = List<Trainee> where it.size <= 4

fn login_of(number: Int) -> Text { "trainee{number}" }

// Each trainee first orders their own number of boxes, which saves 5 points apiece.
fn final_score(trainee: Trainee, number: Int) -> Text {
  if trainee.reached is :finish { "{300 + 5 * number}" } else { "" }
}

// `expected` has the numbers of those whom the tab should list.
fn expect_addresses(tab: BrowserTab, trainees: [Trainee], expected: [Int]) {
  rows = expected
    .map(i => (Text(trainees[i].called.name), email_of(login_of(i)), final_score(trainees[i], i)))
    .sorted()
  shown = rows.map(((name, address, score)) => "{name} {address}: {score}")
  expect listed(tab).sorted() == shown
  if rows.is_empty() { return }

  expect downloaded(tab, "Download results")[1..]
      .map(row => (copy row[0], copy row[1], copy row[5]))
      .sorted()
    == rows
  for i, (_, address, _) in rows {
    tab.type("Search trainees", address)
    expect listed(tab) == [copy shown[i]]
  }
}

test "whatever trainees are called, a score or feedback is its address's own" (trainees: Trainees) {
  set_time_limit(5m)
  play(() => {
    ida = instructor()
    (id, numbers) = (opened(ida), List.filled_by(trainees.size, i => i))
    clients = numbers.map(i => joined(trainees[i].called.name, login: login_of(i)))
    for i, trainee in trainees {
      match trainee.reached {
        :nowhere => {}
        :first_run => place_orders(clients[i], id, [])
        :finish => finish(clients[i], id, [Quantity.of(i) else never, 0, 0, 0])
      }
    }

    members = numbers.filter(i => trainees[i].is_member)
    logins = members.map(i => login_of(i))
    class_id = class_of(ida, "Spring", logins.map(it => it[..]))
    expect_addresses(ida.open_tab("/scenarios/{id}?class={class_id}"), trainees, members)

    (tab, started) =
      (ida.open_tab("/scenarios/{id}"), numbers.filter(i => trainees[i].reached is not :nowhere))
    expect_addresses(tab, trainees, started)
    for i in started {
      address = email_of(login_of(i))
      tab.visit("/scenarios/{id}")
      tab.click(in_row(address, trainees[i].called.name))
      expect tab.texts(css("main > header p")) == [copy address]
      if trainees[i].reached is not :finish { continue }
      tab.type("Feedback", "For {address}.")
      tab.click("Save feedback")
      expect clients[i].send(Server.training.one(id)).feedback == "For {address}."
    }
  })
}
