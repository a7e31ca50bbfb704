// A scenario's results, for everyone who has started it or for one class.
import test_tabs { BrowserTab, css, in_row }
import server/scenarios { becomes_true, TestClient }
import ../../share/plan { Quantity }
import ../main { play }
import ../people
import ../review
import ../test_helpers/accounts {
  email_of, instructor, invite_only, joined, joined_with_id, signed_in,
}
import ../test_helpers/charts { drawn }
import ../test_helpers/courses { class_of, delete_class, opened, pat, titled, with_many_pats }
import ../test_helpers/runs {
  finish_with_rewind, first_orders, place_orders, with_four_runs, with_two_classes,
}
import ../test_helpers/screens {
  downloaded, result_column, result_links, result_rows, result_totals,
}
import ../training

with scenarios, test_tabs

test "the totals, table and regrets are right" {
  play(() => {
    ida = instructor()
    tab = ida.open_tab("/scenarios/{with_four_runs(ida)}")

    // The averages are of 815 and 973, and of 955 and 973.
    expect result_totals(tab) == ["2 of 4", "2", "894", "964"]
    expect result_rows(tab) == [
      [
        "Ann ann@example.com",
        "Finished",
        "815",
        "Week 2",
        "955",
        "I ignored the buses.",
        "To write",
      ],
      ["Bo bo@example.com", "Replaying, week 2", "300", "Week 2", "", "=I ordered nothing.", ""],
      ["Cy cy@example.com", "Finished", "973", "No rewind", "973", "Close enough.", "To write"],
      ["Di di@example.com", "First run, week 3", "", "", "", "", ""],
    ]
    expect drawn(tab, ".bar") == [0, 2, 0, 0]
  })
}

test "the results can be downloaded, and an explanation can't become a formula" {
  play(() => {
    ida = instructor()
    tab = ida.open_tab("/scenarios/{with_four_runs(ida)}")
    rows = downloaded(tab, "Download results")
    expect rows.size == 5
      and rows[1]
        == ["Ann", "ann@example.com", "Finished", "815", "2", "955", "I ignored the buses."]
    expect rows[2][6].ends_with("I ordered nothing.") and not rows[2][6].starts_with("=")
  })
}

test "the results start empty, and follow the trainees as they play" {
  play(() => {
    ida = instructor()
    id = opened(ida)
    tab = ida.open_tab("/scenarios/{id}")
    expect tab.has_text(css(".empty"), "Nobody has started yet.")
    place_orders(joined("Ann"), id, first_orders)
    expect becomes_true(15s, () => tab.is_visible("Choosing"))
    expect result_totals(tab) == ["0 of 1", "0", "–", "–"]
    tab.click("The scenario")
    expect tab.is_visible("The buses were the warning.")
  })
}

test "the download has its trainees in alphabetical order, as the screen does" {
  play(() => {
    ida = instructor()
    id = opened(ida)
    for name in ["Zoe", "de Vries", "Ann"] { place_orders(joined(name), id, []) }
    tab = ida.open_tab("/scenarios/{id}")
    expect result_links(tab) == ["Ann", "de Vries", "Zoe"]
    expect downloaded(tab, "Download results")[1..].map(row => copy row[0])
      == ["Ann", "de Vries", "Zoe"]
  })
}

// ## Narrowed to one class

fn lists(tab: BrowserTab, names: [Str]) -> Bool {
  result_column(tab, "Trainee") == names.map(name => "{name} {email_of(name)}")
}

test "the totals, the table and the download follow the class that's chosen" {
  play(() => {
    ida = instructor()
    course = with_two_classes(ida)
    tab = ida.open_tab("/scenarios/{course.id}")
    tab.type("Results for", "Spring")
    expect result_totals(tab) == ["2 of 4", "1", "558", "628"]
      and lists(tab, ["Ann", "Bo", "Cy", "Di"])
    expect result_rows(tab)[3] == ["Di di@example.com", "Not started", "", "", "", "", ""]
    expect result_links(tab) == ["Ann", "Bo", "Cy"]
    expect downloaded(tab, "Download results")[1..] == [
      ["Ann", "ann@example.com", "Finished", "815", "2", "955", "I ignored the buses."],
      ["Bo", "bo@example.com", "Finished", "300", "", "300", "Kept."],
      ["Cy", "cy@example.com", "First run, week 3", "", "", "", ""],
      ["Di", "di@example.com", "Not started", "", "", "", ""],
    ]

    tab.type("Results for", "Autumn")
    tab.reload()
    expect result_totals(tab) == ["2 of 2", "1", "908", "978"] and lists(tab, ["Ann", "Eve"])
    tab.type("Results for", "Everyone who has started")
    expect result_totals(tab) == ["3 of 4", "1", "705", "752"]
      and lists(tab, ["Ann", "Bo", "Cy", "Eve"])
  })
}

test "the chart follows too, and a class that's deleted gives way to everyone" {
  play(() => {
    (ida, ann, bo) = (instructor(), joined("Ann"), joined("Bo"))
    (id, spring) = (opened(ida), class_of(ida, "Spring", ["Bo"]))
    finish_with_rewind(ann, id)
    tab = ida.open_tab("/scenarios/{id}?class={spring}")
    expect result_totals(tab) == ["0 of 1", "0", "–", "–"] and tab.count(css(".regrets")) == 0

    place_orders(bo, id, [0, 0, 0, 0])
    bo.send(Server.training.choose(id, 3, "Too late."))
    expect becomes_true(5s, () => tab.is_visible("Replaying, week 3"))
    expect drawn(tab, ".bar") == [0, 0, 1, 0]
    delete_class(ida, spring)
    expect becomes_true(5s, () => lists(tab, ["Ann", "Bo"]))
    expect drawn(tab, ".bar") == [0, 1, 1, 0]
  })
}

test "those who teach or wrote a scenario are left out, unless they have a run" {
  play(() => {
    (admin, (ida, ida_id), _, (ann, ann_id)) = (
      signed_in("admin"),
      joined_with_id("Ida", :instructor),
      instructor("Jo"),
      joined_with_id("Ann"),
    )
    _ = invite_only(admin, "Kit", :admin)
    spring = class_of(ida, "Spring", ["admin", "Ida", "Jo", "Ann", "Kit", "Uma"])
    id = opened(ida)
    place_orders(ann, id, [])
    _ = admin.send(Server.people.set_role(ann_id, :admin))
    _ = admin.send(Server.people.set_role(ida_id, :trainee))
    expect admin.send(Server.review.class_standings(id, spring)).map(it => (it.name, it.stage))
      == [("Jo", none), ("Ann", some(:first_run)), ("Uma", none)]
  })
}

test "a class of 120 is shown 25 at a time, and a search doesn't narrow its download" {
  set_time_limit(2m)
  play(() => {
    ida = instructor()
    (spring, id) = with_many_pats(ida)
    tab = ida.open_tab("/scenarios/{id}?class={spring}")
    expect result_column(tab, "Trainee").map(it => Text(it.first_bytes(7)))
      == List.filled_by(25, i => pat(i + 1))

    tab.type("Search trainees", "pat120")
    expect result_rows(tab) == [["Pat 120 pat120@example.com", "Not started", "", "", "", "", ""]]
    rows = downloaded(tab, "Download results")
    expect rows[0] == [
      "Trainee", "Address", "Stage", "First run", "Rewound to week", "Final score", "Explanation",
    ]
    expect rows[1..].map(row => copy row[0]) == List.filled_by(120, i => pat(i + 1))
  })
}

test "a class that has only the scenario's author has nobody who could play it" {
  play(() => {
    ida = instructor()
    _ = class_of(ida, "Autumn", ["Ida"])
    tab = ida.open_tab("/scenarios/{opened(ida, titled("Gloves"))}")
    tab.type("Results for", "Autumn")
    expect tab.is_visible("This class has nobody who could play it.")
  })
}

// ## Addresses
// Wherever a teacher reads a score or writes feedback, the address says whose it is.

fn finish(trainee: TestClient, id: Str, orders: [Quantity]) {
  place_orders(trainee, id, orders)
  trainee.send(Server.training.choose(id, none, "Kept."))
}

// Each row's trainee and final score.
fn listed(tab: BrowserTab) -> List<Text> { result_rows(tab).map(row => "{row[0]}: {row[4]}") }

test "two trainees called Maria Silva are told apart by their addresses" {
  play(() => {
    (ida, _) = (instructor(), joined("Bo"))
    id = opened(ida, titled("Gloves"))
    finish(joined("Maria Silva", login: "maria"), id, [5, 90, 45, 0])
    finish(joined("Maria Silva", login: "msilva"), id, [0, 0, 0, 0])
    _ = class_of(ida, "Spring", ["maria", "msilva", "Bo"])
    tab = ida.open_tab("/scenarios/{id}")
    expect listed(tab)
      == ["Maria Silva maria@example.com: 1,000", "Maria Silva msilva@example.com: 300"]
    expect downloaded(tab, "Download results") == [
      ["Trainee", "Address", "Stage", "First run", "Rewound to week", "Final score", "Explanation"],
      ["Maria Silva", "maria@example.com", "Finished", "1000", "", "1000", "Kept."],
      ["Maria Silva", "msilva@example.com", "Finished", "300", "", "300", "Kept."],
    ]

    tab.type("Search trainees", "msilva")
    expect listed(tab) == ["Maria Silva msilva@example.com: 300"]
    tab.click("Maria Silva")
    expect tab.has_text(css("main > header"), "msilva@example.com")
    expect tab.texts(css(".final dd:not(.muted)")) == ["300"]

    tab.visit("/scenarios/{id}")
    tab.type("Results for", "Spring")
    expect listed(tab)[0] == "Bo bo@example.com: "
    expect downloaded(tab, "Download results")[1]
      == ["Bo", "bo@example.com", "Not started", "", "", "", ""]
  })
}

// ## Addresses, whatever the names

type Called = maria | bo
type Reached = nowhere | first_run | finish
data Trainee { called: Called, reached: Reached, is_member: Bool }
type Trainees = List<Trainee> where it.size <= 4

fn login_of(number: Int) -> Text { "trainee{number}" }

// Each trainee first orders their own number of boxes, which saves 5 points apiece.
fn final_score(trainee: Trainee, number: Int) -> Text {
  if trainee.reached is :finish { "{300 + 5 * number}" } else { "" }
}

// `expected` has the numbers of those whom the tab should list.
fn expect_addresses(tab: BrowserTab, trainees: [Trainee], expected: [Int]) {
  rows = expected
    .map(i => (Text(trainees[i].called.name), email_of(login_of(i)), final_score(trainees[i], i)))
    .sorted()
  shown = rows.map(((name, address, score)) => "{name} {address}: {score}")
  expect listed(tab).sorted() == shown
  if rows.is_empty() { return }

  expect downloaded(tab, "Download results")[1..]
      .map(row => (copy row[0], copy row[1], copy row[5]))
      .sorted()
    == rows
  for i, (_, address, _) in rows {
    tab.type("Search trainees", address)
    expect listed(tab) == [copy shown[i]]
  }
}

test "whatever trainees are called, a score or feedback is its address's own" (trainees: Trainees) {
  set_time_limit(5m)
  play(() => {
    ida = instructor()
    (id, numbers) = (opened(ida), List.filled_by(trainees.size, i => i))
    clients = numbers.map(i => joined(trainees[i].called.name, login: login_of(i)))
    for i, trainee in trainees {
      match trainee.reached {
        :nowhere => {}
        :first_run => place_orders(clients[i], id, [])
        :finish => finish(clients[i], id, [Quantity.of(i) else never, 0, 0, 0])
      }
    }

    members = numbers.filter(i => trainees[i].is_member)
    logins = members.map(i => login_of(i))
    class_id = class_of(ida, "Spring", logins.map(it => it[..]))
    expect_addresses(ida.open_tab("/scenarios/{id}?class={class_id}"), trainees, members)

    (tab, started) =
      (ida.open_tab("/scenarios/{id}"), numbers.filter(i => trainees[i].reached is not :nowhere))
    expect_addresses(tab, trainees, started)
    for i in started {
      address = email_of(login_of(i))
      tab.visit("/scenarios/{id}")
      tab.click(in_row(address, trainees[i].called.name))
      expect tab.texts(css("main > header p")) == [copy address]
      if trainees[i].reached is not :finish { continue }
      tab.type("Feedback", "For {address}.")
      tab.click("Save feedback")
      expect clients[i].send(Server.training.one(id)).feedback == "For {address}."
    }
  })
}
