// What an instructor sees of their class, and of each trainee's run.
import test_tabs { css }
import server/scenarios { becomes_true, TestClient }
import ../../share/run { WeekNumber }
import ../main { play }
import ../test_helpers/accounts { instructor, joined, joined_with_id }
import ../test_helpers/charts { drawn, expect_both_runs }
import ../test_helpers/courses { opened }
import ../test_helpers/runs { finish_with_rewind, first_orders, place_orders }
import ../test_helpers/screens {
  downloaded, result_column, result_links, result_rows, result_totals,
}
import ../training

with scenarios, test_tabs

// Ann has rewound and finished, Bo is replaying, Cy kept a run that went 5 short and lost 1, and Di
// is in her third week. They join out of order, to show that the list is sorted.
fn with_class(teacher: TestClient) -> Text {
  id = opened(teacher)
  (di, cy, bo, ann) = (joined("Di"), joined("Cy"), joined("Bo"), joined("Ann"))
  finish_with_rewind(ann, id)
  place_orders(bo, id, [0, 0, 0, 0])
  bo.send(Server.training.choose(id, 2, "=I ordered nothing."))
  place_orders(cy, id, [0, 101, 35, 0])
  cy.send(Server.training.choose(id, none, "Close enough."))
  place_orders(di, id, [5, 5])
  id
}

test "the class's totals, table and regrets are right" {
  play(() => {
    ida = instructor()
    tab = ida.open_tab("/scenarios/{with_class(ida)}")

    // The averages are of 815 and 973, and of 955 and 973.
    expect result_totals(tab) == ["2 of 4", "2", "894", "964"]
    expect result_rows(tab) == [
      [
        "Ann ann@example.com",
        "Finished",
        "815",
        "Week 2",
        "955",
        "I ignored the buses.",
        "To write",
      ],
      ["Bo bo@example.com", "Replaying, week 2", "300", "Week 2", "", "=I ordered nothing.", ""],
      ["Cy cy@example.com", "Finished", "973", "No rewind", "973", "Close enough.", "To write"],
      ["Di di@example.com", "First run, week 3", "", "", "", "", ""],
    ]
    expect drawn(tab, ".bar") == [0, 2, 0, 0]
  })
}

test "the results can be downloaded, and an explanation can't become a formula" {
  play(() => {
    ida = instructor()
    tab = ida.open_tab("/scenarios/{with_class(ida)}")
    rows = downloaded(tab, "Download results")
    expect rows.size == 5
      and rows[1]
        == ["Ann", "ann@example.com", "Finished", "815", "2", "955", "I ignored the buses."]
    expect rows[2][6].ends_with("I ordered nothing.") and not rows[2][6].starts_with("=")
  })
}

test "the class list starts empty, and follows the trainees as they play" {
  play(() => {
    ida = instructor()
    id = opened(ida)
    tab = ida.open_tab("/scenarios/{id}")
    expect tab.has_text(css(".empty"), "Nobody has started yet.")
    place_orders(joined("Ann"), id, first_orders)
    expect becomes_true(15s, () => tab.is_visible("Choosing"))
    expect result_totals(tab) == ["0 of 1", "0", "–", "–"]
    tab.click("The scenario")
    expect tab.is_visible("The buses were the warning.")
  })
}

test "the instructor sees both runs charted with the explanation, and gives feedback" {
  play(() => {
    ida = instructor()
    tab = ida.open_tab("/scenarios/{with_class(ida)}")
    tab.click("Ann")
    expect_both_runs(tab)
    tab.type("Feedback", "Well spotted.")
    tab.click("Save feedback")
    tab.reload()
    expect tab.value("Feedback") == "Well spotted."
    tab.click("Flood")
    expect result_column(tab, "Feedback") == ["Given", "", "To write", ""]
  })
}

test "an unfinished run has no final score, and can't be given feedback" {
  (name, figures) = each(("Bo", "First run, Replay so far, Rewind"), ("Di", "First run so far"))
  play(() => {
    ida = instructor()
    tab = ida.open_tab("/scenarios/{with_class(ida)}")
    tab.click(name)
    expect tab.texts(css(".scores dt")).join(", ") == figures
      and not tab.is_visible("Save feedback")
  })
}

// Bo's first run went 140 short, all of it after week 1, which is as far as his replay has got.
test "a replay that has only just begun isn't shown as having ended the shortages" {
  play(() => {
    ida = instructor()
    tab = ida.open_tab("/scenarios/{with_class(ida)}")
    tab.click("Bo")
    expect tab.texts(css(".short h3 span")) == ["0 → 0 so far"]
  })
}

test "a replay that repeats the first run's orders never looks better or worse than it" {
  // What `first_orders` have ordered, gone short and lost after 0 to 4 weeks.
  totals: List<List<Int>> = [[0, 0, 0], [10, 0, 0], [70, 0, 0], [200, 25, 0], [207, 25, 30]]
  week = WeekNumber.of(each(1..=4)) else never
  play(() => {
    (ida, (ann, ann_id)) = (instructor(), joined_with_id("Ann"))
    id = opened(ida)
    place_orders(ann, id, first_orders)
    ann.send(Server.training.choose(id, week, "The same again."))
    for played in week - 1..=4 {
      tab = ida.open_tab("/scenarios/{id}/runs/{ann_id}")
      ending = if played < 4 { " so far" } else { "" }
      expect tab.texts(css(".comparison h3 span"))
        == totals[played].map(total => "{total} → {total}{ending}")
      if played < 4 { place_orders(ann, id, [first_orders[played]]) }
    }
  })
}

test "the download has its trainees in alphabetical order, as the screen does" {
  play(() => {
    ida = instructor()
    id = opened(ida)
    for name in ["Zoe", "de Vries", "Ann"] { place_orders(joined(name), id, []) }
    tab = ida.open_tab("/scenarios/{id}")
    expect result_links(tab) == ["Ann", "de Vries", "Zoe"]
    expect downloaded(tab, "Download results")[1..].map(row => copy row[0])
      == ["Ann", "de Vries", "Zoe"]
  })
}
