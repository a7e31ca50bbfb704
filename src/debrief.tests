// What a trainee sees of their finished run.
import test_tabs { BrowserTab, css }
import server/scenarios { becomes_true }
import ../share/plan { gloves }
import ./charts { drawn, drawn_limit }
import ./main { play }
import ./test_helpers/accounts { instructor, joined, joined_with_id }
import ./test_helpers/courses { opened, set_is_open }
import ./test_helpers/runs { finish_with_rewind, first_orders, place_orders, write_feedback }
import ./training

with scenarios, test_tabs

// Checks all that's drawn for the run that `finish_with_rewind` plays.
pub fn expect_both_runs(tab: BrowserTab) {
  expect tab.texts(css(".scores dd")) == [
    "815", "25 boxes short, 30 lost",
    "1,000", "0 boxes short, 0 lost",
    "−45", "3 weeks back",
    "955", "Perfect foresight scores 1,000",
  ]
  expect tab.is_visible("Rewound to week 2, and came out 140 points ahead.")
  expect tab.texts(css("blockquote")) == ["I ignored the buses."]

  expect drawn(tab, ".bar", ".stock-chart") == [20, 35, 90, 45]
  expect drawn(tab, ".dot.tone-first", ".stock-chart") == [50, 40, 65, 100]
  expect drawn(tab, ".dot.tone-replay", ".stock-chart") == [50, 40, 95, 50]
  expect drawn_limit(tab, ".stock-chart") == 100
  expect tab.texts(css(".week.replayed")) == ["2", "3", "4"]

  expect drawn(tab, ".tone-first", ".ordered") == [10, 60, 130, 7]
  expect drawn(tab, ".tone-replay", ".ordered") == [10, 90, 45, 0]
  expect drawn(tab, ".tone-first", ".short") == [0, 0, 25, 0]
  expect drawn(tab, ".tone-first", ".lost") == [0, 0, 0, 30]
  expect tab.texts(css(".comparison h3 span")) == ["207 → 145", "25 → 0", "30 → 0"]
}

test "a finished trainee sees both runs, the lesson, and feedback as soon as it's given" {
  play(() => {
    (ida, (ann, ann_id)) = (instructor(), joined_with_id("Ann"))
    id = opened(ida)
    finish_with_rewind(ann, id)
    set_is_open(ida, id, false)
    tab = ann.open_tab("/exercises/{id}")
    expect_both_runs(tab)
    expect tab.is_visible("The buses were the warning.")
      and tab.count(css(".feedback, .alert")) == 0

    write_feedback(ida, id, ann_id, "Well spotted.")
    expect becomes_true(15s, () => tab.texts(css(".feedback p")) == ["Well spotted."])
  })
}

test "a rewind that didn't pay is shown as a loss" {
  play(() => {
    (ann, id) = (joined("Ann"), opened(instructor()))
    place_orders(ann, id, first_orders)
    ann.send(Server.training.choose(id, 4, "I wanted to see."))
    place_orders(ann, id, [0])
    tab = ann.open_tab("/exercises/{id}")
    expect tab.is_visible("Rewound to week 4, and came out 15 points behind.")
    expect tab.texts(css(".final dd"))[0] == "800"
  })
}

// Week 3 needs 90 and the store holds 80, so even perfect foresight goes 10 short.
test "a rewind that breaks even, in a scenario that nobody could play without a shortage" {
  var cramped = copy gloves
  cramped.brief.depot.storage_limit = 80
  play(() => {
    (ida, (ann, ann_id)) = (instructor(), joined_with_id("Ann"))
    id = opened(ida, cramped)
    place_orders(ann, id, [5, 80, 30, 0])
    ann.send(Server.training.choose(id, 3, "Too little for the last week."))
    place_orders(ann, id, [36, 0])
    for tab in [ann.open_tab("/exercises/{id}"), ida.open_tab("/scenarios/{id}/runs/{ann_id}")] {
      expect tab.texts(css(".scores dd")) == [
        "875", "25 boxes short, 0 lost",
        "905", "19 boxes short, 0 lost",
        "−30", "2 weeks back",
        "875", "Perfect foresight scores 950",
      ]
      expect tab.is_visible("Rewound to week 3, and broke even.")
    }
  })
}

test "a kept run has one score and one chart" {
  play(() => {
    (ann, id) = (joined("Ann"), opened(instructor()))
    place_orders(ann, id, first_orders)
    ann.send(Server.training.choose(id, none, "Good enough."))
    tab = ann.open_tab("/exercises/{id}")
    expect tab.texts(css(".scores dt")) == ["First run", "Final score"]
    expect tab.texts(css(".final dd"))[0] == "815" and tab.count(css(".chart")) == 1
    expect tab.is_visible("Kept the first run, and didn't rewind.")
  })
}
