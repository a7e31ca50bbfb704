// What a trainee sees of their finished run.
import test_tabs { css }
import server/scenarios { becomes_true }
import ../../share/plan { gloves }
import ../main { play }
import ../test_helpers/accounts { instructor, joined, joined_with_id }
import ../test_helpers/charts { expect_both_runs }
import ../test_helpers/courses { opened, set_is_open }
import ../test_helpers/runs { finish_with_rewind, first_orders, place_orders, write_feedback }
import ../training

with scenarios, test_tabs

test "a finished trainee sees both runs, the lesson, and feedback as soon as it's given" {
  play(() => {
    (ida, (ann, ann_id)) = (instructor(), joined_with_id("Ann"))
    id = opened(ida)
    finish_with_rewind(ann, id)
    set_is_open(ida, id, false)
    tab = ann.open_tab("/exercises/{id}")
    expect_both_runs(tab)
    expect tab.is_visible("The buses were the warning.")
      and tab.count(css(".feedback, .alert")) == 0

    write_feedback(ida, id, ann_id, "Well spotted.")
    expect becomes_true(15s, () => tab.texts(css(".feedback p")) == ["Well spotted."])
  })
}

test "a rewind that didn't pay is shown as a loss" {
  play(() => {
    (ann, id) = (joined("Ann"), opened(instructor()))
    place_orders(ann, id, first_orders)
    ann.send(Server.training.choose(id, 4, "I wanted to see."))
    place_orders(ann, id, [0])
    tab = ann.open_tab("/exercises/{id}")
    expect tab.is_visible("Rewound to week 4, and came out 15 points behind.")
    expect tab.texts(css(".final dd"))[0] == "800"
  })
}

// Week 3 needs 90 and the store holds 80, so even perfect foresight goes 10 short.
test "a rewind that breaks even, in a scenario that nobody could play without a shortage" {
  var cramped = copy gloves
  cramped.brief.depot.storage_limit = 80
  play(() => {
    (ida, (ann, ann_id)) = (instructor(), joined_with_id("Ann"))
    id = opened(ida, cramped)
    place_orders(ann, id, [5, 80, 30, 0])
    ann.send(Server.training.choose(id, 3, "Too little for the last week."))
    place_orders(ann, id, [36, 0])
    for tab in [ann.open_tab("/exercises/{id}"), ida.open_tab("/scenarios/{id}/runs/{ann_id}")] {
      expect tab.texts(css(".scores dd")) == [
        "875", "25 boxes short, 0 lost",
        "905", "19 boxes short, 0 lost",
        "−30", "2 weeks back",
        "875", "Perfect foresight scores 950",
      ]
      expect tab.is_visible("Rewound to week 3, and broke even.")
    }
  })
}

test "a kept run has one score and one chart" {
  play(() => {
    (ann, id) = (joined("Ann"), opened(instructor()))
    place_orders(ann, id, first_orders)
    ann.send(Server.training.choose(id, none, "Good enough."))
    tab = ann.open_tab("/exercises/{id}")
    expect tab.texts(css(".scores dt")) == ["First run", "Final score"]
    expect tab.texts(css(".final dd"))[0] == "815" and tab.count(css(".chart")) == 1
    expect tab.is_visible("Kept the first run, and didn't rewind.")
  })
}
