// An instructor's screen for one trainee's run.
import test_tabs { css }
import server/scenarios
import ../../share/run { WeekNumber }
import ../main { play }
import ../test_helpers/accounts { instructor, joined_with_id }
import ../test_helpers/charts { expect_both_runs }
import ../test_helpers/courses { opened }
import ../test_helpers/runs { first_orders, place_orders, with_four_runs }
import ../test_helpers/screens { result_column }
import ../training

with scenarios, test_tabs

test "the instructor sees both runs charted with the explanation, and gives feedback" {
  play(() => {
    ida = instructor()
    tab = ida.open_tab("/scenarios/{with_four_runs(ida)}")
    tab.click("Ann")
    expect_both_runs(tab)
    tab.type("Feedback", "Well spotted.")
    tab.click("Save feedback")
    tab.reload()
    expect tab.value("Feedback") == "Well spotted."
    tab.click("Flood")
    expect result_column(tab, "Feedback") == ["Given", "", "To write", ""]
  })
}

test "an unfinished run has no final score, and can't be given feedback" {
  (name, figures) = each(("Bo", "First run, Replay so far, Rewind"), ("Di", "First run so far"))
  play(() => {
    ida = instructor()
    tab = ida.open_tab("/scenarios/{with_four_runs(ida)}")
    tab.click(name)
    expect tab.texts(css(".scores dt")).join(", ") == figures
      and not tab.is_visible("Save feedback")
  })
}

// Bo's first run went 140 short, all of it after week 1, which is as far as his replay has got.
test "a replay that has only just begun isn't shown as having ended the shortages" {
  play(() => {
    ida = instructor()
    tab = ida.open_tab("/scenarios/{with_four_runs(ida)}")
    tab.click("Bo")
    expect tab.texts(css(".short h3 span")) == ["0 → 0 so far"]
  })
}

test "a replay that repeats the first run's orders never looks better or worse than it" {
  // What `first_orders` have ordered, gone short and lost after 0 to 4 weeks.
  totals: List<List<Int>> = [[0, 0, 0], [10, 0, 0], [70, 0, 0], [200, 25, 0], [207, 25, 30]]
  week = WeekNumber.of(each(1..=4)) else never
  play(() => {
    (ida, (ann, ann_id)) = (instructor(), joined_with_id("Ann"))
    id = opened(ida)
    place_orders(ann, id, first_orders)
    ann.send(Server.training.choose(id, week, "The same again."))
    for played in week - 1..=4 {
      tab = ida.open_tab("/scenarios/{id}/runs/{ann_id}")
      ending = if played < 4 { " so far" } else { "" }
      expect tab.texts(css(".comparison h3 span"))
        == totals[played].map(total => "{total} → {total}{ending}")
      if played < 4 { place_orders(ann, id, [first_orders[played]]) }
    }
  })
}
