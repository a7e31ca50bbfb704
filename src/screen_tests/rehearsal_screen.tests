// An instructor tries their own scenario.
import test_tabs { css }
import server/scenarios
import ../../share/plan { gloves }
import ../main { play }
import ../review
import ../teaching
import ../test_helpers/accounts { instructor }
import ../test_helpers/charts { expect_both_runs }
import ../test_helpers/screens { order_by_form }

with scenarios, test_tabs

test "an instructor rehearses a draft from start to finish, and nothing is saved" {
  play(() => {
    ida = instructor()
    id = ida.send(Server.teaching.add(gloves))
    tab = ida.open_tab("/scenarios/{id}")
    tab.click("Rehearse")
    tab.click("Start week 1")
    for i, quantity in [10, 60, 130] { order_by_form(tab, i + 1, quantity) }
    tab.click("Order anyway")
    order_by_form(tab, 4, 7)
    tab.click("Week 2")
    tab.type(css("textarea"), "I ignored the buses.")
    tab.click("Rewind to week 2")
    tab.click("Rewind")
    for i, quantity in [90, 45, 0] { order_by_form(tab, i + 2, quantity) }
    expect_both_runs(tab)
    expect ida.send(Server.review.standings(id)).is_empty()

    tab.click("Start over")
    expect tab.is_visible("Start week 1")
  })
}
