// An instructor tries their own scenario.
import calls { Edit }
import test_tabs { css }
import server/scenarios { becomes_true }
import ../../share/plan { gloves, HiddenWeek }
import ../main { play }
import ../review
import ../teaching
import ../test_helpers/accounts { instructor, signed_in }
import ../test_helpers/charts { expect_both_runs }
import ../test_helpers/courses { titled }
import ../test_helpers/screens { order_by_form, outcome }

with scenarios, test_tabs

test "an instructor rehearses a draft from start to finish, and nothing is saved" {
  play(() => {
    ida = instructor()
    id = ida.send(Server.teaching.add(gloves))
    tab = ida.open_tab("/scenarios/{id}")
    tab.click("Rehearse")
    tab.click("Start week 1")
    for i, quantity in [10, 60, 130] { order_by_form(tab, i + 1, quantity) }
    tab.click("Order anyway")
    order_by_form(tab, 4, 7)
    tab.click("Week 2")
    tab.type(css("textarea"), "I ignored the buses.")
    tab.click("Rewind to week 2")
    tab.click("Rewind")
    for i, quantity in [90, 45, 0] { order_by_form(tab, i + 2, quantity) }
    expect_both_runs(tab)
    expect ida.send(Server.review.standings(id)).is_empty()

    tab.click("Start over")
    expect tab.is_visible("Start week 1")
  })
}

test "a rehearsal follows a colleague's edit, and starts over if that adds a week" {
  original = titled("Gloves")
  var busier = copy original
  busier.weeks[0].demand = 60
  var longer = copy busier
  longer.weeks.push(HiddenWeek { demand: 30, report: "" })
  play(() => {
    (ida, admin) = (instructor(), signed_in("admin"))
    id = ida.send(Server.teaching.add(original))
    tab = ida.open_tab("/scenarios/{id}/rehearsal")
    tab.click("Start week 1")
    order_by_form(tab, 1, 10)

    _ = admin.send(Server.teaching.update(id, Edit.of(original, busier)))
    expect becomes_true(15s, () => outcome(tab) == ["0", "0", "60", "50", "10", "950"])
    expect tab.is_visible("Week 2 of 4")

    _ = admin.send(Server.teaching.update(id, Edit.of(busier, longer)))
    expect becomes_true(15s, () => tab.is_visible("Start week 1"))
  })
}
