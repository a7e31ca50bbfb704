// A scenario's results for one class.
import test_tabs { BrowserTab, css }
import server/scenarios { becomes_true }
import ./main { play }
import ./people
import ./review
import ./test_helpers/accounts {
  email_of, instructor, invite_only, joined, joined_with_id, signed_in,
}
import ./test_helpers/charts { drawn }
import ./test_helpers/courses { class_of, delete_class, opened }
import ./test_helpers/runs { finish_with_rewind, place_orders, with_two_classes }
import ./test_helpers/screens {
  downloaded, result_column, result_links, result_rows, result_totals,
}
import ./training

with scenarios, test_tabs

fn lists(tab: BrowserTab, names: [Str]) -> Bool {
  result_column(tab, "Trainee") == names.map(name => "{name} {email_of(name)}")
}

test "the totals, the table and the download follow the class that's chosen" {
  play(() => {
    ida = instructor()
    course = with_two_classes(ida)
    tab = ida.open_tab("/scenarios/{course.id}")
    tab.type("Results for", "Spring")
    expect result_totals(tab) == ["2 of 4", "1", "558", "628"]
      and lists(tab, ["Ann", "Bo", "Cy", "Di"])
    expect result_rows(tab)[3] == ["Di di@example.com", "Not started", "", "", "", "", ""]
    expect result_links(tab) == ["Ann", "Bo", "Cy"]
    expect downloaded(tab, "Download results")[1..] == [
      ["Ann", "ann@example.com", "Finished", "815", "2", "955", "I ignored the buses."],
      ["Bo", "bo@example.com", "Finished", "300", "", "300", "Kept."],
      ["Cy", "cy@example.com", "First run, week 3", "", "", "", ""],
      ["Di", "di@example.com", "Not started", "", "", "", ""],
    ]

    tab.type("Results for", "Autumn")
    tab.reload()
    expect result_totals(tab) == ["2 of 2", "1", "908", "978"] and lists(tab, ["Ann", "Eve"])
    tab.type("Results for", "Everyone who has started")
    expect result_totals(tab) == ["3 of 4", "1", "705", "752"]
      and lists(tab, ["Ann", "Bo", "Cy", "Eve"])
  })
}

test "the chart follows too, and a class that's deleted gives way to everyone" {
  play(() => {
    (ida, ann, bo) = (instructor(), joined("Ann"), joined("Bo"))
    (id, spring) = (opened(ida), class_of(ida, "Spring", ["Bo"]))
    finish_with_rewind(ann, id)
    tab = ida.open_tab("/scenarios/{id}?class={spring}")
    expect result_totals(tab) == ["0 of 1", "0", "–", "–"] and tab.count(css(".regrets")) == 0

    place_orders(bo, id, [0, 0, 0, 0])
    bo.send(Server.training.choose(id, 3, "Too late."))
    expect becomes_true(5s, () => tab.is_visible("Replaying, week 3"))
    expect drawn(tab, ".bar") == [0, 0, 1, 0]
    delete_class(ida, spring)
    expect becomes_true(5s, () => lists(tab, ["Ann", "Bo"]))
    expect drawn(tab, ".bar") == [0, 1, 1, 0]
  })
}

test "those who teach or wrote a scenario are left out, unless they have a run" {
  play(() => {
    (admin, (ida, ida_id), _, (ann, ann_id)) = (
      signed_in("admin"),
      joined_with_id("Ida", :instructor),
      instructor("Jo"),
      joined_with_id("Ann"),
    )
    _ = invite_only(admin, "Kit", :admin)
    spring = class_of(ida, "Spring", ["admin", "Ida", "Jo", "Ann", "Kit", "Uma"])
    id = opened(ida)
    place_orders(ann, id, [])
    _ = admin.send(Server.people.set_role(ann_id, :admin))
    _ = admin.send(Server.people.set_role(ida_id, :trainee))
    expect admin.send(Server.review.class_standings(id, spring)).map(it => (it.name, it.stage))
      == [("Jo", none), ("Ann", some(:first_run)), ("Uma", none)]
  })
}
