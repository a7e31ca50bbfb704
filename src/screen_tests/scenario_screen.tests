// An instructor's list of scenarios, and their screen for one of them.
import test_tabs { css }
import server/scenarios
import ../../share/plan { gloves }
import ../main { play }
import ../review
import ../teaching
import ../test_helpers/accounts { instructor, joined }
import ../test_helpers/charts { drawn, drawn_limit, expect_both_runs }
import ../test_helpers/courses { opened, titled }
import ../test_helpers/runs { place_orders }
import ../test_helpers/screens { order_by_form }
import ../training

with scenarios, test_tabs

test "an instructor loads an example, opens it to trainees and closes it" {
  play(() => {
    (tab, ann) = (instructor().open_tab("/"), joined("Ann"))
    expect tab.has_text(css(".empty"), "There are no scenarios yet.")
    tab.click("Start from an example")
    tab.click("Gloves in a flood")
    expect tab.texts(css("h1")) == ["Floods in the Maren Delta"] and tab.is_visible("Draft")

    tab.click("Open to everyone")
    tab.click("Open anyway")
    expect ann.send(Server.training.list()).size == 1
    tab.click("Close altogether")
    expect tab.is_visible("Closed") and ann.send(Server.training.list()).is_empty()
  })
}

test "the list gives each scenario's status and how many have started, newest first" {
  play(() => {
    ida = instructor()
    id = opened(ida)
    _ = ida.send(Server.teaching.add(titled("Storm")))
    for name in ["Ann", "Bo"] { place_orders(joined(name), id, []) }
    tab = ida.open_tab("/")
    expect tab.texts(css(".taught h2")) == ["Storm", "Flood"]
    expect tab.texts(css(".taught .badge")) == ["Draft", "Open"]
    expect tab.texts(css(".taught footer span")) == ["0 started", "By Ida", "2 started", "By Ida"]
  })
}

test "a draft shows its terms and its hidden weeks" {
  play(() => {
    ida = instructor()
    tab = ida.open_tab("/scenarios/{ida.send(Server.teaching.add(gloves))}")
    expect tab.texts(css(".terms dd")) == ["4 weeks", "50 boxes", "100 boxes", "1 week"]
    expect tab.texts(css(".scoring li")) == [
      "Start with 1,000 points",
      "−5 for each box short",
      "−2 for each box lost",
      "−15 for each week rewound",
    ]
    expect tab.texts(css(".hidden-weeks td:nth-child(2)")) == ["20", "35", "90", "45"]
    expect drawn(tab, ".bar.tone-demand") == [20, 35, 90, 45]
    expect drawn_limit(tab) == 100
    expect tab.texts(css(".benchmarks b")) == ["1,000 points", "600 points"]
  })
}

test "a started scenario can be copied but not deleted, and its copy can be deleted" {
  play(() => {
    ida = instructor()
    id = opened(ida)
    place_orders(joined("Ann"), id, [])
    tab = ida.open_tab("/scenarios/{id}")
    tab.click("More")
    expect not tab.is_visible("Delete…")
    tab.click("Make a copy")
    expect tab.texts(css("h1")) == ["Copy of Flood"] and tab.is_visible("Draft")

    tab.click("More")
    tab.click("Delete…")
    tab.click("Delete")
    expect tab.texts(css(".taught h2")) == ["Flood"]
  })
}

test "a trainee who opens an instructor's address is told why they can't" {
  play(() => {
    tab = joined("Ann").open_tab("/scenarios/{opened(instructor())}")
    expect tab.texts(css("h1")) == ["That's only for instructors."]
    tab.visit("/new-scenario")
    expect tab.texts(css("h1")) == ["That's only for instructors."]
  })
}

test "an instructor rehearses a draft from start to finish, and nothing is saved" {
  play(() => {
    ida = instructor()
    id = ida.send(Server.teaching.add(gloves))
    tab = ida.open_tab("/scenarios/{id}")
    tab.click("Rehearse")
    tab.click("Start week 1")
    for i, quantity in [10, 60, 130] { order_by_form(tab, i + 1, quantity) }
    tab.click("Order anyway")
    order_by_form(tab, 4, 7)
    tab.click("Week 2")
    tab.type(css("textarea"), "I ignored the buses.")
    tab.click("Rewind to week 2")
    tab.click("Rewind")
    for i, quantity in [90, 45, 0] { order_by_form(tab, i + 2, quantity) }
    expect_both_runs(tab)
    expect ida.send(Server.review.standings(id)).is_empty()

    tab.click("Start over")
    expect tab.is_visible("Start week 1")
  })
}
