// An instructor's screen for one scenario. audience.tests and scenario_results.tests have its
// parts.
import test_tabs { css }
import server/scenarios
import ../../share/plan { gloves }
import ../main { play }
import ../teaching
import ../test_helpers/accounts { instructor, joined }
import ../test_helpers/charts { drawn, drawn_limit }
import ../test_helpers/courses { opened }
import ../test_helpers/runs { place_orders }
import ../training

with scenarios, test_tabs

test "an instructor loads an example, opens it to trainees and closes it" {
  play(() => {
    (tab, ann) = (instructor().open_tab("/"), joined("Ann"))
    expect tab.has_text(css(".empty"), "There are no scenarios yet.")
    tab.click("Start from an example")
    tab.click("Gloves in a flood")
    expect tab.texts(css("h1")) == ["Floods in the Maren Delta"] and tab.is_visible("Draft")

    tab.click("Open to everyone")
    tab.click("Open anyway")
    expect ann.send(Server.training.list()).size == 1
    tab.click("Close altogether")
    expect tab.is_visible("Closed") and ann.send(Server.training.list()).is_empty()
  })
}

test "a draft shows its terms and its hidden weeks" {
  play(() => {
    ida = instructor()
    tab = ida.open_tab("/scenarios/{ida.send(Server.teaching.add(gloves))}")
    expect tab.texts(css(".terms dd")) == ["4 weeks", "50 boxes", "100 boxes", "1 week"]
    expect tab.texts(css(".scoring li")) == [
      "Start with 1,000 points",
      "−5 for each box short",
      "−2 for each box lost",
      "−15 for each week rewound",
    ]
    expect tab.texts(css(".hidden-weeks td:nth-child(2)")) == ["20", "35", "90", "45"]
    expect drawn(tab, ".bar.tone-demand") == [20, 35, 90, 45]
    expect drawn_limit(tab) == 100
    expect tab.texts(css(".benchmarks b")) == ["1,000 points", "600 points"]
  })
}

test "a started scenario can be copied but not deleted, and its copy can be deleted" {
  play(() => {
    ida = instructor()
    id = opened(ida)
    place_orders(joined("Ann"), id, [])
    tab = ida.open_tab("/scenarios/{id}")
    tab.click("More")
    expect not tab.is_visible("Delete…")
    tab.click("Make a copy")
    expect tab.texts(css("h1")) == ["Copy of Flood"] and tab.is_visible("Draft")

    tab.click("More")
    tab.click("Delete…")
    tab.click("Delete")
    expect tab.texts(css(".taught h2")) == ["Flood"]
  })
}

test "a trainee who opens an instructor's address is told why they can't" {
  play(() => {
    tab = joined("Ann").open_tab("/scenarios/{opened(instructor())}")
    expect tab.texts(css("h1")) == ["That's only for instructors."]
    tab.visit("/new-scenario")
    expect tab.texts(css("h1")) == ["That's only for instructors."]
  })
}
