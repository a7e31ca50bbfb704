// Writing and editing a scenario through the page.
import test_tabs { css }
import server/scenarios
import ../../share/plan { gloves, HiddenWeek, Plan }
import ../examples { Example }
import ../main { play }
import ../teaching
import ../test_helpers/accounts { instructor, joined }
import ../test_helpers/charts { drawn }
import ../test_helpers/courses { opened }
import ../test_helpers/runs { place_orders }
import ../test_helpers/screens { type_in_gloves }

with scenarios, test_tabs

test "a new scenario is saved as it was typed, and only once if the reply is lost" {
  play(() => {
    ida = instructor()
    tab = ida.open_tab("/")
    tab.click("New scenario")
    type_in_gloves(tab)
    expect tab.texts(css(".benchmarks b")) == ["1,000 points", "600 points"]
    tab.set_network(:lost_reply(1), only: "/_calls/teaching/add")
    tab.click("Save as a draft")
    scenarios.wait(30s)

    [listed] = ida.send(Server.teaching.list()) else panic("there should be one scenario")
    expect ida.send(Server.teaching.one(listed.id)).plan == gloves
    expect tab.address() == "/scenarios/{listed.id}"
  })
}

test "each mistake is explained, and nothing is saved" {
  (label, text, message) = each(
    ("Demand in week 2", "-3", "Enter a whole number from 0 to 99,999."),
    ("Opening stock", "101", "The opening stock has to fit within the storage limit."),
    ("Delivery delay in weeks", "4", "Shorten the delivery delay or add weeks"),
    ("Per week rewound", "0", "Enter a whole number from 1 to 1,000,000."),
  )

  play(() => {
    ida = instructor()
    id = ida.send(Server.teaching.add(gloves))
    tab = ida.open_tab("/scenarios/{id}/edit")
    tab.type(label, text)
    tab.click("Save")
    expect tab.has_text(css("form"), message) and tab.value(label) == text
    expect ida.send(Server.teaching.one(id)).plan == gloves
  })
}

test "the preview warns of a shortage that no order could prevent, and the edit is saved" {
  play(() => {
    ida = instructor()
    tab = ida.open_tab("/scenarios/{ida.send(Server.teaching.add(gloves))}")
    tab.click("Edit")
    tab.type("Demand in week 3", "112")
    expect tab.has_text(css(".alert"), "Even perfect orders leave the wards 12 boxes short.")
    expect drawn(tab, ".bar") == [20, 35, 112, 45]
    tab.click("Save")
    expect tab.texts(css(".hidden-weeks td:nth-child(2)")) == ["20", "35", "112", "45"]
    expect tab.texts(css(".benchmarks b"))[0] == "940 points"
  })
}

test "an edit is refused if a trainee starts while it's being typed" {
  play(() => {
    ida = instructor()
    id = opened(ida)
    tab = ida.open_tab("/scenarios/{id}/edit")
    tab.type("Demand in week 1", "99")
    place_orders(joined("Ann"), id, [])
    tab.click("Save")
    expect tab.has_text(css("form"), "so it can't be edited or deleted")
    expect ida.send(Server.teaching.one(id)).plan == gloves
    tab.click("Cancel")
    tab.click("Discard changes")
    expect not tab.is_visible("Edit")
  })
}

test "an edit that a trainee's start has overtaken can be saved as a copy" {
  play(() => {
    ida = instructor()
    id = opened(ida)
    tab = ida.open_tab("/scenarios/{id}/edit")
    tab.type("Demand in week 1", "99")
    place_orders(joined("Ann"), id, [])
    tab.click("Save")
    tab.click("Save as a copy")
    expect tab.texts(css("h1")) == ["Copy of Flood"] and tab.is_visible("Draft")
    expect tab.texts(css(".hidden-weeks td:nth-child(2)")) == ["99", "35", "90", "45"]
  })
}

type Whereabouts = in_the_editor | on_its_screen | gone_home

// The scenario and the edit differ in every field, and in their number of weeks.
test "every change survives a trainee's start, wherever the instructor is at the time" {
  whereabouts = each(Whereabouts.all)
  original = Plan {
    ..Example.cholera.plan(),
    weeks: List.filled(8, HiddenWeek { demand: 7, report: "No change." }),
  }

  play(() => {
    ida = instructor()
    id = opened(ida, original)
    var tab = ida.open_tab("/scenarios/{id}/edit")
    type_in_gloves(tab)
    if whereabouts is :on_its_screen { tab.click(css(".back-link")) }
    if whereabouts is :gone_home { tab.close() }
    place_orders(joined("Ann"), id, [])
    scenarios.wait(15s)

    if whereabouts is :gone_home { tab = ida.open_tab("/scenarios/{id}") }
    if whereabouts is not :in_the_editor { tab.click("Open your unsaved edit") }
    tab.set_network(each(:ok, :lost_reply(1)), only: "/_calls/teaching/add", optional: true)
    tab.click("Save as a copy")
    scenarios.wait(30s)

    plans = ida.send(Server.teaching.list()).map(it => ida.send(Server.teaching.one(it.id)).plan)
    expect plans == [gloves, copy original]
    tab.visit("/scenarios/{id}")
    expect not tab.is_visible("Open your unsaved edit")
  })
}
