// An instructor's screen for one scenario. audience.tests and scenario_results.tests have its
// parts.
import test_tabs { BrowserTab, css, role }
import server/scenarios { becomes_true, wait }
import ../../share/plan { gloves, Name }
import ../examples { Example }
import ../main { play }
import ../teaching
import ../test_helpers/accounts { instructor, joined, signed_in }
import ../test_helpers/charts { drawn, drawn_limit }
import ../test_helpers/courses { opened, set_is_open, titled, with_demand }
import ../test_helpers/runs { place_orders }
import ../training

with scenarios, test_tabs

test "an instructor loads an example, opens it to trainees and closes it" {
  play(() => {
    (tab, ann) = (instructor().open_tab("/"), joined("Ann"))
    expect tab.has_text(css(".empty"), "There are no scenarios yet.")
    tab.click("Start from an example")
    tab.click("Gloves in a flood")
    expect tab.texts(css("h1")) == ["Floods in the Maren Delta"] and tab.is_visible("Draft")

    tab.click("Open to everyone")
    tab.click("Open anyway")
    expect ann.send(Server.training.list()).size == 1
    tab.click("Close altogether")
    expect tab.is_visible("Closed") and ann.send(Server.training.list()).is_empty()
  })
}

test "a draft shows its terms and its hidden weeks" {
  play(() => {
    ida = instructor()
    tab = ida.open_tab("/scenarios/{ida.send(Server.teaching.add(gloves))}")
    expect tab.texts(css(".terms dd")) == ["4 weeks", "50 boxes", "100 boxes", "1 week"]
    expect tab.texts(css(".scoring li")) == [
      "Start with 1,000 points",
      "−5 for each box short",
      "−2 for each box lost",
      "−15 for each week rewound",
    ]
    expect tab.texts(css(".hidden-weeks td:nth-child(2)")) == ["20", "35", "90", "45"]
    expect drawn(tab, ".bar.tone-demand") == [20, 35, 90, 45]
    expect drawn_limit(tab) == 100
    expect tab.texts(css(".benchmarks b")) == ["1,000 points", "600 points"]
  })
}

test "a started scenario can be copied but not deleted, and its copy can be deleted" {
  play(() => {
    ida = instructor()
    id = opened(ida)
    place_orders(joined("Ann"), id, [])
    tab = ida.open_tab("/scenarios/{id}")
    tab.click("More")
    expect not tab.is_visible("Delete…")
    tab.click("Make a copy")
    expect tab.texts(css("h1")) == ["Copy of Flood"] and tab.is_visible("Draft")

    tab.click("More")
    tab.click("Delete…")
    tab.click("Delete")
    expect tab.texts(css(".taught h2")) == ["Flood"]
  })
}

test "a copy keeps its original's title if there's no room to say that it's a copy" {
  (length, prefix) = each((72, "Copy of "), (73, ""))
  title = Name.of("a".repeat(length)) else never
  play(() => {
    ida = instructor()
    tab = ida.open_tab("/scenarios/{opened(ida, titled(title))}")
    tab.click("More")
    tab.click("Make a copy")
    expect tab.texts(css("h1")) == ["{prefix}{title}"] and tab.is_visible("Draft")
  })
}

test "a trainee who opens an instructor's address is told why they can't" {
  play(() => {
    tab = joined("Ann").open_tab("/scenarios/{opened(instructor())}")
    expect tab.texts(css("h1")) == ["That's only for instructors."]
    tab.visit("/new-scenario")
    expect tab.texts(css("h1")) == ["That's only for instructors."]
  })
}

// ## The warning of a twin

fn warning_of(twin: Str) -> Text {
  "This scenario has the same demand in every week as {twin}. Trainees may learn the demand from it."
}

fn warnings(tab: BrowserTab) -> List<Text> { tab.texts(css(".twins")) }

test "opening a copy warns of its original, and then each names the other" {
  play(() => {
    (ida, ann) = (instructor(), joined("Ann"))
    original = opened(ida, with_demand("Gloves", [10, 20, 30]))
    tab = ida.open_tab("/scenarios/{original}")
    tab.click("More")
    tab.click("Make a copy")
    tab.click("Edit")
    tab.type("Title", "Aprons")
    tab.type("Delivery delay in weeks", "2")
    tab.click("Save")
    original_tab = ida.open_tab("/scenarios/{original}")
    expect warnings(tab) == [warning_of("“Gloves”")] and warnings(original_tab).is_empty()

    tab.click("Open to everyone")
    expect tab.has_text(role(:dialog), warning_of("“Gloves”"))
    tab.click("Cancel")
    expect tab.is_visible("Draft") and ann.send(Server.training.list()).size == 1

    tab.click("Open to everyone")
    tab.click("Open anyway")
    expect ann.send(Server.training.list()).size == 2
    expect warnings(tab) == [warning_of("“Gloves”")]
    expect becomes_true(5s, () => warnings(original_tab) == [warning_of("“Aprons”")])
    expect not ann.open_tab("/exercises/{original}").received_text().contains("Aprons")

    // Nobody started the copy, so closing it ends the original's warning. Reopening asks again.
    tab.click("Close altogether")
    expect becomes_true(5s, () => warnings(original_tab).is_empty())
    wait(1s)
    tab.click("Open to everyone")
    expect tab.has_text(role(:dialog), warning_of("“Gloves”"))
  })
}

test "a near copy opens in one click, and is warned of once it's edited into a twin" {
  has_extra_week = each(false, true)
  play(() => {
    ida = instructor()
    _ = opened(ida, with_demand("Gloves", [10, 20, 30]))
    near = with_demand("Aprons", if has_extra_week { [10, 20, 30, 0] } else { [10, 20, 31] })
    tab = ida.open_tab("/scenarios/{ida.send(Server.teaching.add(near))}")
    tab.click("Open to everyone")
    expect tab.is_visible("Close altogether") and warnings(tab).is_empty()

    tab.click("Edit")
    if has_extra_week {
      tab.click("Remove the last week")
      tab.click("Remove")
    }

    tab.type("Demand in week 3", "30")
    tab.click("Save")
    expect warnings(tab) == [warning_of("“Gloves”")]
  })
}

test "an example's warning is the same whether or not a colleague has opened it" {
  has_jo_opened = each(false, true)
  play(() => {
    (ida, jo) = (instructor(), instructor("Jo"))
    if has_jo_opened {
      set_is_open(jo, jo.send(Server.teaching.add_example(:flood)), true)
    }

    tab = ida.open_tab("/scenarios/{ida.send(Server.teaching.add_example(:flood))}")
    warning = warning_of("the built-in example “Gloves in a flood”")
    expect warnings(tab) == [warning]
    tab.click("Open to everyone")
    expect tab.has_text(role(:dialog), warning)
  })
}

test "a scenario that's named beside an example doesn't sound like one" {
  play(() => {
    ida = instructor()
    _ = opened(ida, with_demand("Aprons", Example.flood.plan().demand()))
    tab = ida.open_tab("/scenarios/{ida.send(Server.teaching.add_example(:flood))}")
    expect warnings(tab) == [
      "This scenario has the same demand in every week as “Aprons” and the built-in example “Gloves in a flood”. Trainees may learn the demand from them.",
    ]
  })
}

test "only an admin is warned of twins by different authors, and sees each named" {
  play(() => {
    (ida, jo) = (instructor(), instructor("Jo"))
    _ = opened(jo, with_demand("Masks", [5, 6, 7]))
    address = "/scenarios/{ida.send(Server.teaching.add(with_demand("Gowns", [5, 6, 7])))}"
    (tab, admin_tab) = (ida.open_tab(address), signed_in("admin").open_tab(address))
    expect warnings(tab).is_empty() and warnings(admin_tab) == [warning_of("“Masks”")]

    _ = opened(jo, with_demand("Visors", [5, 6, 7]))
    admin_tab.reload()
    expect warnings(admin_tab) == [
      "This scenario has the same demand in every week as “Visors” and “Masks”. Trainees may learn the demand from them.",
    ]

    tab.click("Open to everyone")
    expect tab.is_visible("Close altogether") and not tab.received_text().contains("Masks")
  })
}

test "opening warns of a twin that the screen hasn't heard of yet" {
  play(() => {
    ida = instructor()
    tab = ida.open_tab("/scenarios/{ida.send(Server.teaching.add(with_demand("Aprons", [1, 2])))}")
    tab.set_network(:offline)
    _ = opened(ida, with_demand("Gloves", [1, 2]))
    expect warnings(tab).is_empty()
    tab.click("Open to everyone")
    tab.set_network(:ok)
    expect becomes_true(10s, () => tab.has_text(role(:dialog), warning_of("“Gloves”")))
  })
}
