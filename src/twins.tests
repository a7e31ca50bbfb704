// The warning that a scenario has the same demand as another.
import test_tabs { BrowserTab, css, role }
import server/scenarios { becomes_true, TestClient, wait }
import ../share/plan { HiddenWeek, Name }
import ./main { play }
import ./test_helpers/accounts { instructor, joined, signed_in }
import ./test_helpers/courses { opened, set_is_open, titled }
import ./test_helpers/runs { place_orders }
import ./training

fn with_demand(title: Name, demand: [Quantity]) -> Plan {
  Plan { ..titled(title), weeks: demand.map(it => HiddenWeek { demand: it, report: title }) }
}

fn twins_of(teacher: TestClient, id: Str) -> List<Twin> { teacher.send(Server.teaching.twins(id)) }

test "a twin has the same demand in every week, whatever else differs" with scenarios {
  play(() => {
    ida = instructor()
    gloves_id = opened(ida, with_demand("Gloves", [10, 20, 30]))
    expect twins_of(ida, gloves_id).is_empty()

    var twin = with_demand("Aprons", [10, 20, 30])
    twin.brief.depot.delay = 2
    expect twins_of(ida, ida.send(Server.teaching.add(twin))) == [:scenario(gloves_id, "Gloves")]

    others: List<List<Quantity>> = [[10, 20, 31], [10, 20, 30, 0], [10, 20], [30, 20, 10]]
    for demand in others {
      expect twins_of(ida, opened(ida, with_demand("Gloves", demand))).is_empty()
    }
  })
}

test "a twin only counts while it's open, or once anyone has started it" with scenarios {
  play(() => {
    (ida, plan) = (instructor(), with_demand("Gloves", [10, 20, 30]))
    (id, other) = (ida.send(Server.teaching.add(plan)), ida.send(Server.teaching.add(plan)))
    expect twins_of(ida, id).is_empty()
    set_is_open(ida, other, true)
    expect twins_of(ida, id) == [:scenario(other, "Gloves")] and twins_of(ida, other).is_empty()
    set_is_open(ida, other, false)
    expect twins_of(ida, id).is_empty()

    set_is_open(ida, other, true)
    place_orders(joined("Ann"), other, [])
    set_is_open(ida, other, false)
    expect twins_of(ida, id) == [:scenario(other, "Gloves")] and twins_of(ida, other).is_empty()
  })
}

test "an example is always a twin, and someone else's scenario is one only for an admin"
    with scenarios {
  example = each(Example.all)
  play(() => {
    (ida, jo) = (instructor(), instructor("Jo"))
    id = ida.send(Server.teaching.add_example(example))
    expect twins_of(ida, id) == [:example(example)]

    (first, second) = (opened(jo, example.plan()), opened(jo, example.plan()))
    title = example.plan().brief.title
    expect twins_of(ida, id) == [:example(example)]
    expect twins_of(signed_in("admin"), id)
      == [:example(example), :scenario(second, title), :scenario(first, title)]
  })
}

// ## On the screen

fn warning_of(twin: Str) -> Text {
  "This scenario has the same demand in every week as {twin}. Trainees may learn the demand from it."
}

fn warnings(tab: BrowserTab) -> List<Text> { tab.texts(css(".twins")) }

test "opening a copy warns of its original, and then each names the other"
    with scenarios, test_tabs {
  play(() => {
    (ida, ann) = (instructor(), joined("Ann"))
    original = opened(ida, with_demand("Gloves", [10, 20, 30]))
    tab = ida.open_tab("/scenarios/{original}")
    tab.click("More")
    tab.click("Make a copy")
    tab.click("Edit")
    tab.type("Title", "Aprons")
    tab.type("Delivery delay in weeks", "2")
    tab.click("Save")
    original_tab = ida.open_tab("/scenarios/{original}")
    expect warnings(tab) == [warning_of("“Gloves”")] and warnings(original_tab).is_empty()

    tab.click("Open to everyone")
    expect tab.has_text(role(:dialog), warning_of("“Gloves”"))
    tab.click("Cancel")
    expect tab.is_visible("Draft") and ann.send(Server.training.list()).size == 1

    tab.click("Open to everyone")
    tab.click("Open anyway")
    expect ann.send(Server.training.list()).size == 2
    expect warnings(tab) == [warning_of("“Gloves”")]
    expect becomes_true(5s, () => warnings(original_tab) == [warning_of("“Aprons”")])
    expect not ann.open_tab("/exercises/{original}").received_text().contains("Aprons")

    // Nobody started the copy, so closing it ends the original's warning. Reopening asks again.
    tab.click("Close altogether")
    expect becomes_true(5s, () => warnings(original_tab).is_empty())
    wait(1s)
    tab.click("Open to everyone")
    expect tab.has_text(role(:dialog), warning_of("“Gloves”"))
  })
}

test "a near copy opens in one click, and is warned of once it's edited into a twin"
    with scenarios, test_tabs {
  has_extra_week = each(false, true)
  play(() => {
    ida = instructor()
    _ = opened(ida, with_demand("Gloves", [10, 20, 30]))
    near = with_demand("Aprons", if has_extra_week { [10, 20, 30, 0] } else { [10, 20, 31] })
    tab = ida.open_tab("/scenarios/{ida.send(Server.teaching.add(near))}")
    tab.click("Open to everyone")
    expect tab.is_visible("Close altogether") and warnings(tab).is_empty()

    tab.click("Edit")
    if has_extra_week {
      tab.click("Remove the last week")
      tab.click("Remove")
    }

    tab.type("Demand in week 3", "30")
    tab.click("Save")
    expect warnings(tab) == [warning_of("“Gloves”")]
  })
}

test "an example's warning is the same whether or not a colleague has opened it"
    with scenarios, test_tabs {
  has_jo_opened = each(false, true)
  play(() => {
    (ida, jo) = (instructor(), instructor("Jo"))
    if has_jo_opened {
      set_is_open(jo, jo.send(Server.teaching.add_example(:flood)), true)
    }

    tab = ida.open_tab("/scenarios/{ida.send(Server.teaching.add_example(:flood))}")
    warning = warning_of("the built-in example “Gloves in a flood”")
    expect warnings(tab) == [warning]
    tab.click("Open to everyone")
    expect tab.has_text(role(:dialog), warning)
  })
}

test "a scenario that's named beside an example doesn't sound like one" with scenarios, test_tabs {
  play(() => {
    ida = instructor()
    _ = opened(ida, with_demand("Aprons", Example.flood.plan().demand()))
    tab = ida.open_tab("/scenarios/{ida.send(Server.teaching.add_example(:flood))}")
    expect warnings(tab) == [
      "This scenario has the same demand in every week as “Aprons” and the built-in example “Gloves in a flood”. Trainees may learn the demand from them.",
    ]
  })
}

test "only an admin is warned of twins by different authors, and sees each named"
    with scenarios, test_tabs {
  play(() => {
    (ida, jo) = (instructor(), instructor("Jo"))
    _ = opened(jo, with_demand("Masks", [5, 6, 7]))
    address = "/scenarios/{ida.send(Server.teaching.add(with_demand("Gowns", [5, 6, 7])))}"
    (tab, admin_tab) = (ida.open_tab(address), signed_in("admin").open_tab(address))
    expect warnings(tab).is_empty() and warnings(admin_tab) == [warning_of("“Masks”")]

    _ = opened(jo, with_demand("Visors", [5, 6, 7]))
    admin_tab.reload()
    expect warnings(admin_tab) == [
      "This scenario has the same demand in every week as “Visors” and “Masks”. Trainees may learn the demand from them.",
    ]

    tab.click("Open to everyone")
    expect tab.is_visible("Close altogether") and not tab.received_text().contains("Masks")
  })
}

test "opening warns of a twin that the screen hasn't heard of yet" with scenarios, test_tabs {
  play(() => {
    ida = instructor()
    tab = ida.open_tab("/scenarios/{ida.send(Server.teaching.add(with_demand("Aprons", [1, 2])))}")
    tab.set_network(:offline)
    _ = opened(ida, with_demand("Gloves", [1, 2]))
    expect warnings(tab).is_empty()
    tab.click("Open to everyone")
    tab.set_network(:ok)
    expect becomes_true(10s, () => tab.has_text(role(:dialog), warning_of("“Gloves”")))
  })
}
