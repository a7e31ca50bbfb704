// A class's gradebook, and its download.
import test_tabs { BrowserTab, css }
import server/scenarios { becomes_true }
import ../enrolment
import ../gradebook
import ../main { play }
import ../review
import ../teaching
import ../test_helpers/accounts { instructor, joined, signed_in }
import ../test_helpers/courses {
  as_seen, class_of, enrol, opened, opened_to, pat, set_open_to, titled, with_many_pats,
}
import ../test_helpers/runs { finish_with_rewind, place_orders, with_two_classes }
import ../test_helpers/screens { downloaded }

with scenarios, test_tabs

fn headings(tab: BrowserTab) -> List<Text> { tab.texts(css(".gradebook th")) }
fn cells(tab: BrowserTab) -> List<Text> { tab.texts(css(".gradebook td")) }

test "a gradebook keeps a closed scenario's column, and has the present members" {
  play(() => {
    ida = instructor()
    course = with_two_classes(ida)
    set_open_to(ida, course.id, course.spring, false)
    tab = ida.open_tab("/classes/{course.spring}")
    tab.click("Gradebook")
    expect headings(tab) == ["Member", "Gloves"]
    expect cells(tab) == [
      "Ann ann@example.com", "Finished First run 815 Final 955",
      "Bo bo@example.com", "Finished First run 300 Final 300",
      "Cy cy@example.com", "First run, week 3",
      "Di di@example.com", "Not started",
    ]
    expect tab.count(css(".gradebook a")) == 3

    _ = enrol(ida, course.spring, ["Eve", "Ida"])
    expect becomes_true(5s, () => cells(tab).size == 12)
    expect cells(tab)[8..]
      == ["Eve eve@example.com", "Finished First run 1,000 Final 1,000", "Ida ida@example.com", ""]
    expect downloaded(tab, "Download gradebook")[1..] == [
      ["Ann", "ann@example.com", "Finished", "815", "955"],
      ["Bo", "bo@example.com", "Finished", "300", "300"],
      ["Cy", "cy@example.com", "First run, week 3", "", ""],
      ["Di", "di@example.com", "Not started", "", ""],
      ["Eve", "eve@example.com", "Finished", "1000", "1000"],
      ["Ida", "ida@example.com", "", "", ""],
    ]

    tab.click(css(".gradebook tr:nth-child(2) a"))
    expect tab.title() == "Bo in Gloves"
  })
}

test "the columns are the existing scenarios that the viewer teaches, in the order first opened" {
  play(() => {
    (admin, ida, jo, ann) = (signed_in("admin"), instructor(), instructor("Jo"), joined("Ann"))
    spring = class_of(ida, "Spring", ["Ann"])
    masks = jo.send(Server.teaching.add(titled("Masks")))
    (id, deleted) = (opened_to(ida, [copy spring], titled("Gloves")), opened_to(ida, [copy spring]))
    ida.send(Server.teaching.delete(as_seen(ida, deleted)))
    set_open_to(ida, opened(ida, titled("For everyone")), spring, false)
    before = ida.send(Server.gradebook.one(spring))

    set_open_to(admin, masks, spring, true)
    finish_with_rewind(ann, masks)
    for is_open in [false, true] { set_open_to(ida, id, spring, is_open) }
    tab = admin.open_tab("/classes/{spring}/gradebook")
    expect headings(tab) == ["Member", "Gloves", "Masks"]
    expect cells(tab)[1..] == ["Not started", "Finished First run 815 Final 955"]
    expect ida.send(Server.gradebook.one(spring)) == before
    expect before.columns.map(it => it.title) == ["Gloves"]
    expect jo.send(Server.review.standings(masks)).map(it => it.name) == ["Ann"]
  })
}

test "the download is in alphabetical order, has no formulas, and keeps a score below zero" {
  var harsh = titled("=Gloves")
  harsh.brief.scoring.starting_points = 0
  play(() => {
    (ida, zoe) = (instructor(), joined("Zoe"))
    spring = class_of(ida, "Spring", ["Zoe", "de Vries"])
    _ = ida.send(Server.enrolment.add(spring, "=1+1, =sum@example.com"))
    place_orders(zoe, opened_to(ida, [copy spring], harsh), [0, 0, 0, 0])
    tab = ida.open_tab("/classes/{spring}/gradebook")
    rows = downloaded(tab, "Download gradebook")
    expect rows[0][1..]
      == ["Address", "'=Gloves: stage", "'=Gloves: first run", "'=Gloves: final score"]
    expect rows[1..].map(row => row.join("|")) == [
      "'=1+1|'=sum@example.com|Not started||",
      "de Vries|de.vries@example.com|Not started||",
      "Zoe|zoe@example.com|Choosing|-700|",
    ]
  })
}

test "a new class's gradebook is empty, and gains a column as a scenario is opened" {
  play(() => {
    ida = instructor()
    spring = class_of(ida, "Spring", [])
    tab = ida.open_tab("/classes/{spring}/gradebook")
    expect tab.is_visible("Nobody is in this class yet.")
    _ = (enrol(ida, spring, ["Uma"]), opened_to(ida, [copy spring]))
    expect becomes_true(5s, () => cells(tab) == ["Uma uma@example.com", "Not started"])
  })
}

test "a class of 120 is shown 25 at a time, and a search doesn't narrow its download" {
  set_time_limit(2m)
  play(() => {
    ida = instructor()
    tab = ida.open_tab("/classes/{with_many_pats(ida).0}/gradebook")
    expect tab.texts(css(".gradebook td b")) == List.filled_by(25, i => pat(i + 1))

    tab.type("Search members", "pat120")
    expect cells(tab) == ["Pat 120 pat120@example.com", "Not started"]
    rows = downloaded(tab, "Download gradebook")
    expect rows[0]
      == ["Name", "Address", "Gloves: stage", "Gloves: first run", "Gloves: final score"]
    expect rows[1..].map(row => copy row[0]) == List.filled_by(120, i => pat(i + 1))
  })
}
