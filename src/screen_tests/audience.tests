// The part of a scenario's screen that says whom it's open to.
import test_tabs { BrowserTab, css, role }
import server/scenarios { becomes_true }
import ../../share/plan { gloves }
import ../main { play }
import ../teaching
import ../test_helpers/accounts { instructor, joined, signed_in }
import ../test_helpers/courses { class_of, opened_to, set_is_open, set_open_to, titled }
import ../test_helpers/runs { place_orders }
import ../training

with scenarios, test_tabs

fn open_to(tab: BrowserTab, class_name: Str) {
  tab.click("Open to a class")
  tab.click(role(:menuitem, class_name))
}

fn audience(tab: BrowserTab) -> List<Text> { tab.texts(css(".audience li > span")) }

test "the screen opens and closes a scenario for each class and for everyone" {
  play(() => {
    (ida, bo) = (instructor(), joined("Bo"))
    _ = (class_of(ida, "Spring", ["Bo"]), class_of(ida, "Autumn", []))
    tab = ida.open_tab("/scenarios/{ida.send(Server.teaching.add(gloves))}")
    expect audience(tab) == ["Nobody"]
    open_to(tab, "Spring")
    expect audience(tab) == ["Spring"] and bo.send(Server.training.list()).size == 1
    expect tab.has_text(css("hgroup"), "Open Only the classes that it's open to can play it.")

    open_to(tab, "Autumn")
    tab.click("Close to Spring")
    expect audience(tab) == ["Autumn"] and bo.send(Server.training.list()).is_empty()
    tab.click("Open to everyone")
    expect audience(tab) == ["Everyone", "Autumn"] and bo.send(Server.training.list()).size == 1
    tab.click("Close to everyone")
    expect audience(tab) == ["Autumn"]

    tab.click("Open to everyone")
    tab.click("Close altogether")
    expect audience(tab) == ["Nobody"] and tab.is_visible("Closed")
    tab.click("More")
    tab.click("Delete…")
    tab.click("Delete")
    expect tab.address() == "/"
  })
}

test "a scenario that's open to one class is open to its teacher, and closed to the rest" {
  play(() => {
    (ida, ann, bo) = (instructor(), joined("Ann"), joined("Bo"))
    id = opened_to(ida, [class_of(ida, "Winter", ["Ann"])], titled("Gloves"))
    set_is_open(ida, id, true)
    for trainee in [copy ann, copy bo] { place_orders(trainee, id, [5]) }

    tab = ida.open_tab("/scenarios/{id}")
    tab.click("Close to everyone")
    expect tab.texts(css("hgroup .badge")) == ["Open"]
    expect tab.has_text(css("hgroup"), "Only the classes that it's open to can play it.")
    expect ann.open_tab("/").is_visible("Go on with week 2 of 4")
    expect bo.open_tab("/").is_visible("Paused by your instructor")

    tab.click("Close to Winter")
    expect tab.texts(css("hgroup .badge")) == ["Closed"]
    expect tab.has_text(css("hgroup"), "Runs are paused, and nobody new can start.")
    expect ann.open_tab("/").is_visible("Paused by your instructor")
  })
}

test "a teacher sees only a count of the classes that they don't run, and an admin sees whose" {
  play(() => {
    (admin, ida, jo) = (signed_in("admin"), instructor(), instructor("Jo"))
    masks = jo.send(Server.teaching.add(titled("Masks")))
    set_open_to(admin, masks, class_of(ida, "Spring", []), true)
    tab = jo.open_tab("/scenarios/{masks}")
    expect audience(tab) == ["1 class that you don't run"]
    expect not tab.received_text().contains("Spring") and not tab.is_visible("Open to a class")

    set_open_to(admin, masks, class_of(admin, "Autumn", []), true)
    set_open_to(jo, masks, class_of(jo, "Spring", []), true)
    expect becomes_true(5s, () => audience(tab) == ["Spring", "2 classes that you don't run"])
    expect audience(admin.open_tab("/scenarios/{masks}"))
      == ["Spring (Jo)", "Autumn", "Spring (Ida)"]

    // Jo may not have noticed those openings, so the first press is stopped.
    tab.click("Close altogether")
    expect audience(tab).size == 2 and tab.screen().contains("That wasn't saved")
    tab.click("Close altogether")
    expect audience(tab) == ["Nobody"]
  })
}

test "a twin that's only open to an empty class is warned of at every opening" {
  play(() => {
    ida = instructor()
    (spring, _) = (class_of(ida, "Spring", []), class_of(ida, "Autumn", []))
    tab = ida.open_tab("/scenarios/{opened_to(ida, [spring], titled("Gloves"))}")
    tab.click("More")
    tab.click("Make a copy")
    open_to(tab, "Autumn")
    expect tab.has_text(role(:dialog), "the same demand in every week as “Gloves”.")
    tab.click("Cancel")
    expect tab.is_visible("Draft") and audience(tab) == ["Nobody"]

    for class_name in ["Autumn", "Spring"] {
      open_to(tab, class_name)
      tab.click("Open anyway")
    }

    tab.click("Open to everyone")
    tab.click("Open anyway")
    expect audience(tab) == ["Everyone", "Autumn", "Spring"]
  })
}
