// Writing and editing a scenario through the page.
import calls { Edit }
import test_tabs { BrowserTab, css }
import server/scenarios
import ../../share/plan { gloves, HiddenWeek, Plan }
import ../examples { Example }
import ../main { play }
import ../teaching
import ../test_helpers/accounts { instructor, joined, signed_in }
import ../test_helpers/charts { drawn }
import ../test_helpers/courses { opened }
import ../test_helpers/runs { place_orders }
import ../test_helpers/screens { is_asking, type_in_gloves }

with scenarios, test_tabs

test "a new scenario is saved as it was typed, and only once if the reply is lost" {
  play(() => {
    ida = instructor()
    tab = ida.open_tab("/")
    tab.click("New scenario")
    type_in_gloves(tab)
    expect tab.texts(css(".benchmarks b")) == ["1,000 points", "600 points"]
    tab.set_network(:lost_reply(1), only: "/_calls/teaching/add")
    tab.click("Save as a draft")
    scenarios.wait(30s)

    [listed] = ida.send(Server.teaching.list()) else panic("there should be one scenario")
    expect ida.send(Server.teaching.one(listed.id)).plan == gloves
    expect tab.address() == "/scenarios/{listed.id}"
  })
}

test "each mistake is explained, and nothing is saved" {
  (label, text, message) = each(
    ("Demand in week 2", "-3", "Enter a whole number from 0 to 99,999."),
    ("Opening stock", "101", "The opening stock has to fit within the storage limit."),
    ("Delivery delay in weeks", "4", "Shorten the delivery delay or add weeks"),
    ("Per week rewound", "0", "Enter a whole number from 1 to 1,000,000."),
  )

  play(() => {
    ida = instructor()
    id = ida.send(Server.teaching.add(gloves))
    tab = ida.open_tab("/scenarios/{id}/edit")
    tab.type(label, text)
    tab.click("Save")
    expect tab.has_text(css("form"), message) and tab.value(label) == text
    expect ida.send(Server.teaching.one(id)).plan == gloves
  })
}

test "the preview warns of a shortage that no order could prevent, and the edit is saved" {
  play(() => {
    ida = instructor()
    tab = ida.open_tab("/scenarios/{ida.send(Server.teaching.add(gloves))}")
    tab.click("Edit")
    tab.type("Demand in week 3", "112")
    expect tab.has_text(css(".alert"), "Even perfect orders leave the wards 12 boxes short.")
    expect drawn(tab, ".bar") == [20, 35, 112, 45]
    tab.click("Save")
    expect tab.texts(css(".hidden-weeks td:nth-child(2)")) == ["20", "35", "112", "45"]
    expect tab.texts(css(".benchmarks b"))[0] == "940 points"
  })
}

test "an edit is refused if a trainee starts while it's being typed" {
  play(() => {
    ida = instructor()
    id = opened(ida)
    tab = ida.open_tab("/scenarios/{id}/edit")
    tab.type("Demand in week 1", "99")
    place_orders(joined("Ann"), id, [])
    tab.click("Save")
    expect tab.has_text(css("form"), "so it can't be edited or deleted")
    expect ida.send(Server.teaching.one(id)).plan == gloves
    tab.click("Cancel")
    tab.click("Discard changes")
    expect not tab.is_visible("Edit")
  })
}

test "an edit that a trainee's start has overtaken can be saved as a copy" {
  play(() => {
    ida = instructor()
    id = opened(ida)
    tab = ida.open_tab("/scenarios/{id}/edit")
    tab.type("Demand in week 1", "99")
    place_orders(joined("Ann"), id, [])
    tab.click("Save")
    tab.click("Save as a copy")
    expect tab.texts(css("h1")) == ["Copy of Flood"] and tab.is_visible("Draft")
    expect tab.texts(css(".hidden-weeks td:nth-child(2)")) == ["99", "35", "90", "45"]
  })
}

type Whereabouts = in_the_editor | on_its_screen | gone_home

// The scenario and the edit differ in every field, and in their number of weeks.
test "every change survives a trainee's start, wherever the instructor is at the time" {
  whereabouts = each(Whereabouts.all)
  original = Plan {
    ..Example.cholera.plan(),
    weeks: List.filled(8, HiddenWeek { demand: 7, report: "No change." }),
  }

  play(() => {
    ida = instructor()
    id = opened(ida, original)
    var tab = ida.open_tab("/scenarios/{id}/edit")
    type_in_gloves(tab)
    if whereabouts is :on_its_screen { tab.click(css(".back-link")) }
    if whereabouts is :gone_home { tab.close() }
    place_orders(joined("Ann"), id, [])
    scenarios.wait(15s)

    if whereabouts is :gone_home { tab = ida.open_tab("/scenarios/{id}") }
    if whereabouts is not :in_the_editor { tab.click("Open your unsaved edit") }
    tab.set_network(each(:ok, :lost_reply(1)), only: "/_calls/teaching/add", optional: true)
    tab.click("Save as a copy")
    scenarios.wait(30s)

    plans = ida.send(Server.teaching.list()).map(it => ida.send(Server.teaching.one(it.id)).plan)
    expect plans == [gloves, copy original]
    tab.visit("/scenarios/{id}")
    expect not tab.is_visible("Open your unsaved edit")
  })
}

// ## Discarding
// The editor asks before it throws writing away, and declining changes nothing.

fn week_count(tab: BrowserTab) -> Int { tab.count(css(".week-row input")) }

test "Cancel asks before it erases a briefing, even one from before a reload" {
  play(() => {
    tab = instructor().open_tab("/")
    tab.click("New scenario")
    tab.click("Cancel")
    expect not is_asking(tab) and tab.address() == "/"

    tab.click("New scenario")
    tab.type("Briefing", "The river is rising.")
    tab.reload()
    tab.click("Cancel")
    expect tab.has_text(css("dialog"), "will be lost")
    tab.press("escape")
    expect tab.value("Briefing") == "The river is rising."
    tab.reload()
    expect tab.value("Briefing") == "The river is rising."

    tab.click("Cancel")
    tab.click("Discard changes")
    tab.click("New scenario")
    expect tab.value("Briefing") == ""
    tab.click("Sign out")
    expect tab.is_visible("Welcome")
  })
}

test "removing a week asks only if it has a report, and Cancel then keeps the saved weeks" {
  var saved = copy gloves
  saved.weeks[3].report = "The road is open."
  play(() => {
    ida = instructor()
    id = ida.send(Server.teaching.add(saved))
    tab = ida.open_tab("/scenarios/{id}/edit")
    tab.click("Add a week")
    tab.click("Remove the last week")
    expect not is_asking(tab) and week_count(tab) == 4

    tab.click("Remove the last week")
    expect tab.is_visible("Remove week 4?")
    tab.click("Keep it")
    expect tab.value("Demand in week 4") == "45"
    expect tab.value("Report for week 4") == "The road is open."
    tab.click("Remove the last week")
    tab.click("Remove")
    expect week_count(tab) == 3

    tab.click("Cancel")
    tab.click("Discard changes")
    expect tab.address() == "/scenarios/{id}" and ida.send(Server.teaching.one(id)).plan == saved
  })
}

// ## Discarding, beside other people and other tabs

test "Cancel asks about an earlier visit's writing, whatever a colleague has saved since" {
  var theirs = copy gloves
  if each(false, true) { _ = theirs.weeks.pop() } else { theirs.weeks[3].report = "Theirs." }
  play(() => {
    ida = instructor()
    id = ida.send(Server.teaching.add(gloves))
    var tab = ida.open_tab("/scenarios/{id}/edit")
    tab.type("Report for week 4", "Mine.")
    tab.close()
    _ = signed_in("admin").send(Server.teaching.update(id, Edit.of(gloves, theirs)))

    tab = ida.open_tab("/scenarios/{id}/edit")
    tab.click("Cancel")
    tab.click("Keep editing")
    expect tab.screen().contains("Mine.") or tab.value("Report for week 4") == "Mine."
    tab.click("Cancel")
    tab.click("Discard changes")
    tab.click("Sign out")
    expect tab.is_visible("Welcome")
  })
}

test "Cancel in an untouched form asks nothing, and leaves another tab's writing alone" {
  play(() => {
    ida = instructor()
    writing = ida.open_tab("/new-scenario")
    writing.type("Briefing", "A thought.")
    untouched = ida.open_tab("/new-scenario")
    untouched.click("Cancel")
    expect untouched.address() == "/"
    writing.reload()
    expect writing.value("Briefing") == "A thought."
  })
}

test "Cancel asks even if the browser couldn't store the writing" {
  play(() => {
    tab = instructor().open_tab("/new-scenario")
    tab.set_storage_full(true)
    tab.type("Briefing", "A thought.")
    tab.click("Cancel")
    expect is_asking(tab)
  })
}

test "agreeing to remove one week never removes another that a colleague has just added" {
  var saved = copy gloves
  saved.weeks[3].report = "The road is open."
  var theirs = copy saved
  theirs.weeks.push(HiddenWeek { demand: 7, report: "Theirs." })
  play(() => {
    ida = instructor()
    id = ida.send(Server.teaching.add(saved))
    tab = ida.open_tab("/scenarios/{id}/edit")
    tab.click("Remove the last week")
    _ = signed_in("admin").send(Server.teaching.update(id, Edit.of(saved, theirs)))
    scenarios.wait(5s)
    tab.click("Remove")
    expect week_count(tab) == 5 and tab.screen().contains("so none was removed.")
  })
}

// ## Discarding, after any steps

type Answer = agree | keep | escape | second_enter

// An entry is typed as it's written here, and `as_saved` puts back what the form began with.
type Entry = words | spaces | nothing | as_saved

type Step =
  | brief(Entry)
  | report(Entry)
  | demand(Entry)
  | add_week
  | remove_week(Answer)
  | cancel(Answer)
  | reload
  | come_back

type Steps = List<Step> where it.size <= 8

// Spaces around a number aren't part of it.
data TypedWeek { demand: Text = "", report: Text = "" }
data Typed { briefing: Text, weeks: List<TypedWeek> }

fn typed_in(tab: BrowserTab) -> Typed {
  Typed {
    briefing: tab.value("Briefing"),
    weeks: List.filled_by(week_count(tab), i => TypedWeek {
      demand: tab.value("Demand in week {i + 1}").trim(),
      report: tab.value("Report for week {i + 1}"),
    }),
  }
}

// Returns what it typed.
fn enter(tab: BrowserTab, label: Str, entry: Entry, saved: Str) -> Text {
  text: Text = match entry {
    :words => "A thought."
    :spaces => "  "
    :nothing => ""
    :as_saved => saved
  }

  tab.type(label, text)
  text
}

// Presses a button, which has to ask just if `would_lose`. Returns whether it should take effect.
fn press(tab: BrowserTab, button: Str, would_lose: Bool, answer: Answer) -> Bool {
  tab.press_in(button, "enter")
  expect is_asking(tab) == would_lose
  if not would_lose { return true }

  (decline, accept) = if button == "Cancel" {
    ("Keep editing", "Discard changes")
  } else {
    ("Keep it", "Remove")
  }

  match answer {
    :agree => tab.click(accept)
    :keep => tab.click(decline)
    :escape => tab.press("escape")
    :second_enter => tab.press("enter")
  }

  expect not is_asking(tab)
  answer is :agree
}

fn expect_nothing_lost(is_new: Bool, steps: [Step]) {
  ida = instructor()
  id = ida.send(Server.teaching.add(gloves))
  address: Text = if is_new { "/new-scenario" } else { "/scenarios/{id}/edit" }
  var tab = ida.open_tab(address)
  saved = typed_in(tab)
  var typed = copy saved
  for step in steps {
    last = typed.weeks.size - 1
    saved_week = saved.weeks.get(last) else TypedWeek {}
    match step {
      :brief(entry) => typed.briefing = enter(tab, "Briefing", entry, saved.briefing)
      :report(entry) => typed.weeks[last].report =
        enter(tab, "Report for week {last + 1}", entry, saved_week.report)
      :demand(entry) => typed.weeks[last].demand =
        enter(tab, "Demand in week {last + 1}", entry, saved_week.demand).trim()
      :add_week => {
        tab.click("Add a week")
        typed.weeks.push(TypedWeek {})
      }
      :remove_week(_) if typed.weeks.size == 2 => expect tab.is_disabled("Remove the last week")
      :remove_week(answer) => {
        has_report = not typed.weeks[last].report.is_blank()
        if press(tab, "Remove the last week", has_report, answer) { _ = typed.weeks.pop() }
      }
      :cancel(answer) => if press(tab, "Cancel", typed != saved, answer) {
        expect tab.address() != address
        tab.visit(address)
        typed = copy saved
      }
      :reload => tab.reload()
      :come_back => {
        tab.close()
        tab = ida.open_tab(address)
      }
    }

    expect tab.address() == address and typed_in(tab) == typed
  }

  expect ida.send(Server.teaching.list()).size == 1
  expect ida.send(Server.teaching.one(id)).plan == gloves
}

test "the editor asks just when writing would be lost, and only loses it if she agrees" (
  is_new: Bool,
  steps: Steps,
) {
  set_time_limit(5m)
  play(() => expect_nothing_lost(is_new, steps + [:cancel(:escape)]))
}

test "each way of declining keeps the writing, through a reload too" {
  (is_new, answer) = (each(false, true), each(Answer.keep, Answer.escape, Answer.second_enter))
  play(() => {
    expect_nothing_lost(is_new, [:report(:words), :remove_week(answer), :cancel(answer), :reload])
  })
}
