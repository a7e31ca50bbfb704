// The editor asks before it throws writing away, and declining changes nothing.
import test_tabs { BrowserTab, css }
import server/scenarios
import ../share/plan { gloves }
import ./main { play }
import ./teaching { instructor }

with scenarios, test_tabs

fn is_asking(tab: BrowserTab) -> Bool { tab.is_visible(css("dialog")) }
fn week_count(tab: BrowserTab) -> Int { tab.count(css(".week-row input")) }

test "Cancel asks before it erases a briefing, even one from before a reload" {
  play(() => {
    tab = instructor().open_tab("/")
    tab.click("New scenario")
    tab.click("Cancel")
    expect not is_asking(tab) and tab.address() == "/"

    tab.click("New scenario")
    tab.type("Briefing", "The river is rising.")
    tab.reload()
    tab.click("Cancel")
    expect tab.has_text(css("dialog"), "will be lost")
    tab.press("escape")
    expect tab.value("Briefing") == "The river is rising."
    tab.reload()
    expect tab.value("Briefing") == "The river is rising."

    tab.click("Cancel")
    tab.click("Discard")
    tab.click("New scenario")
    expect tab.value("Briefing") == ""
    tab.click("Sign out")
    expect tab.is_visible("Welcome")
  })
}

test "removing a week asks only if it has a report, and Cancel then keeps the saved weeks" {
  var saved = copy gloves
  saved.weeks[3].report = "The road is open."
  play(() => {
    ida = instructor()
    id = ida.send(Server.teaching.add(saved))
    tab = ida.open_tab("/scenarios/{id}/edit")
    tab.click("Add a week")
    tab.click("Remove the last week")
    expect not is_asking(tab) and week_count(tab) == 4

    tab.click("Remove the last week")
    expect tab.is_visible("Remove week 4?")
    tab.click("Keep it")
    expect tab.value("Demand in week 4") == "45"
    expect tab.value("Report for week 4") == "The road is open."
    tab.click("Remove the last week")
    tab.click("Remove")
    expect week_count(tab) == 3

    tab.click("Cancel")
    tab.click("Discard")
    expect tab.address() == "/scenarios/{id}" and ida.send(Server.teaching.one(id)).plan == saved
  })
}
