// Choosing a week to go back to, and replaying from it, through the page.
import test_tabs { BrowserTab, css }
import server/scenarios { becomes_true, TestClient, wait }
import ../main { play }
import ../test_helpers/accounts { instructor, joined }
import ../test_helpers/charts { drawn, ledger_rows }
import ../test_helpers/courses { opened }
import ../test_helpers/runs { first_orders, place_orders, progress_of }
import ../test_helpers/screens { order_by_form, outcome }
import ../training

with scenarios, test_tabs

// Returns a trainee who has just finished their first run, the scenario's id, and their tab.
fn ready_to_choose() -> (TestClient, Text, BrowserTab) {
  (ann, id) = (joined("Ann"), opened(instructor()))
  place_orders(ann, id, first_orders)
  tab = ann.open_tab("/exercises/{id}")
  (ann, id, tab)
}

fn explain(tab: BrowserTab, text: Str) { tab.type(css("textarea"), text) }

test "the first run's totals are shown, with what each rewind would cost" {
  play(() => {
    (_, _, tab) = ready_to_choose()
    expect tab.texts(css(".totals dd"))
      == ["815 points", "Out of 1,000", "25 boxes", "Cost 125 points", "30 boxes", "Cost 60 points"]
    expect tab.texts(css(".price")) == ["−60 pts", "−45 pts", "−30 pts", "−15 pts", "Free"]

    tab.click("Week 2")
    expect tab.texts(css(".consequence")) == [
      "You'd replay 3 weeks, at a cost of 45 points. Your first new order would arrive in week 3.",
    ]
    expect tab.texts(css(".week.replayed")) == ["2", "3", "4"]
    tab.click("Week 3")
    expect tab.has_text(css(".consequence"), "Your first new order would arrive in week 4.")
    tab.click("Week 4")
    expect tab.has_text(css(".consequence"), "No new order could arrive in time")
  })
}

test "a trainee rewinds, and replays from the stock and the deliveries that they had then" {
  play(() => {
    (ann, id, tab) = ready_to_choose()
    tab.click("Week 2")
    explain(tab, "I ignored the buses.")
    tab.click("Rewind to week 2")
    expect tab.screen().contains("It costs 45 points")
    tab.click("Rewind")
    expect progress_of(ann, id).explanation == "I ignored the buses."

    expect tab.is_visible("Replaying week 2 of 4") and tab.texts(css(".stock")) == ["30"]
    expect tab.texts(css(".road li *")) == ["This week", "10 boxes"]
    expect tab.has_text(css(".report"), "Buses are on their way.")
    expect tab.has_text(css(".hint"), "That week needed 90, and last time you ordered 60.")

    order_by_form(tab, 2, 90)
    order_by_form(tab, 3, 45)
    expect outcome(tab) == ["90", "0", "90", "90", "0", "955"]
    expect drawn(tab, ".dot.tone-first") == [50, 40, 65, 100]
      and drawn(tab, ".dot.tone-replay") == [50, 40, 95]
    expect ledger_rows(tab)[2] == "3 45 5 90 0 90 90 0 5"
    tab.click(css("[role=tab]", text: "First run"))
    expect ledger_rows(tab)[2] == "3 130 5 60 0 90 65 25 0"
  })
}

test "nothing is spent without a week, an explanation and a confirmation" {
  play(() => {
    (ann, id, tab) = ready_to_choose()
    explain(tab, "Something.")
    tab.click("Confirm my choice")
    expect tab.is_visible("Pick a week to go back to, or choose to keep your first run.")

    tab.click("Week 1")
    explain(tab, "  ")
    tab.click("Rewind to week 1")
    expect tab.is_visible("Explain your choice, in up to 2,000 characters.")

    explain(tab, "Something.")
    tab.click("Rewind to week 1")
    tab.click("Cancel")
    expect progress_of(ann, id).turn.stage is :choosing
      and tab.value(css("textarea")) == "Something."
  })
}

test "a trainee changes their mind, and keeps their first run" {
  play(() => {
    (ann, id, tab) = ready_to_choose()
    tab.click("Week 1")
    tab.click("No rewind")
    expect tab.is_visible("Your final score will be 815 points.")
    explain(tab, "It would cost too much.")
    tab.click("Keep my first run")
    tab.click("Keep it")
    expect progress_of(ann, id).final_points() == some(815) and progress_of(ann, id).replay is none
  })
}

test "the arrow keys move from one week to the next" {
  play(() => {
    (_, _, tab) = ready_to_choose()
    tab.click("Week 2")
    tab.press_in("Week 2", "right")
    expect tab.is_checked("Week 3") and tab.is_visible("Rewind to week 3")
  })
}

test "a trainee who comes back after the weekend finds their week and their explanation" {
  play(() => {
    (ann, id, friday) = ready_to_choose()
    friday.click("Week 2")
    explain(friday, "I ignored the buses.")
    friday.close()
    wait(72h)

    monday = ann.open_tab("/exercises/{id}")
    expect monday.value(css("textarea")) == "I ignored the buses." and monday.is_checked("Week 2")
    monday.click("Rewind to week 2")
    monday.click("Rewind")
    expect progress_of(ann, id).explanation == "I ignored the buses."
    expect progress_of(ann, id).rewound_to == some(2)

    // Once it's saved, it isn't offered again as a draft.
    monday.reload()
    expect not monday.screen().contains("I ignored the buses.")
  })
}

test "a second tab can't rewind again" {
  play(() => {
    (ann, id, tab) = ready_to_choose()
    tab.click("Week 1")
    explain(tab, "From the second tab.")
    tab.click("Rewind to week 1")
    tab.set_network(:late_request(2s))
    tab.click("Rewind")
    ann.send(Server.training.choose(id, 3, "From the first tab."))
    expect becomes_true(10s, () => tab.screen().contains("You've already used your one rewind."))
    expect progress_of(ann, id).rewound_to == some(3)
  })
}
