// A trainee's first run, through the page.
import test_tabs { css }
import server/scenarios { becomes_true, wait }
import ../../share/plan { Depot, gloves, HiddenWeek, Quantity }
import ../main { play }
import ../teaching
import ../test_helpers/accounts { instructor, joined }
import ../test_helpers/charts { drawn, drawn_limit, ledger_rows }
import ../test_helpers/courses { opened, set_is_open, titled }
import ../test_helpers/runs { finish_with_rewind, first_orders, place_orders, progress_of }
import ../test_helpers/screens { order_by_form, outcome }

with scenarios, test_tabs

test "a trainee starts a scenario, and sees each week's outcome after ordering" {
  play(() => {
    _ = opened(instructor())
    tab = joined("Ann").open_tab("/")
    tab.click("Flood")
    expect tab.texts(css(".terms dd")) == ["4 weeks", "50 boxes", "100 boxes", "1 week"]
    tab.click("Start week 1")
    expect tab.is_visible("All is quiet.") and tab.is_visible("No deliveries are due.")
    expect tab.has_text(css(".store"), "50 of 100 boxes") and tab.count(css(".filled")) == 20
    expect tab.is_visible("This order arrives at the start of week 2.")

    order_by_form(tab, 1, 10)
    expect outcome(tab) == ["0", "0", "20", "20", "0", "1,000"]
    expect tab.texts(css(".road li *")) == ["This week", "10 boxes"]
    expect tab.value("Order, in boxes") == "" and tab.is_focused("Order, in boxes")

    order_by_form(tab, 2, 60)
    expect tab.texts(css(".stock")) == ["5"] and tab.count(css(".filled")) == 2
    expect not tab.received_text().contains(`"demand":90`)
      and tab.received_text().contains(`"demand":35`)

    order_by_form(tab, 3, 130)
    tab.click("Order anyway")
    expect outcome(tab) == ["60", "0", "90", "65", "25", "875"]
    expect tab.texts(css(".stock")) == ["0"] and tab.is_visible("There's no news this week.")
    expect tab.has_text(css(".hint"), "would arrive after the last week")
  })
}

test "a delivery that doesn't fit is shown as lost" {
  play(() => {
    (ann, id) = (joined("Ann"), opened(instructor()))
    place_orders(ann, id, [95, 0])
    expect outcome(ann.open_tab("/exercises/{id}")) == ["95", "25", "35", "35", "0", "950"]
  })
}

test "the chart, the ledger and the reports have just the weeks that have been reached" {
  play(() => {
    (ann, id) = (joined("Ann"), opened(instructor()))
    place_orders(ann, id, [95, 0, 8])
    tab = ann.open_tab("/exercises/{id}")
    expect drawn(tab, ".bar.tone-used") == [20, 35, 65]
      and drawn(tab, ".bar.tone-short") == [0, 0, 25]
    expect drawn(tab, ".bar.tone-lost") == [0, 25, 0] and drawn(tab, ".dot") == [30, 65, 0]
    expect drawn_limit(tab) == 100 and tab.count(css(".week.unknown")) == 1
    expect tab.attribute(css("polyline"), "points") == "0.5,70 1.5,35 2.5,100"

    expect tab.attribute(css(".week:nth-of-type(3)"), "data-tip")
      == "Week 3: Used 65 · Short 25 · Lost 0 · Left in store 0"

    // Week, ordered, had, arrived, lost, needed, used, short and left.
    expect ledger_rows(tab)
      == ["1 95 50 0 0 20 20 0 30", "2 0 30 95 25 35 35 0 65", "3 8 65 0 0 90 65 25 0"]

    tab.click("Field reports")
    expect tab.texts(css(".field-log div")) == [
      "All is quiet.",
      "Buses are on their way.",
      "The wards are full.",
      "There's no news this week.",
    ]
  })
}

test "a delivery is listed as on the way only if it will arrive before the end" {
  var slow = copy gloves
  slow.brief.depot.delay = 2
  play(() => {
    (ann, id) = (joined("Ann"), opened(instructor(), slow))
    place_orders(ann, id, [11, 22])
    tab = ann.open_tab("/exercises/{id}")
    expect tab.texts(css(".road li *")) == ["This week", "11 boxes", "Week 4", "22 boxes"]
    order_by_form(tab, 3, 33)
    expect tab.texts(css(".road li *")) == ["This week", "22 boxes"]
  })
}

test "the longest scenario, at the largest figures and with no delay, is shown in full" {
  var largest = copy gloves
  largest.brief.depot = Depot { storage_limit: 99_999, opening_stock: 0, delay: 0 }
  largest.brief.scoring.per_unit_short = 1_000_000
  largest.weeks = List.filled(26, HiddenWeek { demand: 99_999, report: "" })
  play(() => {
    (ann, id) = (joined("Ann"), opened(instructor(), largest))
    place_orders(ann, id, List<Quantity>.filled(25, 0))
    tab = ann.open_tab("/exercises/{id}")
    expect tab.is_visible("This order arrives at the start of week 26.")
    order_by_form(tab, 26, 99_999)
    expect tab.texts(css(".totals dd"))[0] == "-2,499,974,999,000 points"
    expect ledger_rows(tab)[25] == "26 99,999 0 99,999 0 99,999 99,999 0 0"
    expect drawn(tab, ".bar.tone-used").size == 26
  })
}

test "an order that isn't a quantity is explained, and no week is played" {
  play(() => {
    (ann, id) = (joined("Ann"), opened(instructor()))
    place_orders(ann, id, [])
    tab = ann.open_tab("/exercises/{id}")
    order_by_form(tab, 1, each(-1, 100_000))
    expect tab.is_visible("Enter a whole number from 0 to 99,999.")
    expect progress_of(ann, id).first.weeks.is_empty()
  })
}

test "one press plays one week, whatever the network does" {
  play(() => {
    (ann, id) = (joined("Ann"), opened(instructor()))
    place_orders(ann, id, [])
    tab = ann.open_tab("/exercises/{id}")
    tab.set_network(each(:lost_request(1), :lost_reply(1), :repeat(5s)))
    order_by_form(tab, 1, 10)
    wait(45s)
    expect progress_of(ann, id).first.weeks.map(week => week.ordered) == [10]
    expect tab.is_visible("Week 2 of 4") and tab.value("Order, in boxes") == ""
  })
}

test "an order that's overtaken by one from another device doesn't land in the next week" {
  play(() => {
    (ann, id) = (joined("Ann"), opened(instructor()))
    place_orders(ann, id, [])
    tab = ann.open_tab("/exercises/{id}")
    tab.set_network(:late_request(2s))
    order_by_form(tab, 1, 99)
    place_orders(ann, id, [10])
    expect becomes_true(10s, () => tab.screen().contains("That order wasn't placed"))
    expect progress_of(ann, id).first.weeks.map(week => week.ordered) == [10]
  })
}

test "a quantity that was typed for one week isn't left in the field for the next" {
  is_reloaded = each(false, true)
  play(() => {
    (ann, id) = (joined("Ann"), opened(instructor()))
    place_orders(ann, id, [])
    tab = ann.open_tab("/exercises/{id}")
    tab.type("Order, in boxes", "99")
    place_orders(ann, id, [10])
    if is_reloaded { tab.reload() }
    expect becomes_true(15s, () => tab.is_visible("Week 2 of 4"))
    expect tab.value("Order, in boxes") == ""
  })
}

test "the desk is paused while the scenario is closed" {
  play(() => {
    (ida, ann) = (instructor(), joined("Ann"))
    id = opened(ida)
    place_orders(ann, id, [10])
    tab = ann.open_tab("/exercises/{id}")
    set_is_open(ida, id, false)
    expect becomes_true(15s, () => tab.is_disabled("Order and play week 2"))
    expect tab.has_text(css(".alert"), "has closed this scenario")
    set_is_open(ida, id, true)
    expect becomes_true(15s, () => tab.is_enabled("Order and play week 2"))
  })
}

test "the home screen says what's next in each scenario" {
  play(() => {
    (ida, ann) = (instructor(), joined("Ann"))
    tab = ann.open_tab("/")
    expect tab.has_text(css(".empty"), "Nothing is open yet.")

    _ = ida.send(Server.teaching.add(titled("A draft")))
    finish_with_rewind(ann, opened(ida))
    place_orders(ann, opened(ida), first_orders)
    place_orders(ann, opened(ida), [10, 60])
    closed = opened(ida)
    place_orders(ann, closed, [])
    set_is_open(ida, closed, false)
    _ = opened(ida)
    tab.reload()
    expect tab.texts(css(".exercises footer b")) == [
      "Read the briefing",
      "Paused by your instructor",
      "Go on with week 3 of 4",
      "Decide whether to rewind",
      "Final score: 955 points",
    ]
  })
}
