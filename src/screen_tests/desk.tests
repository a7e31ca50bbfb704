// Playing a week, and the question before an order that won't fit.
import test_tabs { browser_only, BrowserTab, css }
import server/scenarios { becomes_true, TestClient, wait }
import ../../share/overflow { with_delay }
import ../../share/plan { Depot, gloves, HiddenWeek, Quantity }
import ../../share/run { WeekNumber }
import ../main { play }
import ../review
import ../teaching
import ../test_helpers/accounts { instructor, joined }
import ../test_helpers/charts { drawn, drawn_limit, ledger_rows }
import ../test_helpers/courses { opened, set_is_open }
import ../test_helpers/runs { place_orders, progress_of }
import ../test_helpers/screens { order_by_form, outcome }

with scenarios, test_tabs

test "a trainee starts a scenario, and sees each week's outcome after ordering" {
  play(() => {
    _ = opened(instructor())
    tab = joined("Ann").open_tab("/")
    tab.click("Flood")
    expect tab.texts(css(".terms dd")) == ["4 weeks", "50 boxes", "100 boxes", "1 week"]
    tab.click("Start week 1")
    expect tab.is_visible("All is quiet.") and tab.is_visible("No deliveries are due.")
    expect tab.has_text(css(".store"), "50 of 100 boxes") and tab.count(css(".filled")) == 20
    expect tab.is_visible("This order arrives at the start of week 2.")

    order_by_form(tab, 1, 10)
    expect outcome(tab) == ["0", "0", "20", "20", "0", "1,000"]
    expect tab.texts(css(".road li *")) == ["This week", "10 boxes"]
    expect tab.value("Order, in boxes") == "" and tab.is_focused("Order, in boxes")

    order_by_form(tab, 2, 60)
    expect tab.texts(css(".stock")) == ["5"] and tab.count(css(".filled")) == 2
    expect not tab.received_text().contains(`"demand":90`)
      and tab.received_text().contains(`"demand":35`)

    order_by_form(tab, 3, 130)
    tab.click("Order anyway")
    expect outcome(tab) == ["60", "0", "90", "65", "25", "875"]
    expect tab.texts(css(".stock")) == ["0"] and tab.is_visible("There's no news this week.")
    expect tab.has_text(css(".hint"), "would arrive after the last week")
  })
}

test "a delivery that doesn't fit is shown as lost" {
  play(() => {
    (ann, id) = (joined("Ann"), opened(instructor()))
    place_orders(ann, id, [95, 0])
    expect outcome(ann.open_tab("/exercises/{id}")) == ["95", "25", "35", "35", "0", "950"]
  })
}

test "the chart, the ledger and the reports have just the weeks that have been reached" {
  play(() => {
    (ann, id) = (joined("Ann"), opened(instructor()))
    place_orders(ann, id, [95, 0, 8])
    tab = ann.open_tab("/exercises/{id}")
    expect drawn(tab, ".bar.tone-used") == [20, 35, 65]
      and drawn(tab, ".bar.tone-short") == [0, 0, 25]
    expect drawn(tab, ".bar.tone-lost") == [0, 25, 0] and drawn(tab, ".dot") == [30, 65, 0]
    expect drawn_limit(tab) == 100 and tab.count(css(".week.unknown")) == 1
    expect tab.attribute(css("polyline"), "points") == "0.5,70 1.5,35 2.5,100"

    expect tab.attribute(css(".week:nth-of-type(3)"), "data-tip")
      == "Week 3: Used 65 · Short 25 · Lost 0 · Left in store 0"

    // Week, ordered, had, arrived, lost, needed, used, short and left.
    expect ledger_rows(tab)
      == ["1 95 50 0 0 20 20 0 30", "2 0 30 95 25 35 35 0 65", "3 8 65 0 0 90 65 25 0"]

    tab.click("Field reports")
    expect tab.texts(css(".field-log div")) == [
      "All is quiet.",
      "Buses are on their way.",
      "The wards are full.",
      "There's no news this week.",
    ]
  })
}

test "a delivery is listed as on the way only if it will arrive before the end" {
  var slow = copy gloves
  slow.brief.depot.delay = 2
  play(() => {
    (ann, id) = (joined("Ann"), opened(instructor(), slow))
    place_orders(ann, id, [11, 22])
    tab = ann.open_tab("/exercises/{id}")
    expect tab.texts(css(".road li *")) == ["This week", "11 boxes", "Week 4", "22 boxes"]
    order_by_form(tab, 3, 33)
    expect tab.texts(css(".road li *")) == ["This week", "22 boxes"]
  })
}

test "the longest scenario, at the largest figures and with no delay, is shown in full" {
  var largest = copy gloves
  largest.brief.depot = Depot { storage_limit: 99_999, opening_stock: 0, delay: 0 }
  largest.brief.scoring.per_unit_short = 1_000_000
  largest.weeks = List.filled(26, HiddenWeek { demand: 99_999, report: "" })
  play(() => {
    (ann, id) = (joined("Ann"), opened(instructor(), largest))
    place_orders(ann, id, List<Quantity>.filled(25, 0))
    tab = ann.open_tab("/exercises/{id}")
    expect tab.is_visible("This order arrives at the start of week 26.")
    order_by_form(tab, 26, 99_999)
    expect tab.texts(css(".totals dd"))[0] == "-2,499,974,999,000 points"
    expect ledger_rows(tab)[25] == "26 99,999 0 99,999 0 99,999 99,999 0 0"
    expect drawn(tab, ".bar.tone-used").size == 26
  })
}

test "an order that isn't a quantity is explained, and no week is played" {
  play(() => {
    (ann, id) = (joined("Ann"), opened(instructor()))
    place_orders(ann, id, [])
    tab = ann.open_tab("/exercises/{id}")
    order_by_form(tab, 1, each(-1, 100_000))
    expect tab.is_visible("Enter a whole number from 0 to 99,999.")
    expect progress_of(ann, id).first.weeks.is_empty()
  })
}

test "one press plays one week, whatever the network does" {
  play(() => {
    (ann, id) = (joined("Ann"), opened(instructor()))
    place_orders(ann, id, [])
    tab = ann.open_tab("/exercises/{id}")
    tab.set_network(each(:lost_request(1), :lost_reply(1), :repeat(5s)))
    order_by_form(tab, 1, 10)
    wait(45s)
    expect progress_of(ann, id).first.weeks.map(week => week.ordered) == [10]
    expect tab.is_visible("Week 2 of 4") and tab.value("Order, in boxes") == ""
  })
}

test "an order that's overtaken by one from another device doesn't land in the next week" {
  play(() => {
    (ann, id) = (joined("Ann"), opened(instructor()))
    place_orders(ann, id, [])
    tab = ann.open_tab("/exercises/{id}")
    tab.set_network(:late_request(2s))
    order_by_form(tab, 1, 99)
    place_orders(ann, id, [10])
    expect becomes_true(10s, () => tab.screen().contains("That order wasn't placed"))
    expect progress_of(ann, id).first.weeks.map(week => week.ordered) == [10]
  })
}

test "a quantity that was typed for one week isn't left in the field for the next" {
  is_reloaded = each(false, true)
  play(() => {
    (ann, id) = (joined("Ann"), opened(instructor()))
    place_orders(ann, id, [])
    tab = ann.open_tab("/exercises/{id}")
    tab.type("Order, in boxes", "99")
    place_orders(ann, id, [10])
    if is_reloaded { tab.reload() }
    expect becomes_true(15s, () => tab.is_visible("Week 2 of 4"))
    expect tab.value("Order, in boxes") == ""
  })
}

test "the desk is paused while the scenario is closed" {
  play(() => {
    (ida, ann) = (instructor(), joined("Ann"))
    id = opened(ida)
    place_orders(ann, id, [10])
    tab = ann.open_tab("/exercises/{id}")
    set_is_open(ida, id, false)
    expect becomes_true(15s, () => tab.is_disabled("Order and play week 2"))
    expect tab.has_text(css(".alert"), "has closed this scenario")
    set_is_open(ida, id, true)
    expect becomes_true(15s, () => tab.is_enabled("Order and play week 2"))
  })
}

// ## The question before an order that won't fit

const field = "Order, in boxes"

// Gives the question's title and its detail, or nothing if there's no question.
fn question(tab: BrowserTab) -> List<Text> { tab.texts(css("dialog :is(h2, p)")) }

fn about(ordered: Str, week: Int, lost: Str, cost: Str) -> List<Text> {
  [
    "Order {ordered}?",
    "This order arrives in week {week}, and {lost} would be lost for lack of room, which costs {cost}.",
  ]
}

fn enter(tab: BrowserTab, typed: Str) {
  tab.type(field, typed)
  tab.press("enter")
}

// Gives the question for an order, and then declines it.
fn question_for(tab: BrowserTab, typed: Str) -> List<Text> {
  enter(tab, typed)
  asked = question(tab)
  tab.click("Change the order")
  asked
}

fn order_unasked(tab: BrowserTab, week: Int, quantity: Int) {
  order_by_form(tab, week, quantity)
  expect question(tab).is_empty() and not tab.is_visible("Order and play week {week}")
}

fn desk_after(trainee: TestClient, id: Str, orders: [Quantity]) -> BrowserTab {
  place_orders(trainee, id, orders)
  trainee.open_tab("/exercises/{id}")
}

fn saved_orders(trainee: TestClient, id: Str) -> List<Int> {
  progress_of(trainee, id).current().weeks.map(week => week.ordered)
}

fn rewind_by_form(tab: BrowserTab, week: WeekNumber) {
  tab.click("Week {week}")
  tab.type(css("textarea"), "I ordered nothing.")
  tab.click("Rewind to week {week}")
  tab.click("Rewind")
}

// A trainee plays a scenario, or its instructor rehearses it.
type Player = trainee | instructor

fn started_by(player: Player, ida: TestClient, id: Str) -> BrowserTab {
  tab = match player {
    :trainee => joined("Ann").open_tab("/exercises/{id}")
    :instructor => ida.open_tab("/scenarios/{id}/rehearsal")
  }

  tab.click("Start week 1")
  tab
}

test "with no delay, only a valid order that won't fit is asked about" {
  play(() => {
    (ann, id) = (joined("Ann"), opened(instructor(), with_delay(0)))
    tab = desk_after(ann, id, [])
    expect question_for(tab, "51") == about("51 boxes", 1, "1 box", "2 points")
    expect question_for(tab, "500") == about("500 boxes", 1, "450 boxes", "900 points")
    expect question_for(tab, "99999") == about("99,999 boxes", 1, "99,949 boxes", "199,898 points")

    enter(tab, "100000")
    expect question(tab).is_empty() and tab.is_visible("Enter a whole number from 0 to 99,999.")
    order_unasked(tab, 1, 50)
    expect saved_orders(ann, id) == [50]
  })
}

test "a loss that costs no points is still asked about" {
  var free = with_delay(0)
  free.brief.scoring.per_unit_lost = 0
  play(() => {
    tab = desk_after(joined("Ann"), opened(instructor(), free), [])
    expect question_for(tab, "51") == about("51 boxes", 1, "1 box", "0 points")
  })
}

test "changing the order goes back to the field, and plays nothing" {
  (player, is_by_escape) = (each(Player.trainee, :instructor), each(false, true))
  play(() => {
    ida = instructor()
    id = opened(ida)
    tab = started_by(player, ida, id)
    for week in 1..=2 { order_unasked(tab, week, 0) }
    order_by_form(tab, 3, 450)
    expect question(tab) == about("450 boxes", 4, "350 boxes", "700 points")

    if is_by_escape { tab.press("escape") } else { tab.click("Change the order") }
    expect question(tab).is_empty() and tab.value(field) == "450" and tab.is_focused(field)
    expect ida.send(Server.review.standings(id)).map(row => row.week)
      == if player is :trainee { [3] } else { [] }

    order_unasked(tab, 3, 45)
    order_unasked(tab, 4, 9_999)
    expect tab.texts(css(".totals dd"))[0] == "525 points"
  })
}

test "a second Enter orders nothing, and Order anyway places the order" {
  play(() => {
    (bo, id) = (joined("Bo"), opened(instructor()))
    tab = desk_after(bo, id, [0, 0])
    tab.resize(390, 800)
    enter(tab, "450")
    expect question(tab) == about("450 boxes", 4, "350 boxes", "700 points")
    tab.press("enter")
    expect saved_orders(bo, id) == [0, 0] and tab.value(field) == "450"

    enter(tab, "450")
    tab.click("Order anyway")
    order_unasked(tab, 4, 0)
    expect ledger_rows(tab)[2..] == ["3 450 0 0 0 90 0 90 0", "4 0 0 450 350 45 45 0 55"]
    expect tab.texts(css(".totals dd"))[0] == "-175 points"
  })
}

test "a replay is told its exact loss" {
  player = each(Player.trainee, :instructor)
  play(() => {
    ida = instructor()
    tab = started_by(player, ida, opened(ida))
    for week in 1..=4 { order_unasked(tab, week, 0) }
    rewind_by_form(tab, 1)
    expect question_for(tab, "400") == about("400 boxes", 2, "330 boxes", "660 points")
    expect question_for(tab, "71") == about("71 boxes", 2, "1 box", "2 points")
    order_unasked(tab, 1, 70)

    expect question_for(tab, "36") == about("36 boxes", 3, "1 box", "2 points")
    enter(tab, "60")
    expect question(tab) == about("60 boxes", 3, "25 boxes", "50 points")
    tab.click("Order anyway")
    order_unasked(tab, 3, 45)
    order_unasked(tab, 4, 0)
    expect tab.texts(css(".scores .final dd"))[0] == "890"
  })
}

test "an order in the flood's replay has to fit beside one that's still on the way" {
  play(() => {
    (ida, ann) = (instructor(), joined("Ann"))
    id = ida.send(Server.teaching.add_example(:flood))
    set_is_open(ida, id, true)
    tab = desk_after(ann, id, List<Quantity>.filled(10, 0))
    rewind_by_form(tab, 1)
    enter(tab, "200")
    expect question(tab) == about("200 boxes", 3, "58 boxes", "58 points")
    tab.click("Order anyway")
    expect question_for(tab, "100") == about("100 boxes", 4, "48 boxes", "48 points")
  })
}

test "the longest scenario is asked about, at the longest delay and the largest figures" {
  var largest = copy gloves
  largest.weeks = List.filled(26, HiddenWeek { demand: 99_999, report: "" })
  largest.brief.depot = Depot { storage_limit: 1, opening_stock: 0, delay: 25 }
  largest.brief.scoring.per_unit_lost = 1_000_000
  play(() => {
    tab = desk_after(joined("Ann"), opened(instructor(), largest), [])
    enter(tab, "99999")
    expect question(tab) == about("99,999 boxes", 26, "99,998 boxes", "99,998,000,000 points")
    tab.click("Order anyway")
    order_unasked(tab, 2, 99_999)
  })
}

// ## The question keeps the demand hidden

test "a first run is asked the same, whatever the unplayed weeks will need" {
  // An order of 100 would really lose 50, 30 or nothing, and one of 400 would lose 300 more.
  var scenario = copy gloves
  scenario.weeks[0].demand = each(0, 20, 50)
  player = each(Player.trainee, :instructor)
  play(() => {
    ida = instructor()
    tab = started_by(player, ida, opened(ida, scenario))
    expect question_for(tab, "400") == [
      "Order 400 boxes?",
      "This order arrives in week 2, and at least 300 boxes would be lost for lack of room, which costs at least 600 points. It may be more, depending on what the wards use before then.",
    ]

    order_unasked(tab, 1, 100)
  })
}

test "700 for 70 is caught in the flood's first run" {
  play(() => {
    ida = instructor()
    id = ida.send(Server.teaching.add_example(:flood))
    set_is_open(ida, id, true)
    tab = desk_after(joined("Ann"), id, [34])
    expect question_for(tab, "700")[1].contains("in week 4, and at least 540 boxes would be lost")
    order_unasked(tab, 2, 70)
  })
}

// ## While the question is up

test "nothing is saved until Order anyway, and then it's saved once, whatever the network does" {
  play(() => {
    (ann, id) = (joined("Ann"), opened(instructor()))
    tab = desk_after(ann, id, [0, 0])
    enter(tab, "450")
    wait(1m)
    expect saved_orders(ann, id) == [0, 0]

    tab.set_network(each(:ok, :lost_request(1), :lost_reply(1), :repeat(5s)))
    tab.click("Order anyway")
    wait(45s)
    expect saved_orders(ann, id) == [0, 0, 450] and tab.is_visible("Week 4 of 4")
  })
}

test "a double click neither answers the question nor orders twice" {
  browser_only()
  play(() => {
    (ann, id) = (joined("Ann"), opened(instructor()))
    tab = desk_after(ann, id, [0, 0])
    tab.type(field, "450")
    tab.double_click("Order and play week 3")
    expect saved_orders(ann, id) == [0, 0] and not question(tab).is_empty()
    wait(1s)
    tab.double_click("Order anyway")
    expect saved_orders(ann, id) == [0, 0, 450]
  })
}

test "the question goes when another tab plays its week" {
  play(() => {
    (cy, id) = (joined("Cy"), opened(instructor()))
    tab = desk_after(cy, id, [0, 0])
    enter(tab, "450")
    order_unasked(cy.open_tab("/exercises/{id}"), 3, 45)
    expect becomes_true(15s, () => tab.is_visible("Week 4 of 4"))
    expect question(tab).is_empty() and tab.value(field) == "0"
    expect saved_orders(cy, id) == [0, 0, 45]
  })
}

test "an answer that's overtaken by another device's order lands in no week" {
  play(() => {
    (cy, id) = (joined("Cy"), opened(instructor()))
    tab = desk_after(cy, id, [0, 0])
    enter(tab, "450")
    tab.set_network(:late_request(2s))
    tab.click("Order anyway")
    place_orders(cy, id, [45])
    expect becomes_true(10s, () => tab.screen().contains("That order wasn't placed"))
    expect saved_orders(cy, id) == [0, 0, 45]
  })
}

test "nothing is ordered if the scenario is closed while the question is up" {
  play(() => {
    (ida, di) = (instructor(), joined("Di"))
    id = opened(ida)
    tab = desk_after(di, id, [0, 0])
    enter(tab, "450")
    set_is_open(ida, id, false)
    wait(15s)
    tab.click("Order anyway")
    expect tab.is_visible("Your instructor has closed this scenario, so that wasn't saved.")
    expect saved_orders(di, id) == [0, 0] and tab.is_disabled("Order and play week 3")
  })
}

test "leaving the screen with the question up orders nothing" {
  is_reloaded = each(false, true)
  play(() => {
    (ann, id) = (joined("Ann"), opened(instructor()))
    place_orders(ann, id, [0, 0])
    tab = ann.open_tab("/")
    tab.click("Flood")
    enter(tab, "450")
    if is_reloaded { tab.reload() } else { tab.back() }
    expect question(tab).is_empty() and saved_orders(ann, id) == [0, 0]
  })
}
