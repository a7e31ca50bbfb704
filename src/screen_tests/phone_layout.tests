// The simulated browser has no layout, so these only run with `stet test --browser`.
import test_tabs { browser_only, css }
import server/scenarios
import ../../share/plan { gloves, HiddenWeek, Name, Plan, UnitName }
import ../classes { ClassName }
import ../enrolment
import ../main { play }
import ../review
import ../test_helpers/accounts { instructor, joined, joined_with_id }
import ../test_helpers/courses { class_of, opened, set_open_to, titled }
import ../test_helpers/runs { finish_with_rewind, place_orders }

with scenarios, test_tabs

test "no screen is wider than a phone, even if a title is one long word" {
  browser_only()
  set_time_limit(2m)
  word = Name.of("W".repeat(80)) else never
  var plan = titled(word)
  plan.brief.supply.name = word
  play(() => {
    (ida, (ann, ann_id)) = (instructor(), joined_with_id("Ann"))
    id = opened(ida, plan)
    finish_with_rewind(ann, id)
    _ = opened(ida, plan)  // so that the scenario's screen names a twin
    class_id = class_of(ida, ClassName.of(word) else never, ["Ann"])
    place_orders(joined("W".repeat(100), login: "w".repeat(64)), id, [])
    _ = ida.send(Server.enrolment.add(class_id, "{"W".repeat(100)}, {"w".repeat(64)}@example.com"))
    _ = ida.send(Server.enrolment.add(class_id, "{"V".repeat(100)}, {"v".repeat(64)}@example.com"))
    widest = ida.send(Server.review.standings(id)).max_by(it => it.email.size) else never
    for scenario_id in [copy id, opened(ida)] { set_open_to(ida, scenario_id, class_id, true) }
    screens = [
      (copy ann, "/"),
      (copy ann, "/exercises/{id}"),
      (copy ida, "/"),
      (copy ida, "/scenarios/{id}"),
      (copy ida, "/scenarios/{id}/edit"),
      (copy ida, "/scenarios/{id}/rehearsal"),
      (copy ida, "/scenarios/{id}/runs/{ann_id}"),
      (copy ida, "/scenarios/{id}/runs/{widest.trainee_id}"),
      (copy ida, "/scenarios/{id}?class={class_id}"),
      (copy ida, "/classes"),
      (copy ida, "/classes/{class_id}"),
      (copy ida, "/classes/{class_id}/gradebook"),
    ]
    too_wide = screens.filter(((person, address)) => {
      tab = person.open_tab(address)
      tab.resize(390, 800)
      tab.overflows_horizontally(css("html"))
    })

    expect too_wide.map(it => copy it.1) == []

    tab = ida.open_tab("/scenarios/{opened(ida)}")
    tab.resize(390, 800)
    tab.click("Open to a class")
    menu = tab.bounding_box(css(".class-menu"))
    expect menu.x >= 0.0 and menu.x + menu.width <= 390.0
  })
}

test "a phone shows Week, Short and Left without scrolling, even with the largest figures" {
  browser_only()
  var largest = Plan {
    ..gloves,
    weeks: [0, 0, 99_999, 99_999].map(demand => HiddenWeek { demand, report: "" }),
  }

  largest.brief.depot.storage_limit = 99_999
  is_largest = each(false, true)
  play(() => {
    ann = joined("Ann")
    id = opened(instructor(), if is_largest { largest } else { gloves })
    place_orders(ann, id, if is_largest { [99_999, 0, 0, 0] } else { [10, 60, 130] })
    tab = ann.open_tab("/exercises/{id}")
    tab.resize(390, 800)
    frame = tab.bounding_box(css(".ledger"))
    expect frame.x + frame.width <= 390.0
    for row in ["thead tr", "tbody tr:last-child"] {
      var edge = frame.x
      for column in [1, 8, 9] {
        cell = css(".ledger {row} > :nth-child({column})")
        box = tab.bounding_box(cell)
        expect box.x >= edge - 0.5 and not tab.overflows_horizontally(cell)
        edge = box.x + box.width
      }

      expect edge <= frame.x + frame.width + 0.5
    }
  })
}

test "the question about an order fits a phone, even with the largest figures and longest unit" {
  browser_only()
  var largest = copy gloves
  largest.brief.supply.units = UnitName.of("W".repeat(20)) else never
  largest.brief.scoring.per_unit_lost = 1_000_000
  play(() => {
    ann = joined("Ann")
    id = opened(instructor(), largest)
    place_orders(ann, id, [])
    tab = ann.open_tab("/exercises/{id}")
    tab.resize(390, 800)
    tab.type(css("#quantity"), "99999")
    tab.press("enter")
    expect tab.is_focused("Change the order") and not tab.overflows_horizontally(css("dialog"))
    for part in [css("dialog"), "Change the order", "Order anyway"] {
      box = tab.bounding_box(part)
      expect box.x >= 0.0 and box.x + box.width <= 390.0
      expect box.y >= 0.0 and box.y + box.height <= 800.0
    }
  })
}
