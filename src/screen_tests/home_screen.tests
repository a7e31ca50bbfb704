// The scenarios that someone teaches, and those that they can play.
import test_tabs { css }
import server/scenarios { becomes_true }
import ../main { play }
import ../teaching
import ../test_helpers/accounts { instructor, joined, joined_with_id }
import ../test_helpers/courses { opened, set_is_open, titled }
import ../test_helpers/runs { finish_with_rewind, first_orders, place_orders, write_feedback }

with scenarios, test_tabs

test "the list gives each scenario's status and how many have started, newest first" {
  play(() => {
    ida = instructor()
    id = opened(ida)
    _ = ida.send(Server.teaching.add(titled("Storm")))
    for name in ["Ann", "Bo"] { place_orders(joined(name), id, []) }
    tab = ida.open_tab("/")
    expect tab.texts(css(".taught h2")) == ["Storm", "Flood"]
    expect tab.texts(css(".taught .badge")) == ["Draft", "Open"]
    expect tab.texts(css(".taught footer span")) == ["0 started", "By Ida", "2 started", "By Ida"]
  })
}

test "the home screen says what's next in each scenario" {
  play(() => {
    (ida, ann) = (instructor(), joined("Ann"))
    tab = ann.open_tab("/")
    expect tab.has_text(css(".empty"), "Nothing is open yet.")

    _ = ida.send(Server.teaching.add(titled("A draft")))
    finish_with_rewind(ann, opened(ida))
    place_orders(ann, opened(ida), first_orders)
    place_orders(ann, opened(ida), [10, 60])
    closed = opened(ida)
    place_orders(ann, closed, [])
    set_is_open(ida, closed, false)
    _ = opened(ida)
    tab.reload()
    expect tab.texts(css(".exercises footer b")) == [
      "Read the briefing",
      "Paused by your instructor",
      "Go on with week 3 of 4",
      "Decide whether to rewind",
      "Final score: 955 points",
    ]
  })
}

test "an instructor is offered a colleague's open scenario to play, and not her own" {
  play(() => {
    (ida, jo) = (instructor(), instructor("Jo"))
    _ = opened(ida, titled("Gloves"))
    heading = "Other instructors' scenarios to play"
    expect jo.open_tab("/").texts(css("section h2")) == [heading, "Gloves"]
    expect not ida.open_tab("/").is_visible(heading)
  })
}

test "a trainee who keeps their run finds its score there, and later that they have feedback" {
  play(() => {
    (ida, (ann, ann_id)) = (instructor(), joined_with_id("Ann"))
    id = opened(ida, titled("Gloves"))
    place_orders(ann, id, [0, 0, 0, 0])
    tab = ann.open_tab("/exercises/{id}")
    tab.click("Week 4")
    expect tab.is_visible(
      "You'd replay 1 week, at a cost of 15 points. No new order could arrive in time, so you could only lose by it."
    )

    tab.click("No rewind")
    tab.type(css("textarea"), "It's too late to matter.")
    tab.click("Keep my first run")
    tab.click("Keep it")
    tab.visit("/")
    expect tab.is_visible("Final score: 300 points") and not tab.is_visible("You have feedback")

    write_feedback(ida, id, ann_id, "Order something.")
    expect becomes_true(15s, () => tab.is_visible("You have feedback"))
    expect tab.is_visible("Final score: 300 points")
  })
}
