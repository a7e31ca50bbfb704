// The scenarios that someone teaches, and those that they can play.
import test_tabs { css }
import server/scenarios
import ../main { play }
import ../teaching
import ../test_helpers/accounts { instructor, joined }
import ../test_helpers/courses { opened, set_is_open, titled }
import ../test_helpers/runs { finish_with_rewind, first_orders, place_orders }

with scenarios, test_tabs

test "the list gives each scenario's status and how many have started, newest first" {
  play(() => {
    ida = instructor()
    id = opened(ida)
    _ = ida.send(Server.teaching.add(titled("Storm")))
    for name in ["Ann", "Bo"] { place_orders(joined(name), id, []) }
    tab = ida.open_tab("/")
    expect tab.texts(css(".taught h2")) == ["Storm", "Flood"]
    expect tab.texts(css(".taught .badge")) == ["Draft", "Open"]
    expect tab.texts(css(".taught footer span")) == ["0 started", "By Ida", "2 started", "By Ida"]
  })
}

test "the home screen says what's next in each scenario" {
  play(() => {
    (ida, ann) = (instructor(), joined("Ann"))
    tab = ann.open_tab("/")
    expect tab.has_text(css(".empty"), "Nothing is open yet.")

    _ = ida.send(Server.teaching.add(titled("A draft")))
    finish_with_rewind(ann, opened(ida))
    place_orders(ann, opened(ida), first_orders)
    place_orders(ann, opened(ida), [10, 60])
    closed = opened(ida)
    place_orders(ann, closed, [])
    set_is_open(ida, closed, false)
    _ = opened(ida)
    tab.reload()
    expect tab.texts(css(".exercises footer b")) == [
      "Read the briefing",
      "Paused by your instructor",
      "Go on with week 3 of 4",
      "Decide whether to rewind",
      "Final score: 955 points",
    ]
  })
}
