// The simulated browser has no layout, so these only run with `stet test --browser`.
import test_tabs { browser_only, css }
import server/scenarios
import ../share/plan { Name }
import ./main { play }
import ./people { invited }
import ./teaching { instructor, opened, titled }
import ./training { finish_with_rewind }

with scenarios, test_tabs

test "no screen is wider than a phone, even if a title is one long word" {
  browser_only()
  word = Name.of("W".repeat(80)) else never
  var plan = titled(word)
  plan.brief.supply.name = word
  play(() => {
    (ida, (ann, ann_id)) = (instructor(), invited("Ann"))
    id = opened(ida, plan)
    finish_with_rewind(ann, id)
    _ = opened(ida, plan)  // so that the scenario's screen names a twin
    screens = [
      (copy ann, "/"),
      (copy ann, "/exercises/{id}"),
      (copy ida, "/"),
      (copy ida, "/scenarios/{id}"),
      (copy ida, "/scenarios/{id}/edit"),
      (copy ida, "/scenarios/{id}/rehearsal"),
      (copy ida, "/scenarios/{id}/runs/{ann_id}"),
    ]
    too_wide = screens.filter(((person, address)) => {
      tab = person.open_tab(address)
      tab.resize(390, 800)
      tab.overflows_horizontally(css("html"))
    })

    expect too_wide.map(it => copy it.1) == []
  })
}
