// The example in README.md, step by step.
import test_tabs { css, open_tab }
import server/scenarios { checkpoint }
import ../main { play }
import ../test_helpers/accounts { mailed_code, sign_in_by_form, signed_in }
import ../test_helpers/screens { order_by_form }

with scenarios, test_tabs

test "the example in README.md gives the scores that it says" {
  set_time_limit(2m)
  play(() => {
    (teacher, since) = (signed_in("admin").open_tab("/"), checkpoint())
    for label in ["Start from an example", "Gloves in a flood", "Open to everyone", "Open anyway"] {
      teacher.click(label)
    }

    teacher.click("People")
    teacher.type("Their name", "Ann")
    teacher.type("Their email", "ann@example.com")
    teacher.click("Invite")

    ann = open_tab("/reset#{mailed_code("Ann", since)}", browser: "private")
    ann.type("Password", "a-password")
    ann.click("Set password")
    ann.click("Sign in with it")
    sign_in_by_form(ann, "Ann", "a-password")
    ann.click("Floods in the Maren Delta")
    ann.click("Start week 1")
    for i, quantity in [40, 40, 40, 40, 40, 40, 40, 40, 0, 0] {
      order_by_form(ann, i + 1, quantity)
    }

    expect ann.texts(css(".totals dd:not(.muted)")) == ["362 points", "319 boxes", "0 boxes"]

    ann.click("Week 3")
    ann.type(css("textarea"), "I ignored the warning.")
    ann.click("Rewind to week 3")
    ann.click("Rewind")
    for i, quantity in [100, 120, 120, 80, 40, 30, 0, 0] { order_by_form(ann, i + 3, quantity) }

    for label in ["Scenarios", "Floods in the Maren Delta", "Ann"] { teacher.click(label) }
    for tab in [ann, teacher] {
      expect tab.texts(css(".scores dd:not(.muted)")) == ["362", "882", "−160", "722"]
      expect tab.is_visible("59 boxes short, 0 lost")
    }
  })
}
