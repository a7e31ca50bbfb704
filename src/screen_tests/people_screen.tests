// People asks before it raises someone's role, since what they then read can't be taken back.
import test_tabs { css }
import server/scenarios { TestClient }
import ../main { play }
import ../people
import ../roles { Role }
import ../teaching
import ../test_helpers/accounts { instructor, invite_only, joined_with_id, signed_in }
import ../test_helpers/courses { opened }
import ../test_helpers/screens { is_asking }

with scenarios, test_tabs

fn role_of(admin: TestClient, id: Str) -> Role? {
  admin.send(Server.people.list()).first_where(it => it.id == id)?.role
}

test "a trainee isn't made staff until the admin agrees, and is made a trainee again at once" {
  play(() => {
    (admin, (ann, ann_id), id) = (signed_in("admin"), joined_with_id("Ann"), opened(instructor()))
    tab = admin.open_tab("/people")
    tab.click("Make ann@example.com admin")
    expect role_of(admin, ann_id) == :trainee
    expect tab.is_visible("Make Ann (ann@example.com) an admin?")
    tab.press("enter")
    expect not is_asking(tab) and role_of(admin, ann_id) == :trainee
    expect ann.send(Server.teaching.one(id)) fails e and e.kind is :forbidden

    tab.click("Make ann@example.com instructor")
    tab.click(css("dialog button", text: "Make instructor"))
    expect role_of(admin, ann_id) == :instructor
    tab.click("Make ann@example.com admin")
    expect is_asking(tab)
    tab.press("escape")
    tab.click("Make ann@example.com trainee")
    expect not is_asking(tab) and role_of(admin, ann_id) == :trainee
  })
}

type Account = accepted | waiting | disabled

table what_it_allows(role: Role) -> Str {
  :trainee    => ""
  :instructor => "write scenarios"
  :admin      => "every hidden week and every run"
}

// This goes by the ranks that the server uses, so it covers a role that's added later.
test "a role's button asks just if it raises the rank, and declining changes nothing" {
  (from, account) = (each(Role.all), each(Account.all))
  to = each(Role.all.filter(it => it != from))
  play(() => {
    admin = signed_in("admin")
    id = if account is :waiting {
      invite_only(admin, "Ann", from).1
    } else {
      joined_with_id("Ann", from).1
    }

    if account is :disabled { _ = admin.send(Server.people.set_disabled(id, true)) }
    (before, tab) = (admin.send(Server.people.list()), admin.open_tab("/people"))
    button: Text = "Make ann@example.com {to.name}"
    tab.type("Their name", "Bo")
    tab.press_in(button, "enter")
    expect is_asking(tab) == (to.rank() > from.rank())
    if is_asking(tab) {
      for key in ["enter", "escape"] {
        for part in ["Ann", "ann@example.com", what_it_allows(to)] {
          expect tab.has_text(css("dialog"), part)
        }

        tab.press(key)
        expect not is_asking(tab) and admin.send(Server.people.list()) == before
        expect tab.value("Their name") == "Bo"
        tab.press_in(button, "enter")
      }

      tab.click(css("dialog button", text: "Make {to.name}"))
    }

    expect role_of(admin, id) == to
  })
}
