// The staff's list of accounts, and the form that invites someone.
import test_tabs { browser_only, BrowserTab, css }
import server/scenarios { anonymous, checkpoint, TestClient, wait }
import ../../share/roles { Role }
import ../main { play }
import ../people
import ../reset
import ../teaching
import ../test_helpers/accounts {
  cannot_mail, instructor, invite_only, invitees, joined, joined_with_id, mailed_code, signed_in,
  unmailable,
}
import ../test_helpers/courses { opened }
import ../test_helpers/screens { is_asking }

with scenarios, test_tabs

test "an admin invites an instructor, demotes them, and disables them" {
  play(() => {
    (office, since) = (signed_in("admin").open_tab("/account"), checkpoint())
    office.click("People")
    office.type("Their name", "ann")
    office.type("Their email", "ann@example.com")
    office.type("Their role", "instructor")
    office.click("Invite")
    anonymous().send(Server.reset.set_password(mailed_code("ann", since), "a-password"))

    ann = signed_in("ann")
    expect ann.send(Server.people.list()).size == 2
    office.click("Make ann@example.com trainee")
    expect ann.send(Server.people.list()) fails e and e.kind is :forbidden
    office.click("Disable ann@example.com")
    expect ann.send(Server.people.list()) fails e and e.kind is :signed_out
  })
}

test "People says which invitations went, even if the first reply is lost" {
  button = each("Disable max@example.com", "Make max@example.com trainee")
  play(() => {
    (admin, max, _) = (signed_in("admin"), joined("Max", :admin), joined("Meg", :admin))
    _ = (invite_only(max, "Spare", :admin), invite_only(max, "Kit", :instructor))
    _ = invite_only(max, "Tom")
    tab = admin.open_tab("/people")
    tab.click("Disable meg@example.com")
    expect not tab.screen().contains("withdrawn")

    tab.set_network(:lost_reply(1))
    tab.click(button)
    wait(1m)
    expect tab.is_visible(
      "2 invitations were withdrawn: Spare (spare@example.com), Kit (kit@example.com)."
    )
    expect tab.texts(css(".people li small")).filter(it => it.contains("invited"))
      == ["tom@example.com · trainee, invited"]
  })
}

// ## An address that the site won't mail

fn tried_on_people(address: Str) -> BrowserTab {
  admin = signed_in("admin")
  tab = admin.open_tab("/people")
  tab.type("Their name", "Tim")
  tab.type("Their email", address)
  tab.click("Invite")
  expect invitees(admin) == 0 and tab.value("Their email") == address
  expect tab.attribute("Their email", "aria-invalid") == "true"
  tab
}

test "People's form says why at the field, and keeps what was typed" {
  play(() => {
    expect tried_on_people("t%m@example.com").is_visible(cannot_mail)
  })
}

// A browser's email field stops some of these itself, in words that only Chromium has.
test "People's form refuses each of them" {
  browser_only()
  address = each(unmailable)
  play(() => { _ = tried_on_people(address) })
}

// ## Raising a role
// People asks first, since what someone then reads can't be taken back.

fn role_of(admin: TestClient, id: Str) -> Role? {
  admin.send(Server.people.list()).first_where(it => it.id == id)?.role
}

test "a trainee isn't made staff until the admin agrees, and is made a trainee again at once" {
  play(() => {
    (admin, (ann, ann_id), id) = (signed_in("admin"), joined_with_id("Ann"), opened(instructor()))
    tab = admin.open_tab("/people")
    tab.click("Make ann@example.com admin")
    expect role_of(admin, ann_id) == :trainee
    expect tab.is_visible("Make Ann (ann@example.com) an admin?")
    tab.press("enter")
    expect not is_asking(tab) and role_of(admin, ann_id) == :trainee
    expect ann.send(Server.teaching.one(id)) fails e and e.kind is :forbidden

    tab.click("Make ann@example.com instructor")
    tab.click(css("dialog button", text: "Make instructor"))
    expect role_of(admin, ann_id) == :instructor
    tab.click("Make ann@example.com admin")
    expect is_asking(tab)
    tab.press("escape")
    tab.click("Make ann@example.com trainee")
    expect not is_asking(tab) and role_of(admin, ann_id) == :trainee
  })
}

type Account = accepted | waiting | disabled

table what_it_allows(role: Role) -> Str {
  :trainee    => ""
  :instructor => "write scenarios"
  :admin      => "every hidden week and every run"
}

// This goes by the ranks that the server uses, so it covers a role that's added later.
test "a role's button asks just if it raises the rank, and declining changes nothing" {
  (from, account) = (each(Role.all), each(Account.all))
  to = each(Role.all.filter(it => it != from))
  play(() => {
    admin = signed_in("admin")
    id = if account is :waiting {
      invite_only(admin, "Ann", from).1
    } else {
      joined_with_id("Ann", from).1
    }

    if account is :disabled { _ = admin.send(Server.people.set_disabled(id, true)) }
    (before, tab) = (admin.send(Server.people.list()), admin.open_tab("/people"))
    button: Text = "Make ann@example.com {to.name}"
    tab.type("Their name", "Bo")
    tab.press_in(button, "enter")
    expect is_asking(tab) == (to.rank() > from.rank())
    if is_asking(tab) {
      for key in ["enter", "escape"] {
        for part in ["Ann", "ann@example.com", what_it_allows(to)] {
          expect tab.has_text(css("dialog"), part)
        }

        tab.press(key)
        expect not is_asking(tab) and admin.send(Server.people.list()) == before
        expect tab.value("Their name") == "Bo"
        tab.press_in(button, "enter")
      }

      tab.click(css("dialog button", text: "Make {to.name}"))
    }

    expect role_of(admin, id) == to
  })
}
