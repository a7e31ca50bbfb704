// People asks before it raises someone's role, since what they then read can't be taken back.
import test_tabs { BrowserTab, css }
import server/scenarios { TestClient }
import ./account { signed_in }
import ./main { play }
import ./people { invited }
import ./roles { Role }
import ./teaching { instructor, opened }

with scenarios, test_tabs

fn role_of(admin: TestClient, id: Str) -> Role? {
  admin.send(Server.people.list()).first_where(it => it.id == id)?.role
}

fn is_asking(tab: BrowserTab) -> Bool { tab.is_visible(css("dialog")) }

test "a trainee isn't made staff until the admin agrees, and is made a trainee again at once" {
  play(() => {
    (admin, (ann, ann_id), id) = (signed_in("admin"), invited("Ann"), opened(instructor()))
    tab = admin.open_tab("/people")
    tab.click("Make ann@example.com admin")
    expect role_of(admin, ann_id) == :trainee
    expect tab.is_visible("Make Ann (ann@example.com) an admin?")
    tab.press("enter")
    expect not is_asking(tab) and role_of(admin, ann_id) == :trainee
    expect ann.send(Server.teaching.one(id)) fails e and e.kind is :forbidden

    tab.click("Make ann@example.com instructor")
    tab.click(css("dialog button", text: "Make instructor"))
    expect role_of(admin, ann_id) == :instructor
    tab.click("Make ann@example.com admin")
    expect is_asking(tab)
    tab.press("escape")
    tab.click("Make ann@example.com trainee")
    expect not is_asking(tab) and role_of(admin, ann_id) == :trainee
  })
}
