// Nobody is invited at an address that the site won't mail.
import test_tabs { css }
import server/scenarios { TestClient, checkpoint, wait }
import ./account { signed_in }
import ./enrolment { class_of }
import ./main { play }
import ./people

with scenarios, test_tabs

const unmailable: List<Text> = [
  "tim@example-.com",
  "tim@-example.com",
  "tim@example.com-",
  "t%m@example.com",
  "tim@{"a".repeat(64)}.com",
]

fn with_uma(address: Str) -> Text { "Tim, {address}\nUma, uma@example.com" }

fn invitees(admin: TestClient) -> Int {
  admin.send(Server.people.list()).count(it => it.is_invited)
}

test "an address that the site won't mail makes a bad line" {
  text = with_uma(each(unmailable))
  play(() => {
    admin = signed_in("admin")
    (tab, since) = (admin.open_tab("/classes/{class_of(admin, "Spring", [])}"), checkpoint())
    tab.type("Names and addresses", text)
    tab.click(css("button", text: "Add members"))
    wait(1m)
    expect invitees(admin) == 0 and since.outgoing_calls("MAIL").is_empty()
    expect tab.screen().contains("Nobody was added. Line 1 is bad.")
    expect tab.value("Names and addresses") == text
  })
}

// A browser's email field stops some of these itself, so the server is also asked directly.
test "People refuses an address that the site won't mail" {
  address = each(unmailable)
  play(() => {
    admin = signed_in("admin")
    tab = admin.open_tab("/people")
    tab.type("Their name", "Tim")
    tab.type("Their email", address)
    tab.click("Invite")
    expect invitees(admin) == 0 and tab.value("Their email") == address
    expect tab.attribute("Their email", "aria-invalid") == "true"
    expect admin.send(Server.people.invite("Tim", address, :trainee)) fails e
      and e.message == "This site can't send mail to that address."
  })
}

test "an unusual address that the site will mail is invited and mailed" {
  address = each("tim@my-site.example.com", "o'neil@example.com", "tim+spring@example.com")
  play(() => {
    admin = signed_in("admin")
    (id, since) = (class_of(admin, "Spring", []), checkpoint())
    expect admin.send(Server.enrolment.add(id, with_uma(address))).invited == 2
    wait(1m)
    for to in [address, "uma@example.com"] { expect since.outgoing_calls("MAIL {to}").size == 1 }
  })
}
