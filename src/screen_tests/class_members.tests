// The members on a class's screen.
import test_tabs { BrowserTab, css }
import server/scenarios { becomes_true, checkpoint, wait }
import ../enrolment
import ../main { play }
import ../people
import ../test_helpers/accounts {
  instructor, invite_only, invitees, joined, joined_with_id, signed_in, unmailable, with_uma,
}
import ../test_helpers/courses { class_of, enrol, six_lines }

with scenarios, test_tabs

fn listed(tab: BrowserTab) -> List<Text> { tab.texts(css(".members td:first-child")) }

fn paste(tab: BrowserTab, text: Str) {
  tab.type("Names and addresses", text)
  tab.click(css("button", text: "Add members"))
}

test "a paste is counted, and the list marks who is invited or disabled" {
  play(() => {
    (admin, ida, _, (_, bo_id)) =
      (signed_in("admin"), instructor(), joined("Ann"), joined_with_id("Bo"))
    _ = admin.send(Server.people.set_disabled(bo_id, true))
    _ = invite_only(admin, "Kit", :instructor)
    tab = ida.open_tab("/classes/{class_of(ida, "Spring", [])}")
    expect tab.is_visible("Nobody is in this class yet.")

    tab.set_network(:lost_reply(1))
    paste(tab, six_lines)
    expect becomes_true(1m, () => {
      tab.is_visible("1 was invited, 3 were enrolled and 0 were already members.")
    })

    expect tab.value("Names and addresses") == "" and tab.is_visible("4 members")
    expect listed(tab) == ["Ann", "Bo Disabled", "Kit Invited", "Okafor, Tom Invited"]
    expect tab.texts(css(".members td:nth-child(2)"))
      == ["ann@example.com", "bo@example.com", "kit@example.com", "tom@example.com"]
    paste(tab, six_lines)
    expect tab.is_visible("0 were invited, 0 were enrolled and 4 were already members.")
  })
}

test "a paste with bad lines does nothing, names them, and stays as unsaved writing" {
  first_line = each("", "\n")
  text = "{first_line}Uma, uma@example.com\n\nVic, not-an-address\nwes@example.com"
  play(() => {
    ida = instructor()
    tab = ida.open_tab("/classes/{class_of(ida, "Spring", [])}")
    paste(tab, text)
    numbers = if first_line.is_empty() { "3 and 4" } else { "4 and 5" }
    expect tab.screen().contains("Nobody was added. Lines {numbers} are bad.")
    expect tab.is_visible("Nobody is in this class yet.")
    expect ida.send(Server.people.list()).size == 2
    expect tab.value("Names and addresses") == text
    tab.click("Sign out")
    expect tab.is_visible("Sign out and lose your unsaved writing?")
  })
}

test "removing a member asks first, and the list follows other people's changes" {
  play(() => {
    (ida, admin, _) = (instructor(), signed_in("admin"), joined("Ann"))
    id = class_of(ida, "Spring", ["Ann"])
    tab = ida.open_tab("/classes/{id}")
    tab.click("Remove ann@example.com")
    expect tab.is_visible("Remove Ann from Spring?")
    tab.click("Cancel")
    expect listed(tab) == ["Ann"]
    tab.click("Remove ann@example.com")
    tab.click(css("dialog button", text: "Remove"))
    expect listed(tab).is_empty() and admin.send(Server.people.list()).size == 3

    _ = enrol(admin, id, ["Uma"])
    expect becomes_true(5s, () => listed(tab) == ["Uma Invited"])
    _ = admin.send(Server.people.set_disabled(admin.send(Server.enrolment.list(id))[0].id, true))
    expect becomes_true(5s, () => listed(tab) == ["Uma Invited Disabled"])
  })
}

test "an address that the site won't mail makes a bad line" {
  text = with_uma(each(unmailable))
  play(() => {
    admin = signed_in("admin")
    (tab, since) = (admin.open_tab("/classes/{class_of(admin, "Spring", [])}"), checkpoint())
    tab.type("Names and addresses", text)
    tab.click(css("button", text: "Add members"))
    wait(1m)
    expect invitees(admin) == 0 and since.outgoing_calls("MAIL").is_empty()
    expect tab.screen().contains("Nobody was added. Line 1 is bad.")
    expect tab.value("Names and addresses") == text
  })
}
