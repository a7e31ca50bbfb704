import tasks
import test_tabs { css, open_tab }
import server/scenarios
import server/scenarios { TestClient, anonymous, checkpoint }
import ./account { email_of, mailed_code, signed_in }
import ./main { play }
import ./people
import ./reset
import ./roles { Role }

// Returns someone whom the admin has invited, and their account's id.
pub fn invited(name: Str, role: Role = :trainee) -> (TestClient, Text) {
  (code, id) = invite_only(signed_in("admin"), name, role)
  anonymous().send(Server.reset.set_password(code, "a-password"))
  (signed_in(name), id)
}

// Their address is `email_of(login)`, whatever their name.
pub fn joined_as(name: UserName, login: Str) -> TestClient {
  since = checkpoint()
  signed_in("admin").send(Server.people.invite(name, email_of(login), :trainee))
  anonymous().send(Server.reset.set_password(mailed_code(login, since), "a-password"))
  signed_in(login)
}

// Returns the code in their link, and their account's id.
pub fn invite_only(staff: TestClient, name: Str, role: Role = :trainee) -> (Text, Text) {
  since = checkpoint()
  staff.send(Server.people.invite(name, email_of(name), role))
  (mailed_code(name, since), id_of(staff, name))
}

fn id_of(staff: TestClient, name: Str) -> Text {
  everyone = staff.send(Server.people.list())
  copy (everyone.first_where(it => it.email == email_of(name)) else panic("not listed")).id
}

test "an admin invites an instructor, demotes them, and disables them" with scenarios, test_tabs {
  play(() => {
    (office, since) = (signed_in("admin").open_tab("/account"), checkpoint())
    office.click("People")
    office.type("Their name", "ann")
    office.type("Their email", "ann@example.com")
    office.type("Their role", "instructor")
    office.click("Invite")
    anonymous().send(Server.reset.set_password(mailed_code("ann", since), "a-password"))

    ann = signed_in("ann")
    expect ann.send(Server.people.list()).size == 2
    office.click("Make ann@example.com trainee")
    expect ann.send(Server.people.list()) fails e and e.kind is :forbidden
    office.click("Disable ann@example.com")
    expect ann.send(Server.people.list()) fails e and e.kind is :signed_out
  })
}

test "an instructor can't give a role, or change their equals or an admin" with scenarios {
  play(() => {
    ((ann, _), _) = (invited("ann", :instructor), invited("bo", :instructor))
    inviting = Server.people.invite("cy", "cy@example.com", :instructor)
    expect ann.send(inviting) fails e and e.kind is :forbidden
    for person in ann.send(Server.people.list()) {
      expect ann.send(Server.people.set_disabled(person.id, true)) fails e and e.kind is :forbidden
    }
  })
}

test "an admin can disable another, even the first, but not themselves" with scenarios {
  play(() => {
    ((ann, ann_id), first) = (invited("ann", :admin), signed_in("admin"))
    _ = ann.send(Server.people.set_disabled(id_of(ann, "admin"), true))
    expect first.send(Server.people.list()) fails e and e.kind is :signed_out
    expect ann.send(Server.people.set_disabled(ann_id, true)) fails e and e.kind is :forbidden
  })
}

// ## Invitations

fn emails(staff: TestClient) -> List<Text> {
  staff.send(Server.people.list()).map(it => it.email).sorted()
}

fn has_saved_name(id: Str) -> Bool {
  scenarios.stored_rows("names").any(row => row.key.contains(id))
}

test "withdrawing an invitation ends its link and frees its address" with scenarios, test_tabs {
  play(() => {
    (ida, _) = invited("ida", :instructor)
    ((code, id), (other_code, _)) = (invite_only(ida, "ann"), invite_only(ida, "bo"))
    expect has_saved_name(id)
    tab = ida.open_tab("/people")
    tab.click("Delete ann@example.com")
    expect tab.texts(css(".people li small")).sorted() == [
      "admin@example.com · admin",
      "bo@example.com · trainee, invited",
      "ida@example.com · instructor",
    ]

    scenarios.kill()
    scenarios.start([])
    expect emails(ida) == ["admin@example.com", "bo@example.com", "ida@example.com"]
    expect not has_saved_name(id)
    expect anonymous().send(Server.reset.set_password(code, "a-password")) fails _
    expect anonymous().send(Server.account.sign_in(email_of("ann"), "a-password")) fails _
    expect ida.send(Server.people.withdraw(id)) fails e and e.kind is :not_found

    // The other invitation still works, and a new one to the same address is a new account.
    anonymous().send(Server.reset.set_password(other_code, "a-password"))
    expect signed_in("bo").send(Server.account.my_name()) == "bo"
    expect invited("ann").1 != id
  })
}

test "an invitation that has been accepted can't be withdrawn" with scenarios {
  play(() => {
    (admin, (ann, id)) = (signed_in("admin"), invited("ann"))
    expect admin.send(Server.people.withdraw(id)) fails e and e.code == "in_use"
    expect ann.send(Server.account.my_name()) == "ann"
  })
}

test "an instructor can't withdraw or take over an invitation to staff" with scenarios {
  role = each(Role.instructor, Role.admin)
  play(() => {
    (admin, (ida, _), (ann, _)) = (signed_in("admin"), invited("ida", :instructor), invited("ann"))
    (code, id) = invite_only(admin, "jo", role)
    for junior in [copy ida, copy ann] {
      expect junior.send(Server.people.withdraw(id)) fails e and e.kind is :forbidden
      expect junior.send(Server.people.invite("Joe", email_of("jo"), :trainee)) fails e
        and e.kind is :forbidden
    }

    anonymous().send(Server.reset.set_password(code, "a-password"))
    expect admin.send(Server.people.list())
      .any(it => it.id == id and it.name == "jo" and it.role == role)
  })
}

test "if an invitation is withdrawn as it's accepted, just one of them succeeds" with scenarios {
  play(() => {
    admin = signed_in("admin")
    (code, id) = invite_only(admin, "ann")
    simulate(only: [], () => {
      replies = tasks.map_index(2, i => {
        if i == 0 {
          anonymous().post_call(Server.reset.set_password(code, "a-password"))
        } else {
          admin.post_call(Server.people.withdraw(id))
        }
      })

      has_joined = replies[0].status() == 200
      expect has_joined != (replies[1].status() == 200)
      expect emails(admin).has("ann@example.com") == has_joined
    })
  })
}
