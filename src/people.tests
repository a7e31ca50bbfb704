import tasks
import test_tabs { css }
import server/scenarios { anonymous, TestClient }
import ./main { play }
import ./reset
import ./test_helpers/accounts { email_of, id_of, invite_only, joined, joined_with_id, signed_in }

test "an instructor can't give a role, or change their equals or an admin" with scenarios {
  play(() => {
    (ann, _) = (joined("ann", :instructor), joined("bo", :instructor))
    inviting = Server.people.invite("cy", "cy@example.com", :instructor)
    expect ann.send(inviting) fails e and e.kind is :forbidden
    for person in ann.send(Server.people.list()) {
      expect ann.send(Server.people.set_disabled(person.id, true)) fails e and e.kind is :forbidden
    }
  })
}

test "an admin can disable another, even the first, but not themselves" with scenarios {
  play(() => {
    ((ann, ann_id), first) = (joined_with_id("ann", :admin), signed_in("admin"))
    _ = ann.send(Server.people.set_disabled(id_of(ann, "admin"), true))
    expect first.send(Server.people.list()) fails e and e.kind is :signed_out
    expect ann.send(Server.people.set_disabled(ann_id, true)) fails e and e.kind is :forbidden
  })
}

// ## Invitations

fn emails(staff: TestClient) -> List<Text> {
  staff.send(Server.people.list()).map(it => it.email).sorted()
}

fn has_saved_name(id: Str) -> Bool {
  scenarios.stored_rows("names").any(row => row.key.contains(id))
}

test "withdrawing an invitation ends its link and frees its address" with scenarios, test_tabs {
  play(() => {
    ida = joined("ida", :instructor)
    ((code, id), (other_code, _)) = (invite_only(ida, "ann"), invite_only(ida, "bo"))
    expect has_saved_name(id)
    tab = ida.open_tab("/people")
    tab.click("Delete ann@example.com")
    expect tab.texts(css(".people li small")).sorted() == [
      "admin@example.com · admin",
      "bo@example.com · trainee, invited",
      "ida@example.com · instructor",
    ]

    scenarios.kill()
    scenarios.start([])
    expect emails(ida) == ["admin@example.com", "bo@example.com", "ida@example.com"]
    expect not has_saved_name(id)
    expect anonymous().send(Server.reset.set_password(code, "a-password")) fails _
    expect anonymous().send(Server.account.sign_in(email_of("ann"), "a-password")) fails _
    expect ida.send(Server.people.withdraw(id)) fails e and e.kind is :not_found

    // The other invitation still works, and a new one to the same address is a new account.
    anonymous().send(Server.reset.set_password(other_code, "a-password"))
    expect signed_in("bo").send(Server.account.my_name()) == "bo"
    expect joined_with_id("ann").1 != id
  })
}

test "an invitation that has been accepted can't be withdrawn" with scenarios {
  play(() => {
    (admin, (ann, id)) = (signed_in("admin"), joined_with_id("ann"))
    expect admin.send(Server.people.withdraw(id)) fails e and e.code == "in_use"
    expect ann.send(Server.account.my_name()) == "ann"
  })
}

test "an instructor can't withdraw or take over an invitation to staff" with scenarios {
  role = each(Role.instructor, Role.admin)
  play(() => {
    (admin, ida, ann) = (signed_in("admin"), joined("ida", :instructor), joined("ann"))
    (code, id) = invite_only(admin, "jo", role)
    for junior in [copy ida, copy ann] {
      expect junior.send(Server.people.withdraw(id)) fails e and e.kind is :forbidden
      expect junior.send(Server.people.invite("Joe", email_of("jo"), :trainee)) fails e
        and e.kind is :forbidden
    }

    anonymous().send(Server.reset.set_password(code, "a-password"))
    expect admin.send(Server.people.list())
      .any(it => it.id == id and it.name == "jo" and it.role == role)
  })
}

test "if an invitation is withdrawn as it's accepted, just one of them succeeds" with scenarios {
  play(() => {
    admin = signed_in("admin")
    (code, id) = invite_only(admin, "ann")
    simulate(only: [], () => {
      replies = tasks.map_index(2, i => {
        if i == 0 {
          anonymous().post_call(Server.reset.set_password(code, "a-password"))
        } else {
          admin.post_call(Server.people.withdraw(id))
        }
      })

      has_joined = replies[0].status() == 200
      expect has_joined != (replies[1].status() == 200)
      expect emails(admin).has("ann@example.com") == has_joined
    })
  })
}
