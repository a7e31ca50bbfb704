// An invitation to be staff lasts only as long as the admin it rests on.
import server/scenarios
import server/scenarios { TestClient, anonymous }
import ./account { signed_in }
import ./main { play }
import ./people { invite_only, invited }
import ./reset

// Follows an invitation's link, and returns whether it worked.
fn accept(code: Str) -> Bool {
  anonymous().send(Server.reset.set_password(code, "a-password")) catch refusal {
    expect refusal.code == "bad-link"
    return false
  }

  true
}

fn names(staff: TestClient) -> List<Text> {
  staff.send(Server.people.list()).map(it => it.name).sorted()
}

test "disabling an admin withdraws their invitations to staff, for good" with scenarios {
  play(() => {
    (admin, (max, max_id)) = (signed_in("admin"), invited("Max", :admin))
    (spare, kit) = (invite_only(max, "Spare", :admin).0, invite_only(max, "Kit", :instructor).0)
    (tom, (sly, sly_id)) = (invite_only(max, "Tom").0, invite_only(max, "Sly"))
    max.send(Server.people.set_role(sly_id, :admin))
    expect accept(invite_only(max, "Lee", :instructor).0)

    for is_disabled in [true, false] {
      admin.send(Server.people.set_disabled(max_id, is_disabled))
      expect [spare, kit, sly].map(code => accept(code)) == [false, false, false]
      expect names(admin) == ["Admin", "Lee", "Max", "Tom"]
    }

    expect accept(tom)
    expect signed_in("Lee").send(Server.account.is_staff())
    expect invited("Kit", :instructor).0.send(Server.account.is_staff())
  })
}

test "demoting an admin spares an invitation that another has sent again" with scenarios {
  play(() => {
    (admin, (max, max_id)) = (signed_in("admin"), invited("Max", :admin))
    (kit, _) = (invite_only(max, "Kit", :instructor).0, invite_only(max, "Pat", :instructor))
    (pat, _) = invite_only(admin, "Pat", :instructor)
    scenarios.kill()
    scenarios.start([])
    admin.send(Server.people.set_role(max_id, :instructor))
    expect not accept(kit)
    expect accept(pat) and signed_in("Pat").send(Server.account.is_staff())
  })
}
