// An invitation to be staff lasts only as long as the admin it rests on.
import server/scenarios
import server/scenarios { TestClient, anonymous }
import ./account { signed_in }
import ./main { play }
import ./people { invite_only, invited }
import ./reset
import ./roles { Role }

// Follows an invitation's link, and returns whether it worked.
fn accept(code: Str) -> Bool {
  anonymous().send(Server.reset.set_password(code, "a-password")) catch refusal {
    expect refusal.code == "bad-link"
    return false
  }

  true
}

fn names(staff: TestClient) -> List<Text> {
  staff.send(Server.people.list()).map(it => it.name).sorted()
}

test "disabling an admin withdraws their invitations to staff, for good" with scenarios {
  play(() => {
    (admin, (max, max_id)) = (signed_in("admin"), invited("Max", :admin))
    (spare, kit) = (invite_only(max, "Spare", :admin).0, invite_only(max, "Kit", :instructor).0)
    (tom, (sly, sly_id)) = (invite_only(max, "Tom").0, invite_only(max, "Sly"))
    max.send(Server.people.set_role(sly_id, :admin))
    expect accept(invite_only(max, "Lee", :instructor).0)

    for is_disabled in [true, false] {
      admin.send(Server.people.set_disabled(max_id, is_disabled))
      expect [spare, kit, sly].map(code => accept(code)) == [false, false, false]
      expect names(admin) == ["Admin", "Lee", "Max", "Tom"]
    }

    expect accept(tom)
    expect signed_in("Lee").send(Server.account.is_staff())
    expect invited("Kit", :instructor).0.send(Server.account.is_staff())
  })
}

test "demoting an admin spares an invitation that another has sent again" with scenarios {
  play(() => {
    (admin, (max, max_id)) = (signed_in("admin"), invited("Max", :admin))
    (kit, _) = (invite_only(max, "Kit", :instructor).0, invite_only(max, "Pat", :instructor))
    (pat, _) = invite_only(admin, "Pat", :instructor)
    scenarios.kill()
    scenarios.start([])
    admin.send(Server.people.set_role(max_id, :instructor))
    expect not accept(kit)
    expect accept(pat) and signed_in("Pat").send(Server.account.is_staff())
  })
}

// ## Any order of events

type Boss = max | meg
type Guest = kit | pat
type Removal = disabled | made_instructor | made_trainee

// A boss who is removed is then restored, so that they can go on acting.
type Step =
  | invite(Boss, Guest, Role)
  | set_role(Boss, Guest, Role)
  | accept(Guest)
  | remove(Boss, Removal)
  | restart

type Steps = List<Step> where it.size <= 12

// What the model knows of someone who has been invited.
data Account { id: Text, link: Text, role: Role, rests_on: Boss, is_waiting: Bool = true }

fn expect_listed(admin: TestClient, model: Map<Guest, Account>) {
  everyone = admin.send(Server.people.list())
  for guest in Guest.all {
    expect everyone.first_where(it => it.name == guest.name).map(it => (it.role, it.is_invited))
      == model.get(guest).map(it => (it.role, it.is_waiting))
  }
}

test "a link works just until the admin it rests on is removed" (steps: Steps, last: Removal)
    with scenarios {
  set_time_limit(5m)
  play(() => {
    admin = signed_in("admin")
    var bosses = Boss.all.map(boss => invited(boss.name, :admin))
    var model = Map<Guest, Account>(), ended_links = List<Text>()
    for step in steps + [:remove(:max, last), :accept(:kit), :accept(:pat)] {
      match step {
        :invite(boss, guest, role) => if model.get(guest)?.is_waiting != false {
          if model.get(guest) is some(earlier) { ended_links.push(earlier.link) }
          (link, id) = invite_only(bosses[Int(boss)].0, guest.name, role)
          model[guest] = Account { id, link, role, rests_on: boss }
        }
        :set_role(boss, guest, role) => if model.get(guest) is some(account) {
          bosses[Int(boss)].0.send(Server.people.set_role(account.id, role))
          model[guest] = Account { ..account, role, rests_on: boss }
        }
        :accept(guest) => if model.get(guest) is some(account) and account.is_waiting {
          expect accept(account.link)
          model[guest] = Account { ..account, is_waiting: false }
        }
        :remove(boss, removal) => {
          id = copy bosses[Int(boss)].1
          match removal {
            :disabled => admin.send(Server.people.set_disabled(id, true))
            :made_instructor => admin.send(Server.people.set_role(id, :instructor))
            :made_trainee => admin.send(Server.people.set_role(id, :trainee))
          }

          for guest, account in copy model {
            if account.is_waiting and account.role is not :trainee and account.rests_on == boss {
              ended_links.push(account.link)
              _ = model.swap_remove(guest)
            }
          }

          expect_listed(admin, model)
          admin.send(Server.people.set_disabled(id, false))
          admin.send(Server.people.set_role(id, :admin))
          bosses[Int(boss)].0 = signed_in(boss.name)
        }
        :restart => {
          scenarios.kill()
          scenarios.start([])
        }
      }

      expect_listed(admin, model)
    }

    expect not ended_links.any(link => accept(link))
  })
}
