// An invitation to be staff lasts only as long as the admin it rests on.
import tasks
import server/rules
import server/saved_state
import server/scenarios { anonymous, checkpoint, TestClient, wait }
import ../share/roles { Role }
import ./account
import ./main { play }
import ./people
import ./reset
import ./state { database }
import ./test_helpers/accounts {
  email_of, invite_only, joined, joined_with_id, mailed_code, signed_in,
}

// Follows an invitation's link, and returns whether it worked.
fn accept(code: Str) -> Bool {
  anonymous().send(Server.reset.set_password(code, "a-password")) catch refusal {
    expect refusal.code == "bad-link"
    return false
  }

  true
}

type Removal = disabled | made_instructor | made_trainee

// Returns the names on the invitations that were withdrawn.
fn remove(admin: TestClient, id: Str, removal: Removal) -> List<Text> {
  withdrawn = match removal {
    :disabled => admin.send(Server.people.set_disabled(id, true))
    :made_instructor => admin.send(Server.people.set_role(id, :instructor))
    :made_trainee => admin.send(Server.people.set_role(id, :trainee))
  }

  withdrawn.map(it => it.name)
}

fn names(staff: TestClient) -> List<Text> {
  staff.send(Server.people.list()).map(it => it.name).sorted()
}

test "disabling an admin withdraws their invitations to staff, for good" with scenarios {
  play(() => {
    (admin, (max, max_id)) = (signed_in("admin"), joined_with_id("Max", :admin))
    (spare, kit) = (invite_only(max, "Spare", :admin).0, invite_only(max, "Kit", :instructor).0)
    (tom, (sly, sly_id)) = (invite_only(max, "Tom").0, invite_only(max, "Sly"))
    _ = max.send(Server.people.set_role(sly_id, :admin))
    expect accept(invite_only(max, "Lee", :instructor).0)

    expect remove(admin, max_id, :disabled) == ["Spare", "Kit", "Sly"]
    for is_disabled in [true, false] {
      expect admin.send(Server.people.set_disabled(max_id, is_disabled)).is_empty()
      expect [spare, kit, sly].map(code => accept(code)) == [false, false, false]
      expect names(admin) == ["Admin", "Lee", "Max", "Tom"]
    }

    expect accept(tom)
    expect signed_in("Lee").send(Server.account.is_staff())
    expect joined("Kit", :instructor).send(Server.account.is_staff())
  })
}

test "demoting an admin spares an invitation that another has sent again" with scenarios {
  play(() => {
    (admin, (max, max_id)) = (signed_in("admin"), joined_with_id("Max", :admin))
    (kit, _) = (invite_only(max, "Kit", :instructor).0, invite_only(max, "Pat", :instructor))
    (pat, _) = invite_only(admin, "Pat", :instructor)
    scenarios.kill()
    scenarios.start([])
    expect remove(admin, max_id, :made_instructor) == ["Kit"]
    expect not accept(kit)
    expect accept(pat) and signed_in("Pat").send(Server.account.is_staff())
  })
}

test "a link that an invitee asked for, or a disabled invitation, goes too" with scenarios {
  play(() => {
    (admin, (max, max_id)) = (signed_in("admin"), joined_with_id("Max", :admin))
    (_, (_, kit_id)) = (invite_only(max, "Spare", :admin), invite_only(max, "Kit", :instructor))
    _ = max.send(Server.people.set_disabled(kit_id, true))
    wait(11m)
    since = checkpoint()
    anonymous().send(Server.reset.send_link(email_of("Spare")))
    spare = mailed_code("Spare", since)

    expect remove(admin, max_id, :disabled) == ["Spare", "Kit"]
    expect not accept(spare) and names(admin) == ["Admin", "Max"]
  })
}

// ## At the same time

test "someone who accepts as their admin is removed has either joined or been withdrawn"
    with scenarios {
  removal = each(Removal.disabled, :made_instructor)
  play(() => {
    (admin, (max, max_id)) = (signed_in("admin"), joined_with_id("Max", :admin))
    (code, _) = invite_only(max, "Spare", :admin)
    simulate(only: [], () => {
      (has_joined, withdrawn) = tasks.all(() => accept(code), () => remove(admin, max_id, removal))
      expect withdrawn.has("Spare") != has_joined
      signing_in = anonymous().post_call(Server.account.sign_in(email_of("Spare"), "a-password"))
      expect (signing_in.status() == 200) == has_joined
    })
  })
}

test "an admin can't slip an invitation in as they're removed" with scenarios {
  removal = each(Removal.disabled, :made_instructor)
  play(() => {
    (admin, (max, max_id)) = (signed_in("admin"), joined_with_id("Max", :admin))
    (_, sly_id) = invite_only(max, "Sly")
    simulate(only: [], () => {
      (inviting, promoting, withdrawn) = tasks.all(
        () => max.post_call(Server.people.invite("Spare", email_of("Spare"), :admin)),
        () => max.post_call(Server.people.set_role(sly_id, :admin)),
        () => remove(admin, max_id, removal),
      )

      expect withdrawn.has("Spare") == (inviting.status() == 200)
      expect withdrawn.has("Sly") == (promoting.status() == 200)
      expect admin.send(Server.people.list()).all(it => not it.is_invited or it.role is :trainee)
    })
  })
}

test "a crash never leaves a disabled admin's invitation waiting" with scenarios {
  play(() => {
    (admin, (max, max_id)) = (signed_in("admin"), joined_with_id("Max", :admin))
    (code, _) = invite_only(max, "Spare", :admin)
    _ = simulate(() => admin.post_call(Server.people.set_disabled(max_id, true)))
    expect accept(code) != admin.send(Server.people.list()).any(it => it.is_disabled)
  })
}

// ## Older invitations

// Leaves the data as a release from before `State.sponsors` would have.
fn forget_senders() {
  with saved_state.Store = database.open(state.store_options) {
    database.change(rules.no_caller(), (db, _) => {
      for id in db.sponsors.all().keys() { db.sponsors.remove(id) }
    })
  }
}

fn forgetful_main() -> u8 {
  if Env.get("FORGET") is not none {
    forget_senders() catch _ { return 1 }
  }

  main.main()
}

test "an invitation to staff whose sender isn't known goes with any admin" with scenarios {
  removal = each(Removal.all)
  scenarios.run(forgetful_main, settings: main.test_settings(), () => {
    (admin, (_, max_id), (_, ida_id)) =
      (signed_in("admin"), joined_with_id("Max", :admin), joined_with_id("Ida", :instructor))
    (spare, kit) = (invite_only(admin, "Spare", :admin).0, invite_only(admin, "Kit", :instructor).0)
    ((tom, _), (pat, pat_id)) = (invite_only(admin, "Tom"), invite_only(admin, "Pat", :admin))
    scenarios.kill()
    scenarios.start(["FORGET=1"])
    expect scenarios.stored_rows("sponsors").is_empty()

    // None of these removes an admin. Pat has only been invited, and now rests on Admin.
    expect remove(admin, ida_id, removal).is_empty()
    expect remove(admin, pat_id, :made_instructor).is_empty()
    expect admin.send(Server.people.set_role(max_id, :admin)).is_empty()
    expect admin.send(Server.people.set_disabled(max_id, false)).is_empty()

    expect remove(admin, max_id, removal) == ["Spare", "Kit"]
    expect [spare, kit, tom, pat].map(code => accept(code)) == [false, false, true, true]
  })
}

// ## Any order of events

type Boss = max | meg
type Guest = kit | pat

// A boss who is removed is then restored, so that they can go on acting.
type Step =
  | invite(Boss, Guest, Role)
  | set_role(Boss, Guest, Role)
  | accept(Guest)
  | remove(Boss, Removal)
  | restart

type Steps = List<Step> where it.size <= 12

// What the model knows of someone who has been invited.
data Account { id: Text, link: Text, role: Role, rests_on: Boss, is_waiting: Bool = true }

fn expect_listed(admin: TestClient, model: Map<Guest, Account>) {
  everyone = admin.send(Server.people.list())
  for guest in Guest.all {
    expect everyone.first_where(it => it.name == guest.name).map(it => (it.role, it.is_invited))
      == model.get(guest).map(it => (it.role, it.is_waiting))
  }
}

test "a link works just until the admin it rests on is removed" (steps: Steps, last: Removal)
    with scenarios {
  set_time_limit(5m)
  play(() => {
    admin = signed_in("admin")
    var bosses = Boss.all.map(boss => joined_with_id(boss.name, :admin))
    var model = Map<Guest, Account>(), ended_links = List<Text>()
    for step in steps + [:remove(:max, last), :accept(:kit), :accept(:pat)] {
      match step {
        :invite(boss, guest, role) => if model.get(guest)?.is_waiting != false {
          if model.get(guest) is some(earlier) { ended_links.push(earlier.link) }
          (link, id) = invite_only(bosses[Int(boss)].0, guest.name, role)
          model[guest] = Account { id, link, role, rests_on: boss }
        }
        :set_role(boss, guest, role) => if model.get(guest) is some(account) {
          _ = bosses[Int(boss)].0.send(Server.people.set_role(account.id, role))
          model[guest] = Account { ..account, role, rests_on: boss }
        }
        :accept(guest) => if model.get(guest) is some(account) and account.is_waiting {
          expect accept(account.link)
          model[guest] = Account { ..account, is_waiting: false }
        }
        :remove(boss, removal) => {
          id = copy bosses[Int(boss)].1
          var gone = List<Text>()
          for guest, account in copy model {
            if account.is_waiting and account.role is not :trainee and account.rests_on == boss {
              gone.push(guest.name)
              ended_links.push(account.link)
              _ = model.swap_remove(guest)
            }
          }

          expect remove(admin, id, removal).sorted() == gone.sorted()
          expect_listed(admin, model)
          _ = admin.send(Server.people.set_disabled(id, false))
          _ = admin.send(Server.people.set_role(id, :admin))
          bosses[Int(boss)].0 = signed_in(boss.name)
        }
        :restart => {
          scenarios.kill()
          scenarios.start([])
        }
      }

      expect_listed(admin, model)
    }

    expect not ended_links.any(link => accept(link))
  })
}
