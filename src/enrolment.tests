import tasks
import server/scenarios { anonymous, checkpoint, TestClient, wait }
import ./main { play }
import ./reset
import ./test_helpers/accounts {
  instructor, invite_only, joined, joined_with_id, mailed_code, signed_in,
}
import ./test_helpers/courses { class_of, delete_class, enrol, lines_for, six_lines }

with scenarios

fn member_names(runner: TestClient, id: Str) -> List<Text> {
  runner.send(Server.enrolment.list(id)).map(it => it.name).sorted()
}

test "a paste invites those who are new, and only enrols the rest" {
  play(() => {
    (admin, ida, _, (_, bo_id)) =
      (signed_in("admin"), instructor(), joined("Ann"), joined_with_id("Bo"))
    _ = admin.send(Server.people.set_disabled(bo_id, true))
    (kit_code, _) = invite_only(admin, "Kit", :instructor)
    (before, id, since) =
      (admin.send(Server.people.list()), class_of(ida, "Spring", []), checkpoint())

    expect ida.send(Server.enrolment.add(id, six_lines)) == Tally { invited: 1, enrolled: 3 }
    expect ida.send(Server.enrolment.add(id, six_lines)) == Tally { already_members: 4 }
    wait(10m)
    expect since.outgoing_calls("MAIL").size == 1
    expect since.outgoing_calls("MAIL tom@example.com").size == 1
    after = admin.send(Server.people.list())
    [tom] = after[before.size..] else panic("just one was invited")
    expect after[..before.size] == before
    expect tom.name == "Okafor, Tom" and tom.role is :trainee and tom.is_invited
    anonymous().send(Server.reset.set_password(kit_code, "a-password"))
    expect signed_in("Kit").send(Server.account.is_staff())

    ida.send(Server.people.withdraw(tom.id))
    _ = invite_only(ida, "Tom")
    expect member_names(ida, id) == ["Ann", "Bo", "Kit"]
    expect scenarios.stored_rows("enrolments").size == 3
  })
}

test "an admin, an expired invitation and an address in another script are only enrolled too" {
  play(() => {
    (ida, admin) = (instructor(), signed_in("admin"))
    _ = invite_only(admin, "Old")
    admin.send(Server.people.invite("Émile", "Émile@example.com", :trainee))
    wait(200h)
    (id, since) = (class_of(ida, "Spring", []), checkpoint())
    text = "{lines_for(["admin", "Old"])}\nE, émile@example.com\nF, ÉMILE@example.com"
    expect ida.send(Server.enrolment.add(id, text)) == Tally { enrolled: 3 }
    wait(10m)
    expect since.outgoing_calls("MAIL").is_empty()
    expect member_names(ida, id) == ["Admin", "Old", "Émile"]
  })
}

test "200 new people are all invited, and 201 are refused whole" {
  set_time_limit(2m)
  play(() => {
    ida = instructor()
    (id, since) = (class_of(ida, "Spring", []), checkpoint())
    names = List.filled_by(201, i => Text("Person {i}"))
    expect enrol(ida, id, names.map(it => it[..])) fails e and e.message.contains("up to 200 lines")
    expect ida.send(Server.people.list()).size == 2
    expect enrol(ida, id, names[..200].map(it => it[..])) == Tally { invited: 200 }
    wait(10m)
    expect since.outgoing_calls("MAIL").size == 200 and member_names(ida, id).size == 200
    anonymous().send(Server.reset.set_password(mailed_code("Person 199", since), "a-password"))
  })
}

test "with no mail settings, a paste is only refused if it has someone new" {
  settings = main.test_settings().filter(it => not it.starts_with("MAIL_FROM"))
  scenarios.run(main.main, settings: settings, () => {
    admin = signed_in("admin")
    id = class_of(admin, "Spring", [])
    expect enrol(admin, id, ["admin", "Uma"]) fails e and e.message.contains("can't send email")
    expect enrol(admin, id, ["admin"]) == Tally { enrolled: 1 }
  })
}

test "an invitation leaves every class, whoever withdraws it and however" {
  play(() => {
    (ida, jo, (max, max_id)) = (instructor(), instructor("Jo"), joined_with_id("Max", :admin))
    (_, (_, tom_id)) = (invite_only(max, "Kit", :instructor), invite_only(max, "Tom"))
    ids = [class_of(ida, "Spring", ["Kit", "Tom", "Max"]), class_of(ida, "Autumn", ["Kit", "Tom"])]
    jo.send(Server.people.withdraw(tom_id))
    _ = signed_in("admin").send(Server.people.set_disabled(max_id, true))
    expect member_names(ida, ids[0]) == ["Max"] and scenarios.stored_rows("enrolments").size == 1
    delete_class(ida, ids[0])
    expect scenarios.stored_rows("enrolments").is_empty()
  })
}

test "someone who is pasted into two classes at once gets one invitation" {
  play(() => {
    runners = [instructor(), instructor("Jo")]
    ids = runners.map(runner => class_of(runner, "Spring", []))
    simulate(only: [], () => {
      tallies = tasks.map_index(3, i => enrol(runners[i % 2], ids[i % 2], ["Uma"]))
      expect tallies.sum(it => it.invited) == 1 and tallies.sum(it => it.enrolled) == 1
      expect tallies.sum(it => it.already_members) == 1
    })
  })
}

test "a crash saves all of a paste or none of it" {
  play(() => {
    ida = instructor()
    id = class_of(ida, "Spring", [])
    _ = simulate(() => ida.post_call(Server.enrolment.add(id, lines_for(["Uma", "Ida", "Vic"]))))
    expect (member_names(ida, id).size, ida.send(Server.people.list()).size) is (0, 2) | (3, 4)
  })
}
