import server/scenarios { TestClient }
import ./enrolment
import ./gradebook
import ./main { play }
import ./people
import ./review
import ./test_helpers/accounts { instructor, joined, joined_with_id, signed_in }
import ./test_helpers/courses { delete_class, opened }

with scenarios

test "an admin's rename keeps the creator, whose old screen can't undo it or delete unseen" {
  play(() => {
    (ida, admin) = (instructor(), signed_in("admin"))
    id = ida.send(Server.classes.add("Spring"))
    old_screen = Seen.of(ida.send(Server.classes.one(id)))
    _ = admin.send(Server.classes.rename(id, Edit<ClassName>.of("Spring", "Summer")))
    expect ida.send(Server.classes.list()).map(it => "{it.name} by {it.creator}")
      == ["Summer by Ida"]
    expect ida.send(Server.classes.rename(id, Edit<ClassName>.of("Spring", "May"))) fails e
      and e.code == "changed_elsewhere"
    expect ida.send(Server.classes.delete(old_screen)) fails e and e.code == "changed_elsewhere"
  })
}

// Makes each call about a class, and returns the refusals.
fn refusals(stranger: TestClient, id: Str, scenario_id: Str) -> List<Text> {
  guess = ShownClass { id, name: "Spring", creator: "Ida" }
  replies = [
    stranger.post_call(Server.classes.one(id)),
    stranger.post_call(Server.classes.rename(id, Edit<ClassName>.of("Spring", "Mine"))),
    stranger.post_call(Server.classes.delete(Seen.of(guess))),
    stranger.post_call(Server.enrolment.list(id)),
    stranger.post_call(Server.enrolment.add(id, "Uma, uma@example.com")),
    stranger.post_call(Server.enrolment.add(id, "Uma")),
    stranger.post_call(Server.enrolment.remove(id, "someone")),
    stranger.post_call(Server.gradebook.one(id)),
    stranger.post_call(Server.review.class_standings(scenario_id, id)),
  ]

  expect replies.all(reply => reply.status() is 403 | 404)
  replies.map(reply => "{reply.status()} {reply.body}")
}

test "whoever doesn't run a class is answered as if it didn't exist" {
  play(() => {
    (admin, (ida, ida_id), jo, ann) =
      (signed_in("admin"), joined_with_id("Ida", :instructor), instructor("Jo"), joined("Ann"))
    (spring, gone) = (ida.send(Server.classes.add("Spring")), ida.send(Server.classes.add("Gone")))
    delete_class(ida, gone)
    expect jo.send(Server.classes.list()).is_empty()
    expect ann.send(Server.classes.add("Mine")) fails e and e.kind is :forbidden

    _ = admin.send(Server.people.set_role(ida_id, :trainee))
    masks = opened(jo)
    for stranger in [jo, ann, ida] {
      expect refusals(stranger, spring, masks) == refusals(stranger, gone, masks)
    }

    expect admin.send(Server.classes.list()).map(it => it.name) == ["Spring"]
  })
}
