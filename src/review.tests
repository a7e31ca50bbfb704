import server/scenarios { TestClient }
import ./main { play }
import ./people
import ./test_helpers/accounts { instructor, joined, joined_with_id, signed_in }
import ./test_helpers/courses { opened }
import ./test_helpers/runs { finish_with_rewind, first_orders, place_orders, write_feedback }
import ./training

with scenarios

test "the results have each trainee's stage, and only the scores that are settled" {
  play(() => {
    ida = instructor()
    (id, other_id) = (opened(ida), opened(ida))
    finish_with_rewind(joined("Ann"), id)
    place_orders(joined("Bo"), id, first_orders)
    place_orders(joined("Cy"), id, [5])
    place_orders(joined("Di"), other_id, [5])

    standings = ida.send(Server.review.standings(id)).sorted_by(it => it.name)
    expect standings.map(it => it.name) == ["Ann", "Bo", "Cy"]
    expect standings.map(it => it.stage) == [:finished, :choosing, :first_run]
    expect standings.map(it => it.first_points) == [some(815), some(815), none]
    expect standings.map(it => it.final_points) == [some(955), none, none]
    expect standings[0].rewound_to == some(2) and standings[0].explanation == "I ignored the buses."
  })
}

test "feedback waits for the finish, and then reaches its trainee alone" {
  play(() => {
    (ida, (ann, ann_id), bo) = (instructor(), joined_with_id("Ann"), joined("Bo"))
    id = opened(ida)
    expect write_feedback(ida, id, ann_id, "Hello.") fails e and e.kind is :not_found
    place_orders(ann, id, [])
    expect write_feedback(ida, id, ann_id, "Week 3 is 90.") fails e
      and e.message == "Feedback has to wait until they've finished."

    finish_with_rewind(ann, id)
    finish_with_rewind(bo, id)
    write_feedback(ida, id, ann_id, "Well spotted.")
    expect write_feedback(signed_in("admin"), id, ann_id, "Unseen.") fails e
      and e.code == "changed_elsewhere"
    expect ann.send(Server.training.one(id)).feedback == "Well spotted."
    expect bo.send(Server.training.one(id)).feedback == ""
  })
}

test "neither a trainee nor another instructor can review a run" {
  play(() => {
    (id, (ann, ann_id)) = (opened(instructor()), joined_with_id("Ann"))
    finish_with_rewind(ann, id)
    strangers: List<(TestClient, calls.CallErrorKind)> = [
      (ann, :forbidden),
      (joined("Bo"), :forbidden),
      (instructor("Jo"), :not_found),
    ]
    for (stranger, kind) in strangers {
      expect stranger.send(Server.review.standings(id)) fails e and e.kind == kind
      expect stranger.send(Server.review.one(id, ann_id)) fails e and e.kind == kind
      expect write_feedback(stranger, id, ann_id, "Top marks.") fails e and e.kind == kind
    }
  })
}

test "an instructor who is made a trainee can neither review their scenario nor play it" {
  play(() => {
    (ida, ida_id) = joined_with_id("Ida", :instructor)
    id = opened(ida)
    _ = signed_in("admin").send(Server.people.set_role(ida_id, :trainee))
    expect ida.send(Server.review.standings(id)) fails e and e.kind is :forbidden
    expect ida.send(Server.training.start(id)) fails e and e.kind is :not_found
  })
}
