import calls { Edit }
import tasks
import server/scenarios { anonymous }
import ../share/plan { gloves }
import ../share/revealed { Debrief }
import ./main { play }
import ./people
import ./review
import ./teaching
import ./test_helpers/accounts { instructor, joined, joined_with_id, signed_in }
import ./test_helpers/courses { as_seen, opened, set_is_open, titled }
import ./test_helpers/runs { finish_with_rewind, first_orders, place_orders, progress_of }

with scenarios

test "a scenario is revealed a week at a time, and its closing note only at the end" {
  play(() => {
    (ann, id) = (joined("Ann"), opened(instructor()))
    expect ann.send(Server.training.one(id)).reports.is_empty()

    place_orders(ann, id, [])
    expect ann.send(Server.training.one(id)).reports == ["All is quiet."]
    expect progress_of(ann, id).first.weeks.is_empty()

    place_orders(ann, id, [10])
    expect ann.send(Server.training.one(id)).reports == ["All is quiet.", "Buses are on their way."]
    expect progress_of(ann, id).first.weeks.map(week => week.demand) == [20]

    place_orders(ann, id, [60, 130, 7])
    ann.send(Server.training.choose(id, 4, "The last order was pointless."))
    expect ann.send(Server.training.one(id)).debrief is none
    place_orders(ann, id, [0])
    expect ann.send(Server.training.one(id)).debrief
      == Debrief { closing_note: "The buses were the warning.", best_points: 1_000 }
  })
}

test "a rewind keeps the earlier orders and the whole first run, and can't be had twice" {
  play(() => {
    (ann, id) = (joined("Ann"), opened(instructor()))
    finish_with_rewind(ann, id)
    expect ann.send(Server.training.choose(id, 1, "Again.")) fails e
      and e.message == "You've already used your one rewind."
    ann.send(Server.training.start(id))

    progress = progress_of(ann, id)
    expect progress.first.weeks.map(week => week.ordered) == [10, 60, 130, 7]
    expect progress.current().weeks.map(week => week.ordered) == [10, 90, 45, 0]
    expect progress.final_points() == some(955)
  })
}

test "nobody can play a draft, their own scenario, or one that they haven't started" {
  play(() => {
    (ida, ann) = (instructor(), joined("Ann"))
    (draft, id) = (ida.send(Server.teaching.add(gloves)), opened(ida))
    expect ann.send(Server.training.list()).map(it => it.id) == [copy id]
    expect ann.send(Server.training.one(draft)) fails e and e.kind is :not_found
    expect ann.send(Server.training.start(draft)) fails e and e.kind is :not_found
    for teacher in [copy ida, signed_in("admin")] {
      expect teacher.send(Server.training.start(id)) fails e and e.kind is :not_found
    }

    expect anonymous().send(Server.training.one(id)) fails e and e.kind is :signed_out
    expect ann.send(Server.training.order(id, Turn { stage: :first_run, week: 1 }, 5)) fails e
      and e.message == "Start the scenario first."
  })
}

test "closing a scenario pauses its runs and hides it from the rest, until it's reopened" {
  play(() => {
    (ida, ann, bo) = (instructor(), joined("Ann"), joined("Bo"))
    id = opened(ida)
    place_orders(ann, id, first_orders)
    set_is_open(ida, id, false)
    expect ann.send(Server.training.choose(id, 1, "Too late.")) fails e
      and e.message.contains("has closed this scenario")
    expect progress_of(ann, id).first.weeks.size == 4
    expect bo.send(Server.training.list()).is_empty()
    expect bo.send(Server.training.start(id)) fails e and e.kind is :not_found

    set_is_open(ida, id, true)
    ann.send(Server.training.choose(id, none, "In time."))
    expect progress_of(ann, id).final_points() == some(815)
  })
}

test "a scenario can't be edited or deleted once a trainee has started it" {
  play(() => {
    ida = instructor()
    id = opened(ida)
    place_orders(joined("Ann"), id, [])
    expect ida.send(Server.teaching.update(id, Edit.of(gloves, titled("Storm")))) fails e
      and e.message.contains("A trainee has started")
    expect ida.send(Server.teaching.delete(as_seen(ida, id))) fails e
      and e.message.contains("A trainee has started")
  })
}

test "a run waits while its trainee is disabled or an admin, and then goes on" {
  play(() => {
    (admin, (ann, ann_id), id) = (signed_in("admin"), joined_with_id("Ann"), opened(instructor()))
    place_orders(ann, id, [10])
    ordering = Server.training.order(id, Turn { stage: :first_run, week: 2 }, 60)

    // An admin can read the weeks ahead.
    _ = admin.send(Server.people.set_role(ann_id, :admin))
    expect ann.send(ordering) fails e and e.kind is :not_found
    _ = admin.send(Server.people.set_role(ann_id, :trainee))

    _ = admin.send(Server.people.set_disabled(ann_id, true))
    expect ann.send(ordering) fails e and e.kind is :signed_out
    expect admin.send(Server.review.standings(id)).map(it => it.name) == ["Ann"]
    _ = admin.send(Server.people.set_disabled(ann_id, false))

    returned = signed_in("Ann")
    returned.send(ordering)
    expect progress_of(returned, id).first.weeks.map(week => week.ordered) == [10, 60]
  })
}

// ## At the same time

test "of five orders for the same week, just one is placed" {
  play(() => {
    (ann, id) = (joined("Ann"), opened(instructor()))
    place_orders(ann, id, [])
    simulate(only: [], () => {
      turn = Turn { stage: :first_run, week: 1 }
      quantities: List<Quantity> = [10, 20, 30, 40, 50]
      replies =
        tasks.map_index(5, i => ann.post_call(Server.training.order(id, turn, quantities[i])))
      expect replies.count(reply => reply.status() == 200) == 1
      winner = replies.find_where(reply => reply.status() == 200) else never
      expect progress_of(ann, id).first.weeks.map(week => week.ordered) == [quantities[winner]]
    })
  })
}

test "of three rewinds at once, just one is made" {
  play(() => {
    (ann, id) = (joined("Ann"), opened(instructor()))
    place_orders(ann, id, first_orders)
    simulate(only: [], () => {
      weeks: List<WeekNumber> = [1, 2, 3]
      replies = tasks.map_index(3, i => ann.post_call(Server.training.choose(id, weeks[i], "Now.")))
      expect replies.count(reply => reply.status() == 200) == 1
      winner = replies.find_where(reply => reply.status() == 200) else never
      expect progress_of(ann, id).rewound_to == some(winner + 1)
    })
  })
}

test "if a scenario is deleted as a trainee starts it, just one of them succeeds" {
  play(() => {
    (ida, ann) = (instructor(), joined("Ann"))
    id = opened(ida)
    seen = as_seen(ida, id)
    simulate(only: [], () => {
      replies = tasks.map_index(2, i => {
        if i == 0 {
          ann.post_call(Server.training.start(id))
        } else {
          ida.post_call(Server.teaching.delete(seen))
        }
      })

      has_started = replies[0].status() == 200
      expect has_started != (replies[1].status() == 200)
      expect ann.send(Server.training.list()).size == if has_started { 1 } else { 0 }
    })
  })
}

test "if a scenario is edited as a trainee starts it, their run has the plan that stands" {
  play(() => {
    (ida, ann) = (instructor(), joined("Ann"))
    id = opened(ida)
    simulate(only: [], () => {
      replies = tasks.map_index(2, i => {
        if i == 0 {
          ann.send(Server.training.start(id))
          ann.post_call(Server.training.one(id))
        } else {
          ida.post_call(Server.teaching.update(id, Edit.of(gloves, titled("Storm"))))
        }
      })

      title = if replies[1].status() == 200 { "Storm" } else { "Flood" }
      expect replies[0].text_at("brief.title") == title
      expect ann.send(Server.training.one(id)).brief.title == title
    })
  })
}

test "trainees who play at once each get their own run and score" {
  play(() => {
    ida = instructor()
    (id, trainees) = (opened(ida), [joined("Ann"), joined("Bo"), joined("Cy")])
    orders: List<List<Quantity>> = [first_orders, [0, 0, 0, 0], [0, 101, 35, 0]]
    simulate(only: [], () => {
      _ = tasks.map_index(3, i => {
        place_orders(trainees[i], id, orders[i])
        trainees[i].send(Server.training.choose(id, none, "That will do."))
      })

      expect trainees.map(it => progress_of(it, id).first.weeks.map(week => week.ordered)) == orders
      standings = ida.send(Server.review.standings(id)).sorted_by(it => it.name)
      expect standings.map(it => it.final_points) == [some(815), some(300), some(973)]
    })
  })
}

// ## When the server fails

test "an order is placed once, even if the server crashes or its disk fails" {
  play(() => {
    (ann, id) = (joined("Ann"), opened(instructor()))
    place_orders(ann, id, [10])
    same_call = ann.with_header("idempotency-key", "second-order")
    ordering = Server.training.order(id, Turn { stage: :first_run, week: 2 }, 60)
    _ = simulate(() => same_call.post_call(ordering))
    same_call.send(ordering)
    expect progress_of(ann, id).first.weeks.map(week => week.ordered) == [10, 60]
  })
}

test "a restart keeps both runs, and doesn't give the rewind back" {
  play(() => {
    (ann, id) = (joined("Ann"), opened(instructor()))
    finish_with_rewind(ann, id)
    before = progress_of(ann, id)
    scenarios.kill()
    scenarios.start([])
    expect progress_of(ann, id) == before
    expect ann.send(Server.training.choose(id, 1, "Again.")) fails e and e.kind is :invalid
  })
}
