import tasks
import test_tabs { css }
import server/scenarios { anonymous, becomes_true, TestClient }
import ../share/plan { gloves }
import ../share/run { Turn }
import ../share/score
import ./enrolment
import ./main { play }
import ./people
import ./review
import ./test_helpers/accounts { instructor, joined, joined_with_id, signed_in }
import ./test_helpers/courses {
  as_seen, class_of, delete_class, enrol, opened, opened_to, set_is_open, set_open_to, titled,
  with_demand,
}
import ./test_helpers/runs { place_orders, progress_of }
import ./training

with scenarios

test "a scenario begins as a draft, and is edited, opened, closed and deleted" {
  play(() => {
    ida = instructor()
    id = ida.send(Server.teaching.add(gloves))
    expect ida.send(Server.teaching.one(id))
      == ShownScenario { id, plan: gloves, status: :draft, audience: Audience {} }

    _ = ida.send(Server.teaching.update(id, Edit.of(gloves, titled("Storm"))))
    set_is_open(ida, id, true)
    expect ida.send(Server.teaching.one(id)) == ShownScenario {
      id,
      plan: titled("Storm"),
      status: :open,
      audience: Audience { has_everyone: true },
    }

    set_is_open(ida, id, false)
    expect ida.send(Server.teaching.one(id)).status is :closed
    ida.send(Server.teaching.delete(as_seen(ida, id)))
    expect ida.send(Server.teaching.list()).is_empty()
  })
}

test "nobody else can read, write or remove an instructor's scenario" {
  play(() => {
    ida = instructor()
    id = opened(ida)
    seen = as_seen(ida, id)
    strangers: List<(TestClient, calls.CallErrorKind)> = [
      (instructor("Jo"), :not_found), (joined("Ann"), :forbidden), (anonymous(), :signed_out),
    ]
    for (stranger, kind) in strangers {
      expect stranger.send(Server.teaching.one(id)) fails e and e.kind == kind
      expect stranger.send(Server.teaching.twins(id)) fails e and e.kind == kind
      expect stranger.send(Server.teaching.update(id, Edit.of(gloves, titled("Mine")))) fails e
        and e.kind == kind
      expect stranger.send(Server.teaching.set_open(seen, false)) fails e and e.kind == kind
      expect stranger.send(Server.teaching.close(seen)) fails e and e.kind == kind
      expect stranger.send(Server.teaching.delete(seen)) fails e and e.kind == kind
    }

    expect strangers[0].0.send(Server.teaching.list()).is_empty()
    expect strangers[1].0.send(Server.teaching.add(gloves)) fails e and e.kind is :forbidden
  })
}

test "an admin's edit keeps the author, whose old screen can't undo it or act on it unseen" {
  play(() => {
    (ida, admin) = (instructor(), signed_in("admin"))
    id = ida.send(Server.teaching.add(gloves))
    old_screen = as_seen(ida, id)
    _ = admin.send(Server.teaching.update(id, Edit.of(gloves, titled("Storm"))))
    expect admin.send(Server.teaching.list()).map(it => it.author) == ["Ida"]

    expect ida.send(Server.teaching.update(id, Edit.of(gloves, titled("Quake")))) fails e
      and e.code == "changed_elsewhere"
    expect ida.send(Server.teaching.set_open(old_screen, true)) fails e
      and e.code == "changed_elsewhere"
    expect ida.send(Server.teaching.delete(old_screen)) fails e and e.code == "changed_elsewhere"
  })
}

test "each example can be played without a shortage, and only an instructor can load one" {
  play(() => {
    (ida, ann) = (instructor(), joined("Ann"))
    for example in Example.all {
      loaded = ida.send(Server.teaching.one(ida.send(Server.teaching.add_example(example))))
      expect loaded.status is :draft and score.best_score(loaded.plan).points == 1_000
      expect ann.send(Server.teaching.add_example(example)) fails e and e.kind is :forbidden
    }
  })
}

// ## Twins

fn twins_of(teacher: TestClient, id: Str) -> List<Twin> { teacher.send(Server.teaching.twins(id)) }

test "a twin has the same demand in every week, whatever else differs" {
  play(() => {
    ida = instructor()
    gloves_id = opened(ida, with_demand("Gloves", [10, 20, 30]))
    expect twins_of(ida, gloves_id).is_empty()

    var twin = with_demand("Aprons", [10, 20, 30])
    twin.brief.depot.delay = 2
    expect twins_of(ida, ida.send(Server.teaching.add(twin))) == [:scenario(gloves_id, "Gloves")]

    others: List<List<Quantity>> = [[10, 20, 31], [10, 20, 30, 0], [10, 20], [30, 20, 10]]
    for demand in others {
      expect twins_of(ida, opened(ida, with_demand("Gloves", demand))).is_empty()
    }
  })
}

test "a twin only counts while it's open, or once anyone has started it" {
  play(() => {
    (ida, plan) = (instructor(), with_demand("Gloves", [10, 20, 30]))
    (id, other) = (ida.send(Server.teaching.add(plan)), ida.send(Server.teaching.add(plan)))
    expect twins_of(ida, id).is_empty()
    set_is_open(ida, other, true)
    expect twins_of(ida, id) == [:scenario(other, "Gloves")] and twins_of(ida, other).is_empty()
    set_is_open(ida, other, false)
    expect twins_of(ida, id).is_empty()

    set_is_open(ida, other, true)
    place_orders(joined("Ann"), other, [])
    set_is_open(ida, other, false)
    expect twins_of(ida, id) == [:scenario(other, "Gloves")] and twins_of(ida, other).is_empty()
  })
}

test "an example is always a twin, and someone else's scenario is one only for an admin" {
  example = each(Example.all)
  play(() => {
    (ida, jo) = (instructor(), instructor("Jo"))
    id = ida.send(Server.teaching.add_example(example))
    expect twins_of(ida, id) == [:example(example)]

    (first, second) = (opened(jo, example.plan()), opened(jo, example.plan()))
    title = example.plan().brief.title
    expect twins_of(ida, id) == [:example(example)]
    expect twins_of(signed_in("admin"), id)
      == [:example(example), :scenario(second, title), :scenario(first, title)]
  })
}

// ## Opening a scenario to classes, and who can play it then

fn order_in(trainee: TestClient, id: Str, week: Int) {
  trainee.send(Server.training.order(id, Turn { stage: :first_run, week }, 10))
}

test "a scenario is opened and closed separately for each class and for everyone" with test_tabs {
  play(() => {
    (ida, ann, bo, eve) = (instructor(), joined("Ann"), joined("Bo"), joined("Eve"))
    (spring, autumn) =
      (class_of(ida, "Spring", ["Ann", "Bo"]), class_of(ida, "Autumn", ["Ann", "Eve"]))
    (id, deleted) = (opened_to(ida, [copy spring]), opened_to(ida, [copy autumn]))
    ida.send(Server.teaching.delete(as_seen(ida, deleted)))
    expect eve.send(Server.training.list()).is_empty()
    expect eve.open_tab("/exercises/{id}").screen().replace(id, deleted)
      == eve.open_tab("/exercises/{deleted}").screen()
    expect eve.post_call(Server.training.start(id)).body
      == eve.post_call(Server.training.start(deleted)).body
    for member in [copy ann, copy bo] { place_orders(member, id, [10]) }

    set_open_to(ida, id, autumn, true)
    set_open_to(ida, id, spring, false)
    order_in(ann, id, 2)
    eve.send(Server.training.start(id))
    expect bo.open_tab("/").is_visible("Paused by your instructor")
    expect order_in(bo, id, 2) fails e and e.kind is :forbidden

    set_is_open(ida, id, true)
    order_in(bo, id, 2)
    set_is_open(ida, id, false)
    expect order_in(bo, id, 3) fails e and e.kind is :forbidden
    order_in(eve, id, 1)
    expect ida.send(Server.teaching.one(id)).audience == Audience { class_ids: [autumn] }
    expect ida.send(Server.teaching.list()).map(it => (it.status, it.started)) == [(:open, 3)]
  })
}

test "a run is paused when its trainee is removed, and outlasts the class" with test_tabs {
  play(() => {
    (ida, (cy, cy_id)) = (instructor(), joined_with_id("Cy"))
    spring = class_of(ida, "Spring", ["Cy"])
    id = opened_to(ida, [copy spring])
    place_orders(cy, id, [10, 60])
    tab = cy.open_tab("/exercises/{id}")
    ida.send(Server.enrolment.remove(spring, cy_id))
    expect order_in(cy, id, 3) fails e and e.kind is :forbidden
    expect becomes_true(
      5s,
      () => tab.screen().contains("Your instructor has closed this scenario."),
    )
    expect tab.count(css(".ledger tbody tr")) == 2
    expect ida.send(Server.review.standings(id)).map(it => it.name) == ["Cy"]
    expect ida.send(Server.review.class_standings(id, spring)).is_empty()

    _ = enrol(ida, spring, ["Cy"])
    order_in(cy, id, 3)
    delete_class(ida, spring)
    scenarios.kill()
    scenarios.start([])
    expect ida.send(Server.teaching.one(id)).status is :closed
    expect order_in(cy, id, 4) fails e and e.kind is :forbidden
    expect progress_of(cy, id).first.weeks.map(week => week.ordered) == [10, 60, 10]
    expect ida.send(Server.review.standings(id)).map(it => it.name) == ["Cy"]
  })
}

test "a teacher who doesn't run a class can only count it, and close their scenario altogether" {
  play(() => {
    (admin, (ida, ida_id), jo, ann) =
      (signed_in("admin"), joined_with_id("Ida", :instructor), instructor("Jo"), joined("Ann"))
    spring = class_of(ida, "Spring", ["Ann"])
    (id, masks) = (opened_to(ida, [copy spring]), jo.send(Server.teaching.add(titled("Masks"))))
    old_screen = as_seen(jo, masks)
    set_open_to(admin, masks, spring, true)
    expect jo.send(Server.teaching.one(masks)).audience == Audience { other_classes: 1 }
    for is_open in [true, false] {
      [real, unknown] = [copy spring, "unknown"].map(class_id => {
        jo.post_call(Server.teaching.set_open_to_class(as_seen(jo, masks), class_id, is_open))
      }) else never

      expect real.status() == 404 and real.body == unknown.body
      expect ida.send(
        Server.teaching.set_open_to_class(as_seen(jo, masks), spring, is_open)
      ) fails e and e.kind is :not_found
    }

    expect jo.send(Server.teaching.close(old_screen)) fails e and e.code == "changed_elsewhere"
    jo.send(Server.teaching.close(as_seen(jo, masks)))
    _ = admin.send(Server.people.set_role(ida_id, :trainee))
    expect ann.send(Server.training.list()).map(it => it.id) == [copy id]
    place_orders(ann, id, [10])
  })
}

test "being in a class lets nobody play what they teach or wrote" {
  play(() => {
    (admin, (ida, ida_id), jo) =
      (signed_in("admin"), joined_with_id("Ida", :instructor), instructor("Jo"))
    id = opened_to(ida, [class_of(ida, "Spring", ["admin", "Ida", "Jo"])])
    _ = admin.send(Server.people.set_role(ida_id, :trainee))
    for insider in [admin, ida] {
      expect insider.send(Server.training.start(id)) fails e and e.kind is :not_found
    }

    place_orders(jo, id, [10])
  })
}

test "a class that's deleted as a scenario is opened to it leaves that closed" {
  play(() => {
    (ida, admin, ann) = (instructor(), signed_in("admin"), joined("Ann"))
    (spring, id) = (class_of(ida, "Spring", ["Ann"]), ida.send(Server.teaching.add(gloves)))
    seen = as_seen(ida, id)
    simulate(only: [], () => {
      (opening, _, starting) = tasks.all(
        () => ida.post_call(Server.teaching.set_open_to_class(seen, spring, true)),
        () => delete_class(admin, spring),
        () => ann.post_call(Server.training.start(id)),
      )

      expect ida.send(Server.teaching.one(id)).status
        == if opening.status() == 200 { :closed } else { :draft }
      expect ann.send(Server.training.list()).map(it => it.status)
        == if starting.status() == 200 { [:closed] } else { [] }
    })
  })
}
