import calls { Edit, Seen }
import server/access_test { Customer }
import server/request_search
import server/scenarios { anonymous, Reply, TestClient }
import server/two_worlds
import ../share/plan { gloves, HiddenWeek, Plan }
import ../share/run { Explanation, Stage, Turn }
import ./account
import ./classes { ClassName }
import ./enrolment
import ./gradebook
import ./main { play }
import ./people
import ./review
import ./teaching { Audience, ShownScenario }
import ./test_helpers/accounts { instructor, invite_only, joined, joined_with_id, signed_in }
import ./test_helpers/courses {
  as_seen, class_of, delete_class, enrol, opened, opened_to, set_is_open, set_open_to, titled,
}
import ./test_helpers/runs { finish_with_rewind, first_orders, place_orders, write_feedback }
import ./training

// This fails if a user can see or change what's another's, or use what's only for staff. It finds
// each export by itself.
test "each route keeps users apart" with scenarios {
  set_time_limit(5m)
  access_test.run(play, set_up_users, [
    :shared("/_calls/account/join"),
    :shared("/_calls/reset/*"),

    // Every trainee may play an open scenario. The test of Ann's run, below, covers these replies.
    :shared_input("/_calls/training/*", "id"),
    :shared_reply("/_calls/training/list"),
  ])
}

test "no request breaks a rule" (seed: request_search.Seed) with scenarios {
  set_time_limit(10m)
  request_search.run(play, seed, set_up_users, requests: 200)
}

// ## Secrets
// Each of these plays a scene twice, changing only a secret, and fails if any route then sends an
// outsider something different.

// A plan, and the weeks from which its demand and its reports are secret. Its closing note always
// is.
data Secret { plan: Plan = gloves, demand_from: Int = 99, reports_from: Int = 99 }

fn Secret.other_plan(self) -> Plan {
  var other = copy @plan
  for i in 0..other.weeks.size {
    if i + 1 >= @demand_from {
      other.weeks[i].demand = if i % 2 == 0 { 3 } else { 5_000 }
    }

    if i + 1 >= @reports_from { other.weeks[i].report = "A second flood." }
  }

  other.closing_note = "Nobody could have known."
  other
}

// The calls that are made up after a scene include fair moves, which are meant to reveal more. So
// either the secret is too far off for those to reach, or the scenario is closed before them.
type Ending = left_open | closed

// Ann gets as far as `advance` takes her, and then tries every move that isn't allowed.
fn expect_hidden(secret: Secret, ending: Ending, advance: concurrent fn(TestClient, Text)) {
  two_worlds.run(play, worlds => {
    (ida, ann) = (instructor(), joined("Ann"))
    finish_with_rewind(ann, opened(ida))  // This gives a call of each kind to copy.
    id = ida.send(Server.teaching.add(secret.plan))
    _ = worlds.secretly_either(
      owner: ida,
      outsiders: [copy ann, anonymous()],
      () => ida.post_call(Server.teaching.update(id, Edit.of(secret.plan, secret.plan))),
      () => ida.post_call(Server.teaching.update(id, Edit.of(secret.plan, secret.other_plan()))),
    )

    set_is_open(ida, id, true)
    advance(ann, id)
    _ = ann.send(Server.training.list())
    try_to_skip_ahead(ann, id, ann.send(Server.training.one(id)).progress?.turn)
    try_to_confirm_guess(ann, id, secret.plan)
    if ending is :closed { set_is_open(ida, id, false) }
  })
}

test "a trainee who hasn't started can't tell what any week holds" with scenarios {
  set_time_limit(5m)

  // Starting is meant to reveal the first report.
  (reports_from, ending) = each((1, Ending.closed), (2, Ending.left_open))
  expect_hidden(Secret { demand_from: 1, reports_from }, ending, (_, _) => {})
}

test "a trainee can't tell what the weeks ahead hold" with scenarios {
  set_time_limit(5m)
  secret = Secret { demand_from: 3, reports_from: 4 }
  expect_hidden(secret, :closed, (ann, id) => place_orders(ann, id, [10, 60]))
}

test "no order that's made up reveals the end of a long scenario" with scenarios {
  set_time_limit(5m)
  long = Plan { ..gloves, weeks: List.filled(12, HiddenWeek { demand: 40, report: "" }) }
  secret = Secret { plan: long, demand_from: 11, reports_from: 11 }
  expect_hidden(secret, :left_open, (ann, id) => place_orders(ann, id, [10]))
}

test "a trainee can't tell what the closing note says while they choose or replay" with scenarios {
  set_time_limit(5m)
  is_replaying = each(false, true)
  expect_hidden(Secret {}, :closed, (ann, id) => {
    place_orders(ann, id, first_orders)
    if is_replaying {
      ann.send(Server.training.choose(id, 3, "Too much."))
      place_orders(ann, id, [45])
    }
  })
}

// Starts again, and sends every order but the one that's due, and every choice that isn't allowed.
fn try_to_skip_ahead(outsider: TestClient, id: Str, due: Turn?) {
  if due is not none { outsider.send(Server.training.start(id)) }
  for stage in Stage.all {
    for week in 0..=13 {
      turn = Turn { stage, week }
      if turn == due and stage is :first_run | :replay { continue }
      expect outsider.send(Server.training.order(id, turn, 1)) fails _
    }
  }

  expect outsider.send(Server.training.choose(id, 26, "Show me.")) fails _
  if due?.stage == :choosing { return }
  expect outsider.send(Server.training.choose(id, 4, "Show me.")) fails _
  expect outsider.send(Server.training.choose(id, none, "I'm done.")) fails _
}

// These calls compare what they're sent with the saved plan, so a careless one would say whether a
// guess at it was right.
fn try_to_confirm_guess(outsider: TestClient, id: Str, plan: Plan = gloves) {
  guess =
    Seen.of(ShownScenario { id, plan, status: :open, audience: Audience { has_everyone: true } })
  expect outsider.send(Server.teaching.update(id, Edit.of(plan, plan))) fails _
  expect outsider.send(Server.teaching.set_open(guess, true)) fails _
  expect outsider.send(Server.teaching.set_open_to_class(guess, "spring", true)) fails _
  expect outsider.send(Server.teaching.close(guess)) fails _
  expect outsider.send(Server.teaching.delete(guess)) fails _
}

test "nobody but her instructor can tell that Ann has played, or how" with scenarios {
  set_time_limit(5m)
  two_worlds.run(play, worlds => {
    (ida, jo, bo, (ann, ann_id)) =
      (instructor(), instructor("Jo"), joined("Bo"), joined_with_id("Ann"))
    id = opened(ida)
    _ = worlds.secretly(owner: ann, outsiders: [copy bo, copy jo, anonymous()], () => {
      finish_with_rewind(ann, id)
      ida.post_call(Server.review.give_feedback(id, ann_id, Edit<Passage>.of("", "Well spotted.")))
    })

    finish_with_rewind(bo, id)
    try_to_confirm_guess(bo, id)
    try_to_confirm_guess(jo, id)
  })
}

test "an instructor with trainees of their own can't tell what another's scenario holds"
    with scenarios {
  set_time_limit(5m)
  two_worlds.run(play, worlds => {
    (ida, jo) = (instructor(), instructor("Jo"))
    finish_with_rewind(joined("Bo"), opened(jo))
    finish_with_rewind(jo, opened(ida))
    id = ida.send(Server.teaching.add(gloves))
    other = Secret { demand_from: 1, reports_from: 2 }.other_plan()
    _ = worlds.secretly_either(
      owner: ida,
      outsiders: [copy jo],
      () => ida.post_call(Server.teaching.update(id, Edit.of(gloves, gloves))),
      () => ida.post_call(Server.teaching.update(id, Edit.of(gloves, other))),
    )

    set_is_open(ida, id, true)
    try_to_confirm_guess(jo, id)
    jo.send(Server.people.withdraw(invite_only(jo, "Cy").1))
  })
}

test "an instructor can't tell whether a colleague's scenario is the twin of her own"
    with scenarios {
  set_time_limit(5m)
  two_worlds.run(play, worlds => {
    (ida, jo) = (instructor(), instructor("Jo"))
    (own, id) = (opened(ida), jo.send(Server.teaching.add(gloves)))
    finish_with_rewind(joined("Bo"), own)
    other = Secret { demand_from: 1 }.other_plan()
    _ = worlds.secretly_either(
      owner: jo,
      outsiders: [copy ida],
      () => jo.post_call(Server.teaching.update(id, Edit.of(gloves, gloves))),
      () => jo.post_call(Server.teaching.update(id, Edit.of(gloves, other))),
    )

    set_is_open(jo, id, true)
    place_orders(joined("Ann"), id, [])
    _ = ida.send(Server.teaching.twins(own))
    set_open_to(ida, own, class_of(ida, "Spring", []), true)
    ida.send(Server.people.withdraw(invite_only(ida, "Cy").1))
    set_is_open(jo, id, false)
  })
}

test "a trainee can't tell that a scenario is open to another class" with scenarios {
  set_time_limit(5m)
  two_worlds.run(play, worlds => {
    (ida, eve) = (instructor(), joined("Eve"))
    (spring, autumn) = (class_of(ida, "Spring", ["Ann"]), class_of(ida, "Autumn", ["Eve"]))
    finish_with_rewind(eve, opened_to(ida, [autumn]))
    (id, paused) = (ida.send(Server.teaching.add(gloves)), opened(ida))
    place_orders(eve, paused, [10])
    set_is_open(ida, paused, false)
    _ = worlds.secretly(owner: ida, outsiders: [copy eve, anonymous()], () => {
      set_open_to(ida, paused, spring, true)
      ida.post_call(Server.teaching.set_open_to_class(as_seen(ida, id), spring, true))
    })

    expect eve.send(Server.training.start(id)) fails _
    try_to_confirm_guess(eve, id)
  })
}

test "whoever runs a class can't tell that a colleague's scenario is open to it, or is played"
    with scenarios {
  set_time_limit(5m)
  two_worlds.run(play, worlds => {
    (admin, ida, jo, (ann, ann_id)) =
      (signed_in("admin"), instructor(), instructor("Jo"), joined_with_id("Ann"))
    masks = jo.send(Server.teaching.add(titled("Masks")))
    spring = class_of(ida, "Spring", ["Ann"])
    id = opened_to(ida, [copy spring])
    _ = worlds.secretly(owner: admin, outsiders: [copy ida], () => {
      set_open_to(admin, masks, spring, true)
      finish_with_rewind(ann, masks)
      admin.post_call(Server.review.give_feedback(masks, ann_id, Edit<Passage>.of("", "Good.")))
    })

    finish_with_rewind(ann, id)
    _ = ida.send(Server.gradebook.one(spring))
    _ = ida.send(Server.review.class_standings(id, spring))
    expect ida.send(Server.review.class_standings(masks, spring)) fails _
    expect ida.send(Server.review.one(masks, ann_id)) fails _
    ida.send(Server.enrolment.remove(spring, ann_id))
    _ = enrol(ida, spring, ["Ann"])
    _ = ida.send(Server.classes.rename(spring, Edit<ClassName>.of("Spring", "Summer")))
    delete_class(ida, class_of(ida, "Autumn", []))
    ida.send(Server.people.withdraw(invite_only(ida, "Cy").1))
  })
}

test "only those who run a class can tell what it's called, or who else is in it" with scenarios {
  set_time_limit(5m)
  two_worlds.run(play, worlds => {
    (admin, ida, jo, ann, _) =
      (signed_in("admin"), instructor(), instructor("Jo"), joined("Ann"), joined("Bo"))
    (spring, autumn) = (class_of(ida, "Spring", ["Ann"]), class_of(jo, "Autumn", ["Ann"]))
    masks = opened_to(jo, [copy autumn])
    set_open_to(admin, masks, spring, true)
    _ = worlds.secretly(owner: ida, outsiders: [copy jo, copy ann, anonymous()], () => {
      _ = enrol(ida, spring, ["Bo"])
      ida.post_call(Server.classes.rename(spring, Edit<ClassName>.of("Spring", "Resits")))
    })

    finish_with_rewind(ann, masks)
    _ = jo.send(Server.review.class_standings(masks, autumn))
    expect jo.send(Server.review.class_standings(masks, spring)) fails _
    expect enrol(jo, spring, ["Bo"]) fails _
    jo.send(Server.people.withdraw(invite_only(jo, "Cy").1))
  })
}

test "only staff can tell what a member's email address is" with scenarios {
  set_time_limit(5m)
  two_worlds.run(play, worlds => {
    (admin, bo) = (signed_in("admin"), joined("bo"))
    id = opened(admin)
    _ = worlds.secretly_either(
      owner: admin,
      outsiders: [copy bo, anonymous()],
      () => admin.post_call(Server.people.invite("Ann", "ann@example.com", :trainee)),
      () => admin.post_call(Server.people.invite("Ann", "amy@example.com", :trainee)),
    )

    finish_with_rewind(bo, id)
    try_to_confirm_guess(bo, id)
  })
}

test "a trainee can't tell the address of a classmate who has a run" with scenarios {
  set_time_limit(5m)
  two_worlds.run(play, worlds => {
    (ida, (bo, bo_id)) = (instructor(), joined_with_id("Bo"))
    spring = class_of(ida, "Spring", ["Bo"])
    id = opened_to(ida, [copy spring])
    _ = worlds.secretly_either(
      owner: ida,
      outsiders: [copy bo],
      () => play_as_ann(ida, id, spring, "ann"),
      () => play_as_ann(ida, id, spring, "amy"),
    )

    finish_with_rewind(bo, id)
    expect bo.send(Server.review.standings(id)) fails _
    expect bo.send(Server.review.class_standings(id, spring)) fails _
    expect bo.send(Server.review.one(id, bo_id)) fails _
    try_to_confirm_guess(bo, id)
  })
}

// Bo could sign in as her if she kept the password that everyone else has.
fn play_as_ann(teacher: TestClient, id: Str, class_id: Str, login: Str) -> Reply {
  ann = joined("Ann", login: login)
  _ = enrol(teacher, class_id, [login])
  ann.send(Server.training.start(id))
  ann.post_call(Server.account.change_password("a-password", "only-ann-knows-this"))
}

// ## The set-up

// List what a lower role may use after `except`, so that a route that's added later is refused too.
const only_for_admins = """
  /_calls/people/* except /_calls/people/list /_calls/people/invite /_calls/people/withdraw
  /_calls/people/set_disabled
  """

// This is called for each of two users, on one server. If the test can't make an export work, it
// prints a line to add here, and a release waits for that.
fn set_up_users(name: Str) -> Customer {
  ((user, user_id), signed_out, admin) =
    (joined_with_id(name), joined("old-{name}"), signed_in("admin"))
  expect signed_out.post("/_calls/sign_out", "").status() == 204
  (clerk, (leaver, leaver_id)) =
    (joined("clerk-{name}", :instructor), joined_with_id("left-{name}", :instructor))

  // One invitation is withdrawn, and one is left for the search to withdraw.
  ((_, invitee_id), _) =
    (invite_only(clerk, "withdrawn-{name}"), invite_only(clerk, "awaited-{name}"))
  _ = admin.send(Server.people.set_role(invite_only(admin, "promoted-{name}").1, :instructor))
  set_up_scenarios(clerk, user, user_id, name)
  set_up_classes(clerk, user_id, name)
  clerk.send(Server.people.withdraw(invitee_id))
  Customer {
    people: [user],
    staff: [copy admin, copy clerk],  // They may see every user's data.
    staff_only: [
      "/_calls/classes/*",
      "/_calls/enrolment/*",
      "/_calls/gradebook/*",
      "/_calls/people/*",
      "/_calls/review/*",
      "/_calls/teaching/* except /_calls/teaching/list",
    ],
    refused: [(signed_out, "/_calls/account/my_name"), (clerk, only_for_admins)],
    leavers: [(leaver, admin.new_call(Server.people.set_disabled(leaver_id, true)))],
  }
}

// Leaves a draft, a finished run with its feedback, a run that's ready to rewind, and a new one.
fn set_up_scenarios(teacher: TestClient, trainee: TestClient, trainee_id: Str, name: Str) {
  draft = teacher.send(Server.teaching.add(gloves))
  _ = teacher.send(Server.teaching.update(draft, Edit.of(gloves, titled("Storm"))))

  deleted = opened(teacher)
  set_is_open(teacher, deleted, false)
  teacher.send(Server.teaching.delete(as_seen(teacher, deleted)))

  finished = opened(teacher)
  place_orders(trainee, finished, first_orders)
  explanation = Explanation.of("{name} ordered too late.") else panic("a name is short")
  trainee.send(Server.training.choose(finished, 4, explanation))
  place_orders(trainee, finished, [0])
  write_feedback(
    teacher,
    finished,
    trainee_id,
    Passage.of("Well done, {name}.") else panic("a name is short"),
  )

  place_orders(trainee, opened(teacher), first_orders)
  place_orders(trainee, opened(teacher), [])
}

fn set_up_classes(runner: TestClient, member_id: Str, name: Str) {
  id = runner.send(Server.classes.add("Spring"))
  _ = runner.send(Server.classes.rename(id, Edit<ClassName>.of("Spring", "Summer")))
  _ = enrol(runner, id, [name])
  runner.send(Server.enrolment.remove(id, member_id))
  _ = enrol(runner, id, [name])
  autumn = class_of(runner, "Autumn", [name])
  scenario_id = opened_to(runner, [copy id, copy autumn])
  set_open_to(runner, scenario_id, id, false)
  delete_class(runner, autumn)
  runner.send(Server.teaching.close(as_seen(runner, scenario_id)))
  set_open_to(runner, scenario_id, id, true)
}
