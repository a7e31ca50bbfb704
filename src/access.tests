import calls { Edit, Seen }
import server/access_test { Customer }
import server/request_search
import server/scenarios { TestClient, anonymous }
import server/two_worlds
import ../share/plan { gloves, HiddenWeek, Plan }
import ../share/run { Explanation, Turn }
import ./account { joined, signed_in }
import ./main { play }
import ./people { invited }
import ./review { write_feedback }
import ./teaching { as_seen, instructor, opened, set_is_open, ShownScenario, titled }
import ./training { finish_with_rewind, first_orders, place_orders }

// This fails if a user can see or change what's another's, or use what's only for staff. It finds
// each export by itself.
test "each route keeps users apart" with scenarios {
  set_time_limit(5m)
  access_test.run(play, set_up_users, [
    :shared("/_calls/account/join"),
    :shared("/_calls/reset/*"),

    // Every trainee may play an open scenario. The test of Ann's run, below, covers these replies.
    :shared_input("/_calls/training/*", "id"),
    :shared_reply("/_calls/training/list"),
  ])
}

test "no request breaks a rule" (seed: request_search.Seed) with scenarios {
  set_time_limit(10m)
  request_search.run(play, seed, set_up_users, requests: 200)
}

// ## Secrets
// Each of these plays a scene twice, changing only a secret, and fails if any route then sends an
// outsider something different.

test "a trainee can't tell what the weeks ahead hold" with scenarios {
  set_time_limit(5m)
  two_worlds.run(
    play,
    worlds => {
      (ida, ann) = (instructor(), joined("Ann"))
      id = ida.send(Server.teaching.add(gloves))
      var other = copy gloves
      other.weeks[2].demand = 3
      other.weeks[3] = HiddenWeek { demand: 5_000, report: "A second flood." }
      other.closing_note = "Nobody could have known."
      _ = worlds.secretly_either(
        owner: ida,
        outsiders: [copy ann, anonymous()],
        () => ida.post_call(Server.teaching.update(id, Edit.of(gloves, gloves))),
        () => ida.post_call(Server.teaching.update(id, Edit.of(gloves, other))),
      )

      ida.send(Server.teaching.set_open(as_seen(ida, id), true))
      place_orders(ann, id, [10, 60])
      try_to_skip_ahead(ann, id)
      try_to_confirm_guess(ann, id)
    },
    except: ["POST /_calls/training/order"],  // The order that's due is meant to reveal its week.
  )
}

fn try_to_skip_ahead(trainee: TestClient, id: Str) {
  expect trainee.send(Server.training.order(id, Turn { stage: :first_run, week: 4 }, 1)) fails _
  expect trainee.send(Server.training.order(id, Turn { stage: :replay, week: 3 }, 1)) fails _
  expect trainee.send(Server.training.choose(id, 4, "Show me.")) fails _
  expect trainee.send(Server.training.choose(id, none, "I'm done.")) fails _
}

// These calls compare what they're sent with the saved plan, so a careless one would say whether a
// guess at it was right.
fn try_to_confirm_guess(outsider: TestClient, id: Str) {
  guess = Seen.of(ShownScenario { id, plan: gloves, status: :open })
  expect outsider.send(Server.teaching.update(id, Edit.of(gloves, gloves))) fails _
  expect outsider.send(Server.teaching.set_open(guess, true)) fails _
  expect outsider.send(Server.teaching.delete(guess)) fails _
}

test "nobody but her instructor can tell that Ann has played, or how" with scenarios {
  set_time_limit(5m)
  two_worlds.run(play, worlds => {
    (ida, jo, bo, (ann, ann_id)) = (instructor(), instructor("Jo"), joined("Bo"), invited("Ann"))
    id = opened(ida)
    _ = worlds.secretly(owner: ann, outsiders: [copy bo, copy jo, anonymous()], () => {
      finish_with_rewind(ann, id)
      ida.post_call(Server.review.give_feedback(id, ann_id, Edit<Passage>.of("", "Well spotted.")))
    })

    finish_with_rewind(bo, id)
    try_to_confirm_guess(bo, id)
    try_to_confirm_guess(jo, id)
  })
}

test "only staff can tell what a member's email address is" with scenarios {
  set_time_limit(5m)
  two_worlds.run(play, worlds => {
    (admin, (bo, _)) = (signed_in("admin"), invited("bo"))
    _ = worlds.secretly_either(
      owner: admin,
      outsiders: [bo, anonymous()],
      () => admin.post_call(Server.people.invite("Ann", "ann@example.com", :trainee)),
      () => admin.post_call(Server.people.invite("Ann", "amy@example.com", :trainee)),
    )
  })
}

// ## The set-up

// List what a lower role may use after `except`, so that a route that's added later is refused too.
const only_for_admins = """
  /_calls/people/* except /_calls/people/list /_calls/people/invite /_calls/people/withdraw
  /_calls/people/set_disabled
  """

// This is called for each of two users, on one server. If the test can't make an export work, it
// prints a line to add here, and a release waits for that.
fn set_up_users(name: Str) -> Customer {
  ((user, user_id), signed_out, admin) = (invited(name), joined("old-{name}"), signed_in("admin"))
  expect signed_out.post("/_calls/sign_out", "").status() == 204
  ((clerk, _), (leaver, leaver_id)) =
    (invited("clerk-{name}", :instructor), invited("left-{name}", :instructor))
  set_up_scenarios(clerk, user, user_id, name)
  Customer {
    people: [user],
    staff: [copy admin, copy clerk],  // They may see every user's data.
    staff_only: [
      "/_calls/people/*",
      "/_calls/review/*",
      "/_calls/teaching/* except /_calls/teaching/list",
    ],
    refused: [(signed_out, "/_calls/account/my_name"), (clerk, only_for_admins)],
    leavers: [(leaver, admin.new_call(Server.people.set_disabled(leaver_id, true)))],
  }
}

// Leaves a draft, a finished run with its feedback, a run that's ready to rewind, and a new one.
fn set_up_scenarios(teacher: TestClient, trainee: TestClient, trainee_id: Str, name: Str) {
  draft = teacher.send(Server.teaching.add(gloves))
  _ = teacher.send(Server.teaching.update(draft, Edit.of(gloves, titled("Storm"))))

  deleted = opened(teacher)
  set_is_open(teacher, deleted, false)
  teacher.send(Server.teaching.delete(as_seen(teacher, deleted)))

  finished = opened(teacher)
  place_orders(trainee, finished, first_orders)
  explanation = Explanation.of("{name} ordered too late.") else panic("a name is short")
  trainee.send(Server.training.choose(finished, 4, explanation))
  place_orders(trainee, finished, [0])
  write_feedback(
    teacher,
    finished,
    trainee_id,
    Passage.of("Well done, {name}.") else panic("a name is short"),
  )

  place_orders(trainee, opened(teacher), first_orders)
  place_orders(trainee, opened(teacher), [])
}
