import server/scenarios { anonymous, TestClient }
import ../share/plan { gloves }
import ../share/score
import ./main { play }
import ./test_helpers/accounts { instructor, joined, signed_in }
import ./test_helpers/courses { as_seen, opened, set_is_open, titled }

with scenarios

test "a scenario begins as a draft, and is edited, opened, closed and deleted" {
  play(() => {
    ida = instructor()
    id = ida.send(Server.teaching.add(gloves))
    expect ida.send(Server.teaching.one(id))
      == ShownScenario { id, plan: gloves, status: :draft, audience: Audience {} }

    _ = ida.send(Server.teaching.update(id, Edit.of(gloves, titled("Storm"))))
    set_is_open(ida, id, true)
    expect ida.send(Server.teaching.one(id)) == ShownScenario {
      id,
      plan: titled("Storm"),
      status: :open,
      audience: Audience { has_everyone: true },
    }

    set_is_open(ida, id, false)
    expect ida.send(Server.teaching.one(id)).status is :closed
    ida.send(Server.teaching.delete(as_seen(ida, id)))
    expect ida.send(Server.teaching.list()).is_empty()
  })
}

test "nobody else can read, write or remove an instructor's scenario" {
  play(() => {
    ida = instructor()
    id = opened(ida)
    seen = as_seen(ida, id)
    strangers: List<(TestClient, calls.CallErrorKind)> = [
      (instructor("Jo"), :not_found), (joined("Ann"), :forbidden), (anonymous(), :signed_out),
    ]
    for (stranger, kind) in strangers {
      expect stranger.send(Server.teaching.one(id)) fails e and e.kind == kind
      expect stranger.send(Server.teaching.twins(id)) fails e and e.kind == kind
      expect stranger.send(Server.teaching.update(id, Edit.of(gloves, titled("Mine")))) fails e
        and e.kind == kind
      expect stranger.send(Server.teaching.set_open(seen, false)) fails e and e.kind == kind
      expect stranger.send(Server.teaching.close(seen)) fails e and e.kind == kind
      expect stranger.send(Server.teaching.delete(seen)) fails e and e.kind == kind
    }

    expect strangers[0].0.send(Server.teaching.list()).is_empty()
    expect strangers[1].0.send(Server.teaching.add(gloves)) fails e and e.kind is :forbidden
  })
}

test "an admin's edit keeps the author, whose old screen can't undo it or act on it unseen" {
  play(() => {
    (ida, admin) = (instructor(), signed_in("admin"))
    id = ida.send(Server.teaching.add(gloves))
    old_screen = as_seen(ida, id)
    _ = admin.send(Server.teaching.update(id, Edit.of(gloves, titled("Storm"))))
    expect admin.send(Server.teaching.list()).map(it => it.author) == ["Ida"]

    expect ida.send(Server.teaching.update(id, Edit.of(gloves, titled("Quake")))) fails e
      and e.code == "changed_elsewhere"
    expect ida.send(Server.teaching.set_open(old_screen, true)) fails e
      and e.code == "changed_elsewhere"
    expect ida.send(Server.teaching.delete(old_screen)) fails e and e.code == "changed_elsewhere"
  })
}

test "each example can be played without a shortage, and only an instructor can load one" {
  play(() => {
    (ida, ann) = (instructor(), joined("Ann"))
    for example in Example.all {
      loaded = ida.send(Server.teaching.one(ida.send(Server.teaching.add_example(example))))
      expect loaded.status is :draft and score.best_score(loaded.plan).points == 1_000
      expect ann.send(Server.teaching.add_example(example)) fails e and e.kind is :forbidden
    }
  })
}
