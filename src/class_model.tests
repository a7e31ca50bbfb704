// Any order of enrolling, opening, closing and playing, against a model that's written from the
// rules in NOTES.md. Ida runs Spring and wrote Gloves, and Jo runs Autumn and wrote Masks.
import server/scenarios { TestClient }
import ../share/plan { gloves, HiddenWeek, Plan }
import ../share/run { Turn }
import ../share/status { TraineeStatus }
import ./enrolment
import ./gradebook
import ./main { play }
import ./review
import ./teaching
import ./test_helpers/accounts { instructor, joined_with_id, signed_in }
import ./test_helpers/courses {
  as_seen, class_of, delete_class, enrol, set_is_open, set_open_to, titled,
}
import ./training

type Teacher = ida | jo | admin
type Trainee = ann | bo
type Class = spring | autumn
type Scenario = gloves | masks

// A class that's deleted is made again, empty.
type Step =
  | enrol(Class, Trainee)
  | remove(Class, Trainee)
  | open(Teacher, Scenario, Class)
  | close(Teacher, Scenario, Class)
  | set_open_to_everyone(Scenario, Bool)
  | close_altogether(Scenario)
  | delete(Class)
  | order(Trainee, Scenario)
  | restart

type Steps = List<Step> where it.size <= 20

fn teaches(teacher: Teacher, scenario: Scenario) -> Bool {
  teacher is :admin or Int(teacher) == Int(scenario)
}

fn runs(teacher: Teacher, class: Class) -> Bool { teacher is :admin or Int(teacher) == Int(class) }

data Model {
  members: List<(Class, Trainee)> = [],
  openings: List<(Class, Scenario)> = [],
  ever_opened: List<(Class, Scenario)> = [],
  for_everyone: List<Scenario> = [],
  orders: Map<(Trainee, Scenario), Int> = Map(),
}

fn Model.can_play(self, trainee: Trainee, scenario: Scenario) -> Bool {
  @for_everyone.has(scenario)
    or Class.all.any(class => @members.has((class, trainee)) and @openings.has((class, scenario)))
}

// The week that they're in, if they've started.
fn Model.week(self, trainee: Trainee, scenario: Scenario) -> Int? {
  @orders.get((trainee, scenario)).map(count => count + 1)
}

data World {
  teachers: List<TestClient>,
  trainees: List<(TestClient, Text)>,
  class_ids: List<Text>,
  scenario_ids: List<Text>,
}

fn World.take_step(edit self, edit model: Model, step: Step) {
  match step {
    :enrol(class, trainee) => {
      _ = enrol(@teachers[Int(class)], @class_ids[Int(class)], [trainee.name])
      model.members.push((class, trainee))
    }
    :remove(class, trainee) => {
      removing = Server.enrolment.remove(@class_ids[Int(class)], @trainees[Int(trainee)].1)
      @teachers[Int(class)].send(removing)
      model.members.retain(it => it != (class, trainee))
    }
    :open(teacher, scenario, class) | :close(teacher, scenario, class) => {
      (id, class_id) = (@scenario_ids[Int(scenario)], @class_ids[Int(class)])
      set_open_to(@teachers[Int(teacher)], id, class_id, step is :open(..)) catch _ {
        expect not (teaches(teacher, scenario) and runs(teacher, class))
        return
      }

      expect teaches(teacher, scenario) and runs(teacher, class)
      model.openings.retain(it => it != (class, scenario))
      if step is :close(..) { return }
      model.openings.push((class, scenario))
      if not model.ever_opened.has((class, scenario)) { model.ever_opened.push((class, scenario)) }
    }
    :set_open_to_everyone(scenario, is_open) => {
      set_is_open(@teachers[Int(scenario)], @scenario_ids[Int(scenario)], is_open)
      model.for_everyone.retain(it => it != scenario)
      if is_open { model.for_everyone.push(scenario) }
    }
    :close_altogether(scenario) => {
      author = @teachers[Int(scenario)]
      author.send(Server.teaching.close(as_seen(author, @scenario_ids[Int(scenario)])))
      model.for_everyone.retain(it => it != scenario)
      model.openings.retain(it => it.1 != scenario)
    }
    :delete(class) => {
      delete_class(@teachers[Int(class)], @class_ids[Int(class)])
      @class_ids[Int(class)] = class_of(@teachers[Int(class)], "Again", [])
      model.members.retain(it => it.0 != class)
      model.openings.retain(it => it.0 != class)
      model.ever_opened.retain(it => it.0 != class)
    }
    :order(trainee, scenario) => {
      (client, id) = (@trainees[Int(trainee)].0, @scenario_ids[Int(scenario)])
      turn = Turn { stage: :first_run, week: model.week(trainee, scenario) else 1 }
      replies = [
        client.post_call(Server.training.start(id)),
        client.post_call(Server.training.order(id, turn, 1)),
      ]
      can_play = model.can_play(trainee, scenario)
      status = if can_play {
        200
      } else if model.orders.has((trainee, scenario)) {
        403
      } else {
        404
      }

      expect replies.map(it => it.status()) == [status, status]
      if can_play { model.orders[(trainee, scenario)] = turn.week }
    }
    :restart => {
      scenarios.kill()
      scenarios.start([])
    }
  }
}

fn World.expect_exercises(self, model: Model, trainee: Trainee) {
  listed = @trainees[Int(trainee)].0.send(Server.training.list())
  for scenario in Scenario.all {
    (week, can_play) = (model.week(trainee, scenario), model.can_play(trainee, scenario))
    status: TraineeStatus = if can_play { :open } else { :closed }
    expect listed
        .first_where(it => it.id == @scenario_ids[Int(scenario)])
        .map(it => (it.status, it.progress?.turn.week))
      == if can_play or week is not none { some((status, week)) } else { none }
  }
}

fn World.expect_results(self, model: Model, teacher: Teacher, class: Class) {
  (client, class_id) = (@teachers[Int(teacher)], @class_ids[Int(class)])
  members = Trainee.all.filter(trainee => model.members.has((class, trainee)))
  columns = model.ever_opened.filter(it => it.0 == class and teaches(teacher, it.1)).map(it => it.1)
  book = client.send(Server.gradebook.one(class_id))
  expect book.columns.map(it => it.id) == columns.map(it => @scenario_ids[Int(it)])
  expect book.rows.map(
    row => (row.name, row.marks.map(mark => if mark?.stage is none { none } else { mark?.week }))
  ) == members.map(member => (Text(member.name), columns.map(it => model.week(member, it))))

  for scenario in Scenario.all.filter(it => teaches(teacher, it)) {
    rows = client.send(Server.review.class_standings(@scenario_ids[Int(scenario)], class_id))
    expect rows.map(row => (row.name, row.stage.map(_ => row.week)))
      == members.map(member => (Text(member.name), model.week(member, scenario)))
  }
}

test "who can play, and what's in a class's results, agree with a model" (steps: Steps)
    with scenarios {
  set_time_limit(5m)
  long = Plan { ..titled("Long"), weeks: List.filled(26, HiddenWeek { demand: 40, report: "" }) }
  play(() => {
    teachers: List<TestClient> = [instructor(), instructor("Jo"), signed_in("admin")]
    var world = World {
      trainees: Trainee.all.map(trainee => joined_with_id(trainee.name)),
      class_ids: Class.all.map(class => class_of(teachers[Int(class)], "Class", [])),
      scenario_ids: Scenario.all.map(
        scenario => teachers[Int(scenario)].send(Server.teaching.add(long))
      ),
      teachers,
    }

    var model = Model {}
    beginning: List<Step> = [:enrol(:spring, :ann), :open(:admin, :masks, :spring)]
    for step in beginning + steps {
      world.take_step(edit model, step)
      for trainee in Trainee.all { world.expect_exercises(model, trainee) }
    }

    for class in Class.all {
      for teacher in Teacher.all.filter(it => runs(it, class)) {
        world.expect_results(model, teacher, class)
      }
    }
  })
}
