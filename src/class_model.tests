// Any order of enrolling, opening, closing and playing, against a model that's written from the
// rules in NOTES.md. Ida runs Spring and wrote Gloves, and Jo runs Autumn and wrote Masks.
import server/scenarios { TestClient }
import ../share/plan { gloves, HiddenWeek, Plan, Status }
import ../share/run { Turn }
import ./enrolment
import ./gradebook
import ./main { play }
import ./review
import ./teaching
import ./test_helpers/accounts { instructor, joined_with_id, signed_in }
import ./test_helpers/courses {
  as_seen, class_of, delete_class, enrol, set_is_open, set_open_to, titled,
}
import ./training

type Teacher = ida | jo | admin
type Trainee = ann | bo
type Group = spring | autumn
type Subject = gloves | masks

// A class that's deleted is made again, empty.
type Step =
  | enrol(Group, Trainee)
  | remove(Group, Trainee)
  | open(Teacher, Subject, Group)
  | close(Teacher, Subject, Group)
  | set_open_to_everyone(Subject, Bool)
  | close_altogether(Subject)
  | delete(Group)
  | order(Trainee, Subject)
  | restart

type Steps = List<Step> where it.size <= 20

fn teaches(teacher: Teacher, subject: Subject) -> Bool {
  teacher is :admin or Int(teacher) == Int(subject)
}

fn runs(teacher: Teacher, group: Group) -> Bool { teacher is :admin or Int(teacher) == Int(group) }

data Model {
  members: List<(Group, Trainee)> = [],
  openings: List<(Group, Subject)> = [],
  ever_opened: List<(Group, Subject)> = [],
  for_everyone: List<Subject> = [],
  orders: Map<(Trainee, Subject), Int> = Map(),
}

fn Model.can_play(self, trainee: Trainee, subject: Subject) -> Bool {
  @for_everyone.has(subject)
    or Group.all.any(group => @members.has((group, trainee)) and @openings.has((group, subject)))
}

// The week that they're in, if they've started.
fn Model.week(self, trainee: Trainee, subject: Subject) -> Int? {
  @orders.get((trainee, subject)).map(count => count + 1)
}

data World {
  teachers: List<TestClient>,
  trainees: List<(TestClient, Text)>,
  class_ids: List<Text>,
  scenario_ids: List<Text>,
}

fn World.take_step(edit self, edit model: Model, step: Step) {
  match step {
    :enrol(group, trainee) => {
      _ = enrol(@teachers[Int(group)], @class_ids[Int(group)], [trainee.name])
      model.members.push((group, trainee))
    }
    :remove(group, trainee) => {
      removing = Server.enrolment.remove(@class_ids[Int(group)], @trainees[Int(trainee)].1)
      @teachers[Int(group)].send(removing)
      model.members.retain(it => it != (group, trainee))
    }
    :open(teacher, subject, group) | :close(teacher, subject, group) => {
      (id, class_id) = (@scenario_ids[Int(subject)], @class_ids[Int(group)])
      set_open_to(@teachers[Int(teacher)], id, class_id, step is :open(..)) catch _ {
        expect not (teaches(teacher, subject) and runs(teacher, group))
        return
      }

      expect teaches(teacher, subject) and runs(teacher, group)
      model.openings.retain(it => it != (group, subject))
      if step is :close(..) { return }
      model.openings.push((group, subject))
      if not model.ever_opened.has((group, subject)) { model.ever_opened.push((group, subject)) }
    }
    :set_open_to_everyone(subject, is_open) => {
      set_is_open(@teachers[Int(subject)], @scenario_ids[Int(subject)], is_open)
      model.for_everyone.retain(it => it != subject)
      if is_open { model.for_everyone.push(subject) }
    }
    :close_altogether(subject) => {
      author = @teachers[Int(subject)]
      author.send(Server.teaching.close(as_seen(author, @scenario_ids[Int(subject)])))
      model.for_everyone.retain(it => it != subject)
      model.openings.retain(it => it.1 != subject)
    }
    :delete(group) => {
      delete_class(@teachers[Int(group)], @class_ids[Int(group)])
      @class_ids[Int(group)] = class_of(@teachers[Int(group)], "Again", [])
      model.members.retain(it => it.0 != group)
      model.openings.retain(it => it.0 != group)
      model.ever_opened.retain(it => it.0 != group)
    }
    :order(trainee, subject) => {
      (client, id) = (@trainees[Int(trainee)].0, @scenario_ids[Int(subject)])
      turn = Turn { stage: :first_run, week: model.week(trainee, subject) else 1 }
      replies = [
        client.post_call(Server.training.start(id)),
        client.post_call(Server.training.order(id, turn, 1)),
      ]
      can_play = model.can_play(trainee, subject)
      status = if can_play { 200 } else if model.orders.has((trainee, subject)) { 403 } else { 404 }
      expect replies.map(it => it.status()) == [status, status]
      if can_play { model.orders[(trainee, subject)] = turn.week }
    }
    :restart => {
      scenarios.kill()
      scenarios.start([])
    }
  }
}

fn World.expect_exercises(self, model: Model, trainee: Trainee) {
  listed = @trainees[Int(trainee)].0.send(Server.training.list())
  for subject in Subject.all {
    (week, can_play) = (model.week(trainee, subject), model.can_play(trainee, subject))
    status: Status = if can_play { :open } else { :closed }
    expect listed
        .first_where(it => it.id == @scenario_ids[Int(subject)])
        .map(it => (it.status, it.progress?.turn.week))
      == if can_play or week is not none { some((status, week)) } else { none }
  }
}

fn World.expect_results(self, model: Model, teacher: Teacher, group: Group) {
  (client, class_id) = (@teachers[Int(teacher)], @class_ids[Int(group)])
  members = Trainee.all.filter(trainee => model.members.has((group, trainee)))
  subjects =
    model.ever_opened.filter(it => it.0 == group and teaches(teacher, it.1)).map(it => it.1)
  book = client.send(Server.gradebook.one(class_id))
  expect book.columns.map(it => it.id) == subjects.map(it => @scenario_ids[Int(it)])
  expect book.rows.map(
    row => (row.name, row.marks.map(mark => if mark?.stage is none { none } else { mark?.week }))
  ) == members.map(member => (Text(member.name), subjects.map(it => model.week(member, it))))

  for subject in Subject.all.filter(it => teaches(teacher, it)) {
    rows = client.send(Server.review.class_standings(@scenario_ids[Int(subject)], class_id))
    expect rows.map(row => (row.name, row.stage.map(_ => row.week)))
      == members.map(member => (Text(member.name), model.week(member, subject)))
  }
}

test "who can play, and what's in a class's results, agree with a model" (steps: Steps)
    with scenarios {
  set_time_limit(5m)
  long = Plan { ..titled("Long"), weeks: List.filled(26, HiddenWeek { demand: 40, report: "" }) }
  play(() => {
    teachers: List<TestClient> = [instructor(), instructor("Jo"), signed_in("admin")]
    var world = World {
      trainees: Trainee.all.map(trainee => joined_with_id(trainee.name)),
      class_ids: Group.all.map(group => class_of(teachers[Int(group)], "Class", [])),
      scenario_ids: Subject.all.map(
        subject => teachers[Int(subject)].send(Server.teaching.add(long))
      ),
      teachers,
    }

    var model = Model {}
    beginning: List<Step> = [:enrol(:spring, :ann), :open(:admin, :masks, :spring)]
    for step in beginning + steps {
      world.take_step(edit model, step)
      for trainee in Trainee.all { world.expect_exercises(model, trainee) }
    }

    for group in Group.all {
      for teacher in Teacher.all.filter(it => runs(it, group)) {
        world.expect_results(model, teacher, group)
      }
    }
  })
}
