// A scenario's results and its runs, as those who teach it see them, and their feedback.
import calls { Edit }
import fields
import server/backend { Request, User }
import server/members { Member, Members }
import server/private_rows { Private }
import ../share/plan { Passage, Plan }
import ../share/progress { Progress }
import ../share/run { Run, Stage }
import ./access
import ./access { TaughtScenario, Work }
import ./account
import ./state { database, State }

// A trainee's row in the results. The stage is none until they start, and each score until its
// run is over.
pub data Standing {
  key trainee_id: Text,
  name: Text,
  email: Text,
  stage: Stage? = none,
  week: Int = 1,
  first_points: Int? = none,
  rewound_to: Int? = none,
  final_points: Int? = none,
  explanation: Text = "",
  has_feedback: Bool = false,
}

pub Standing is fields.Fields

pub data ReviewedRun { name: Text, email: Text, plan: Plan, progress: Progress, feedback: Passage }

fn progress_in(plan: Plan, run: Run) -> Progress {
  Progress.of(plan.brief, plan.weeks.size, plan.demand(), run)
}

fn standing_of(db: State, plan: Plan, work: Work, email: Str) -> Standing {
  progress = progress_in(plan, work.run)
  Standing {
    trainee_id: work.trainee_id,
    name: account.name_of(db, work.trainee_id),
    email,
    stage: progress.turn.stage,
    week: progress.turn.week,
    first_points: if progress.turn.stage is :first_run {
      none
    } else {
      progress.first.score.points
    },
    rewound_to: progress.rewound_to,
    final_points: progress.final_points(),
    explanation: progress.explanation else "",
    has_feedback: not work.feedback.is_blank(),
  }
}

// Gives everyone who has started the scenario.
export query standings(user: User, request: Request, id: Text) -> List<Standing> {
  accounts = database.members()
  database.read(request, db => started(db, accounts, user, id))
}

pub fn started(db: State, accounts: Members, user: User, id: Str) -> List<Standing> {
  plan = access.scenario(db, user, id).scenario.plan
  access.all_work(db, user, id).map(work => {
    standing_of(db, plan, work, account.email_in(accounts, work.trainee_id))
  })
}

// Gives one class's present members, whether or not they've started.
export query class_standings(
  user: User,
  request: Request,
  id: Text,
  class_id: Text,
) -> List<Standing> {
  accounts = database.members()
  database.read(request, db => narrowed(db, accounts, user, id, class_id))
}

pub fn narrowed(
  db: State,
  accounts: Members,
  user: User,
  id: Str,
  class_id: Str,
) -> List<Standing> {
  taught = access.scenario(db, user, id)
  members = access.class_members(db, accounts, user, class_id)
  members.filter_map(member => find_standing(db, user, taught, member))
}

// Returns none for someone who has no run and could never start one.
pub fn find_standing(db: State, user: User, taught: TaughtScenario, member: Member) -> Standing? {
  if access.find_work(db, user, taught.id, member.id) is some(work) {
    return standing_of(db, taught.scenario.plan, work, member.name)
  }

  if access.knows_demand(member, taught.author_id) { return none }
  Standing { trainee_id: member.id, name: account.name_of(db, member.id), email: member.name }
}

export query one(user: User, request: Request, id: Text, trainee_id: Text) -> ReviewedRun {
  accounts = database.members()
  database.read(request, db => reviewed(db, accounts, user, id, trainee_id))
}

pub fn reviewed(db: State, accounts: Members, user: User, id: Str, trainee_id: Str) -> ReviewedRun {
  plan = access.scenario(db, user, id).scenario.plan
  work = access.work(db, user, id, trainee_id)
  ReviewedRun {
    name: account.name_of(db, trainee_id),
    email: account.email_in(accounts, trainee_id),
    progress: progress_in(plan, work.run),
    plan,
    feedback: work.feedback,
  }
}

export mutation give_feedback(
  user: User,
  edit db: State,
  id: Text,
  trainee_id: Text,
  change: Edit<Passage>,
) -> Passage {
  week_count = access.scenario(db, user, id).scenario.plan.weeks.size
  work = access.work(db, user, id, trainee_id)
  if work.run.stage(week_count) is not :finished {
    fail calls.invalid("Feedback has to wait until they've finished.")
  }

  feedback = change.over(work.feedback)
  db.feedback.put((id, trainee_id), Private(trainee_id, feedback))
  feedback
}
