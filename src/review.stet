// What an instructor sees of their class, and the feedback that they give.
import calls { Edit }
import fields
import server/backend { User }
import server/private_rows { Private }
import ../share/plan { Passage, Plan }
import ../share/progress { Progress }
import ../share/run { Run, Stage }
import ./access
import ./account
import ./state { State }

// A trainee's row in the class list. Each score is none until its run is over.
pub data Standing {
  key trainee_id: Text,
  name: Text,
  stage: Stage,
  week: Int,
  first_points: Int?,
  rewound_to: Int?,
  final_points: Int?,
  explanation: Text,
  has_feedback: Bool,
}

pub Standing is fields.Fields

pub data ReviewedRun { name: Text, plan: Plan, progress: Progress, feedback: Passage }

fn progress_in(plan: Plan, run: Run) -> Progress {
  Progress.of(plan.brief, plan.weeks.size, plan.demand(), run)
}

// Gives everyone who has started the scenario.
export query standings(user: User, db: State, id: Text) -> List<Standing> {
  plan = access.scenario(db, user, id).scenario.plan
  access.class_work(db, user, id).map(work => {
    progress = progress_in(plan, work.run)
    Standing {
      trainee_id: work.trainee_id,
      name: account.name_of(db, work.trainee_id),
      stage: progress.turn.stage,
      week: progress.turn.week,
      first_points: if progress.turn.stage is :first_run {
        none
      } else {
        progress.first.score.points
      },
      rewound_to: progress.rewound_to,
      final_points: progress.final_points(),
      explanation: progress.explanation else "",
      has_feedback: not work.feedback.is_blank(),
    }
  })
}

export query one(user: User, db: State, id: Text, trainee_id: Text) -> ReviewedRun {
  plan = access.scenario(db, user, id).scenario.plan
  work = access.work(db, user, id, trainee_id)
  ReviewedRun {
    name: account.name_of(db, trainee_id),
    progress: progress_in(plan, work.run),
    plan,
    feedback: work.feedback,
  }
}

export mutation give_feedback(
  user: User,
  edit db: State,
  id: Text,
  trainee_id: Text,
  change: Edit<Passage>,
) -> Passage {
  week_count = access.scenario(db, user, id).scenario.plan.weeks.size
  work = access.work(db, user, id, trainee_id)
  if work.run.stage(week_count) is not :finished {
    fail calls.invalid("Feedback has to wait until they've finished.")
  }

  feedback = change.over(work.feedback)
  db.feedback.put((id, trainee_id), Private(trainee_id, feedback))
  feedback
}
