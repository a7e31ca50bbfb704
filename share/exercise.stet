// A scenario as one trainee sees it.
import ./plan { Brief }
import ./progress { Progress }
import ./revealed { Debrief, Revealed }
import ./run { Run }
import ./status { TraineeStatus }

// `progress` is none until the trainee starts, and `debrief` until they finish.
pub data Exercise {
  key id: Text,
  brief: Brief,
  status: TraineeStatus,
  week_count: Int,
  reports: List<Text>,
  progress: Progress?,
  debrief: Debrief?,
  feedback: Text,
}

pub fn Exercise.of(
  id: Str,
  status: TraineeStatus,
  known: Revealed,
  run: Run?,
  feedback: Str,
) -> Exercise {
  Exercise {
    id,
    brief: known.brief,
    status,
    week_count: known.week_count,
    reports: known.reports,
    progress: run.map(started => Progress.of(known.brief, known.week_count, known.demand, started)),
    debrief: known.debrief,
    feedback,
  }
}
