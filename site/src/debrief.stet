// What a trainee sees once they've finished.
import ../../share/exercise { Exercise }
import ../../share/progress { Progress }
import ../../share/revealed { Debrief }
import ./parts { FieldLog }
import ./run_report { RunReport }

pub view FinishedRun(exercise: Exercise, progress: Progress, debrief: Debrief) {
  <RunReport
    brief={exercise.brief}
    progress={progress}
    best_points={debrief.best_points}
    explanation_title="Your explanation"
  >
    <Remark class="feedback" title="Feedback from your instructor" text={exercise.feedback}/>
    <Remark class="closing-note" title="The lesson of this scenario" text={debrief.closing_note}/>
  </RunReport>
  <FieldLog reports={exercise.reports}/>
}

view Remark(title: Str, text: Str, ...div) {
  if not text.is_blank() {
    <div class="card" ...><h2>{title}</h2><p class="passage">{text}</p></div>
  }
}
