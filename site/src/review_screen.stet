// An instructor's screen for one trainee's run.
import drafts
import editing { Draft }
import widgets/toasts
import ../../share/plan { Passage }
import ../../share/score
import ../../src/review
import ./layout { Shell }
import ./parts { BackLink, FieldLog }
import ./run_report { RunReport }

view ReviewScreen(id: Text, trainee_id: Text) at "/scenarios/{id}/runs/{trainee_id}" in Shell {
  live run = await Server.review.one(id, trainee_id)
  live brief = @run.plan.brief
  live stage = @run.progress.turn.stage

  <title>"{@run.name} in {@brief.title}"</title>
  <BackLink href="/scenarios/{id}" label={@brief.title}/>
  <header>
    <hgroup><h1>{@run.name}</h1><p>{@run.email}</p></hgroup>
    <span class="badge" class.success={@stage is :finished}>{@stage.label}</span>
  </header>
  <RunReport
    brief={@brief}
    progress={@run.progress}
    best_points={score.best_score(@run.plan).points}
    explanation_title="Their explanation"
  >
    if @stage is :finished {
      <FeedbackForm id={id} trainee_id={trainee_id} saved={@run.feedback}/>
    }
  </RunReport>
  <FieldLog reports={@run.plan.weeks.map(week => Text(week.report))}/>
}

view FeedbackForm(id: Text, trainee_id: Text, saved: Passage) {
  var draft = Draft.of(saved)

  <form
    class="card"
    edits={edit @draft}
    key={trainee_id}
    on.submit={
      await Server.review.give_feedback(id, trainee_id, form)
      toasts.show("Your feedback has been saved.", kind: :success)
    }
  >
    <h2>"Your feedback"</h2>
    <drafts.Autosave name="feedback"/>
    <div>
      <textarea
        aria-label="Feedback"
        placeholder="The trainee will read this beside their run."
        value={edit @draft}
      ></textarea>
    </div>
    <button class="primary">"Save feedback"</button>
  </form>
}
