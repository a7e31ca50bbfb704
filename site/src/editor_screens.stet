// The screens where an instructor writes a scenario or edits one.
import drafts
import editing { Draft }
import form_state
import router
import widgets/dialog
import widgets/toasts
import ../../share/plan { Name, Plan, Scoring }
import ../../src/account
import ../../src/review
import ../../src/teaching
import ./layout { Shell }
import ./parts { BackLink }
import ./plan_fields { PlanFields }

const editor_id = "editor"
const usual_week_count = 8

const usual_scoring = Scoring {
  starting_points: 1_000,
  per_unit_short: 2,
  per_unit_lost: 1,
  per_week_rewound: 20,
}

view NewScenarioScreen() at "/new-scenario" in Shell {
  live is_staff = await Server.account.is_staff()

  if @is_staff { <NewScenarioForm/> } else { <h1>"That's only for instructors."</h1> }
}

view NewScenarioForm() {
  var draft = Draft<Plan>.blank().preset((edit plan) => {
    plan.brief.scoring.set(usual_scoring)
    for _ in 0..usual_week_count { _ = plan.weeks.add() }
  })

  <title>"New scenario"</title>
  <BackLink href="/" label="Scenarios"/>
  <header><h1>"New scenario"</h1></header>
  <form
    id={editor_id}
    class="editor"
    edits={edit @draft}
    key={0}
    on.submit={
      id = await Server.teaching.add(form)
      form.reset()
      router.push("/scenarios/{id}")
    }
  >
    <drafts.Autosave name="new scenario"/>
    <PlanFields plan={edit @draft}/>
    <footer>
      <button class="primary">"Save as a draft"</button>
      <CancelButton form_id={editor_id} back_to="/"/>
    </footer>
  </form>
}

// Goes inside the form that has this id. It erases the form's draft, so it asks first if that has
// any changes.
view CancelButton(form_id: Str, back_to: Href) {
  fn may_discard() -> Bool {
    not form_state.is_dirty(form_id)
      or await dialog.confirm(
        "Discard your changes?",
        detail: "What you've written here hasn't been saved, and will be lost.",
        accept: "Discard changes",
        decline: "Keep editing",
        is_destructive: true,
      )
  }

  <button
    type="button"
    on.click={
      if await may_discard() {
        form.reset()
        router.push(back_to)
      }
    }
  >
    "Cancel"
  </button>
}

// Saves `plan` as a new draft, and returns its id. It's retitled if it has the original's title.
pub fn save_copy(original: Plan, take plan: Plan) -> Text {
  if plan.brief.title == original.brief.title {
    plan.brief.title = Name.of("Copy of {original.brief.title}") else original.brief.title
  }

  await Server.teaching.add(plan)
}

pub fn show_copy(id: Str) {
  router.push("/scenarios/{id}")
  toasts.show("This is your copy.", kind: :success)
}

view EditScenarioScreen(id: Text) at "/scenarios/{id}/edit" in Shell {
  live scenario = await Server.teaching.one(id)
  live standings = await Server.review.standings(id)
  var draft = Draft.of(@scenario.plan)

  <title>"Edit {@scenario.plan.brief.title}"</title>
  <BackLink href="/scenarios/{id}" label={@scenario.plan.brief.title}/>
  <header><h1>"Edit scenario"</h1></header>
  if not @standings.is_empty() {
    <p class="alert warning">
      "A trainee has started this scenario, so changes can only be saved as a copy."
    </p>
  }
  <form
    id={editor_id}
    class="editor"
    edits={edit @draft}
    key={id}
    on.submit={
      await Server.teaching.update(id, form)
      router.push("/scenarios/{id}")
    }
  >
    <drafts.Autosave name="scenario {id}"/>
    <PlanFields plan={edit @draft}/>
    <footer>
      <button class="primary">"Save"</button>
      if not @standings.is_empty() {
        <button
          type="button"
          on.click={
            // allow(unchecked-edit): a copy is a new scenario, so it replaces nothing.
            copy_id = await save_copy(@scenario.plan, form)
            form.reset()
            show_copy(copy_id)
          }
        >
          "Save as a copy"
        </button>
      }
      <CancelButton form_id={editor_id} back_to="/scenarios/{id}"/>
    </footer>
  </form>
}
