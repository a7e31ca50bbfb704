// The fields of a scenario, in the order that an instructor would think of them.
import calls
import editing { Draft }
import icons { Icon }
import widgets/dialog
import ../../share/plan { Brief, HiddenWeek, max_weeks, min_weeks, Plan, Scoring }
import ./demand_preview { DemandPreview }
import ./layout { Field }

pub view PlanFields(edit plan: Draft<Plan>) {
  <Part
    title="The emergency"
    hint="Trainees read this before they start. Say what an ordinary week uses, so that they have something to go on."
  >
    <Field label="Title" value={edit @plan.brief.title} required/>
    <div><label>"Briefing" <textarea value={edit @plan.brief.story}></textarea></label></div>
  </Part>
  <Part
    title="The supply"
    hint="Deliveries beyond the storage limit are lost. Nothing is on the road at the start, so the opening stock has to cover the delay."
  >
    <SupplyFields brief={edit @plan.brief}/>
  </Part>
  <Part
    title="The hidden weeks"
    hint="A trainee reads a week's report before they order, and learns its demand afterward. A good report hints at what's coming."
  >
    <WeekFields plan={edit @plan}/>
  </Part>
  <Part title="Points" hint="A rewind is paid for by the week, so going further back costs more.">
    <ScoringFields scoring={edit @plan.brief.scoring}/>
  </Part>
  <Part title="Closing note" hint="Each trainee reads this once they've finished.">
    <div><textarea aria-label="Closing note" value={edit @plan.closing_note}></textarea></div>
  </Part>
  <Part title="Preview" hint="Check that good orders make a difference.">
    if @plan.value() is some(complete) {
      <DemandPreview plan={complete}/>
    } else {
      <p class="empty">"The demand is charted here once the fields above are complete."</p>
    }
  </Part>
}

view Part(title: Str, hint: Str, children: view()) {
  <div class="part">
    <div><h2>{title}</h2><p class="muted">{hint}</p></div>
    <div class="stack">children()</div>
  </div>
}

view SupplyFields(edit brief: Draft<Brief>) {
  <div class="fields">
    <Field label="Supply" value={edit @brief.supply.name} placeholder="Gloves" required/>
    <Field label="One is a" value={edit @brief.supply.unit} placeholder="box" required/>
    <Field label="Several are" value={edit @brief.supply.units} placeholder="boxes" required/>
    <Field
      label="Storage limit"
      inputmode="numeric"
      value={edit @brief.depot.storage_limit}
      required
    />
    <Field
      label="Opening stock"
      inputmode="numeric"
      value={edit @brief.depot.opening_stock}
      required
    />
    <Field
      label="Delivery delay in weeks"
      inputmode="numeric"
      value={edit @brief.depot.delay}
      required
    />
  </div>
}

view WeekFields(edit plan: Draft<Plan>) {
  fn remove_last() {
    number = @plan.weeks.size
    report = Text(@plan.weeks[number - 1].report.text())
    is_sure = report.is_blank()
      or await dialog.confirm(
        "Remove week {number}?",
        detail: "Its field report will be lost.",
        accept: "Remove",
        decline: "Keep it",
        is_destructive: true,
      )

    if not is_sure { return }

    // The form follows other people's saves, even while the question is up.
    if @plan.weeks.size != number or @plan.weeks[number - 1].report.text() != report {
      fail calls.invalid("Someone else has just changed the weeks, so none was removed.")
    }

    _ = @plan.weeks.pop()
  }

  <div class="week-row heading" aria-hidden="true">
    <span>"Week"</span><span>"Demand"</span><span>"Field report (optional)"</span>
  </div>
  for i in 0..@plan.weeks.size {
    <WeekRow number={i + 1} week={edit @plan.weeks[i]}/>
  }
  <div class="row">
    <button type="button" disabled={@plan.weeks.size >= max_weeks} on.click={_ = @plan.weeks.add()}>
      <Icon name={icons.plus}/>"Add a week"
    </button>
    <button
      type="button"
      class="ghost"
      disabled={@plan.weeks.size <= min_weeks}
      on.click={await remove_last()}
    >
      "Remove the last week"
    </button>
  </div>
}

view WeekRow(number: Int, edit week: Draft<HiddenWeek>) {
  <div class="week-row">
    <b>"{number}"</b>
    <div>
      <input
        aria-label="Demand in week {number}"
        inputmode="numeric"
        value={edit @week.demand}
        required
      />
    </div>
    <div>
      <textarea aria-label="Report for week {number}" rows="1" value={edit @week.report}></textarea>
    </div>
  </div>
}

view ScoringFields(edit scoring: Draft<Scoring>) {
  <div class="fields">
    <Field
      label="Starting points"
      inputmode="numeric"
      value={edit @scoring.starting_points}
      required
    />
    <Field
      label="Per unit short"
      inputmode="numeric"
      value={edit @scoring.per_unit_short}
      required
    />
    <Field label="Per unit lost" inputmode="numeric" value={edit @scoring.per_unit_lost} required/>
    <Field
      label="Per week rewound"
      inputmode="numeric"
      value={edit @scoring.per_week_rewound}
      required
    />
  </div>
}
