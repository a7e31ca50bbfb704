// An instructor's screen for one scenario.
import calls
import drafts
import icons { Icon }
import router
import widgets/dialog
import widgets/menus
import widgets/tabs
import ../../share/plan { Status }
import ../../src/review
import ../../src/teaching { ShownScenario, Twin }
import ./class_results { ClassResults }
import ./editor_screens { save_copy, show_copy }
import ./layout { Shell }
import ./parts { BackLink, example_label, StatusBadge }
import ./plan_overview { PlanOverview }

table Tab | label: Str {
  results | "Class results"
  plan    | "The scenario"
}

view ScenarioScreen(id: Text, edit tab: Tab = :results) at "/scenarios/{id}" in Shell {
  live scenario = await Server.teaching.one(id)
  live standings = await Server.review.standings(id)
  live twins = await Server.teaching.twins(id)
  live brief = @scenario.plan.brief

  <title>{@brief.title}</title>
  <BackLink href="/" label="Scenarios"/>
  <header>
    <hgroup>
      <h1>{@brief.title}</h1>
      <p>
        <StatusBadge status={@scenario.status}/>
        " {status_note(@scenario.status)}"
        if not @standings.is_empty() { " It has been started, so to change it, make a copy." }
      </p>
    </hgroup>
    <Actions scenario={@scenario} is_started={not @standings.is_empty()}/>
  </header>
  if not @twins.is_empty() { <p class="alert warning twins">{twin_warning(@twins)}</p> }

  // Once a trainee has started there's no Edit link, so this is the only way back to it.
  if drafts.on_other_screens().any(draft => draft.path == "/scenarios/{id}/edit") {
    <p class="alert"><a href="/scenarios/{id}/edit">"Open your unsaved edit"</a></p>
  }
  if @scenario.status is :draft {
    <PlanOverview plan={@scenario.plan}/>
  } else {
    <tabs.Tabs
      id="scenario"
      aria-label="Show"
      items={Tab.all}
      selected={@tab}
      on.select={@tab = value}
    >
      view label(choice) { {choice.label} }
    </tabs.Tabs>
    <tabs.Panel id="scenario" class="tab-body">
      match @tab {
        :results => <ClassResults
          id={id}
          week_count={@scenario.plan.weeks.size}
          standings={@standings}
        />
        :plan => <PlanOverview plan={@scenario.plan}/>
      }
    </tabs.Panel>
  }
}

table status_note(status: Status) -> Str {
  :draft  => "Trainees can't see it yet."
  :open   => "Every trainee can play it."
  :closed => "Runs are paused, and nobody new can start."
}

fn twin_warning(twins: [Twin]) -> Text {
  // An example goes last, so that the titles after it aren't taken for examples too.
  names = twins.sorted_by(twin => twin is :example(_)).map(twin => match twin {
    :example(example) => "the built-in example “{example_label(example)}”"
    :scenario(_, title) => "“{title}”"
  })

  source = if twins.size == 1 { "it" } else { "them" }
  "This scenario has the same demand in every week as {names.join(" and ")}. Trainees may learn the demand from {source}."
}

view Actions(scenario: ShownScenario, is_started: Bool) {
  live decision = calls.deciding_on(scenario)

  action make_copy() {
    skip if running

    show_copy(await save_copy(scenario.plan, scenario.plan))
  }

  fn open() {
    // The screen may not have heard of a twin that has only just been opened.
    twins = await Server.teaching.twins(scenario.id)
    is_sure = twins.is_empty()
      or await dialog.confirm(
        "Open {scenario.plan.brief.title} to trainees?",
        detail: twin_warning(twins),
        accept: "Open anyway",
      )

    if is_sure { await Server.teaching.set_open(@decision.seen, true) }
  }

  action delete() {
    skip if running

    if await dialog.confirm(
      "Delete {scenario.plan.brief.title}?",
      accept: "Delete",
      is_destructive: true,
    ) {
      await Server.teaching.delete(@decision.seen)
      router.push("/")
    }
  }

  <div class="row">
    <menus.Menu aria-label="More" class="icon">
      view label() { <Icon name={icons.ellipsis}/> }
      <menus.MenuItem on.click={make_copy()}>"Make a copy"</menus.MenuItem>
      if not is_started {
        <menus.MenuItem on.click={delete()}>"Delete…"</menus.MenuItem>
      }
    </menus.Menu>
    <a class="button" href="/scenarios/{scenario.id}/rehearsal">
      <Icon name={icons.play}/>"Rehearse"
    </a>
    if not is_started {
      <a class="button" href="/scenarios/{scenario.id}/edit"><Icon name={icons.pencil}/>"Edit"</a>
    }
    if scenario.status is :open {
      <button on.click={await Server.teaching.close(@decision.seen)}>
        <Icon name={icons.lock}/>"Close"
      </button>
    } else {
      <button class="primary" on.click={await open()}>"Open to trainees"</button>
    }
  </div>
}
