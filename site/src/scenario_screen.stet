// An instructor's screen for one scenario.
import calls
import drafts
import icons { Icon }
import router
import widgets/dialog
import widgets/menus
import widgets/tabs
import ../../share/status { OverallStatus }
import ../../src/classes
import ../../src/review
import ../../src/teaching { ShownScenario }
import ./audience { AudiencePanel }
import ./scenario_results { ScenarioResults }
import ./editor_screens { save_copy, show_copy }
import ./layout { Shell }
import ./parts { BackLink, StatusBadge, twin_warning }
import ./plan_overview { PlanOverview }

table Tab | label: Str {
  results | "Class results"
  plan    | "The scenario"
}

view ScenarioScreen(
  id: Text,
  edit tab: Tab = :results,
  edit class: Text = "",
) at "/scenarios/{id}" in Shell {
  live scenario = await Server.teaching.one(id)
  live standings = await Server.review.standings(id)
  live twins = await Server.teaching.twins(id)
  live classes = await Server.classes.list()
  live brief = @scenario.plan.brief

  <title>{@brief.title}</title>
  <BackLink href="/" label="Scenarios"/>
  <header>
    <hgroup>
      <h1>{@brief.title}</h1>
      <p>
        <StatusBadge status={@scenario.status}/>
        " {status_note(@scenario.status, @scenario.audience.has_everyone)}"
        if not @standings.is_empty() { " It has been started, so to change it, make a copy." }
      </p>
    </hgroup>
    <Actions scenario={@scenario} is_started={not @standings.is_empty()}/>
  </header>
  <AudiencePanel scenario={@scenario} classes={@classes}/>
  if not @twins.is_empty() { <p class="alert warning twins">{twin_warning(@twins)}</p> }

  // Once a trainee has started there's no Edit link, so this is the only way back to it.
  if drafts.on_other_screens().any(draft => draft.path == "/scenarios/{id}/edit") {
    <p class="alert"><a href="/scenarios/{id}/edit">"Open your unsaved edit"</a></p>
  }
  if @scenario.status is :draft {
    <PlanOverview plan={@scenario.plan}/>
  } else {
    <tabs.Tabs
      id="scenario"
      aria-label="Show"
      items={Tab.all}
      selected={@tab}
      on.select={@tab = value}
    >
      view label(choice) { {choice.label} }
    </tabs.Tabs>
    <tabs.Panel id="scenario" class="tab-body">
      match @tab {
        :results => <ScenarioResults
          id={id}
          week_count={@scenario.plan.weeks.size}
          standings={@standings}
          classes={@classes}
          class_id={edit @class}
        />
        :plan => <PlanOverview plan={@scenario.plan}/>
      }
    </tabs.Panel>
  }
}

table status_note(status: OverallStatus, has_everyone: Bool) -> Str {
  :draft  | _     => "Trainees can't see it yet."
  :open   | true  => "Every trainee can play it."
  :open   | false => "Only the classes that it's open to can play it."
  :closed | _     => "Runs are paused, and nobody new can start."
}

view Actions(scenario: ShownScenario, is_started: Bool) {
  live decision = calls.deciding_on(scenario)

  action make_copy() {
    skip if running

    show_copy(await save_copy(scenario.plan, scenario.plan))
  }

  action delete() {
    skip if running

    if await dialog.confirm(
      "Delete {scenario.plan.brief.title}?",
      accept: "Delete",
      is_destructive: true,
    ) {
      await Server.teaching.delete(@decision.seen)
      router.push("/")
    }
  }

  <div class="row">
    <menus.Menu aria-label="More" class="icon">
      view label() { <Icon name={icons.ellipsis}/> }
      <menus.MenuItem on.click={make_copy()}>"Make a copy"</menus.MenuItem>
      if not is_started {
        <menus.MenuItem on.click={delete()}>"Delete…"</menus.MenuItem>
      }
    </menus.Menu>
    <a class="button" href="/scenarios/{scenario.id}/rehearsal">
      <Icon name={icons.play}/>"Rehearse"
    </a>
    if not is_started {
      <a class="button" href="/scenarios/{scenario.id}/edit"><Icon name={icons.pencil}/>"Edit"</a>
    }
  </div>
}
