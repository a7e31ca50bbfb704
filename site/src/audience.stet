// Whom a scenario is open to, and the buttons that change that.
import calls
import icons { Icon }
import widgets/dialog
import widgets/menus
import ../../src/classes { ShownClass }
import ../../src/teaching { ShownScenario }
import ./parts { class_label, twin_warning }

// `classes` are those that the viewer runs.
pub view AudiencePanel(scenario: ShownScenario, classes: List<ShownClass>) {
  live decision = calls.deciding_on(scenario)
  live audience = scenario.audience

  fn is_sure_to_open(whom: Str) -> Bool {
    // The screen may not have heard of a twin that has only just been opened.
    twins = await Server.teaching.twins(scenario.id)
    twins.is_empty()
      or await dialog.confirm(
        "Open {scenario.plan.brief.title} to {whom}?",
        detail: twin_warning(twins),
        accept: "Open anyway",
      )
  }

  fn open_to_everyone() {
    if await is_sure_to_open("everyone") { await Server.teaching.set_open(@decision.seen, true) }
  }

  action open_to(class: ShownClass) {
    queue if running

    if await is_sure_to_open(class_label(class, classes)) {
      await Server.teaching.set_open_to_class(@decision.seen, class.id, true)
    }
  }

  closed_classes = classes.filter(class => not @audience.class_ids.has(class.id))

  <div class="card audience">
    <h2>"Open to"</h2>
    <ul>
      if scenario.status is not :open { <li class="muted"><span>"Nobody"</span></li> }
      if @audience.has_everyone {
        <Opening
          whom="Everyone"
          label="Close to everyone"
          on.close={await Server.teaching.set_open(@decision.seen, false)}
        />
      }
      for class in classes if @audience.class_ids.has(class.id) {
        <Opening
          whom={class_label(class, classes)}
          label="Close to {class_label(class, classes)}"
          on.close={await Server.teaching.set_open_to_class(@decision.seen, class.id, false)}
        />
      }
      if @audience.other_classes > 0 {
        <li>
          <span>"{@audience.other_classes.with_noun("class", "classes")} that you don't run"</span>
        </li>
      }
    </ul>
    <div class="row">
      if not closed_classes.is_empty() {
        <menus.Menu popup_class="class-menu">
          view label() { "Open to a class" <Icon name={icons.chevron_down}/> }
          for class in closed_classes {
            <menus.MenuItem on.click={open_to(class)}>{class_label(class, classes)}</menus.MenuItem>
          }
        </menus.Menu>
      }
      if not @audience.has_everyone {
        <button on.click={await open_to_everyone()}>"Open to everyone"</button>
      }
      if scenario.status is :open {
        <button on.click={await Server.teaching.close(@decision.seen)}>
          <Icon name={icons.lock}/>"Close altogether"
        </button>
      }
    </div>
  </div>
}

view Opening(whom: Str, label: Str, on.close) {
  <li>
    <span>{whom}</span>
    <button class="ghost icon small" aria-label={label} title={label} on.click={await on.close()}>
      <Icon name={icons.x}/>
    </button>
  </li>
}
