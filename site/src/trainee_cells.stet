// How the results and a gradebook show who a trainee is, and how far they've got.
import ../../share/run { Stage }

// `children` is the name.
pub view NameAndAddress(email: Str, children: view()) {
  <div class="member">children() " " <small class="muted">{email}</small></div>
}

pub view StageBadge(stage: Stage?, week: Int) {
  <span class="badge" class.success={stage == :finished}>{stage_text(stage, week)}</span>
}

pub fn stage_text(reached: Stage?, week: Int) -> Text {
  stage = reached else return "Not started"
  if stage is :first_run | :replay { "{stage.label}, week {week}" } else { stage.label }
}
