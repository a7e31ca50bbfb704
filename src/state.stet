// What the server saves, and the rules that every change has to follow. access.stet says who may
// see and do what.
import server/members
import server/private_rows { Private }
import server/saved_state
import server/store
import ../share/plan { Passage, Plan }
import ../share/roles { Role }
import ../share/run { Run }
import ../share/status { EveryoneStatus }
import ./rules

pub type UserName = Text
  where not it.is_blank() and it.char_count() <= 100, "Enter a name of up to 100 characters."

pub type ClassName = Text
  where not it.is_blank() and it.char_count() <= 80, "Enter a name of up to 80 characters."

// `scenario_ids` has each scenario that was ever opened to the class, in the order first opened.
// Some may have been deleted, and some may be secret from those who run the class.
pub data Class { name: ClassName, scenario_ids: List<Text> = [] }

pub data EnrolmentIndexes { member: store.Index<Text> }

pub EnrolmentIndexes is store.Indexes<(Text, Text), ()> {
  fn add_keys(edit self, key: (Text, Text), _row: ()) { @member.add(key.1) }
}

// The classes that it's open to are in `State.openings`.
pub data Scenario { plan: Plan, for_everyone: EveryoneStatus }

pub Scenario is store.Row { for_everyone as "status" }

pub type State {
  // By user id. Show these to others, and email addresses only to staff.
  pub names: store.Table<Text, UserName> = store.Table(),

  // The id of the admin that each waiting invitation to be staff rests on, by the invitee's id. An
  // invitation from before this table was added has no row.
  pub sponsors: store.Table<Text, Text> = store.Table(),

  // By id. Each belongs to its author.
  pub scenarios: store.Table<Text, Private<Scenario>> = store.Table(),

  // By scenario and trainee. Each row belongs to its trainee.
  pub runs: store.Table<(Text, Text), Private<Run>> = store.Table(),
  pub feedback: store.Table<(Text, Text), Private<Passage>> = store.Table(),

  // By id. Each belongs to its creator.
  pub classes: store.Table<Text, Private<Class>> = store.Table(),

  // By class and member.
  pub enrolments: store.Table<(Text, Text), (), store.InMemory, EnrolmentIndexes> = store.Table(),

  // The ids of the classes that each scenario is now open to, by the scenario's id.
  pub openings: store.Table<Text, List<Text>> = store.Table(),
}

pub State is store.Tables

pub fn State.open_classes(self, scenario_id: Str) -> List<Text> {
  @openings.get(scenario_id) else []
}

pub fn State.remove_enrolments(edit self, keys: [(Text, Text)]) {
  claim identical(self, State { ..old self, enrolments: @enrolments })
  claim every key: (Text, Text) {
    @enrolments.row(key) == if keys.has(key) { none } else { (old @enrolments).row(key) }
  }

  for removed in keys { @enrolments.remove(removed) }
}

pub const database = saved_state.Database<State>.new()

// Users sign in with an email address that they've shown is theirs. Their session is in a cookie.
pub const store_options: saved_state.Options = saved_state.Options {
  members: members.Options {
    token_transport: :cookie,
    names: :confirmed_emails,
    top_role: Role.admin.rank(),  // So that an admin who leaves can be removed by another.
  },
}

pub State is saved_state.Stored {
  keeps_members = true
  keeps_jobs = true
  staff_role = Role.instructor.rank()  // The lowest rank for an export that takes `Staff`.

  // This runs after every change, and nothing is saved if a rule is broken. `proved require` has
  // the prover show that no mutation can break one, including any that's added later.
  fn rules(before: State, after: State, edit tx: saved_state.Tx) {
    // A new table has to be listed here.
    State {
      names,
      sponsors: _,
      scenarios: _,
      runs: _,
      feedback: _,
      classes: _,
      enrolments: _,
      openings: _,
    } = after

    only_own_name = names.all_changes(before.names, (member_id, _, _) => member_id == tx.user_id)
    kept_names = tx.keeps_rule(
      "only staff can set someone else's name",
      only_own_name or tx.role >= Role.instructor.rank(),
    )
    proved require kept_names

    // These three rest on the library's accounts, and are checked at each save but not proved.
    tx.guard_rule(
      "nobody is newly invited at an address that the site won't mail",
      rules.new_invitees_can_be_mailed(before, after, tx),
    )
    tx.guard_rule(
      "an invitation to be staff rests on whoever sets its role",
      rules.sponsors_are_recorded(after, tx),
    )
    tx.guard_rule(
      "no invitation to be staff outlasts the admin it rests on",
      rules.sponsors_are_admins(after, tx),
    )

    kept_teachers = tx.keeps_rule(
      "only those who teach a scenario can write it, and its author stays the same",
      rules.only_teachers_write(before, after, tx),
    )
    proved require kept_teachers

    kept_plans = tx.keeps_rule(
      "a scenario that has been started is never edited or deleted",
      rules.started_plans_stand(before, after),
    )
    proved require kept_plans

    kept_trainees = tx.keeps_rule(
      "only its trainee can add to a run, in a scenario that's open to them and that they don't teach",
      rules.only_trainees_play(before, after, tx),
    )
    proved require kept_trainees

    kept_history = tx.keeps_rule(
      "a run is only ever added to, and its one choice leaves the first run as it was",
      rules.history_stands(before, after),
    )
    proved require kept_history

    kept_order = tx.keeps_rule(
      "a first run has one order a week, and the choice comes after the last",
      rules.choice_comes_last(before, after),
    )
    proved require kept_order

    kept_feedback = tx.keeps_rule(
      "only those who teach a scenario give feedback, and only on a finished run",
      rules.feedback_follows_finish(before, after, tx),
    )
    proved require kept_feedback

    kept_classes = tx.keeps_rule(
      "only those who run a class can write it, and its creator stays the same",
      rules.only_runners_write(before, after, tx),
    )
    proved require kept_classes

    kept_members = tx.keeps_rule(
      "only those who run a class enrol people in it",
      rules.only_runners_enrol(before, after, tx),
    )
    proved require kept_members

    kept_openings = tx.keeps_rule(
      "opening or closing a scenario for one class takes someone who teaches it and runs the class",
      rules.only_teaching_runners_open(before, after, tx),
    )
    proved require kept_openings

    // These two are checked at each save but not proved. The first rests on the library's accounts.
    tx.guard_rule(
      "a member only leaves a class if those who run it say so, or their account goes",
      rules.only_runners_remove(before, after, tx),
    )
    tx.guard_rule(
      "no enrolment or opening outlasts its class, its member or its scenario",
      rules.nothing_is_left_behind(before, after),
    )
  }
}
