// What the server saves, and the rules that every change has to follow. access.stet says who may
// see and do what.
import server/members
import server/private_rows { Private }
import server/saved_state
import server/store
import ../share/plan { Plan, Status }
import ./roles { Role }

pub type UserName = Text
  where not it.is_blank() and it.char_count() <= 100, "Enter a name of up to 100 characters."

pub data Scenario { plan: Plan, status: Status }

pub type State {
  // By user id. Show these to others, and not email addresses.
  pub names: store.Table<Text, UserName> = store.Table(),

  // By id. Each belongs to its author.
  pub scenarios: store.Table<Text, Private<Scenario>> = store.Table(),
}

pub State is store.Tables

pub const database = saved_state.Database<State>.new()

// Users sign in with an email address that they've shown is theirs. Their session is in a cookie.
pub const store_options: saved_state.Options = saved_state.Options {
  members: members.Options {
    token_transport: :cookie,
    names: :confirmed_emails,
    top_role: Role.admin.rank(),  // So that an admin who leaves can be removed by another.
  },
}

pub State is saved_state.Stored {
  keeps_members = true
  keeps_jobs = true
  staff_role = Role.instructor.rank()  // The lowest rank for an export that takes `Staff`.

  // This runs after every change. If a rule is broken, nothing is saved.
  fn rules(before: State, after: State, edit tx: saved_state.Tx) {
    State { names, scenarios } = after

    only_own_name = names.all_changes(before.names, (member_id, _, _) => member_id == tx.user_id)
    tx.guard_rule(
      "only staff can set someone else's name",
      only_own_name or tx.role >= Role.instructor.rank(),
    )

    only_teachers = scenarios.all_changes(before.scenarios, (_, was, now) => match (was, now) {
      (none, some(added)) => added.owner == tx.user_id and tx.role >= Role.instructor.rank()
      (some(edited), _) =>
        is_by_teacher(tx, edited.owner) and (now?.owner else edited.owner) == edited.owner
      (none, none) => true
    })

    kept_only_teachers = tx.keeps_rule(
      "only those who teach a scenario can write it, and its author stays the same",
      only_teachers,
    )
    proved require kept_only_teachers
  }
}

// The rules don't ask access.stet this, since a slip there would then be in them too.
fn is_by_teacher(tx: saved_state.Tx, author_id: Str) -> Bool {
  tx.role >= Role.admin.rank() or (tx.role >= Role.instructor.rank() and tx.user_id == author_id)
}
