// The staff's list of accounts. For anyone else the query is refused, and they get the error page.
import avatar { Avatar }
import widgets/dialog
import widgets/toasts
import ../../share/roles { Role }
import ../../src/account
import ../../src/people { Person, Withdrawn }
import ./layout { Field, Shell }

view PeopleScreen() at "/people" in Shell {
  live everyone = await Server.people.list()
  live is_admin = await Server.account.is_admin()

  <title>"People"</title>
  <header>
    <hgroup>
      <h1>"People"</h1>
      <p>
        "Everyone joins by invitation, so that no trainee can look ahead with a second account."
      </p>
    </hgroup>
  </header>
  <div class="list-and-form">
    <InviteForm is_admin={@is_admin}/>
    <ul class="list people">
      for person in @everyone { <PersonRow person={person} is_admin={@is_admin}/> }
    </ul>
  </div>
}

view InviteForm(is_admin: Bool) {
  <form
    class="card"
    on.submit={
      await Server.people.invite(form)
      form.reset()
      toasts.show("Their invitation is on its way.", kind: :success)
    }
  >
    <h2>"Invite someone"</h2>
    <Field label="Their name" name="name" required autocomplete="off"/>
    <Field label="Their email" name="email" type="email" required autocomplete="off"/>
    <label>
      "Their role"
      <select name="role">
        for role in Role.all.filter(it => is_admin or it is :trainee) key role {
          <option value={role}>{role.name}</option>
        }
      </select>
    </label>
    if is_admin {
      <p class="muted">"An admin can demote or disable any other admin, including you."</p>
    }
    <button class="primary">"Invite"</button>
  </form>
}

view PersonRow(person: Person, is_admin: Bool) {
  // The invitations that went with the last change to this person.
  var withdrawn: List<Withdrawn> = []

  <li tabindex="-1">
    <Avatar name={person.name}/>
    <div>
      {person.name}
      <small>
        "{person.email} · {person.role.name}"
        if person.is_invited { ", invited" }
        if person.is_disabled { ", disabled" }
      </small>
    </div>
    if person.may_change {
      for role in Role.all.filter(it => is_admin and it != person.role) key role {
        <button
          class="small"
          aria-label="Make {person.email} {role.name}"
          on.click={
            if await may_give(person, role) {
              @withdrawn = await Server.people.set_role(person.id, role)
            }
          }
        >
          "Make {role.name}"
        </button>
      }
      verb = if person.is_disabled { "Enable" } else { "Disable" }
      <button
        class="small"
        aria-label="{verb} {person.email}"
        on.click={@withdrawn = await Server.people.set_disabled(person.id, not person.is_disabled)}
      >
        {verb}
      </button>
      if person.is_invited {
        <button
          class="small"
          aria-label="Delete {person.email}"
          on.click={await Server.people.withdraw(person.id)}
        >
          "Delete"
        </button>
      }
    }
    if not @withdrawn.is_empty() {
      count = @withdrawn.size.with_noun("invitation was", "invitations were")
      invitees = @withdrawn.map(it => "{it.name} ({it.email})").join(", ")
      <p class="alert warning" role="alert">"{count} withdrawn: {invitees}."</p>
    }
  </li>
}

// Lowering a role again can't take back what they've read, so raising one asks first.
fn may_give(person: Person, role: Role) -> Bool {
  role.rank() < person.role.rank()
    or await dialog.confirm(
      "Make {person.name} ({person.email}) {title_of(role)}?",
      detail: "{powers_of(role)} Lowering their role later can't undo what they've read.",
      accept: "Make {role.name}",
      is_destructive: true,
    )
}

table title_of(role: Role) -> Str {
  :trainee    => "a trainee"
  :instructor => "an instructor"
  :admin      => "an admin"
}

table powers_of(role: Role) -> Str {
  :trainee    => "A trainee can play the scenarios that are open to them."
  :instructor => "An instructor can write scenarios and see their runs, read the built-in examples' hidden weeks, run classes, see everyone's address, and invite or disable trainees."
  :admin      => "An admin can read every hidden week and every run, change any scenario or class, give out roles, and demote or disable anyone else, including you."
}
