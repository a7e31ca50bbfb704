// A class's members, and the form that adds more.
import drafts
import editing { Draft }
import extra/data_table
import widgets/dialog
import ../../src/classes { ShownClass }
import ../../src/enrolment { ClassMember, Tally }

pub view ClassMembers(shown: ShownClass, members: List<ClassMember>) {
  <div class="list-and-form">
    <PasteForm id={shown.id}/>
    <div class="stack">
      if members.is_empty() {
        <p class="empty">"Nobody is in this class yet."</p>
      } else {
        <MemberTable shown={shown} members={members}/>
      }
    </div>
  </div>
}

view MemberTable(shown: ShownClass, members: List<ClassMember>) {
  live columns = [
    data_table.column("name", "Name", cell_class: "wrap"),
    data_table.column("email", "Address", cell_class: "wrap"),
    data_table.actions_column("Remove", width: 110),
  ]
  live table = data_table.table(members, it => it.id, @columns, default_sort: "name")

  fn remove(member: ClassMember) {
    if await dialog.confirm(
      "Remove {member.name} from {shown.name}?",
      detail: "Their account, runs and feedback are kept. They can't go on with a scenario that's only open to them through this class.",
      accept: "Remove",
      is_destructive: true,
    ) {
      await Server.enrolment.remove(shown.id, member.id)
    }
  }

  <div class="row table-tools">
    <data_table.Search table={@table} label="Search members"/>
    <span class="muted end">{members.size.with_noun("member", "members")}</span>
  </div>
  <data_table.Table table={@table} label="Members" class="members">
    view cell(member, field) {
      match field {
        "name" => <span>
          {member.name}
          if member.is_invited { " " <span class="badge primary">"Invited"</span> }
          if member.is_disabled { " " <span class="badge warning">"Disabled"</span> }
        </span>
        "email" => "{member.email}"
        else => <button
          class="small"
          aria-label="Remove {member.email}"
          on.click={await remove(member)}
        >
          "Remove"
        </button>
      }
    }
  </data_table.Table>
  if @table.page_count > 1 { <data_table.Footer table={@table}/> }
}

view PasteForm(id: Text) {
  var draft = Draft<Text>.blank()
  var tally: Tally? = none

  <form
    class="card paste"
    edits={edit @draft}
    key={id}
    on.submit={
      @tally = none
      @tally = await Server.enrolment.add(id, form)
      form.reset()
    }
  >
    <h2>"Add members"</h2>
    <drafts.Autosave name="members"/>
    <div>
      <label>
        "Names and addresses"
        <textarea
          placeholder="Tom Okafor, tom@example.com"
          value={edit @draft}
          required
          spellcheck="false"
        ></textarea>
      </label>
    </div>
    <p class="muted">
      "Paste up to 200 lines, each a name, a comma or a tab, and an address. Anyone new is invited as a trainee."
    </p>
    <button class="primary">"Add members"</button>
    <p class="tally" role="status">
      if @tally is some(tally) { {tally_text(tally)} }
    </p>
  </form>
}

fn tally_text(tally: Tally) -> Text {
  Tally { invited, enrolled, already_members } = tally
  members = already_members.with_noun("was already a member", "were already members")
  "{invited.with_noun("was", "were")} invited, {enrolled.with_noun("was", "were")} enrolled and {members}."
}
