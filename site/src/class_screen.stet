// The screen for one class, for those who run it.
import calls
import editing { Draft }
import icons { Icon }
import router
import widgets/dialog
import ../../src/classes { ShownClass }
import ../../src/enrolment
import ./class_members { ClassMembers }
import ./layout { Shell }
import ./parts { BackLink }

view ClassScreen(id: Text) at "/classes/{id}" in Shell {
  live class = await Server.classes.one(id)
  live members = await Server.enrolment.list(id)

  <ClassHeader shown={@class}/>
  <ClassMembers shown={@class} members={@members}/>
}

view ClassHeader(shown: ShownClass) {
  var is_renaming = false
  live decision = calls.deciding_on(shown)

  fn delete() {
    if await dialog.confirm(
      "Delete {shown.name}?",
      detail: "Any scenario that's open to this class will be closed to it, and its gradebook will go. Every account, run and feedback is kept.",
      accept: "Delete",
      is_destructive: true,
    ) {
      await Server.classes.delete(@decision.seen)
      router.push("/classes")
    }
  }

  <title>{shown.name}</title>
  <BackLink href="/classes" label="Classes"/>
  <header>
    <hgroup><h1>{shown.name}</h1><p>"Created by {shown.creator}"</p></hgroup>
    <div class="row">
      <a class="button" href="/classes/{shown.id}/gradebook">
        <Icon name={icons.book_open}/>"Gradebook"
      </a>
      <button on.click={@is_renaming = true}><Icon name={icons.pencil}/>"Rename"</button>
      <button on.click={await delete()}><Icon name={icons.trash}/>"Delete…"</button>
    </div>
  </header>
  if @is_renaming {
    <RenameForm shown={shown} on.close={@is_renaming = false}/>
  }
}

view RenameForm(shown: ShownClass, on.close) {
  var draft = Draft.of(shown.name)

  <form
    class="card form-column"
    edits={edit @draft}
    key={shown.id}
    on.submit={
      await Server.classes.rename(shown.id, form)
      await on.close()
    }
  >
    <div><label>"Class name" <input value={edit @draft} required autofocus/></label></div>
    <footer>
      <button class="primary">"Save"</button>
      <button
        type="button"
        on.click={
          form.reset()
          on.close()
        }
      >
        "Cancel"
      </button>
    </footer>
  </form>
}
