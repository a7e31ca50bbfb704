// Whatever someone has written, on any screen, waits for them until it's saved or they sign out.
// Add a case to `Form` for each new screen that has a textarea.
import test_tabs { BrowserTab, css, TabStorageArea }
import server/scenarios { day, move_clock, TestClient, wait }
import ../account
import ../main { play }
import ../test_helpers/accounts { instructor, invite_only, joined, joined_with_id, sign_in_by_form }
import ../test_helpers/courses { class_of, opened }
import ../test_helpers/runs { finish_with_rewind, first_orders, place_orders }
import ../test_helpers/screens { type_in_gloves }

with scenarios, test_tabs

type Form = new_scenario | edited_scenario | explanation | feedback | members
type Interruption = reload | another_screen | week_away

// Returns the person who fills in the form, and its address.
fn set_up(form: Form) -> (TestClient, Text) {
  (ida, (ann, ann_id)) = (instructor(), joined_with_id("Ann"))
  id = opened(ida)
  match form {
    :new_scenario => (ida, "/new-scenario")
    :edited_scenario => (ida, "/scenarios/{id}/edit")
    :explanation => {
      place_orders(ann, id, first_orders)
      (ann, "/exercises/{id}")
    }
    :feedback => {
      finish_with_rewind(ann, id)
      (ida, "/scenarios/{id}/runs/{ann_id}")
    }
    :members => (copy ida, "/classes/{class_of(ida, "Spring", [])}")
  }
}

// Returns one field for each kind of writing that the form takes.
fn textareas(form: Form) -> List<Text> {
  match form {
    :new_scenario | :edited_scenario => ["Briefing", "Report for week 2", "Closing note"]
    :explanation | :feedback | :members => [css("textarea")]
  }
}

test "what has been written is back in its field after any interruption" {
  (form, interruption) = (each(Form.all), each(Interruption.all))
  play(() => {
    (writer, address) = set_up(form)
    var tab = writer.open_tab(address)
    for i, field in textareas(form) { tab.type(field, "Thought {i}.") }
    match interruption {
      :reload => tab.reload()
      :another_screen => {
        tab.click("Account")
        tab.visit(address)
      }
      :week_away => {
        tab.close()
        wait(168h)
        tab = writer.open_tab(address)
      }
    }

    for i, field in textareas(form) { expect tab.value(field) == "Thought {i}." }
  })
}

// ## Signing out

const warning = "Sign out and lose your unsaved writing?"

fn sign_out_anyway(tab: BrowserTab) {
  tab.click("Sign out")
  expect tab.is_visible(warning)
  tab.click("Sign out anyway")
}

test "a report that wasn't saved is gone after a sign-out" {
  play(() => {
    (tab, _) = (instructor().open_tab("/new-scenario"), joined("Ann"))
    tab.type("Report for week 2", "The bridge is down.")
    sign_out_anyway(tab)
    sign_in_by_form(tab, "Ann", "a-password")
    tab.click("Sign out")
    sign_in_by_form(tab, "Ida", "a-password")
    tab.visit("/new-scenario")
    expect tab.value("Report for week 2") == ""
  })
}

// What the browser holds for whoever is signed in. A tab can't see other accounts' keys, so
// test/shared_browser.mjs searches all of a real browser's storage too.
fn stored_text(tab: BrowserTab) -> Text {
  TabStorageArea.all
    .flat_map(area => tab.stored_keys(area).filter_map(key => tab.stored(area, key)))
    .join("\n")
}

type Leaving = same_screen | another_screen | another_tab | closed_tab | session_ends

test "nothing that was written is stored once its writer has left the browser to someone else" {
  (form, leaving) = (each(Form.all), each(Leaving.all))
  set_time_limit(2m)
  play(() => {
    ((writer, address), _) = (set_up(form), joined("Bo"))
    name = writer.send(Server.account.my_name())
    var tab = writer.open_tab(address)
    for field in textareas(form) { tab.type(field, "A thought.") }
    expect stored_text(tab).contains("A thought.")
    match leaving {
      :same_screen => {}
      :another_screen => tab.click("Account")
      :another_tab => tab = writer.open_tab("/account")
      :closed_tab => {
        tab.close()
        tab = writer.open_tab("/")
      }
      :session_ends => {
        move_clock(day * 31)
        tab.click("Account")
        sign_in_by_form(tab, "Bo", "a-password")
      }
    }

    // Bo has written nothing, so he isn't asked.
    if leaving is :session_ends { tab.click("Sign out") } else { sign_out_anyway(tab) }
    sign_in_by_form(tab, name, "a-password")
    expect not stored_text(tab).contains("A thought.")
    tab.visit(address)
    for field in textareas(form) { expect tab.value(field) != "A thought." }
    expect not tab.screen().contains("A thought.")
  })
}

test "cancelling a sign-out keeps the session and the writing" {
  form = each(Form.all)
  play(() => {
    (writer, address) = set_up(form)

    // This tab is opened first, so it has to hear of the writing from the other.
    (earlier_tab, tab) = (writer.open_tab("/"), writer.open_tab(address))
    for field in textareas(form) { tab.type(field, "A thought.") }
    tab.click("Account")
    for asked in [earlier_tab, tab] {
      asked.click("Sign out")
      expect asked.is_visible(warning)
      asked.click("Cancel")
    }

    tab.visit(address)
    for field in textareas(form) { expect tab.value(field) == "A thought." }
  })
}

fn save(tab: BrowserTab, form: Form) {
  match form {
    :new_scenario => {
      type_in_gloves(tab)
      tab.click("Save as a draft")
    }
    :edited_scenario => tab.click("Save")
    :explanation => {
      tab.click("No rewind")
      tab.click("Keep my first run")
      tab.click("Keep it")
    }
    :feedback => tab.click("Save feedback")
    :members => {
      tab.type(css("textarea"), "Uma, uma@example.com")
      tab.click(css("button", text: "Add members"))
    }
  }
}

test "signing out asks nothing if a form is untouched, or has been saved" {
  (form, has_written) = (each(Form.all), each(false, true))
  play(() => {
    (writer, address) = set_up(form)
    tab = writer.open_tab(address)
    if has_written {
      for field in textareas(form) { tab.type(field, "A thought.") }
      save(tab, form)
    }

    tab.click("Sign out")
    expect tab.is_visible("Welcome")
  })
}

test "accepting an invitation in someone's browser warns before it signs them out" {
  play(() => {
    ida = instructor()
    tab = ida.open_tab("/new-scenario")
    tab.type("Briefing", "A thought.")
    tab.visit("/reset#{invite_only(ida, "Ann").0}")
    tab.type("Password", "a-password")
    tab.click("Set password")
    tab.click("Sign in with it")
    expect tab.is_visible(warning)
    tab.click("Sign out anyway")
    sign_in_by_form(tab, "Ida", "a-password")
    expect not stored_text(tab).contains("A thought.")
  })
}
