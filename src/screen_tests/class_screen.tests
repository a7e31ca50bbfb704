// Creating, renaming and deleting a class. class_members.tests has its members.
import test_tabs { css }
import server/scenarios
import ../main { play }
import ../test_helpers/accounts { instructor }

with scenarios, test_tabs

test "an instructor creates a class, renames it, and is asked before it's deleted" {
  play(() => {
    tab = instructor().open_tab("/")
    tab.click("Classes")
    expect tab.is_visible("There are no classes yet.")
    for name in ["  ", "é".repeat(81)] {
      tab.type("Class name", name)
      tab.click("Create class")
      expect tab.address() == "/classes"
    }

    expect tab.is_visible("Enter a name of up to 80 characters.")
    tab.type("Class name", "é".repeat(80))
    tab.click("Create class")
    tab.click("Rename")
    tab.type("Class name", "Spring")
    tab.click("Save")
    expect tab.texts(css("h1")) == ["Spring"]

    tab.click("Delete…")
    tab.click("Cancel")
    tab.visit("/classes")
    expect tab.texts(css(".classes a")) == ["Spring"]
    tab.click("Spring")
    tab.click("Delete…")
    tab.click("Delete")
    expect tab.is_visible("There are no classes yet.")
  })
}
