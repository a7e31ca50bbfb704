// Wherever a teacher reads a score or writes feedback, the address says whose it is.
import csv
import test_tabs { BrowserTab, css }
import server/scenarios { TestClient, anonymous, checkpoint }
import ../share/plan { Quantity }
import ./account { email_of, joined, mailed_code, signed_in, UserName }
import ./enrolment { class_of }
import ./main { play }
import ./teaching { instructor, opened, titled }
import ./training { place_orders }
import ./people
import ./reset

with scenarios, test_tabs

// Their address is `email_of(login)`, whatever their name.
fn joined_as(name: UserName, login: Str) -> TestClient {
  since = checkpoint()
  signed_in("admin").send(Server.people.invite(name, email_of(login), :trainee))
  anonymous().send(Server.reset.set_password(mailed_code(login, since), "a-password"))
  signed_in(login)
}

fn finish(trainee: TestClient, id: Str, orders: [Quantity]) {
  place_orders(trainee, id, orders)
  trainee.send(Server.training.choose(id, none, "Kept."))
}

// Each row's trainee and final score.
fn listed(tab: BrowserTab) -> List<Text> {
  tab.texts(css(".standings tbody td")).chunks(7).map(row => "{row[0]}: {row[4]}")
}

fn downloaded(tab: BrowserTab) -> List<List<Text>> {
  tab.click("Download results")
  csv.rows((tab.downloads().last() else panic("nothing was downloaded")).text(), ',')
}

test "two trainees called Maria Silva are told apart by their addresses" {
  play(() => {
    (ida, _) = (instructor(), joined("Bo"))
    id = opened(ida, titled("Gloves"))
    finish(joined_as("Maria Silva", "maria"), id, [5, 90, 45, 0])
    finish(joined_as("Maria Silva", "msilva"), id, [0, 0, 0, 0])
    _ = class_of(ida, "Spring", ["maria", "msilva", "Bo"])
    tab = ida.open_tab("/scenarios/{id}")
    expect listed(tab)
      == ["Maria Silva maria@example.com: 1,000", "Maria Silva msilva@example.com: 300"]
    expect downloaded(tab) == [
      ["Trainee", "Address", "Stage", "First run", "Rewound to week", "Final score", "Explanation"],
      ["Maria Silva", "maria@example.com", "Finished", "1000", "", "1000", "Kept."],
      ["Maria Silva", "msilva@example.com", "Finished", "300", "", "300", "Kept."],
    ]

    tab.type("Search trainees", "msilva")
    expect listed(tab) == ["Maria Silva msilva@example.com: 300"]
    tab.click("Maria Silva")
    expect tab.has_text(css("main > header"), "msilva@example.com")
    expect tab.texts(css(".final dd:not(.muted)")) == ["300"]

    tab.visit("/scenarios/{id}")
    tab.type("Results for", "Spring")
    expect listed(tab)[0] == "Bo bo@example.com: "
    expect downloaded(tab)[1] == ["Bo", "bo@example.com", "Not started", "", "", "", ""]
  })
}
