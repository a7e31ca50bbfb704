// Filling in and reading back the parts of the page that several screens' tests use.
import csv
import test_tabs { BrowserTab, css }
import ../../share/plan { gloves }

pub fn is_asking(tab: BrowserTab) -> Bool { tab.is_visible(css("dialog")) }

// Presses a download's button, and returns the file's rows, beginning with its headings. Every
// download has to begin with UTF-8's byte order mark.
pub fn downloaded(tab: BrowserTab, button: Str) -> List<List<Text>> {
  before = tab.downloads().size
  tab.click(button)
  text = tab.downloads()[before].text()
  expect text.starts_with("\u{feff}")
  csv.rows(text, ',')
}

// ## Writing and playing

pub fn type_in_gloves(tab: BrowserTab) {
  entries: List<(Str, Str)> = [
    ("Title", "Flood"),
    ("Briefing", "The river has burst its banks."),
    ("Supply", "Gloves"),
    ("One is a", "box"),
    ("Several are", "boxes"),
    ("Storage limit", "100"),
    ("Opening stock", "50"),
    ("Delivery delay in weeks", "1"),
    ("Per unit short", "5"),
    ("Per unit lost", "2"),
    ("Per week rewound", "15"),
    ("Closing note", "The buses were the warning."),
  ]
  for (label, text) in entries { tab.type(label, text) }

  for week in reverse 4..=8 {
    has_report = not tab.value("Report for week {week}").is_blank()
    tab.click("Remove the last week")
    if has_report { tab.click("Remove") }
  }

  tab.click("Add a week")
  for i, week in gloves.weeks {
    tab.type("Demand in week {i + 1}", "{week.demand}")
    tab.type("Report for week {i + 1}", week.report)
  }
}

pub fn order_by_form(tab: BrowserTab, week: Int, quantity: Int) {
  tab.type("Order, in boxes", "{quantity}")
  tab.click("Order and play week {week}")
}

// Gives what arrived, was lost, was needed, was used and ran short, and then the points.
pub fn outcome(tab: BrowserTab) -> List<Text> { tab.texts(css(".outcome dd")) }

// ## A scenario's results

// Gives how many have finished and have rewound, and then the two averages.
pub fn result_totals(tab: BrowserTab) -> List<Text> {
  tab.texts(css(".result-totals dd:not(.muted)"))
}

pub fn result_rows(tab: BrowserTab) -> List<List<Text>> {
  width = tab.count(css(".standings th"))
  if width == 0 { return [] }
  tab.texts(css(".standings tbody td")).chunks(width).map(row => row.map(cell => copy cell))
}

pub fn result_column(tab: BrowserTab, heading: Str) -> List<Text> {
  at = tab.texts(css(".standings th")).find(heading) else panic("there's no such column")
  result_rows(tab).map(row => copy row[at])
}

// The names that link to a run.
pub fn result_links(tab: BrowserTab) -> List<Text> { tab.texts(css(".standings a")) }
