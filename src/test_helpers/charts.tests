// Reads charts and ledgers back as a person would. A chart's marks are measured against its axis.
import test_tabs { BrowserTab, css }

// Returns the values of the marks that match `mark`, in the one chart that matches `chart`.
pub fn drawn(tab: BrowserTab, mark: Str, chart: Str = ".chart") -> List<Int> {
  var values = List<Int>()
  for week in 1..=tab.count(css("{chart} .week")) {
    target = css("{chart} .week:nth-of-type({week}) {mark}")
    if tab.count(target) > 0 { values.push(measured(tab, target, chart)) }
  }

  values
}

pub fn drawn_limit(tab: BrowserTab, chart: Str = ".chart") -> Int {
  measured(tab, css("{chart} .limit"), chart)
}

fn measured(tab: BrowserTab, target: Str, chart: Str) -> Int {
  top = number_in(tab.texts(css("{chart} .tick")).last() else panic("there's no axis"))
  style = tab.attribute(target, "style") else panic("the mark has no position")
  percent = number_in((style.cut(':').1 else "").cut('%').0)
  expect 0.0 <= percent <= 100.0
  (percent * top / 100.0).round().to_int() else panic("that's too large")
}

fn number_in(text: Str) -> F64 {
  text.trim().replace(",", "").to_float() else panic("that isn't a number")
}

pub fn ledger_rows(tab: BrowserTab) -> List<Text> {
  cells = tab.texts(css(".ledger tbody td"))
  List.filled_by(cells.size / 9, row => cells[row * 9..row * 9 + 9].join(" "))
}

// Checks all that's drawn for the run that `finish_with_rewind` plays.
pub fn expect_both_runs(tab: BrowserTab) {
  expect tab.texts(css(".scores dd")) == [
    "815", "25 boxes short, 30 lost",
    "1,000", "0 boxes short, 0 lost",
    "−45", "3 weeks back",
    "955", "Perfect foresight scores 1,000",
  ]
  expect tab.is_visible("Rewound to week 2, and came out 140 points ahead.")
  expect tab.texts(css("blockquote")) == ["I ignored the buses."]

  expect drawn(tab, ".bar", ".stock-chart") == [20, 35, 90, 45]
  expect drawn(tab, ".dot.tone-first", ".stock-chart") == [50, 40, 65, 100]
  expect drawn(tab, ".dot.tone-replay", ".stock-chart") == [50, 40, 95, 50]
  expect drawn_limit(tab, ".stock-chart") == 100
  expect tab.texts(css(".week.replayed")) == ["2", "3", "4"]

  expect drawn(tab, ".tone-first", ".ordered") == [10, 60, 130, 7]
  expect drawn(tab, ".tone-replay", ".ordered") == [10, 90, 45, 0]
  expect drawn(tab, ".tone-first", ".short") == [0, 0, 25, 0]
  expect drawn(tab, ".tone-first", ".lost") == [0, 0, 0, 30]
  expect tab.texts(css(".comparison h3 span")) == ["207 → 145", "25 → 0", "30 → 0"]
}
