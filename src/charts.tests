// Reads charts and ledgers back as a person would. A chart's marks are measured against its axis.
import test_tabs { BrowserTab, css }

// Returns the values of the marks that match `mark`, in the one chart that matches `chart`.
pub fn drawn(tab: BrowserTab, mark: Str, chart: Str = ".chart") -> List<Int> {
  var values = List<Int>()
  for week in 1..=tab.count(css("{chart} .week")) {
    target = css("{chart} .week:nth-of-type({week}) {mark}")
    if tab.count(target) > 0 { values.push(measured(tab, target, chart)) }
  }

  values
}

pub fn drawn_limit(tab: BrowserTab, chart: Str = ".chart") -> Int {
  measured(tab, css("{chart} .limit"), chart)
}

fn measured(tab: BrowserTab, target: Str, chart: Str) -> Int {
  top = number_in(tab.texts(css("{chart} .tick")).last() else panic("there's no axis"))
  style = tab.attribute(target, "style") else panic("the mark has no position")
  percent = number_in((style.cut(':').1 else "").cut('%').0)
  expect 0.0 <= percent <= 100.0
  (percent * top / 100.0).round().to_int() else panic("that's too large")
}

fn number_in(text: Str) -> F64 {
  text.trim().replace(",", "").to_float() else panic("that isn't a number")
}

pub fn ledger_rows(tab: BrowserTab) -> List<Text> {
  cells = tab.texts(css(".ledger tbody td"))
  List.filled_by(cells.size / 9, row => cells[row * 9..row * 9 + 9].join(" "))
}
