// What the downloads of the results and of a gradebook share.
import browser
import csv

pub fn download_sheet(edit sheet: csv.Writer, name: Str) {
  text = "\u{feff}{sheet.take_text()}"  // Excel needs this mark to read the file as UTF-8.
  Files.download(File([text], name))
}

pub fn number_cell(number: Int?) -> Text { number.map(it => "{it}") else "" }
