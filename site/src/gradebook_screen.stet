// A class's gradebook, for those who run it.
import csv
import icons { Icon }
import locale
import extra/data_table
import ../../src/classes
import ../../src/gradebook { Gradebook, Mark }
import ./layout { Shell }
import ./parts { BackLink }
import ./spreadsheet { download_sheet, number_cell }
import ./trainee_cells { NameAndAddress, stage_text, StageBadge }

view GradebookScreen(id: Text) at "/classes/{id}/gradebook" in Shell {
  live class = await Server.classes.one(id)
  live book = await Server.gradebook.one(id)

  <title>"Gradebook for {@class.name}"</title>
  <BackLink href="/classes/{id}" label={@class.name}/>
  <header>
    <hgroup>
      <h1>"Gradebook"</h1>
      <p>"Each scenario that you teach appears here once it has been opened to this class."</p>
    </hgroup>
    <button on.click={download(@book)}><Icon name={icons.download}/>"Download gradebook"</button>
  </header>
  <MarkTable book={@book}/>
}

view MarkTable(book: Gradebook) {
  live columns = [data_table.column("name", "Member", cell_class: "wrap", also_shows: ["email"])]
    + book.columns.map(
      it => data_table.column(it.id, it.title, cell_class: "wrap", has_data: false)
    )
  live table = data_table.table(book.rows, row => row.id, @columns, default_sort: "name")

  <div class="row table-tools"><data_table.Search table={@table} label="Search members"/></div>
  <data_table.Table
    table={@table}
    label="Gradebook"
    class="gradebook pin-first"
    cards={false}
    empty="Nobody is in this class yet."
  >
    view cell(row, field) {
      if book.columns.find_where(column => column.id == field) is some(at) {
        if row.marks.get(at) is some(some(mark)) {
          <MarkCell mark={mark} href="/scenarios/{field}/runs/{row.id}"/>
        }
      } else {
        <NameAndAddress email={row.email}><b>{row.name}</b></NameAndAddress>
      }
    }
  </data_table.Table>
  if @table.page_count > 1 { <data_table.Footer table={@table}/> }
}

view MarkCell(mark: Mark, href: Href) {
  if mark.stage is none {
    <span class="muted">{stage_text(mark.stage, mark.week)}</span>
  } else {
    <a class="mark" href={href}>
      <StageBadge stage={mark.stage} week={mark.week}/>
      if mark.first_points is some(points) { " " <span>"First run {points.with_commas()}"</span> }
      if mark.final_points is some(points) { " " <b>"Final {points.with_commas()}"</b> }
    </a>
  }
}

fn download(take book: Gradebook) {
  locale.sort_by(edit book.rows, row => row.name)
  var kinds: List<csv.ColumnFormat> = [:words, :words], headings: List<Text> = ["Name", "Address"]
  for column in book.columns {
    kinds.extend([:words, :general, :general])
    headings.append(["stage", "first run", "final score"].map(part => "{column.title}: {part}"))
  }

  var sheet = csv.Writer.for_people(',', kinds)
  sheet.write_row(headings)
  for row in book.rows {
    sheet.write_row([copy row.name, copy row.email] + row.marks.flat_map(cells_of))
  }

  download_sheet(edit sheet, "gradebook.csv")
}

fn cells_of(found: Mark?) -> List<Text> {
  mark = found else return ["", "", ""]
  [
    stage_text(mark.stage, mark.week),
    number_cell(mark.first_points),
    number_cell(mark.final_points),
  ]
}
