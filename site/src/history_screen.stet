// What has happened lately, in a table that can be searched and filtered.
import fields
import locale
import extra/data_table { Query }
import ../../src/history { Entry }
import ./history_search { NamedTub, tubs_named_in }
import ./history_wording
import ./shell { Shell }

// The table looks for every word of a search in a row. `tub_words` has those that picked its tub,
// as they were typed, so that only the others narrow the rows down.
data Row {
  id: Text,
  subject: Text,
  action: Text,
  detail: Text,
  person: Text,
  at: Moment,
  tub_words: Text,
}

Row is fields.Fields

view HistoryScreen() at "/history" in Shell {
  live entries = await Server.history.recent()
  var query = Query {}
  live columns = [
    data_table.column("subject", "Tub or material", also_shows: ["tub_words"]),
    data_table.column("action", "What happened", filter: true),
    data_table.column("detail", "Details", sortable: false, cell_class: "wrap"),
    data_table.column("person", "Who", filter: true),
    data_table.column("at", "When"),
  ]
  live rows = rows_for(@entries, tubs_named_in(@query.search))
  live table = data_table.table(@rows, row => row.id, @columns, @query, on.query: @query = value)

  <title>"History"</title>
  <header>
    <hgroup><h1>"History"</h1><p>"The latest loans, rule changes and corrected cards."</p></hgroup>
  </header>
  <data_table.DataTable table={@table} label="History" empty="Nothing has happened yet.">
    view cell(row, field) {
      match field {
        "at" => "{locale.date_time(row.at)}"
        else => "{@table.cell_text(row, field)}"
      }
    }
  </data_table.DataTable>
}

// Leaves out any entry that isn't of the tub which the search names.
fn rows_for(entries: [Entry], named: [NamedTub]) -> List<Row> {
  tub_words = named.map(tub => tub.words).join(" ")
  entries.filter(entry => named.all(tub => tub.has_entry(entry))).map(entry => {
    Entry { id, subject, action, person, at, .. } = entry
    detail = history_wording.details(entry)
    Row { id, subject, action: action.label, detail, person, at, tub_words }
  })
}
