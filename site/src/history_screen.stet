// What has happened lately, in a table that can be searched and filtered.
import locale
import extra/data_table
import ../../src/history
import ./shell { Shell }

view HistoryScreen() at "/history" in Shell {
  live entries = await Server.history.recent()
  live columns = [
    data_table.column("subject", "Tub or material"),
    data_table.column("action", "What happened", filter: true),
    data_table.column("detail", "Details", sortable: false, cell_class: "wrap"),
    data_table.column("person", "Who", filter: true),
    data_table.column("at", "When"),
  ]
  live table = data_table.table(@entries, entry => entry.id, @columns)

  <title>"History"</title>
  <header>
    <hgroup><h1>"History"</h1><p>"The latest loans, rule changes and corrected cards."</p></hgroup>
  </header>
  <data_table.DataTable table={@table} label="History" empty="Nothing has happened yet.">
    view cell(entry, field) {
      match field {
        "at" => "{locale.date_time(entry.at)}"
        else => "{@table.cell_text(entry, field)}"
      }
    }
  </data_table.DataTable>
}
