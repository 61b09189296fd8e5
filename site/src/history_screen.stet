// What has happened lately, in a table that can be searched and filtered.
import locale
import extra/data_table
import ../../src/history { Entry }
import ./plan_parts { describe }
import ./shell { Shell }

view HistoryScreen() at "/history" in Shell {
  live entries = await Server.history.recent()
  live columns = [
    data_table.column("subject", "Tub or material"),
    data_table.column("action", "What happened", filter: true),
    data_table.column("detail", "Details", sortable: false, cell_class: "wrap"),
    data_table.column("person", "Who", filter: true),
    data_table.column("at", "When"),
  ]
  live rows = @entries.map(entry => Entry { ..entry, detail: full_detail(entry) })
  live table = data_table.table(@rows, entry => entry.id, @columns)

  <title>"History"</title>
  <header>
    <hgroup><h1>"History"</h1><p>"The latest loans, rule changes and corrected cards."</p></hgroup>
  </header>
  <data_table.DataTable table={@table} label="History" empty="Nothing has happened yet.">
    view cell(entry, field) {
      match field {
        "at" => "{locale.date_time(entry.at)}"
        else => "{@table.cell_text(entry, field)}"
      }
    }
  </data_table.DataTable>
}

// Adds whose loan someone else ended, or the chute and the time of any plan, in the reader's zone.
// If the plan took effect, the entry already has those.
fn full_detail(entry: Entry) -> Text {
  if entry.old_holder is some(name) {
    return if entry.is_return { "For {name}" } else { "From {name}" }
  }

  if entry.is_as_planned {
    (change, reason) = entry.detail.cut('.')
    return "{change}, as planned.{reason else ""}"
  }

  plans = match (entry.old_plan, entry.new_plan) {
    (none, none) => return entry.detail
    (none, some(made)) => describe(made.chute, made.at)
    (some(was), some(made)) =>
      "{describe(made.chute, made.at)}, instead of {describe(was.chute, was.at)}"
    (some(was), none) => "The plan was {describe(was.chute, was.at)}"
  }

  "{plans}. {entry.detail}"
}
