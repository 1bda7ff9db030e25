// The standby line, as staff see it.
import fields
import locale
import extra/data_table { DataTable }
import ../../src/standby { InLine }
import ./request_words
import ./shell { Shell }

data Row {
  id: Text,
  place: Int,
  name: Text,
  is_passed_over: Bool,
  status: Text,
  dates: Text,
  days: Text,
  starts: Text,
  accountant: Text,
}

Row is fields.Fields

fn Row.new(place: Int, waiting: InLine) -> Row {
  Row {
    id: waiting.id,
    place,
    name: waiting.name,
    is_passed_over: waiting.passed_over is not none,
    status: match waiting.passed_over {
      none => "Waiting for a time"
      some(:no_list) => "Passed over: no list yet"
      some(:papers_missing) => "Passed over: papers missing"
      some(:just_ticked(until)) => "Passed over until {locale.time(until.time)}"
    },
    dates: request_words.dates(waiting.asked.request),
    days: request_words.days(waiting.asked.request),
    starts: request_words.starts(waiting.asked.request),
    accountant: request_words.accountant(waiting.asked),
  }
}

// No column sorts, so that the line is always shown in its order.
fn columns() -> List<data_table.Column> {
  [
    ("name", "Client"),
    ("status", "Status"),
    ("dates", "Dates"),
    ("days", "Days"),
    ("starts", "Starting"),
    ("accountant", "With"),
  ].map(((field, label)) => data_table.column(field, label, sortable: false))
}

view LineScreen() at "/line" in Shell {
  live line = await Server.standby.line()
  live rows = List.filled_by(@line.size, i => Row(i + 1, @line[i]))
  live table = data_table.table(@rows, row => row.id, columns())

  <title>"Standby"</title>
  <hgroup>
    <h1>"Standby"</h1>
    <p>
      "The front of the line comes first. A client is passed over, and keeps their place, until their list is complete and its newest tick is 15 minutes old."
    </p>
  </hgroup>
  <DataTable table={@table} label="Standby line" empty="Nobody is standing by.">
    view cell(row, field) {
      match field {
        "name" => <a class="row-link" href="/clients/{row.id}">"{row.place}. {row.name}"</a>
        "status" => <span class="badge" class.warning={row.is_passed_over}>{row.status}</span>
        else => "{@table.cell_text(row, field)}"
      }
    }
  </DataTable>
}
