// The staff's list of clients.
import fields
import extra/data_table { DataTable }
import ../../src/checklist { Progress }
import ../../src/clients { Client }
import ./progress { ProgressBar }
import ./shell { Shell }

// The table sorts, searches and filters by these fields.
data Row { id: Text, name: Text, email: Text, missing: Int, asked: Int }

Row is fields.Fields

fn Row.new(client: Client) -> Row {
  Progress { received, asked } = client.progress
  Row { id: client.id, name: client.name, email: client.email, missing: asked - received, asked }
}

view ClientsScreen() at "/clients" in Shell {
  live clients = await Server.clients.list()
  live columns = [
    data_table.column("name", "Client", also_shows: ["email"]),
    data_table.column("missing", "Papers", searchable: false),
  ]
  live table =
    data_table.table(@clients.map(it => Row(it)), row => row.id, @columns, default_sort: "name")

  <title>"Clients"</title>
  <header>
    <h1>"Clients"</h1>
    <a class="button" href="/people">"Invite a client"</a>
  </header>
  <DataTable
    table={@table}
    label="Clients"
    empty="Clients are listed here when they join, or are invited."
  >
    view cell(row, field) {
      match field {
        "name" => {
          <a class="row-link" href="/clients/{row.id}">{row.name}</a>
          <small class="email">{row.email}</small>
        }
        else => <ProgressBar
          progress={Progress { received: row.asked - row.missing, asked: row.asked }}
        />
      }
    }
  </DataTable>
}
