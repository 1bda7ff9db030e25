// The staff's list of clients. Those whose papers are due soonest come first, to be chased.
import fields
import extra/data_table { DataTable, FilterOption, Query }
import ../../src/checklist { Hold }
import ../../src/clients { Client }
import ./dates
import ./holds { HoldBadge, hold_label }
import ./invite { InviteButton }
import ./progress { ProgressBar, missing_count }
import ./shell { Shell }

// What the table sorts, searches and filters by. `due` is none if nothing is waited for.
data Row {
  id: Text,
  name: Text,
  email: Text,
  missing: Int,
  status: Text,
  starts: Moment?,
  due: Moment?,
}

Row is fields.Fields

fn Row.new(client: Client) -> Row {
  Row {
    id: client.id,
    name: client.name,
    email: client.email,
    missing: missing_count(client.progress),
    status: client.appointment?.status.hold.name else "unbooked",
    starts: client.appointment?.time.starts.at,
    due: if client.standing is :complete { none } else { client.appointment?.time.due.at },
  }
}

fn columns() -> List<data_table.Column> {
  var statuses =
    Hold.all.map(hold => FilterOption { value: hold.name, label: hold_label(hold, :staff) })
  statuses.push(FilterOption { value: "unbooked", label: "No appointment" })
  [
    data_table.column("name", "Client", also_shows: ["email"]),
    data_table.column("status", "Status", options: statuses, searchable: false),
    data_table.column("missing", "Papers", searchable: false),
    data_table.column("due", "Papers due", cell_class: "due", searchable: false),
    data_table.column("starts", "Appointment", cell_class: "starts", searchable: false),
  ]
}

view ClientsScreen(
  edit search: Text = "",
  edit filter: Text = "",
  edit sort: Text = "",
  edit page: Int = 1,
  edit page_size: Int = 25,
) at "/clients" in Shell {
  live clients = await Server.clients.list()
  live by_id = Map.of(@clients, client => (client.id, client))
  live table = data_table.table(
    @clients.sorted_by(it => it.name.lower_ascii()).map(it => Row(it)),
    row => row.id,
    columns(),
    Query { search: @search, filter: @filter, sort: @sort, page: @page, page_size: @page_size },
    default_sort: "due",
    on.query: (@search, @filter, @sort, @page, @page_size) = value.parts(),
  )

  <title>"Clients"</title>
  <header>
    <h1>"Clients"</h1>
    <InviteButton label="Invite a client"/>
  </header>
  <DataTable
    table={@table}
    label="Clients"
    empty="Clients are listed here when they join, or are invited."
  >
    view cell(row, field) {
      if @by_id.get(row.id) is some(client) { <ClientCell client={client} field={field}/> }
    }
  </DataTable>
}

view ClientCell(client: Client, field: Str) {
  match (field, client.appointment) {
    ("name", _) => {
      <a class="row-link" href="/clients/{client.id}">{client.name}</a>
      <small class="email">{client.email}</small>
    }
    ("missing", _) => <ProgressBar progress={client.progress}/>
    ("status", some(booked)) => <HoldBadge hold={booked.status.hold}/>
    ("status", none) => <span class="muted">"No appointment"</span>
    ("due", some(booked))
      if client.standing is not :complete => "{dates.short_day(booked.time.due.date)}"
    ("starts", some(booked)) => "{dates.day_and_time(booked.time.starts)}"
    else => {}
  }
}
