// Every repair, open or closed, for a mechanic to search.
import icons { Icon }
import locale
import extra/data_table { DataTable, FilterOption, Query, column }
import ../../src/history
import ../../src/job { Status }
import ./layout { Shell }
import ./repair_parts { StatusBadge }
import ./wording { status_label }

view HistoryScreen(
  edit search: Text = "",
  edit filter: Text = "",
  edit sort: Text = "",
  edit page: Int = 1,
  edit page_size: Int = 25,
) at "/repairs" in Shell {
  live query = Query {
    search: @search,
    filter: @filter,
    sort: @sort,
    page: @page,
    page_size: @page_size,
  }

  // This can't be given `@query`. An awaited query runs before its view is drawn, so it can only
  // use the view's parameters.
  live found = await Server.history.search(Query {
    search: @search,
    filter: @filter,
    sort: @sort,
    page: @page,
    page_size: @page_size,
  })

  live table = data_table.table(
    @found.rows,
    entry => entry.id,
    columns(),
    @query,
    default_sort: "-requested_at",
    server_total: @found.total,
    is_loading: @found.query != @query,
    on.query: (@search, @filter, @sort, @page, @page_size) = value.parts(),
  )

  <title>"Repairs"</title>
  <header>
    <h1>"Repairs"</h1>
    <a class="button primary" href="/book"><Icon name={icons.plus}/>"Book a repair"</a>
  </header>
  <DataTable table={@table} label="Repairs" empty="There are no repairs yet.">
    view cell(entry, field) {
      match field {
        "customer" => <a class="row-link" href="/repairs/{entry.id}">{entry.customer}</a>
        "status" => <StatusBadge status={entry.status}/>
        "requested_at" => "{locale.moment_date(entry.requested_at)}"
        else => "{@table.cell_text(entry, field)}"
      }
    }
  </DataTable>
}

fn columns() -> List<data_table.Column> {
  statuses = Status.all.map(it => FilterOption { value: it.name, label: status_label(it) })
  [
    column("customer", "Customer"),
    column("bike", "Bike"),
    column("problem", "Problem", sortable: false, width: 340),
    column("status", "Status", options: statuses),
    column("requested_at", "Asked for"),
  ]
}
