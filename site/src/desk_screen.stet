// The clerks' desk: a tray of orders for each status, with the soonest needed on top.
import locale
import time { Date }
import extra/data_table { Query }
import widgets/tabs
import ../../src/desk { Workload }
import ../../src/kinds
import ../../src/order { Status }
import ../../src/orders { Summary }
import ./layout { Shell }
import ./marking { NextStepButton }
import ./wording

view DeskScreen(
  edit tray: Status = :waiting,
  edit search: Text = "",
  edit sort: Text = "",
  edit page: Int = 1,
  edit page_size: Int = 25,
) at "/desk" in Shell {
  live offered = await Server.kinds.list()
  live workload = await Server.desk.workload()
  live found = await Server.desk.list(@tray, Query {
    search: @search,
    sort: @sort,
    page: @page,
    page_size: @page_size,
  })

  live query = Query { search: @search, sort: @sort, page: @page, page_size: @page_size }
  live columns = [
    data_table.column("couple", "Couple", sortable: false, cell_class: "wrap"),
    data_table.column("first_needed", "First needed"),
    data_table.column("lines", "Copies", cell_class: "wrap", has_data: false),
    data_table.column("total", "To pay", sortable: false, numeric: true),
    data_table.actions_column("Next step", width: 220),
  ]
  live table = data_table.table(
    @found.rows,
    row => row.id,
    @columns,
    @query,
    default_sort: "first_needed",
    server_total: @found.total,
    is_loading: @found.query != @query,
    on.query: (@search, _, @sort, @page, @page_size) = value.parts(),
  )

  <title>"Order desk"</title>
  <h1>"Order desk"</h1>
  if @offered.is_empty() {
    <p class="alert warning">
      <span>
        "Couples can't order until something is on offer. " <a href="/list">"Start the list"</a>
      </span>
    </p>
  }
  <Figures workload={@workload}/>
  <div class="stack">
    <div class="row trays">
      <tabs.Tabs
        id="trays"
        aria-label="Status"
        items={Status.all}
        selected={@tray}
        on.select={
          @tray = value
          @page = 1
        }
      >
        view label(status) { "{tray_name(status)} ({count_in(@workload, status)})" }
      </tabs.Tabs>
      <div class="end search"><data_table.Search table={@table} label="Name or order number"/></div>
    </div>
    <tabs.Panel id="trays" class="stack">
      <data_table.Table table={@table} label="Orders" empty="There are no orders here.">
        view cell(row, field) {
          <Cell row={row} field={field} today={@workload.today}/>
        }
      </data_table.Table>
      <data_table.Footer table={@table}/>
    </tabs.Panel>
  </div>
}

view Figures(workload: Workload) {
  <dl class="stats">
    <div><dt>"Orders waiting"</dt><dd>{count_in(workload, :waiting)}</dd></div>
    <div><dt>"Needed within a week"</dt><dd>{workload.urgent}</dd></div>
    <div><dt>"Copies to make"</dt><dd>{workload.copies_to_make}</dd></div>
  </dl>
}

view Cell(row: Summary, field: Text, today: Date) {
  match field {
    "couple" => <div class="titled">
      <a href="/desk/{row.id}">{row.couple}</a>
      <small>{row.reference}</small>
    </div>
    "first_needed" => <span class="needed">
      {locale.date(row.first_needed)}
      if row.progress.status is :waiting or row.progress.status is :ready {
        <Urgency days={time.days_between(today, row.first_needed)}/>
      }
    </span>
    "lines" => <span class="lines">{wording.lines(row.lines)}</span>
    "total" => <span class="to-pay">{wording.money(row.total)}</span>
    else => <NextStepButton summary={row} today={today} class="small"/>
  }
}

view Urgency(days: Int) {
  if days <= 7 {
    " "
    <span class="badge" class.danger={days <= 1} class.warning={days > 1}>
      match days {
        0 => "Today"
        1 => "Tomorrow"
        _ if days < 0 => "Overdue"
        else => "In {days} days"
      }
    </span>
  }
}

table tray_name(status: Status) -> Str {
  :waiting     => "Waiting"
  :ready       => "Ready"
  :collected   => "Collected"
  :withdrawn   => "Withdrawn"
  :turned_down => "Turned down"
}

fn count_in(workload: Workload, status: Status) -> Int {
  workload.trays.filter(tray => tray.status == status).sum(tray => tray.count)
}
