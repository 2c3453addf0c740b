// Every quilt that the studio has had, for the quilter to search.
import fields
import time { Date }
import extra/data_table { DataTable, FilterOption, Query }
import ../../share/status { Status }
import ../../src/account
import ../../src/summary { Summary }
import ../../src/workroom
import ./layout { Shell }
import ./quilt_picture { BlockPicture }
import ./status_badge { StatusBadge }
import ./words

// The table's columns. `position` finds the quilt again.
data Row {
  position: Int,
  id: Text,
  title: Text,
  customer: Text,
  status: Status,
  wanted: Date,
  due: Date?,
}

Row is fields.Fields

fn Row.new(position: Int, quilt: Summary) -> Row {
  Summary { id, customer, status, wanted, due, .. } = quilt
  Row { position, id, title: quilt.details.title, customer, status, wanted, due }
}

view AllQuilts(
  edit search: Text = "",
  edit filter: Text = "",
  edit sort: Text = "",
  edit page: Int = 1,
  edit page_size: Int = 25,
) at "/quilts" in Shell {
  live me = await Server.account.me()
  live query = Query {
    search: @search,
    filter: @filter,
    sort: @sort,
    page: @page,
    page_size: @page_size,
  }

  // An awaited call can only use the view's parameters, so it can't be given `@query`.
  live found = await Server.workroom.all_quilts(Query {
    search: @search,
    filter: @filter,
    sort: @sort,
    page: @page,
    page_size: @page_size,
  })

  live quilts = @found.rows
  live rows = List.filled_by(@quilts.size, i => Row(i, @quilts[i]))
  live statuses = Status.all.map(status => FilterOption { value: status.name, label: status.label })
  live columns = [
    data_table.column("title", "Quilt", cell_class: "wrap"),
    data_table.column("customer", "Customer"),
    data_table.column("status", "Status", options: @statuses),
    data_table.column("wanted", "Asked for"),
    data_table.column("due", "Promised"),
  ]
  live table = data_table.table(
    @rows,
    row => row.id,
    @columns,
    @query,
    server_total: @found.total,
    is_loading: @found.query != @query,
    server_sorts: @columns.size,
    on.query: (@search, @filter, @sort, @page, @page_size) = value.parts(),
  )

  <title>"All quilts"</title>
  <h1>"All quilts"</h1>
  <DataTable table={@table} label="All quilts" empty="No customer has added a quilt yet.">
    view cell(row, field) {
      quilt = @quilts.get(row.position) else return
      match field {
        "title" => <a class="row-link quilt-link" href="/quilts/{row.id}">
          <BlockPicture block={quilt.details.block} color={quilt.details.color}/>
          {row.title}
        </a>
        "status" => <StatusBadge quilt={quilt}/>
        "wanted" => "{words.day(row.wanted, @me.today)}"
        "due" => if row.due is some(due) { "{words.day(due, @me.today)}" }
        else => "{@table.cell_text(row, field)}"
      }
    }
  </DataTable>
}
