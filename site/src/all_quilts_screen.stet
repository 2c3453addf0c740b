// Every quilt that the studio has had, for the quilter to search.
import fields
import time { Date }
import extra/data_table { DataTable, FilterOption }
import ../../share/status { Status }
import ../../src/account
import ../../src/summary { Summary }
import ../../src/workroom
import ./layout { Shell }
import ./quilt_picture { BlockPicture }
import ./status_badge { StatusBadge }
import ./words

// What the table sorts and searches by. `position` finds the quilt again.
data Row {
  position: Int,
  id: Text,
  title: Text,
  customer: Text,
  status: Status,
  wanted: Date,
  due: Date?,
}

Row is fields.Fields

fn Row.new(position: Int, quilt: Summary) -> Row {
  Summary { id, customer, status, wanted, due, .. } = quilt
  Row { position, id, title: quilt.details.title, customer, status, wanted, due }
}

view AllQuilts() at "/quilts" in Shell {
  live me = await Server.account.me()
  live quilts = await Server.workroom.all_quilts()
  live rows = List.filled_by(@quilts.size, i => Row(i, @quilts[i]))
  live statuses = Status.all.map(status => FilterOption { value: status.name, label: status.label })
  live columns = [
    data_table.column("title", "Quilt"),
    data_table.column("customer", "Customer"),
    data_table.column("status", "Status", options: @statuses),
    data_table.column("wanted", "Asked for"),
    data_table.column("due", "Promised"),
  ]
  live table = data_table.table(@rows, row => row.id, @columns)

  <title>"All quilts"</title>
  <h1>"All quilts"</h1>
  <DataTable table={@table} label="All quilts" empty="No customer has added a quilt yet.">
    view cell(row, field) {
      quilt = @quilts.get(row.position) else return
      match field {
        "title" => <a class="row-link quilt-link" href="/quilts/{row.id}">
          <BlockPicture block={quilt.details.block} color={quilt.details.color}/>
          {row.title}
        </a>
        "status" => <StatusBadge quilt={quilt}/>
        "wanted" => "{words.day(row.wanted, @me.today)}"
        "due" => if row.due is some(due) { "{words.day(due, @me.today)}" }
        else => "{@table.cell_text(row, field)}"
      }
    }
  </DataTable>
}
