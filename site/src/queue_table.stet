// The promised quilts, each with a drawing of when it will be stitched and when it's due.
import fields
import time { Date }
import extra/data_table
import ../../share/hours
import ../../src/workroom { Queued }
import ./quilt_picture { BlockPicture }
import ./status_badge { WarningBadges }
import ./words

// The order is the schedule's, so the table doesn't sort, and its cells are drawn from `queue`.
data Row { position: Int, id: Text, title: Text }

Row is fields.Fields

const columns = [
  data_table.column("title", "Quilt", sortable: false),
  data_table.column("left", "To go", numeric: true, has_data: false),
  data_table.column("ends", "Done by", has_data: false),
  data_table.column("due", "Promised", has_data: false),
  data_table.column("timeline", "Next six weeks", cell_class: "wide-only", has_data: false),
]

const days_drawn = 42

pub view QueueTable(queue: List<Queued>, today: Date) {
  live rows = List.filled_by(queue.size, i => {
    Row { position: i, id: queue[i].quilt.id, title: queue[i].quilt.details.title }
  })

  live table = data_table.table(@rows, row => row.id, columns)

  <data_table.Table table={@table} label="Promised quilts" empty="Nothing is promised yet.">
    view cell(row, field) {
      queued = queue.get(row.position) else return
      <Cell queued={queued} field={field} today={today}/>
    }
  </data_table.Table>
  if @table.page_count > 1 { <data_table.Footer table={@table}/> }
  if not queue.is_empty() {
    <p class="muted wide-only legend">
      <span class="bar"></span>
      "at the machine"
      <span class="pin"></span>
      "promised date"
    </p>
  }
}

view Cell(queued: Queued, field: Str, today: Date) {
  quilt = queued.quilt

  match field {
    "title" => <a class="row-link quilt-link" href="/quilts/{quilt.id}">
      <BlockPicture block={quilt.details.block} color={quilt.details.color}/>
      <span>{quilt.details.title} <small class="muted">{quilt.customer}</small></span>
    </a>
    "left" => "{hours.text(quilt.hours_left else 0)}"
    "ends" if quilt.is_top_late => "On hold"
    "ends" => "{queued.ends.map(day => words.day(day, today)) else "No hours for it"}"
    "due" => <span class="badges">
      {words.day(queued.due, today)}
      <WarningBadges quilt={quilt}/>
    </span>
    else => <Timeline queued={queued} today={today}/>
  }
}

// One unit across is a day, and today is the first. A promise lasts until the end of its day.
view Timeline(queued: Queued, today: Date) {
  due = time.days_between(today, queued.due) + 1

  <svg
    class="timeline"
    class.at-risk={queued.quilt.is_at_risk}
    viewBox="-1 0 {days_drawn + 2} 3"
    aria-hidden="true"
  >
    for week in 0..=days_drawn / 7 { <line x1="{week * 7}" x2="{week * 7}" y1="0" y2="3"/> }
    if queued.starts is some(first) and time.days_between(today, first) < days_drawn {
      start = time.days_between(today, first)
      end = queued.ends.map(last => time.days_between(today, last) + 1) else days_drawn
      <rect x="{start}" width="{min(end, days_drawn) - start}" y="0.9" height="1.2" rx="0.3"/>
    }
    if due <= days_drawn {
      <path transform="translate({max(due, 0)} 1.5)" d="M0-.9 .9 0 0 .9-.9 0Z"/>
    }
  </svg>
}
