// The quilter's first screen.
import icons { Icon }
import locale
import time { Date }
import ../../share/hours
import ../../share/status { Status }
import ../../src/workroom { Overview, PlannedDay, Queued }
import ../../src/summary { Summary }
import ../../src/risks
import ./layout { Shell }
import ./queue_table { QueueTable }
import ./quilt_picture { BlockPicture }
import ./risk { RiskAlert }
import ./words

view Workroom() at "/workroom" in Shell {
  live room = await Server.workroom.overview()
  live endangered = await Server.risks.endangered()

  <title>"Workroom"</title>
  <header>
    <hgroup><h1>"Workroom"</h1><p>{words.long_day(@room.today)}</p></hgroup>
  </header>
  if not @room.has_hours { <FirstSteps/> }
  <RiskAlert endangered={@endangered} today={@room.today}/>
  if not @room.unread.is_empty() { <Unread quilts={@room.unread}/> }
  <Figures room={@room}/>
  <section>
    <h2>"The next seven days"</h2>
    <ol class="coming-days">
      for day in @room.coming_days {
        <ComingDay day={day} queue={@room.queue} today={@room.today}/>
      }
    </ol>
  </section>
  <div class="columns">
    <Waiting title="To estimate" status={:awaiting_estimate} room={@room}/>
    <Waiting title="Choosing a date" status={:choosing_date} room={@room}/>
    <Waiting title="To be picked up" status={:ready} room={@room}/>
  </div>
  <section>
    <h2>"Promised, in order of due date"</h2>
    <QueueTable queue={@room.queue} today={@room.today}/>
  </section>
}

view FirstSteps() {
  <div class="alert">
    <Icon name={icons.calendar_days}/>
    <p>
      "Nobody can be offered a date until you "
      <a href="/hours">"enter your working hours"</a>
      ". It's also worth "
      <a href="/studio">"setting your time zone"</a>
      "."
    </p>
  </div>
}

view Unread(quilts: List<Summary>) {
  <div class="alert primary">
    <Icon name={icons.message_circle}/>
    <div>
      for quilt in quilts {
        <p><a href="/quilts/{quilt.id}">"{quilt.customer} wrote about {quilt.details.title}"</a></p>
      }
    </div>
  </div>
}

view Figures(room: Overview) {
  <dl class="stats">
    <div><dt>"Promised quilts"</dt><dd>"{room.queue.size}"</dd></div>
    <div>
      <dt>"Still to stitch"</dt>
      <dd>{hours.text(room.queue.sum(it => it.quilt.hours_left else 0))}</dd>
    </div>
    <div>
      <dt>"Next due"</dt>
      <dd>{room.queue.first().map(it => words.day(it.due, room.today)) else "Nothing"}</dd>
    </div>
    <div><dt>"All done by"</dt><dd>{all_done_by(room)}</dd></div>
  </dl>
}

fn all_done_by(room: Overview) -> Text {
  last = room.queue.last() else return "Today"
  last.ends.map(day => words.day(day, room.today)) else "Needs more hours"
}

view ComingDay(day: PlannedDay, queue: List<Queued>, today: Date) {
  free = day.hours - day.tasks.sum(task => task.hours)

  <li class.off={day.hours == 0}>
    <h3>
      if day.date == today {
        "Today"
      } else {
        "{locale.date(day.date, :short_weekday)} {day.date.day}"
      }
    </h3>
    for task in day.tasks {
      details = queue.first_where(it => it.quilt.id == task.quilt_id)?.quilt.details else continue
      <a class="task" href="/quilts/{task.quilt_id}">
        <BlockPicture block={details.block} color={details.color}/>
        <b>{hours.text(task.hours)}</b>
        <span>{details.title}</span>
      </a>
    }
    if free > 0 {
      <small class="muted">"{hours.text(free)} free"</small>
    } else if day.hours == 0 {
      <small class="muted">
        if day.date == today { "No hours left" } else { "Off" }
      </small>
    }
  </li>
}

view Waiting(title: Str, status: Status, room: Overview) {
  quilts = room.waiting.filter(quilt => quilt.status == status)

  <section aria-label={title}>
    <h2>{title}</h2>
    if quilts.is_empty() { <p class="muted">"None just now."</p> }
    <ul class="list">
      for quilt in quilts { <WaitingQuilt quilt={quilt} today={room.today}/> }
    </ul>
  </section>
}

view WaitingQuilt(quilt: Summary, today: Date) {
  <li>
    <BlockPicture block={quilt.details.block} color={quilt.details.color}/>
    <div>
      <a href="/quilts/{quilt.id}">{quilt.details.title}</a>
      <small>
        {quilt.customer}
        if quilt.status.is_open() { " · asks for {words.day(quilt.wanted, today)}" }
      </small>
    </div>
  </li>
}
