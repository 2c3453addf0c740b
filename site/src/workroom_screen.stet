// The quilter's first screen.
import icons { Icon }
import locale
import time { Date }
import extra/data_table { ServerPage }
import extra/data_table/pagination { Pagination }
import ../../share/hours
import ../../src/workroom { Overview, PlannedDay, Queued }
import ../../src/summary { Summary }
import ../../src/risks
import ./layout { Shell }
import ./queue_table { QueueTable }
import ./quilt_picture { BlockPicture }
import ./risk { RiskAlert }
import ./status_badge { LateTopBadge }
import ./words

// The address keeps her place in each list, so that Back returns to it.
view Workroom(
  edit unread_page: Int = 1,
  edit to_estimate_page: Int = 1,
  edit choosing_page: Int = 1,
  edit ready_page: Int = 1,
) at "/workroom" in Shell {
  live room = await Server.workroom.overview()
  live endangered = await Server.risks.endangered()
  live unread = await Server.workroom.waiting(:unread, @unread_page)
  live to_estimate = await Server.workroom.waiting(:to_estimate, @to_estimate_page)
  live choosing = await Server.workroom.waiting(:choosing_date, @choosing_page)
  live ready = await Server.workroom.waiting(:ready, @ready_page)

  <title>"Workroom"</title>
  <header>
    <hgroup><h1>"Workroom"</h1><p>{words.long_day(@room.today)}</p></hgroup>
  </header>
  if not @room.has_hours { <FirstSteps/> }
  <RiskAlert endangered={@endangered} today={@room.today}/>
  if @unread.total > 0 { <Unread quilts={@unread} page={edit @unread_page}/> }
  <Figures room={@room}/>
  <section>
    <h2>"The next seven days"</h2>
    <ol class="coming-days">
      for day in @room.coming_days {
        <ComingDay day={day} queue={@room.queue} today={@room.today}/>
      }
    </ol>
  </section>
  <TopsToCome queue={@room.queue} today={@room.today}/>
  <div class="columns">
    <Waiting
      title="To estimate"
      quilts={@to_estimate}
      page={edit @to_estimate_page}
      today={@room.today}
    />
    <Waiting
      title="Choosing a date"
      quilts={@choosing}
      page={edit @choosing_page}
      today={@room.today}
    />
    <Waiting title="To be picked up" quilts={@ready} page={edit @ready_page} today={@room.today}/>
  </div>
  <section>
    <h2>"Promised, in order of due date"</h2>
    <QueueTable queue={@room.queue} today={@room.today}/>
  </section>
}

view FirstSteps() {
  <div class="alert">
    <Icon name={icons.calendar_days}/>
    <p>
      "Nobody can be offered a date until you "
      <a href="/hours">"enter your working hours"</a>
      ". It's also worth "
      <a href="/studio">"setting your time zone"</a>
      "."
    </p>
  </div>
}

view Unread(quilts: ServerPage<Summary>, edit page: Int) {
  <div class="alert primary unread">
    <Icon name={icons.message_circle}/>
    <div>
      if quilts.total > quilts.rows.size {
        <p><b>"{quilts.total.with_commas()} quilts have a new message"</b></p>
      }
      for quilt in quilts.rows {
        <p><a href="/quilts/{quilt.id}">"{quilt.customer} wrote about {quilt.details.title}"</a></p>
      }
      <Pages title="Messages" quilts={quilts} page={edit @page}/>
    </div>
  </div>
}

view Figures(room: Overview) {
  <dl class="stats">
    <div><dt>"Promised quilts"</dt><dd>"{room.queue.size}"</dd></div>
    <div>
      <dt>"Still to stitch"</dt>
      <dd>{hours.text(room.queue.sum(it => it.quilt.hours_left else 0))}</dd>
    </div>
    <div>
      <dt>"Next due"</dt>
      <dd>{room.queue.first().map(it => words.day(it.due, room.today)) else "Nothing"}</dd>
    </div>
    <div><dt>"All done by"</dt><dd>{all_done_by(room)}</dd></div>
  </dl>
}

fn all_done_by(room: Overview) -> Text {
  planned = room.queue.filter(it => not it.quilt.is_top_late)
  if planned.is_empty() {
    return if room.queue.is_empty() { "Today" } else { "On hold" }
  }

  if planned.any(it => it.ends is none) { return "Needs more hours" }

  // The quilt that's due last may be done before another's top has come.
  words.day(planned.filter_map(it => it.ends).max() else panic("there's one"), room.today)
}

view TopsToCome(queue: List<Queued>, today: Date) {
  live tops = queue
    .filter_map(it => it.quilt.drop_off.map(day => (day, copy it)))
    .sorted_by(((day, _)) => day)

  if @tops.is_empty() { return }
  <section aria-label="Tops to come">
    <h2>"Tops to come, by drop-off day"</h2>
    <ul class="list">
      for (day, it) in @tops key it.quilt.id {
        <li>
          <BlockPicture block={it.quilt.details.block} color={it.quilt.details.color}/>
          <div>
            <a href="/quilts/{it.quilt.id}">{it.quilt.details.title}</a>
            <small>"{it.quilt.customer} · promised for {words.day(it.due, today)}"</small>
          </div>
          <span class="badges">{words.day(day, today)} <LateTopBadge quilt={it.quilt}/></span>
        </li>
      }
    </ul>
  </section>
}

view ComingDay(day: PlannedDay, queue: List<Queued>, today: Date) {
  free = day.hours - day.tasks.sum(task => task.hours)

  <li class.off={day.hours == 0}>
    <h3>
      if day.date == today {
        "Today"
      } else {
        "{locale.date(day.date, :short_weekday)} {day.date.day}"
      }
    </h3>
    for task in day.tasks {
      details = queue.first_where(it => it.quilt.id == task.quilt_id)?.quilt.details else continue
      <a class="task" href="/quilts/{task.quilt_id}">
        <BlockPicture block={details.block} color={details.color}/>
        <b>{hours.text(task.hours)}</b>
        <span>{details.title}</span>
      </a>
    }
    if free > 0 {
      <small class="muted">"{hours.text(free)} free"</small>
    } else if day.hours == 0 {
      <small class="muted">
        if day.date == today { "No hours left" } else { "Off" }
      </small>
    }
  </li>
}

view Waiting(title: Str, quilts: ServerPage<Summary>, edit page: Int, today: Date) {
  <section aria-label={title}>
    <h2>{title}</h2>
    <p class="muted">
      if quilts.total == 0 {
        "None just now."
      } else {
        "{quilts.total.with_noun("quilt is", "quilts are")} waiting."
      }
    </p>
    <ul class="list">
      for quilt in quilts.rows { <WaitingQuilt quilt={quilt} today={today}/> }
    </ul>
    <Pages title={title} quilts={quilts} page={edit @page}/>
  </section>
}

view Pages(title: Str, quilts: ServerPage<Summary>, edit page: Int) {
  page_count = quilts.total.ceil_div(quilts.query.limit())

  if page_count > 1 {
    <Pagination
      label="{title}: pages"
      page={@page.clamp(1, page_count)}
      page_count={page_count}
      on.change={@page = value}
    />
  }
}

view WaitingQuilt(quilt: Summary, today: Date) {
  <li>
    <BlockPicture block={quilt.details.block} color={quilt.details.color}/>
    <div>
      <a href="/quilts/{quilt.id}">{quilt.details.title}</a>
      <small>
        {quilt.customer}
        if quilt.status.is_open() { " · asks for {words.day(quilt.wanted, today)}" }
      </small>
    </div>
    <LateTopBadge quilt={quilt}/>
  </li>
}
