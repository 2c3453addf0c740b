// The quilter's calendar of working hours.
import icons { Icon }
import locale
import time { Date }
import ../../share/dates
import ../../share/hours
import ../../share/hours { Week }
import ../../src/weeks { PageNumber, WeekHours }
import ../../src/risks
import ./layout { Shell }
import ./risk { RiskAlert }
import ./week_editor { WeekEditor }
import ./words

view HoursScreen(page: PageNumber = 0) at "/hours" in Shell {
  live calendar = await Server.weeks.list(page)
  live endangered = await Server.risks.endangered()

  <title>"Working hours"</title>
  <header>
    <hgroup>
      <h1>"Working hours"</h1>
      <p>"Your hours at the machine. Every date that a customer is offered comes from these."</p>
    </hgroup>
  </header>
  <RiskAlert endangered={@endangered} today={@calendar.today}/>
  <UsualWeek days={@calendar.usual} today={@calendar.today}/>
  <ul class="weeks">
    for week in @calendar.weeks {
      <WeekRow
        week={week}
        usual={@calendar.usual}
        due_dates={@calendar.due_dates}
        today={@calendar.today}
      />
    }
  </ul>
  <nav class="row" aria-label="More weeks">
    if page > 0 {
      <a class="button" href="/hours?page={page - 1}">
        <Icon name={icons.arrow_left}/>
        "Earlier weeks"
      </a>
    }
    if @calendar.has_later {
      <a class="button end" href="/hours?page={page + 1}">
        "Later weeks"
        <Icon name={icons.arrow_right}/>
      </a>
    }
  </nav>
}

view UsualWeek(days: Week, today: Date) {
  var is_editing = false

  <div class="card week tight">
    <div class="tight">
      <h2>"Usual week"</h2>
      <small class="muted">"For each week that you haven't changed"</small>
    </div>
    <ol class="days">
      for i, day_hours in days key i {
        <li class.off={day_hours == 0}>
          <small>{words.weekday(i)}</small>
          <DayHours amount={day_hours}/>
        </li>
      }
    </ol>
    <p class="total">"{hours.text(days.sum(it => it))} a week"</p>
    <button class="primary" aria-label="Change the usual week" on.click={@is_editing = true}>
      "Change"
    </button>
    if @is_editing {
      <WeekEditor week={none} usual={days} today={today} on.close={@is_editing = false}/>
    }
  </div>
}

view WeekRow(week: WeekHours, usual: Week, due_dates: List<Date>, today: Date) {
  var is_editing = false
  live due_count = due_dates.count(due => due.monday() == week.monday)
  live name = words.week(week.monday, today)

  <li class="week tight">
    <div class="tight">
      <h3>{@name}</h3>
      if week.is_entered { <span class="badge">"Changed"</span> }
    </div>
    <ol class="days">
      for i, day_hours in week.days key i {
        day = dates.days_after(week.monday, i)
        <li
          class.off={day_hours == 0}
          class.past={day < today}
          class.today={day == today}
          class.due={due_dates.has(day)}
        >
          <small>"{locale.date(day, :short_weekday)} {day.day}"</small>
          <DayHours amount={day_hours}/>
        </li>
      }
    </ol>
    <p class="total">
      {hours.text(week.days.sum(it => it))}
      if @due_count > 0 {
        <small class="due">"{@due_count.with_noun("quilt", "quilts")} due"</small>
      }
    </p>
    <button aria-label="Change {@name}" on.click={@is_editing = true}>"Change"</button>
    if @is_editing {
      <WeekEditor week={copy week} usual={usual} today={today} on.close={@is_editing = false}/>
    }
  </li>
}

view DayHours(amount: hours.DayHours) {
  <b>
    if amount == 0 { "off" } else { {hours.text(amount)} }
  </b>
}
