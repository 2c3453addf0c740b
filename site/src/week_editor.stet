// The dialog in which the quilter changes a week's hours.
import editing { Draft }
import time { Date }
import widgets/dialog { Dialog }
import ../../share/hours
import ../../share/hours { Week }
import ../../src/weeks { WeekHours }
import ../../src/risks
import ./layout { Field }
import ./risk { RiskList }
import ./words

// `week` is none for the usual week.
pub view WeekEditor(week: WeekHours?, usual: Week, today: Date, on.close) {
  var draft = Draft.of(week?.days else usual)
  var wants_usual = false
  live title = if week is some(it) { words.week(it.monday, today) } else { "Usual week" }

  <Dialog class="week-editor" aria-label={@title} on.close={on.close()}>
    <form
      edits={edit @draft}
      key={1}
      on.submit={
        match week {
          some(chosen) if @wants_usual and @draft.value() == usual =>
            await Server.weeks.reset(chosen.monday, form)
          some(chosen) => await Server.weeks.set(chosen.monday, form)
          none => await Server.weeks.set_usual(form)
        }
        on.close()
      }
    >
      <h2>{@title}</h2>
      <div class="day-fields">
        for i in 0..7 {
          <Field label={words.weekday(i)} inputmode="decimal" value={edit @draft[i]} required/>
        }
      </div>
      <div class="row">
        <output>"{hours.text(@draft.sum(day => day.value() else 0))} in all"</output>
        <button type="button" class="ghost small end" on.click={for i in 0..7 { @draft[i].set(0) }}>
          "Take the week off"
        </button>
        if week?.is_entered == true {
          <button
            type="button"
            class="ghost small"
            on.click={
              for i in 0..7 { @draft[i].set(usual[i]) }
              @wants_usual = true
            }
          >
            "Use my usual hours"
          </button>
        }
      </div>
      if @draft.value() is some(typed) {
        <Consequences monday={week?.monday} days={typed} today={today}/>
      }
      <footer>
        <button type="button" on.click={on.close()}>"Cancel"</button>
        <button class="primary">"Save hours"</button>
      </footer>
    </form>
  </Dialog>
}

// Shows what these hours would endanger, before they're saved.
view Consequences(monday: Date?, days: Week, today: Date) {
  live endangered = Server.risks.endangered_by(monday, days)

  <div class="consequences tight" role="status">
    if @endangered is some(found) {
      if found.is_empty() {
        <p class="success">"With these hours, every promise can be kept."</p>
      } else {
        <p class="danger">"With these hours, these promises are at risk:"</p>
        <RiskList endangered={found} today={today}/>
      }
    }
  </div>
}
