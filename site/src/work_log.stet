// Where the quilter logs her hours on a quilt, and finishes it.
import calls
import time { Date }
import widgets/dialog
import ../../share/hours
import ../../share/hours { SessionHours }
import ../../src/quilts { LoggedSession }
import ../../src/summary { Summary }
import ../../src/work
import ./layout { Field }
import ./words

pub view WorkLog(quilt: Summary, sessions: List<LoggedSession>, today: Date) {
  live decision = calls.deciding_on(quilt)

  // Returns whether it was saved.
  fn save(day: Date, worked: SessionHours?, is_finishing: Bool) -> Bool {
    if not is_finishing {
      amount = worked else fail calls.invalid("Enter the hours that you worked.", field: "worked")
      await Server.work.log(@decision.seen, day, amount)
      return true
    }

    detail = "{quilt.customer} will be told that it's ready. This can't be undone."
    if not await dialog.confirm(
      "Is {quilt.details.title} finished?",
      detail,
      accept: "It's finished",
    ) {
      return false
    }

    await Server.work.finish(@decision.seen, day, worked)
    true
  }

  <div class="card stack">
    <h2>"Log your work"</h2>
    // allow(unchecked-edit): today's date is only a suggestion.
    <form class="inline-form" on.submit={if await save(form) { form.reset() }}>
      <Field label="Hours worked" name="worked" inputmode="decimal" autocomplete="off"/>
      <Field label="Day" name="day" type="date" value="{today}" max="{today}" required/>
      <button class="primary" name="is_finishing" value="false">"Log hours"</button>
      <button name="is_finishing" value="true">"Finish the quilt"</button>
    </form>
    if not sessions.is_empty() {
      <ul class="list sessions">
        for session in sessions {
          label = "{hours.text(session.hours)} on {words.day(session.day, today)}"
          <li>
            <div>{label}</div>
            <button
              class="ghost small"
              aria-label="Remove {label}"
              on.click={await Server.work.unlog(@decision.seen, session.id)}
            >
              "Remove"
            </button>
          </li>
        }
      </ul>
    }
  </div>
}
