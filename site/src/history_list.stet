// A quilt's history, with a form to add a message to it.
import calls
import locale
import time { Date }
import ../../share/events { Event }
import ../../share/hours
import ../../src/history { Happening }
import ../../src/summary { Summary }
import ./words

pub view History(quilt: Summary, happenings: List<Happening>, is_mine: Bool, today: Date) {
  live decision = calls.deciding_on(happenings.size)
  live recipient = if is_mine { "the quilter" } else { quilt.customer }

  <section class="stack tight">
    <h2>"History and messages"</h2>
    <form
      on.submit={
        if is_mine {
          await Server.history.write(quilt.id, form)
        } else {
          await Server.history.reply(quilt.id, happenings.size, form)
        }
        form.reset()
      }
    >
      <div>
        <textarea
          name="text"
          aria-label="Message"
          placeholder="Write to {@recipient}"
          required
        ></textarea>
      </div>
      <footer>
        if quilt.has_unread_message and not is_mine {
          <button
            type="button"
            class="ghost"
            on.click={await Server.history.mark_read(quilt.id, @decision.seen)}
          >
            "No reply needed"
          </button>
        }
        <button>"Send"</button>
      </footer>
    </form>
    <ol class="history">
      for happening in happenings {
        <li class="tight">
          <p>
            {headline(happening.event, if is_mine { "You" } else { quilt.customer }, today)}
          </p>
          <time class="muted">{locale.date_time(happening.at)}</time>
          if quoted(happening.event) is some(text) {
            <blockquote class="as-typed">{text}</blockquote>
          }
        </li>
      }
    </ol>
  </section>
}

fn headline(event: Event, customer: Str, today: Date) -> Text {
  match event {
    :added(wanted) => "{customer} added the quilt, and asked for {words.day(wanted, today)}."
    :added_ahead(wanted, drop_off) => "{customer} added the quilt, with a drop-off day of {words.day(drop_off, today)}, and asked for {words.day(wanted, today)}."
    :asked_to_bring(drop_off, wanted) => "{customer} asked for a drop-off day of {words.day(drop_off, today)}, and for {words.day(wanted, today)}."
    :moved_drop_off(drop_off, due) => "{customer} accepted {words.day(due, today)}, with a drop-off day of {words.day(drop_off, today)}."
    :top_late(drop_off) =>
      "The top didn't come by {words.day(drop_off, today)}, so the promise was put on hold."
    :checked_in => "The quilter checked the top in."
    :checked_in_too_late(lost) =>
      "The quilter checked the top in, too late to keep {words.day(lost, today)}."
    :estimated(left) => "The quilter estimated {hours.text(left)} to go."
    :asked_for(wanted) => "{customer} asked for {words.day(wanted, today)}."
    :promised(due) => "{customer} accepted {words.day(due, today)}."
    :moved(from, to) =>
      "{customer} moved the date from {words.day(from, today)} to {words.day(to, today)}."
    :swapped(from, to) => "{customer} swapped dates with another quilt, from {words.day(from, today)} to {words.day(to, today)}."
    :worked(day, amount) => "Stitched for {hours.text(amount)} on {words.day(day, today)}."
    :unlogged(day, amount) =>
      "The {hours.text(amount)} on {words.day(day, today)} was logged by mistake."
    :at_risk(due) => "{words.day(due, today)} was flagged as at risk."
    :back_on_track => "The date is safe again."
    :finished => "The quilting is finished."
    :collected => "The quilt went home."
    :withdrawn => "{customer} withdrew the quilt."
    :sent_back(_) => "The quilter is returning the top unfinished:"
    :customer_wrote(_) => "{customer} wrote:"
    :quilter_wrote(_) => "The quilter wrote:"
  }
}

fn quoted(event: Event) -> Text? {
  if event is :sent_back(text) | :customer_wrote(text) | :quilter_wrote(text) { text } else { none }
}
