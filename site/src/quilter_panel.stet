// What the quilter can do with a quilt.
import calls
import time { Date }
import widgets/dialog { Dialog }
import widgets/toasts
import ../../src/quilts { QuiltPage }
import ../../src/summary { Summary }
import ../../src/work
import ./drop_off { CheckInButton, DropOffCard }
import ./layout { Field }
import ./progress { StitchedBar }
import ./risk { RiskNotice }
import ./words
import ./work_log { WorkLog }

pub view QuilterPanel(page: QuiltPage, today: Date) {
  quilt = page.quilt

  <DropOffCard quilt={quilt} today={today}>
    if quilt.new_drop_off is some(day) {
      <p>
        "{quilt.customer} has asked to bring it by {words.day(day, today)}, and has yet to accept a date with that."
      </p>
    }
    <CheckInButton quilt={quilt} today={today}/>
  </DropOffCard>
  match quilt.status {
    :awaiting_estimate => <div class="card stack">
      <h2>"Estimate this quilt"</h2>
      <p>
        if quilt.drop_off is none {
          "Do this once you have the top."
        } else {
          "Go by the description."
        }
        if not quilt.is_top_late { " {quilt.customer} will then be offered a date." }
      </p>
      <EstimateForm quilt={quilt} label="Hours it will take"/>
    </div>
    :choosing_date => <div class="card stack">
      <h2>"Waiting for {quilt.customer} to accept a date"</h2>
      <p>
        match page.offers.asked {
          some(offer) => "They're being offered {words.day(offer.date, today)}."
          none if quilt.is_top_late => "There's no offer while the top is late."
          none => "No date fits, so there's no offer. Add working hours to make room."
        }
      </p>
      <EstimateForm quilt={quilt} label="Hours it will take"/>
    </div>
    :in_line | :on_the_frame => {
      <div class="card stack offer">
        <h2>"Promised for"</h2>
        if quilt.due is some(due) { <p class="big-date">{words.long_day(due)}</p> }
        <StitchedBar quilt={quilt}/>
        <RiskNotice quilt={quilt} today={today}>
          "{quilt.customer} can see this, and only they can move the date. "
          if page.offers.asked is some(offer) {
            "They're being offered {words.day(offer.date, today)}."
          }
        </RiskNotice>
      </div>
      if quilt.drop_off is none {
        <WorkLog quilt={quilt} sessions={page.sessions} today={today}/>
      }
      <details>
        <summary>"Change the estimate"</summary>
        <EstimateForm quilt={quilt} label="Hours still to go"/>
      </details>
    }
    :ready => <HandOver quilt={quilt}/>
    :collected | :withdrawn => {}
  }
}

view HandOver(quilt: Summary) {
  live decision = calls.deciding_on(quilt)

  <div class="card stack offer">
    <h2>"Waiting for {quilt.customer} to pick it up"</h2>
    <button class="primary" on.click={await Server.work.hand_over(@decision.seen)}>
      "It's been picked up"
    </button>
  </div>
}

view EstimateForm(quilt: Summary, label: Str) {
  live decision = calls.deciding_on(quilt)

  <form
    class="inline-form"
    on.submit={
      await Server.work.estimate(@decision.seen, form)
      form.reset()
      toasts.show("The estimate is saved.", kind: :success)
    }
  >
    <Field label={label} name="hours" inputmode="decimal" required autocomplete="off"/>
    <button class.primary={quilt.hours_left is none}>"Save estimate"</button>
  </form>
}

pub view SendBackButton(quilt: Summary) {
  live decision = calls.deciding_on(quilt)
  var is_asking = false

  <button class="link danger" on.click={@is_asking = true}>"Return it unfinished"</button>
  if @is_asking {
    <Dialog aria-label="Return it unfinished" on.close={@is_asking = false}>
      <form on.submit={await Server.work.send_back(@decision.seen, form)}>
        <h2>"Return {quilt.details.title} unfinished?"</h2>
        <p>"This ends the job, and any promise with it. It can't be undone."</p>
        <div>
          <label>
            "Why? {quilt.customer} will see this."
            <textarea name="reason" required></textarea>
          </label>
        </div>
        <footer>
          <button type="button" on.click={@is_asking = false}>"Keep it"</button>
          <button class="danger">"Return the top"</button>
        </footer>
      </form>
    </Dialog>
  }
}
