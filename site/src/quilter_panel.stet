// What the quilter can do with a quilt.
import calls
import time { Date }
import widgets/toasts
import ../../src/quilts { QuiltPage }
import ../../src/summary { Summary }
import ../../src/work
import ./layout { Field }

pub view QuilterPanel(page: QuiltPage, today: Date) {
  quilt = page.quilt

  match quilt.status {
    :awaiting_estimate => <div class="card stack">
      <h2>"Estimate this quilt"</h2>
      <p>"Do this once you have the top. {quilt.customer} will then be offered a date."</p>
      <EstimateForm quilt={quilt} label="Hours it will take"/>
    </div>
    :choosing_date => <div class="card stack">
      <h2>"Waiting for {quilt.customer} to accept a date"</h2>
      <EstimateForm quilt={quilt} label="Hours it will take"/>
    </div>
    else => {}
  }
}

view EstimateForm(quilt: Summary, label: Str) {
  live decision = calls.deciding_on(quilt)

  <form
    class="inline-form"
    on.submit={
      await Server.work.estimate(@decision.seen, form)
      form.reset()
      toasts.show("The estimate is saved.", kind: :success)
    }
  >
    <Field label={label} name="hours" inputmode="decimal" required autocomplete="off"/>
    <button class.primary={quilt.hours_left is none}>"Save estimate"</button>
  </form>
}
