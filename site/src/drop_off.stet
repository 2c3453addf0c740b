// A top that's still to come: its customer can ask for another day, and the quilter checks it in.
import calls
import icons { Icon }
import time { Date }
import widgets/dialog
import widgets/toasts
import ../../src/summary { Summary }
import ../../src/tops { CheckIn }
import ./quilt_form_screens { DropOffField, WantedField }
import ./words

// Says when the top is due, or that it's late. It draws nothing once she has it.
pub view DropOffCard(quilt: Summary, today: Date, children: view()) {
  day = quilt.drop_off else return

  <div class="card stack offer drop-off">
    if quilt.is_top_late {
      <div class="alert warning risks" role="alert">
        <Icon name={icons.clock}/>
        <div>
          <b>"Top is late"</b>
          <p>
            "It wasn't checked in by {words.day(day, today)}."
            if quilt.due is not none {
              " The promised date is on hold, so other quilts may take its hours."
            }
          </p>
        </div>
      </div>
    } else {
      <h2>"The top is due at the studio by {words.day(day, today)}"</h2>
    }
    children()
  </div>
}

pub view DropOffForm(quilt: Summary, today: Date) {
  <details>
    <summary>"Ask for another drop-off day"</summary>
    // allow(unchecked-edit): the date that they asked for last is only a suggestion.
    <form
      class="inline-form"
      on.submit={
        await Server.tops.ask_for(quilt.id, form)
        form.reset()
      }
    >
      <DropOffField label="New drop-off day" today={today} required/>
      <WantedField
        label="Quilt needed by"
        today={today}
        value={if quilt.wanted > today { "{quilt.wanted}" } else { "" }}
      />
      <button>"Ask for this day"</button>
    </form>
    if quilt.due is not none {
      <p class="muted">"Your drop-off day and your date don't change until you accept new ones."</p>
    }
  </details>
}

pub view CheckInButton(quilt: Summary, today: Date) {
  live preview = Server.tops.preview_check_in(quilt.id)

  if @preview is some(check_in) {
    <ConfirmCheckIn quilt={quilt} check_in={check_in} today={today}/>
  }
}

// If the outcome changes while she's being asked, her answer is stopped, and she can look again.
view ConfirmCheckIn(quilt: Summary, check_in: CheckIn, today: Date) {
  live decision = calls.deciding_on(check_in)
  live outcome = if check_in.loses is some(lost) {
    "{words.day(lost, today)} no longer fits, so that promise will end. {quilt.customer} will be mailed and offered new dates. "
  } else if quilt.due is some(due) {
    "It keeps its date of {words.day(due, today)}. "
  } else {
    ""
  }

  <button
    class="primary"
    on.click={
      if await dialog.confirm(
        "Check in the top for {quilt.details.title}?",
        "{@outcome}This can't be undone.",
        accept: "Check it in",
        is_destructive: check_in.loses is not none,
      ) {
        await Server.tops.check_in(@decision.seen)
        toasts.show("The top is checked in.", kind: :success)
      }
    }
  >
    "Check the top in"
  </button>
}
