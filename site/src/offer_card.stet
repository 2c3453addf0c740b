// Where a customer accepts a date, or asks for another.
import calls
import time { Date }
import widgets/toasts
import ../../src/offers { Offer, Offers }
import ../../src/summary { Summary }
import ./quilt_form_screens { WantedField }
import ./words

// For a quilt that has an estimate, and no promise yet.
pub view FirstOffer(quilt: Summary, offers: Offers, today: Date) {
  live wanted = words.day(quilt.wanted, today)

  <div class="card stack offer">
    if offers.asked is some(offer) {
      <h2>
        if offer.date == quilt.wanted { "Your date fits" } else { "The earliest date that fits" }
      </h2>
      <p class="big-date">{words.long_day(offer.date)}</p>
      <p class="muted">
        if quilt.wanted <= today {
          "You asked for {@wanted}, and it's too late for that now. "
        } else if offer.date != quilt.wanted {
          "You asked for {@wanted}, but there aren't enough free hours by then. "
        }
        "A date isn't held for you until you accept it."
      </p>
    } else {
      <h2>"No date fits yet"</h2>
      <p>
        "There aren't enough free hours in the quilter's calendar. An offer will show here when there are."
      </p>
    }
    <div class="row">
      if offers.asked is some(offer) {
        <AcceptButton offer={offer} today={today} is_main={true}/>
      }
      if offers.soonest is some(offer) {
        <AcceptButton offer={offer} today={today} is_main={false}/>
      }
    </div>
  </div>
}

// For a quilt that has a promise, which stands unless its customer accepts this.
pub view NewOffer(quilt: Summary, offer: Offer?, today: Date) {
  if quilt.new_drop_off is some(day) {
    <p>
      "With a drop-off day of {words.day(day, today)}, "
      if offer is some(offered) {
        "your quilt can be done by "
        <b>{words.day(offered.date, today)}</b>
        "."
      } else {
        "no date fits yet."
      }
    </p>
    if offer is some(offered) {
      <AcceptButton offer={offered} today={today} is_main={true}/>
    }
  } else if offer is some(offered) {
    <p>
      if offered.date == quilt.wanted {
        "There's room for "
      } else {
        "The earliest date that fits now is "
      }
      <b>{words.day(offered.date, today)}</b>
      "."
    </p>
    <AcceptButton offer={offered} today={today} is_main={true}/>
  } else if quilt.due is some(due) and quilt.wanted < due and not quilt.is_top_late {
    <p class="muted">
      "You asked for {words.day(quilt.wanted, today)}. If a nearer date opens up, it will be offered here."
    </p>
  }
}

// If the offer changes just before a press, that press is stopped, so nobody accepts a date that
// they haven't read.
view AcceptButton(offer: Offer, today: Date, is_main: Bool) {
  live decision = calls.deciding_on(offer)
  live day = words.day(offer.date, today)

  <button
    class.primary={is_main}
    on.click={
      promised = "Your quilt is promised for {@day}."
      await Server.offers.accept(@decision.seen)
      toasts.show(promised, kind: :success)
    }
  >
    if offer.new_drop_off is not none {
      "Accept both days"
    } else if offer.replaces is not none {
      "Move my date to {@day}"
    } else if is_main {
      "Accept {@day}"
    } else {
      "Or have it sooner, by {@day}"
    }
  </button>
}

pub view AskForm(quilt: Summary, today: Date) {
  <details>
    <summary>"Ask for a different date"</summary>
    // allow(unchecked-edit): the field starts blank, and today only sets its limits.
    <form
      class="inline-form"
      on.submit={
        await Server.offers.ask_for(quilt.id, form)
        form.reset()
      }
    >
      <WantedField label="Date you'd like" today={today}/>
      <button>"Ask for this date"</button>
    </form>
    if quilt.due is not none {
      <p class="muted">"You keep the date that you have until you accept another."</p>
    }
  </details>
}
