// How a promise that's at risk is flagged.
import icons { Icon }
import time { Date }
import ../../share/hours
import ../../src/summary { Summary }
import ../../src/risks { Endangered }
import ./words

// For the quilter. It draws nothing while every promise can be kept.
pub view RiskAlert(endangered: List<Endangered>, today: Date) {
  if not endangered.is_empty() {
    <div class="alert danger risks" role="alert">
      <Icon name={icons.triangle_alert}/>
      <div>
        <b>"{endangered.size.with_noun("promise is", "promises are")} at risk"</b>
        <RiskList endangered={endangered} today={today}/>
        <p>"No date has been moved. Add hours, or agree on a new date with the customer."</p>
      </div>
    </div>
  }
}

pub view RiskList(endangered: List<Endangered>, today: Date) {
  <ul class="risk-list">
    for it in endangered {
      <li>
        <a href="/quilts/{it.id}">{it.title}</a>
        " ({it.customer})"
        if it.due < today {
          " was due {words.day(it.due, today)}"
        } else {
          " is {hours.text(it.shortfall)} short by {words.day(it.due, today)}"
        }
      </li>
    }
  </ul>
}

// For a quilt's own screen.
pub view RiskNotice(quilt: Summary, today: Date, children: view()) {
  if quilt.is_at_risk and quilt.due is some(due) {
    <div class="alert danger risks" role="alert">
      <Icon name={icons.triangle_alert}/>
      <div>
        <b>
          if due < today { "This quilt is overdue" } else { "This date is at risk" }
        </b>
        <p>children()</p>
      </div>
    </div>
  }
}
