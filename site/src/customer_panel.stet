// What a customer needs to know or do next about their quilt.
import time { Date }
import ../../src/quilts { QuiltPage }
import ../../src/studio
import ./offer_card { AskForm, FirstOffer, NewOffer }
import ./words

pub view CustomerPanel(page: QuiltPage, today: Date) {
  if page.quilt.status is :awaiting_estimate {
    <div class="card stack">
      <h2>"Bring in your top"</h2>
      <p>
        "Once the quilter has it, she'll estimate the hours, and you'll be offered a date here."
      </p>
      <Directions/>
    </div>
  } else if page.quilt.status is :choosing_date {
    <FirstOffer quilt={page.quilt} offers={page.offers} today={today}/>
  } else if page.quilt.due is some(due) {
    <div class="card stack offer">
      <h2>"Promised for"</h2>
      <p class="big-date">{words.long_day(due)}</p>
      <NewOffer quilt={page.quilt} offer={page.offers.asked} today={today}/>
    </div>
  }
  <AskForm quilt={page.quilt} today={today}/>
}

view Directions() {
  live settings = Server.studio.settings()

  if @settings is some(studio) and not studio.directions.is_blank() {
    <blockquote class="as-typed">{studio.directions}</blockquote>
  }
}
