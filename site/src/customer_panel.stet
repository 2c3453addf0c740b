// What a customer needs to know or do next about their quilt.
import calls
import time { Date }
import widgets/dialog
import ../../src/quilts { QuiltPage }
import ../../src/studio
import ../../src/summary { Summary }
import ./drop_off { DropOffCard, DropOffForm }
import ./offer_card { AskForm, FirstOffer, NewOffer }
import ./progress { StitchedBar }
import ./risk { RiskNotice }
import ./swap_list { SwapList }
import ./words

pub view CustomerPanel(page: QuiltPage, today: Date) {
  quilt = page.quilt

  if quilt.is_top_late { <BringTop quilt={quilt} today={today}/> }
  match quilt.status {
    :awaiting_estimate if quilt.drop_off is not none => <div class="card stack">
      <h2>"Waiting for an estimate"</h2>
      <p>
        "The quilter will estimate the hours from your description, and you'll be offered a date here."
      </p>
    </div>
    :awaiting_estimate => <div class="card stack">
      <h2>"Bring in your top"</h2>
      <p>
        "Once the quilter has it, she'll estimate the hours, and you'll be offered a date here."
      </p>
      <Directions/>
    </div>
    :choosing_date if quilt.is_top_late => {}
    :choosing_date => <FirstOffer quilt={quilt} offers={page.offers} today={today}/>
    :in_line | :on_the_frame => <div class="card stack offer">
      <h2>"Promised for"</h2>
      if quilt.due is some(due) { <p class="big-date">{words.long_day(due)}</p> }
      <StitchedBar quilt={quilt}/>
      <RiskNotice quilt={quilt} today={today}>
        "As things stand, the quilter doesn't have enough hours to finish by then. Your date and your place in line won't change unless you accept another."
      </RiskNotice>
      <NewOffer quilt={quilt} offer={page.offers.asked} today={today}/>
    </div>
    :ready => <div class="card stack">
      <h2>"Your quilt is ready!"</h2>
      <p>"It's off the frame, and waiting for you to pick it up."</p>
      <Directions/>
    </div>
    :collected | :withdrawn => {}
  }
  if quilt.status.is_open() { <AskForm quilt={quilt} today={today}/> }
  if quilt.due is not none { <SwapList quilt={quilt} today={today}/> }
  if not quilt.is_top_late { <BringTop quilt={quilt} today={today}/> }
}

view BringTop(quilt: Summary, today: Date) {
  <DropOffCard quilt={quilt} today={today}>
    if quilt.is_top_late and quilt.new_drop_off is none {
      <p>
        "No date can be offered until the quilter has your top, or you ask for another drop-off day."
      </p>
    }
    <Directions/>
    <DropOffForm quilt={quilt} today={today}/>
  </DropOffCard>
}

pub view WithdrawButton(quilt: Summary) {
  live decision = calls.deciding_on(quilt)

  <button
    class="link danger"
    on.click={
      question = "Withdraw {quilt.details.title}?"
      detail = "It won't be quilted, and any date that you have will be free for someone else."
      if await dialog.confirm(question, detail, accept: "Withdraw it", is_destructive: true) {
        await Server.quilts.withdraw(@decision.seen)
      }
    }
  >
    "Withdraw this quilt"
  </button>
}

view Directions() {
  live settings = Server.studio.settings()

  if @settings is some(studio) and not studio.directions.is_blank() {
    <blockquote class="as-typed">{studio.directions}</blockquote>
  }
}
