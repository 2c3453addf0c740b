// One quilt, for its customer or for the quilter.
import time { Date }
import ../../share/hours
import ../../src/account
import ../../src/history
import ../../src/quilts
import ../../src/summary { Summary }
import ./customer_panel { CustomerPanel, WithdrawButton }
import ./history_list { History }
import ./layout { Shell }
import ./progress { Steps }
import ./quilt_picture { QuiltPicture }
import ./quilter_panel { QuilterPanel, SendBackButton }
import ./status_badge { StatusBadge }
import ./words

view QuiltScreen(id: Text) at "/quilts/{id}" in Shell {
  live me = await Server.account.me()
  live page = await Server.quilts.one(id)
  live happenings = await Server.history.of(id)
  live quilt = @page.quilt

  <title>{@quilt.details.title}</title>
  <div class="heading">
    <QuiltPicture details={@quilt.details}/>
    <div class="tight">
      <h1>{@quilt.details.title}</h1>
      <p class="muted">
        if not @page.is_mine { "{@quilt.customer} · " }
        {words.size_and_style(@quilt.details)}
      </p>
      <StatusBadge quilt={@quilt}/>
    </div>
  </div>
  if @quilt.status is not :withdrawn { <Steps status={@quilt.status}/> }
  <div class="quilt-columns">
    <div class="stack">
      if @page.is_mine { <CustomerPanel page={@page} today={@me.today}/> }
      if @me.role is :quilter { <QuilterPanel page={@page} today={@me.today}/> }
    </div>
    <aside class="stack">
      <Facts quilt={@quilt} today={@me.today}/>
      if @page.may_edit { <a href="/quilts/{id}/edit">"Change the description"</a> }
      if @page.may_withdraw { <WithdrawButton quilt={@quilt}/> }
      if @me.role is :quilter and @quilt.status.is_open() { <SendBackButton quilt={@quilt}/> }
    </aside>
    <History quilt={@quilt} happenings={@happenings} is_mine={@page.is_mine} today={@me.today}/>
  </div>
}

view Facts(quilt: Summary, today: Date) {
  <dl class="facts">
    <div><dt>"Asked for"</dt><dd>{words.day(quilt.wanted, today)}</dd></div>
    if quilt.drop_off is some(day) {
      <div><dt>"Drop-off day"</dt><dd>{words.day(day, today)}</dd></div>
    }
    if quilt.hours_done > 0 {
      <div><dt>"Stitched"</dt><dd>{hours.text(quilt.hours_done)}</dd></div>
    }
    if quilt.hours_left is some(left) {
      <div><dt>"Still to stitch"</dt><dd>{hours.text(left)}</dd></div>
    }
    if not quilt.details.notes.is_blank() {
      <div class="notes"><dt>"Notes"</dt><dd class="as-typed">{quilt.details.notes}</dd></div>
    }
  </dl>
}
