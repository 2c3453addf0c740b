// A customer's first screen. The quilter is sent on to hers.
import icons { Icon }
import router
import time { Date }
import ../../src/account
import ../../src/quilts
import ../../src/summary { Summary }
import ./layout { Shell }
import ./progress { StitchedBar }
import ./quilt_picture { QuiltPicture }
import ./status_badge { StatusBadge }
import ./words

view MyQuilts() at "/" in Shell {
  live me = await Server.account.me()
  live mine = await Server.quilts.mine()

  task go_to_workroom {
    run while @me.role is :quilter

    router.replace("/workroom")
  }

  if @me.role is :quilter { return }
  <title>"My quilts"</title>
  <header>
    <h1>"My quilts"</h1>
    <a class="button primary" href="/quilts/new"><Icon name={icons.plus}/>"Add a quilt"</a>
  </header>
  if @mine.is_empty() {
    <div class="empty">
      <h2>"No quilts here yet"</h2>
      <p>"Tell us about your top and when you need it, and we'll find you a date."</p>
    </div>
  }
  <ul class="quilt-cards">
    for quilt in @mine { <QuiltCard quilt={quilt} today={@me.today}/> }
  </ul>
}

view QuiltCard(quilt: Summary, today: Date) {
  <li class="card quilt-card">
    <QuiltPicture details={quilt.details}/>
    <div class="tight">
      <h2><a href="/quilts/{quilt.id}">{quilt.details.title}</a></h2>
      <p class="muted">{words.size_and_style(quilt.details)}</p>
      <StatusBadge quilt={quilt}/>
      if quilt.due is some(due) {
        <p>"Promised for " <b>{words.day(due, today)}</b></p>
        if quilt.hours_done > 0 { <StitchedBar quilt={quilt}/> }
      } else if quilt.status.is_open() {
        <p>"Asked for {words.day(quilt.wanted, today)}"</p>
      }
      if quilt.drop_off is some(day) { <p>"Drop-off day: {words.day(day, today)}"</p> }
    </div>
  </li>
}
