// The steps that scenes share. A scene runs inside `play`, from main.tests, and begins on Monday,
// March 1. Days are given as days of March.
//
// `Server.FILE.NAME(…)` makes the call that the page would. A client's `send` sends it and returns
// the result, or fails as it would on the page. `post_call` returns the whole reply.
import calls { Edit, ExportCall, Seen }
import tasks
import test_tabs { BrowserTab }
import time { Date }
import extra/data_table { Query }
import server/scenarios {
  Call, Checkpoint, Reply, TestClient, anonymous, as_user, becomes_true, checkpoint, last_as_reply,
  wait,
}
import ../share/dates
import ../share/events { Event }
import ../share/hours { JobHours, SessionHours, Week }
import ../share/joining { anyone_may_join }
import ../share/quilt { Details }
import ./account
import ./history
import ./offers { Offer }
import ./people
import ./quilts
import ./reset
import ./risks
import ./roles { Role }
import ./studio { Settings }
import ./summary { Summary }
import ./swaps { Swap }
import ./tops { CheckIn }
import ./weeks
import ./work
import ./workroom

// ## Time

// A day past the 31st is in a later month.
pub fn march(day: Int) -> Date {
  dates.days_after(Date { year: 2027, month: 3, day: 1 }, day - 1)
}

// Waits until that time on that day of March.
pub fn wait_until(date: Int, hour: Int, minute: Int) {
  wait(march(date).start_of_day() + 1h * hour + 1m * minute - Clock.now())
}

// ## People

pub fn joined(name: Str) -> TestClient {
  if not anyone_may_join { return invited(name).0 }
  since = checkpoint()
  _ = post_join(name, none)
  as_user(name).with_login(post_join(name, mailed_code(name, since)))
}

pub fn post_join(name: Str, code: Text?) -> Reply {
  anonymous().post_call(Server.account.join(name, "{name}@example.com", "a-password", code))
}

// The settings in `play` add the quilter, who is `signed_in("quilter")`.
pub fn signed_in(name: Str) -> TestClient {
  signing_in = Server.account.sign_in("{name}@example.com", "a-password")
  as_user(name).with_login(anonymous().post_call(signing_in))
}

// Returns someone who has accepted the quilter's invitation, and their account's id.
pub fn invited(name: Str, role: Role = :customer) -> (TestClient, Text) {
  quilter = signed_in("quilter")
  anonymous().send(Server.reset.set_password(invite_as(quilter, name, role), "a-password"))
  (signed_in(name), id_of(quilter, name))
}

// Only sends the invitation. Returns the code in the link that they're mailed.
pub fn invite_as(staff: TestClient, name: Str, role: Role) -> Text {
  since = checkpoint()
  staff.send(Server.people.invite(name, "{name}@example.com", role))
  mailed_code(name, since)
}

pub fn id_of(staff: TestClient, name: Str) -> Text {
  found = staff.send(Server.people.list(Query { search: "{name}@" })).rows
  copy (found.first_where(it => it.email == "{name}@example.com") else panic("not listed")).id
}

pub fn disable(quilter: TestClient, name: Str, is_disabled: Bool = true) {
  quilter.send(Server.people.set_disabled(id_of(quilter, name), is_disabled))
}

pub fn join_by_form(tab: BrowserTab, name: Str) {
  if not anyone_may_join {
    _ = invited(name)
    return sign_in_by_form(tab, name, "a-password")
  }

  tab.click("Create an account")
  tab.type("Email", "{name}@example.com")
  tab.type("Name", name)
  tab.type("Password", "a-password")
  since = checkpoint()
  tab.click("Join")
  tab.type("Code", mailed_code(name, since))
  tab.click("Join")
}

pub fn sign_in_by_form(tab: BrowserTab, name: Str, password: Str) {
  tab.type("Email", "{name}@example.com")
  tab.type("Password", password)
  tab.click("Sign in")
}

// ## Mail

// Returns the code in the newest mail to them, which starts with that or with a link that ends in
// it.
pub fn mailed_code(name: Str, since: Checkpoint) -> Text {
  to_them: Text = "MAIL {name.lower_ascii()}@example.com"
  expect becomes_true(20s, () => not since.outgoing_calls(to_them).is_empty())
  line = copy last_as_reply(since.outgoing_calls(to_them)).body.lines()[0]
  Text(line.cut('#').1 else line)
}

// The first line of each mail that they've been sent, once any that's on its way has come.
pub fn mail_to(name: Str, since: Checkpoint) -> List<Text> {
  wait(1m)
  since.outgoing_calls("MAIL {name}@example.com").map(mail => Text(mail.body.lines()[0]))
}

pub const top_is_late: Text = "Your top is late, so your quilt's date is on hold."

// ## The studio

// Signs the quilter in, and gives her four hours on each weekday.
pub fn working_quilter() -> TestClient {
  quilter = signed_in("quilter")
  usual = quilter.send(Server.weeks.list(0)).usual
  _ = quilter.send(Server.weeks.set_usual(Edit.of(usual, [4, 4, 4, 4, 4, 0, 0])))
  quilter
}

pub fn set_week(quilter: TestClient, monday: Date, days: Week) {
  saved = quilter.send(Server.weeks.list(0)).weeks.first_where(week => week.monday == monday)
  _ = quilter.send(Server.weeks.set(monday, Edit.of(saved?.days else days, days)))
}

pub fn set_zone(quilter: TestClient, time_zone: Text) {
  saved = quilter.send(Server.studio.settings())
  _ = quilter.send(Server.studio.save(Edit.of(saved, Settings { ..saved, time_zone })))
}

// ## New quilts

pub fn described(title: Str) -> Details { Details { title, width: 60, length: 80 } }

// Returns the id of a new quilt that the quilter has estimated.
pub fn estimated(
  quilter: TestClient,
  customer: TestClient,
  title: Str,
  hours: JobHours,
  wanted: Int,
) -> Text {
  id = customer.send(Server.quilts.add(described(title), march(wanted)))
  estimate_as(quilter, id, hours)
  id
}

// Returns the id of a new quilt that's promised for that day of March.
pub fn promised(
  quilter: TestClient,
  customer: TestClient,
  title: Str,
  hours: JobHours,
  due: Int,
) -> Text {
  id = estimated(quilter, customer, title, hours, due)
  customer.send(accepting(id, march(due)))
  id
}

// Returns the id of a new quilt that has a drop-off day and an estimate.
pub fn estimated_ahead(
  quilter: TestClient,
  customer: TestClient,
  title: Str,
  hours: JobHours,
  drop_off: Int = 1,
  wanted: Int = 2,
) -> Text {
  id = customer.send(Server.quilts.add(described(title), march(wanted), march(drop_off)))
  estimate_as(quilter, id, hours)
  id
}

// The same, and promised for that day of March.
pub fn booked_ahead(
  quilter: TestClient,
  customer: TestClient,
  title: Str,
  hours: JobHours,
  drop_off: Int = 1,
  due: Int = 2,
) -> Text {
  id = estimated_ahead(quilter, customer, title, hours, drop_off: drop_off, wanted: due)
  customer.send(accepting(id, march(due)))
  id
}

// Its top should come on Tuesday the 2nd, and it's promised for Friday the 5th.
pub fn rings_for_friday(quilter: TestClient, ann: TestClient) -> Text {
  booked_ahead(quilter, ann, "Rings", 8, drop_off: 2, due: 5)
}

// ## What a customer does

pub fn accepting(id: Str, date: Date, replaces: Date? = none) -> ExportCall<()> {
  accepting_offer(Offer { quilt_id: id, date, replaces })
}

pub fn accepting_offer(offer: Offer) -> ExportCall<()> { Server.offers.accept(Seen.of(offer)) }

// Accepts whatever they're being offered.
pub fn accept_offer(customer: TestClient, id: Str) {
  customer.send(accepting_offer(offer_to(customer, id)))
}

pub fn asking_to_bring(id: Str, drop_off: Int, wanted: Int) -> ExportCall<()> {
  Server.tops.ask_for(id, march(drop_off), march(wanted))
}

// Each quilt is given with the day of March that its customer saw.
pub fn swapping(id: Str, due: Int, other_id: Str, other_due: Int) -> ExportCall<()> {
  swap = Swap { quilt_id: id, due: march(due), other_id, other_due: march(other_due) }
  Server.swaps.confirm(Seen.of(swap))
}

pub const no_hours: Text = "there aren't enough free hours for that swap"

// Tries the swap from each quilt's side, and sees that nothing changes.
pub fn expect_no_swap(customer: TestClient, id: Text, other_id: Text, why: Str) {
  before = [id, other_id].map(it => (shown(customer, it), events(customer, it)))
  days = due_days(customer, [id, other_id])
  for call in [swapping(id, days[0], other_id, days[1]), swapping(other_id, days[1], id, days[0])] {
    expect customer.send(call) fails e and e.kind is :invalid and e.message.contains(why)
  }

  expect [id, other_id].map(it => (shown(customer, it), events(customer, it))) == before
}

// ## What the quilter does

pub fn estimate_as(client: TestClient, id: Str, hours: JobHours) {
  client.send(Server.work.estimate(Seen.of(shown(client, id)), hours))
}

pub fn log_as(client: TestClient, id: Str, day: Int, hours: SessionHours) {
  client.send(Server.work.log(Seen.of(shown(client, id)), march(day), hours))
}

pub fn finish_as(client: TestClient, id: Str) {
  client.send(Server.work.finish(Seen.of(shown(client, id)), march(1), none))
}

pub fn checking_in(id: Str, loses: Date? = none) -> ExportCall<()> {
  Server.tops.check_in(Seen.of(CheckIn { quilt_id: id, loses }))
}

pub fn check_in_as(client: TestClient, id: Str) { client.send(checking_in(id)) }

// ## Races

// Sends the calls at once, and returns each one's status. The scene is run again for each order of
// the server's tasks that's tried. Earlier mail goes out first, unless it's `during_mail`, so that
// those orders are spent on the calls.
pub fn race(racers: [Call], during_mail: Bool = false) -> List<Int> {
  if not during_mail { wait(1m) }
  simulate(only: [], () => tasks.map_index(racers.size, i => racers[i].send().status()))
}

// ## What they see

pub fn shown(client: TestClient, id: Str) -> Summary { client.send(Server.quilts.one(id)).quilt }

// The days of March that they're promised for.
pub fn due_days(client: TestClient, ids: [Text]) -> List<Int> {
  ids.map(id => shown(client, id).due?.day else 0)
}

pub fn offer_to(customer: TestClient, id: Str) -> Offer {
  customer.send(Server.quilts.one(id)).offers.asked else panic("there's an offer")
}

// The date of their offer, if they have one.
pub fn offered(customer: TestClient, id: Str) -> Date? {
  customer.send(Server.quilts.one(id)).offers.asked?.date
}

// With the oldest first.
pub fn events(client: TestClient, id: Str) -> List<Event> {
  client.send(Server.history.of(id)).reversed().map(it => copy it.event)
}

// Each as in "Rings 4.0", with the hours that it's short of.
pub fn flags(quilter: TestClient) -> List<Text> {
  quilter.send(Server.risks.endangered()).map(it => "{it.title} {it.shortfall}")
}

// The next seven days of the plan, each as in "11: 4.0", with its day of the month and its hours.
pub fn planned(quilter: TestClient, id: Str) -> List<Text> {
  quilter.send(Server.workroom.overview()).coming_days.flat_map(day => {
    day.tasks.filter(it => it.quilt_id == id).map(it => "{day.date.day}: {it.hours}")
  })
}

pub fn every_quilt(quilter: TestClient) -> List<Summary> {
  found = quilter.send(Server.workroom.all_quilts(Query { page_size: 1_000 }))
  expect found.rows.size == found.total
  found.rows
}
