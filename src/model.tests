// Small drawn weeks, and a slow model of a quilter who works through them an hour at a time. The
// model asks nothing of the code that it checks.
import random
import time { Date }
import server/store
import ../share/hours { DayHours, Hours }
import ./job { Job }
import ./schedule { Calendar, Promise }
import ./state { Jobs }

// A few hours or days. With so few values, drawn cases are often close calls.
pub type Few = Int where 0 <= it <= 6

// `days` starts today.
pub fn calendar_of(days: [Few], today: time.DayNumber = 0) -> Calendar {
  later_days: List<DayHours> = days[1..].map(hours => Hours.units(hours * 10))
  Calendar { today, left_today: Hours.units(days[0] * 10), later_days }
}

// Draws a week's hours and its promises. The first is for day 3 or 4, the second is for day 6, and
// most of the rest share day 5, often with too few hours.
pub fn crowded(edit rng: random.Rng) -> (List<Few>, List<Promise>) {
  days: List<Few> = List.filled_by(7, _ => 1 + rng.below(4))
  var promises = List<Promise>()
  for i in 0..4 + rng.below(3) {
    due = if i == 0 { 3 + rng.below(2) } else if i == 1 { 6 } else { 5 - rng.below(8) / 6 }
    hours = 1 + rng.below(if i == 2 { 14 } else { 4 })
    drop_off: time.DayNumber? = if i == 2 or rng.below(5) == 0 { none } else { rng.below(due) }
    promises.push(Promise { quilt_id: "{i}", due, hours_left: Hours.units(hours * 10), drop_off })
  }

  (days, promises)
}

// Plays out each hour, with `promises[asked]` last among those that share its date. Returns the
// hours that it's short of. `days` starts today.
pub fn played_shortfall(days: [Few], promises: [Promise], asked: Int) -> Int {
  due = promises[asked].due
  var left = promises.map(it => it.hours_left.units / 10)
  for day, hours in days {
    if day > due { break }
    for _ in 0..hours {
      at_hand = List
        .filled_by(promises.size, i => i)
        .filter(i => { left[i] > 0 and day > (promises[i].drop_off else -1) })

      if at_hand.min_by(i => (promises[i].due, i == asked)) is some(next) { left[next] -= 1 }
    }
  }

  if left[asked] == 0 { return 0 }
  List.filled_by(left.size, i => if promises[i].due <= due { left[i] } else { 0 }).sum()
}

// Whether `before[asked]` is flagged, shares its date, and would be shorter among `after` if those
// that share it went smallest first. The two lists have it in the same position.
pub fn is_set_back_in_tie(days: [Few], before: [Promise], after: [Promise], asked: Int) -> Bool {
  own = before[asked]
  if played_shortfall(days, before, asked) == 0 { return false }
  if before.count(it => it.due == own.due) == 1 { return false }
  shortfalls = [before, after].map(promises => {
    played_shortfall(
      days,
      promises.map(it => {
        is_behind = it.due == own.due
          and (it.hours_left.units, it.quilt_id[..]) > (own.hours_left.units, own.quilt_id[..])
        Promise { ..it, due: if is_behind { 99 } else { it.due } }
      }),
      asked,
    )
  })

  shortfalls[1] > shortfalls[0]
}

pub fn job_for(promise: Promise) -> Job {
  due = Date.from_day_number(promise.due)
  Job {
    customer_id: "ann",
    requested_at: Moment.epoch(),
    wanted: due,
    stage: :promised(due, promise.hours_left),
    drop_off: promise.drop_off.map(day => Date.from_day_number(day)),
  }
}

pub fn jobs_for(promises: [Promise]) -> Jobs {
  var jobs: Jobs = store.Table()
  for promise in promises { jobs.insert(promise.quilt_id, job_for(promise)) }
  jobs
}
