import random

// Today is day 0, and there are four hours on each of the next ten days.
fn steady(promises: List<Promise>, left_today: DayHours = 0) -> Schedule {
  Schedule { calendar: Calendar { today: 0, left_today, later_days: List.filled(10, 4) }, promises }
}

fn promised(due: Day, hours_left: JobHours) -> Promise {
  Promise { quilt_id: "due on {due}", due, hours_left }
}

fn asking(hours_left: JobHours, held: Day? = none) -> Request {
  Request {
    quilt_id: "new",
    hours_left,
    held: held.map(due => Promise { quilt_id: "new", due, hours_left }),
  }
}

test "the wanted day is offered if it fits, and otherwise the first that does" {
  expect steady([]).earliest_fit(asking(8), 5) == 5
  expect steady([]).earliest_fit(asking(8), 1) == 2
  expect steady([]).earliest_fit(asking(8.1), 1) == 3
  expect steady([]).earliest_fit(asking(1), -30) == 1
  expect steady([]).earliest_fit(asking(40), 1) == 10
  expect steady([]).earliest_fit(asking(40.1), 1) is none
  expect steady([]).earliest_fit(asking(1), 11) is none
}

test "a rush goes ahead of a promise only if that has the hours to spare" {
  booked = steady([promised(5, 16)])
  expect booked.earliest_fit(asking(4), 1) == 1
  expect booked.earliest_fit(asking(4.1), 1) == 6
}

test "nothing goes ahead of a promise that's at risk, however far off it is" {
  expect steady([promised(8, 33)]).earliest_fit(asking(0.1), 1) == 9
}

test "today's hours can save a promise, but aren't offered" {
  booked = steady([promised(1, 7)], left_today: 3)
  expect not booked.is_at_risk(booked.promises[0])
  expect steady([], left_today: 8).earliest_fit(asking(6), 1) == 2
}

test "an overdue quilt is at risk, and still takes its hours" {
  booked = steady([promised(-1, 6)], left_today: 8)
  expect booked.shortfall(booked.promises[0]) == 6
  expect booked.earliest_fit(asking(4), 1) == 3
}

test "two quilts that are due together are both at risk if there's only time for one" {
  booked = steady([promised(2, 5), promised(2, 4), promised(3, 3)])
  expect booked.promises.map(it => booked.is_at_risk(it)) == [true, true, false]
}

test "a promise can move later without falling behind one that was already waiting for it" {
  others = steady([promised(8, 33)])
  expect others.earliest_fit(asking(10, held: 2), 2) == 3
}

test "a promise can't jump ahead of one that shares its day and its risk" {
  expect steady([promised(3, 10)]).earliest_fit(asking(4, held: 3), 1) == 4
}

// ## Against a quilter who works through the quilts an hour at a time

pub type Few = Int where 0 <= it <= 6
data Drawn { due: Few, hours: Few }

// Returns how many hours she has worked when each promise is finished, in the order given. Of those
// that are due together, she starts with the one that's given first.
fn hours_taken(promises: [Promise]) -> List<Int> {
  var taken = List.filled(promises.size, 0), used = 0
  for i in List.filled_by(promises.size, i => i).sorted_by(i => promises[i].due) {
    used += promises[i].hours_left.units / 10
    taken[i] = used
  }

  taken
}

// Returns the day on which each promise is finished, or 99 if it never is. `days` starts tomorrow.
fn stitch(days: [Few], promises: [Promise], left_today: Few = 0) -> List<Day> {
  var slots = List.filled(left_today, 0)
  for i, hours in days { slots.grow_by(hours, i + 1) }
  hours_taken(promises).map(used => slots.get(used - 1) else 99)
}

test "the schedule agrees with working through the quilts" (
  days: [Few; 6],
  drawn: List<Drawn>,
  new: Drawn,
) {
  promises =
    drawn[..min(drawn.size, 4)].map(it => promised(it.due, Hours.units(it.hours * 10 + 10)))
  later_days: List<DayHours> = days.map(hours => Hours.units(hours * 10))
  booked = Schedule { calendar: Calendar { today: 0, left_today: 0, later_days }, promises }

  finished = stitch(days, promises)
  for promise in promises {
    is_any_late_that_day = any i in 0..promises.size {
      promises[i].due == promise.due and finished[i] > promise.due
    }

    expect booked.is_at_risk(promise) == is_any_late_that_day
  }

  request = asking(Hours.units(new.hours * 10 + 10))
  works = [1, 2, 3, 4, 5, 6].filter(day => {
    all = promises + [promised(day, request.hours_left)]
    then = stitch(days, all)
    every i in 0..all.size { all[i].due < day or then[i] <= all[i].due }
  })

  expect booked.earliest_fit(request, new.due) == works.first_where(day => day >= new.due)
}

// Every date here is a day earlier than it's drawn, so some are today's, and some are overdue.
test "moving a date agrees with working through the quilts, with some of today left" (
  days: [Few; 6],
  left_today: Few,
  drawn: List<Drawn>,
  moving: Drawn,
) {
  promises =
    drawn[..min(drawn.size, 4)].map(it => promised(it.due - 1, Hours.units(it.hours * 10 + 10)))
  later_days: List<DayHours> = days.map(hours => Hours.units(hours * 10))
  calendar = Calendar { today: 0, left_today: Hours.units(left_today * 10), later_days }
  others = Schedule { calendar, promises }

  finished = stitch(days, promises, left_today: left_today)
  for promise in promises {
    is_any_late_that_day = any i in 0..promises.size {
      promises[i].due == promise.due and finished[i] > promise.due
    }

    expect others.is_at_risk(promise) == is_any_late_that_day
  }

  hours: JobHours = Hours.units(moving.hours * 10 + 10)
  for held in [none, some(moving.due - 1)] {
    works = [1, 2, 3, 4, 5, 6].filter(day => can_move(days, promises, hours, held, day))
    for day in -1..=7 {
      request = asking(hours, held: held)
      expect others.fits(request, day) == works.has(day)
      expect others.earliest_fit(request, day) == works.first_where(it => it >= day)
    }
  }
}

// She does no more today, and each tie goes the worst way for whoever is asked about.
fn can_move(days: [Few], others: List<Promise>, hours: JobHours, held: Day?, day: Day) -> Bool {
  if stitch(days, others + [promised(day, hours)])[others.size] > day { return false }

  before = hours_taken(if held is some(due) { others + [promised(due, hours)] } else { others })
  moved = [promised(day, hours)] + others
  (after, finished) = (hours_taken(moved), stitch(days, moved))
  every i in 0..others.size {
    finished[i + 1] <= others[i].due or after[i + 1] <= before[i]
  }
}

// ## Tops that are still to come

fn coming(drop_off: time.DayNumber, due: Day, hours_left: JobHours) -> Promise {
  Promise { ..promised(due, hours_left), drop_off }
}

test "a top gets hours only from the day after its drop-off day" {
  expect steady([], left_today: 8).earliest_fit(Request { ..asking(8), drop_off: 4 }, 1) == 6
  expect steady([]).earliest_fit(Request { ..asking(0.1), drop_off: 10 }, 1) is none
  booked = steady([coming(0, 1, 5)], left_today: 8)
  expect booked.shortfall(booked.promises[0]) == 1
}

test "a promise that waits for its top holds up only the rushes that would make it shorter" {
  booked = steady([coming(4, 6, 12), promised(6, 4)])
  expect booked.promises.map(it => booked.shortfall(it)) == [4, 0]
  expect booked.earliest_fit(asking(12), 1) == 3
  expect booked.earliest_fit(asking(12.1), 1) == 8
}

test "a promise can't jump a tie for the hours that a top is waiting for" {
  others = steady([coming(1, 3, 8)])
  expect others.earliest_fit(asking(4, held: 3), 1) == 1
  expect others.earliest_fit(asking(8, held: 3), 1) == 4
}

// Plays out each hour, with `promises[asked]` last among those that share its date. Returns the
// hours that it's short of. `days` starts today.
pub fn played_shortfall(days: [Few], promises: [Promise], asked: Int) -> Int {
  due = promises[asked].due
  var left = promises.map(it => it.hours_left.units / 10)
  for day, hours in days {
    if day > due { break }
    for _ in 0..hours {
      at_hand = List
        .filled_by(promises.size, i => i)
        .filter(i => { left[i] > 0 and day > (promises[i].drop_off else -1) })

      if at_hand.min_by(i => (promises[i].due, i == asked)) is some(next) { left[next] -= 1 }
    }
  }

  if left[asked] == 0 { return 0 }
  List.filled_by(left.size, i => if promises[i].due <= due { left[i] } else { 0 }).sum()
}

// Whether `before[asked]` is flagged, shares its date, and would be shorter among `after` if those
// that share it went smallest first. The two lists have it in the same position.
pub fn is_set_back_in_tie(days: [Few], before: [Promise], after: [Promise], asked: Int) -> Bool {
  own = before[asked]
  if played_shortfall(days, before, asked) == 0 { return false }
  if before.count(it => it.due == own.due) == 1 { return false }
  shortfalls = [before, after].map(promises => {
    played_shortfall(
      days,
      promises.map(it => {
        is_behind = it.due == own.due
          and (it.hours_left.units, it.quilt_id[..]) > (own.hours_left.units, own.quilt_id[..])
        Promise { ..it, due: if is_behind { 99 } else { it.due } }
      }),
      asked,
    )
  })

  shortfalls[1] > shortfalls[0]
}

fn played_fit(days: [Few], others: List<Promise>, request: Request, day: Day) -> Bool {
  after = others + [Promise { ..promised(day, request.hours_left), drop_off: request.drop_off }]
  before = if request.held is some(held) { others + [held] } else { copy others }
  for today in [days[0], 0] {
    var hours: List<Few> = [today]
    hours.extend(days[1..])
    if played_shortfall(hours, after, others.size) > 0 { return false }
    for i, other in others {
      short = played_shortfall(hours, after, i)
      if short > played_shortfall(hours, before, i) { return false }
      is_jumped = request.held?.due == other.due and day < other.due
      if is_jumped and short > played_shortfall(hours, others, i) { return false }
    }
  }

  every i in 0..others.size { not is_set_back_in_tie(days, before, after, i) }
}

// Draws overdue quilts too. A top is still to come only if its day is from today, and before `due`.
fn drawn_promise(drawn: Drawn, drop_off: Few) -> Promise {
  promise = promised(drawn.due - 1, Hours.units(drawn.hours * 10 + 10))
  if 1 <= drop_off <= promise.due { Promise { ..promise, drop_off: drop_off - 1 } } else { promise }
}

test "with drop-off days, flags and offers agree with playing out each hour" (seed: u32) {
  // The generator's own values are too often at the ends of their ranges to make a close call.
  var rng = random.new(seed)
  for _ in 0..10 {
    days: List<Few> = List.filled_by(7, _ => rng.below(7))
    drawn = List.filled_by(1 + rng.below(5), _ => {
      drawn_promise(Drawn { due: rng.below(7), hours: rng.below(7) }, rng.below(6))
    })

    (moving, promises) = (drawn[0], drawn[1..].map(it => copy it))
    later_days: List<DayHours> = days[1..].map(hours => Hours.units(hours * 10))
    calendar = Calendar { today: 0, left_today: Hours.units(days[0] * 10), later_days }
    others = Schedule { calendar, promises }
    for i, promise in promises {
      expect others.shortfall(promise).units == played_shortfall(days, promises, i) * 10
    }

    drop_off: time.DayNumber? = if rng.below(3) == 0 { none } else { rng.below(5) }
    for held in [none, some(moving)] {
      request = Request { ..asking(moving.hours_left), drop_off, held }
      works = [1, 2, 3, 4, 5, 6].filter(day => played_fit(days, promises, request, day))
      for day in -1..=7 {
        expect others.fits(request, day) == works.has(day)
        expect others.earliest_fit(request, day) == works.first_where(it => it >= day)
      }
    }
  }
}

// ## Flagged quilts that share a date

// `days` starts today.
pub fn calendar_of(days: [Few]) -> Calendar {
  later_days: List<DayHours> = days[1..].map(hours => Hours.units(hours * 10))
  Calendar { today: 0, left_today: Hours.units(days[0] * 10), later_days }
}

// Draws a week's hours and its promises. The first is for day 3 or 4, the second is for day 6, and
// most of the rest share day 5, often with too few hours.
pub fn crowded(edit rng: random.Rng) -> (List<Few>, List<Promise>) {
  days: List<Few> = List.filled_by(7, _ => 1 + rng.below(4))
  var promises = List<Promise>()
  for i in 0..4 + rng.below(3) {
    due = if i == 0 { 3 + rng.below(2) } else if i == 1 { 6 } else { 5 - rng.below(8) / 6 }
    hours = 1 + rng.below(if i == 2 { 14 } else { 4 })
    drop_off: time.DayNumber? = if i == 2 or rng.below(5) == 0 { none } else { rng.below(due) }
    promises.push(Promise { quilt_id: "{i}", due, hours_left: Hours.units(hours * 10), drop_off })
  }

  (days, promises)
}

test "in a crowded week, offers for each drop-off day agree with playing out each hour" (
  seed: u32,
) {
  var rng = random.new(seed)
  (days, promises) = crowded(edit rng)
  others = Schedule { calendar: calendar_of(days), promises: promises[1..] }
  for drop_off in 0..4 {
    request = Request {
      quilt_id: "0",
      hours_left: promises[0].hours_left,
      drop_off,
      held: promises[0],
    }

    works = [1, 2, 3, 4, 5, 6].filter(day => played_fit(days, others.promises, request, day))
    for day in 0..=7 {
      expect others.fits(request, day) == works.has(day)
      expect others.earliest_fit(request, day) == works.first_where(it => it >= day)
    }
  }
}
