// Why swaps.stet grants just the swaps that fit. Nothing here runs.
part of swaps

// There's only one way to exchange two dates, so trying it settles the question.
proof fn one_exchange_decides(
  before: Jobs,
  after: Jobs,
  calendar: Calendar,
  sooner_id: Text,
  later_id: Text,
) {
  require are_exchanged(before, after, sooner_id, later_id)
  claim swap_fits(before, calendar, sooner_id, later_id)
    == is_harmless_swap(before, after, calendar, sooner_id, later_id)

  prove every other: Jobs {
    if are_exchanged(before, other, sooner_id, later_id) {
      is_harmless_swap(before, other, calendar, sooner_id, later_id)
        == is_harmless_swap(before, after, calendar, sooner_id, later_id)
    }
  } by {
    prove every id: Text { identical(other.row(id), after.row(id)) }
    prove every row in other.entries() {
      any it in after.entries() { identical(it, row) }
    }

    prove every row in after.entries() {
      any it in other.entries() { identical(it, row) }
    }

    same_members_sorted(other.entries(), after.entries(), (x, y) => x.0 < y.0)
  }
}

// A swap is harmless just if each promise, taken by itself, is spared. `was` and `all` have the
// promises before and after it, and `others` lacks the quilt that has gone ahead.
proof fn each_promise_decides(
  before: Jobs,
  after: Jobs,
  was: Schedule,
  all: Schedule,
  others: Schedule,
  sooner_id: Str,
  later_id: Str,
) {
  spec calendar = all.calendar
  spec held = before.row(later_id)?.due()?.day_number()

  require was.calendar == calendar and saved_schedule.is_read_from(was, before, none)
  require saved_schedule.is_read_from(all, after, none)
  require others.calendar == calendar and saved_schedule.is_read_from(others, after, later_id)
  require after.row(sooner_id)?.promise(sooner_id, calendar.today) is not none
    and after.row(later_id)?.promise(later_id, calendar.today) is some(ahead)
    and held is some(left)
    and ahead.due < left

  spec is_enough = every promise in all.promises {
    is_spared(
      promise,
      was,
      all,
      others,
      held,
      promise.quilt_id == sooner_id or promise.quilt_id == later_id,
    )
  }

  claim is_harmless_swap(before, after, calendar, sooner_id, later_id) == is_enough

  prove every basis: Basis, promise: Promise {
    lacking(all.promises, calendar, basis, promise)
      <= lacking(all.promises, calendar, :from_tomorrow, promise)
  } by {
    backlog.from_tomorrow_is_the_worst(all.promises, calendar, basis, promise)
  }

  // The schedule has just the saved promises, so what's found of those holds of the table.
  prove every id: Text, basis: Basis {
    if is_enough and after.row(id)?.promise(id, calendar.today) is some(promise) {
      shortfall(after, calendar, basis, id)
        <= if id == sooner_id or id == later_id {
          0
        } else {
          lacking(standing(before, calendar.today, none), calendar, basis, promise)
        }
    }
  } by {
    if after.row(id)?.promise(id, calendar.today) is some(promise) {
      prove all.promises.has(promise) and promise.quilt_id == id
      prove shortfall(after, calendar, basis, id) == lacking(all.promises, calendar, basis, promise)
    }
  }

  prove every promise in standing(after, calendar.today, later_id) { all.promises.has(promise) }
  prove if is_enough {
    booking.jumps_no_tie(
      after,
      calendar,
      later_id,
      held,
      after.row(later_id)?.due()?.day_number() else 0,
    )
  }

  prove every basis: Basis {
    if is_enough {
      booking.is_harmless(before, after, calendar, basis, sooner_id)
    }
  }

  prove every basis: Basis {
    if is_enough {
      booking.is_harmless(before, after, calendar, basis, later_id)
    }
  }

  prove if is_enough {
    is_harmless_swap(before, after, calendar, sooner_id, later_id)
  }

  // And no harmless swap is refused.
  prove if is_harmless_swap(before, after, calendar, sooner_id, later_id) { is_enough } by {
    prove every promise in all.promises {
      after.row(promise.quilt_id)?.promise(promise.quilt_id, calendar.today) == promise
        and every basis: Basis {
          shortfall(after, calendar, basis, promise.quilt_id)
            == lacking(all.promises, calendar, basis, promise)
        }
    }

    prove every promise in all.promises {
      promise.quilt_id == later_id or standing(after, calendar.today, later_id).has(promise)
    }
  }
}

spec fn is_spared(
  promise: Promise,
  was: Schedule,
  all: Schedule,
  others: Schedule,
  held: Day?,
  is_moved: Bool,
) -> Bool {
  short = lacking(all.promises, all.calendar, :from_tomorrow, promise)
  is_harmed = any basis: Basis {
    lacking(all.promises, all.calendar, basis, promise)
      > lacking(was.promises, was.calendar, basis, promise)
  }

  is_jumped_tie = promise.due == held
    and short > lacking(others.promises, others.calendar, :from_tomorrow, promise)
  short == 0 or not (is_moved or is_harmed or is_jumped_tie)
}
