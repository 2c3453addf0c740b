// Why swaps.stet grants just the swaps that fit. Nothing here runs.
part of swaps

// There's only one way to exchange two dates, so trying it settles the question.
proof fn one_exchange_decides(
  before: Jobs,
  after: Jobs,
  calendar: Calendar,
  sooner_id: Text,
  later_id: Text,
) {
  require are_exchanged(before, after, sooner_id, later_id)
  claim swap_fits(before, calendar, sooner_id, later_id)
    == is_harmless_swap(before, after, calendar, sooner_id, later_id)

  prove every other: Jobs {
    if are_exchanged(before, other, sooner_id, later_id) {
      is_harmless_swap(before, other, calendar, sooner_id, later_id)
        == is_harmless_swap(before, after, calendar, sooner_id, later_id)
    }
  } by {
    prove every id: Text { identical(other.row(id), after.row(id)) }
    prove every row in other.entries() {
      any it in after.entries() { identical(it, row) }
    }

    prove every row in after.entries() {
      any it in other.entries() { identical(it, row) }
    }

    same_members_sorted(other.entries(), after.entries(), (x, y) => x.0 < y.0)
  }
}
