// The quilter has four hours on each weekday, and today is Monday, March 1.
import random
import test_tabs { css }
import server/scenarios { TestClient, becomes_true, checkpoint, wait }
import ../share/hours { Hours, JobHours }
import ./main { play }
import ./model { Few, calendar_of, crowded, is_set_back_in_tie, jobs_for, played_shortfall }
import ./offers
import ./quilts
import ./scenes {
  accepting, asking_to_bring, booked_ahead, check_in_as, due_days, estimate_as, estimated, events,
  expect_no_swap, finish_as, flags, joined, log_as, mail_to, march, no_hours, offered, planned,
  promised, race, shown, swapping, wait_until, working_quilter,
}

// Stars is for Wednesday and Rings for Friday, and together they take all the hours from tomorrow.
fn full_week(quilter: TestClient, ann: TestClient) -> (Text, Text) {
  (promised(quilter, ann, "Stars", 8, 3), promised(quilter, ann, "Rings", 8, 5))
}

test "two quilts trade dates in a full week, and can trade back" with scenarios {
  play(() => {
    (quilter, ann) = (working_quilter(), joined("ann"))
    (stars, rings) = full_week(quilter, ann)
    wait(1m)
    since = checkpoint()
    ann.send(swapping(stars, 3, rings, 5))
    for (id, from, to) in [(stars, 3, 5), (rings, 5, 3)] {
      quilt = shown(ann, id)
      expect quilt.due == march(to) and quilt.wanted == march(to)
      expect not quilt.is_at_risk and offered(ann, id) is none
      expect events(ann, id)[3..] == [:swapped(march(from), march(to))]
    }

    expect planned(quilter, rings) == ["1: 4.0", "2: 4.0"]
    expect planned(quilter, stars) == ["3: 4.0", "4: 4.0"]
    wait(2h)
    expect mail_to("ann", since).is_empty() and mail_to("quilter", since).is_empty()

    ann.send(swapping(stars, 5, rings, 3))
    expect due_days(ann, [stars, rings]) == [3, 5]
  })
}

// Ann's Stars has been started and her Rings is booked ahead. The last is Bo's.
fn three_quilts(quilter: TestClient, ann: TestClient, bo: TestClient) -> (Text, Text, Text) {
  stars = promised(quilter, ann, "Stars", 4, 12)
  log_as(quilter, stars, 1, 1.5)
  rings = booked_ahead(quilter, ann, "Rings", 10, drop_off: 4, due: 26)
  (stars, rings, promised(quilter, bo, "Geese", 6, 31))
}

test "estimates, logged work and drop-off days stay with their quilts" with scenarios {
  play(() => {
    (quilter, ann, bo) = (working_quilter(), joined("ann"), joined("bo"))
    (stars, rings, geese) = three_quilts(quilter, ann, bo)
    his = (bo.send(Server.quilts.one(geese)), events(bo, geese))
    ann.send(swapping(rings, 26, stars, 12))
    expect due_days(ann, [stars, rings]) == [26, 12]
    expect shown(ann, rings).hours_left == 10 and shown(ann, rings).drop_off == march(4)
    expect shown(ann, stars).hours_done == 1.5 and shown(ann, stars).hours_left == 2.5
    expect shown(ann, rings).hours_done == 0 and shown(ann, stars).drop_off is none
    expect (bo.send(Server.quilts.one(geese)), events(bo, geese)) == his
  })
}

test "only the customer who owns both quilts can swap them" with scenarios {
  play(() => {
    (quilter, ann, bo) = (working_quilter(), joined("ann"), joined("bo"))
    (stars, rings, geese) = three_quilts(quilter, ann, bo)
    expect bo.send(swapping(stars, 12, rings, 26)) fails e and e.kind is :not_found
    expect quilter.send(swapping(stars, 12, rings, 26)) fails e and e.kind is :forbidden

    // A right guess at Bo's date gets the same as a wrong one.
    missing = ann.post_call(swapping(stars, 12, "nothing", 31))
    for call in [
      swapping(stars, 12, geese, 31),
      swapping(stars, 12, geese, 30),
      swapping(geese, 31, stars, 12),
    ] {
      reply = ann.post_call(call)
      expect reply.status() == 404 and reply.body == missing.body
    }

    expect due_days(quilter, [stars, rings, geese]) == [12, 26, 31]
  })
}

test "a swap needs two promised dates that differ" with scenarios {
  play(() => {
    (quilter, ann) = (working_quilter(), joined("ann"))
    (stars, rings) =
      (promised(quilter, ann, "Stars", 4, 12), promised(quilter, ann, "Rings", 4, 12))
    geese = estimated(quilter, ann, "Geese", 4, 19)
    for id in [stars, rings] {
      expect_no_swap(ann, stars, id, "the same date")
      expect_no_swap(ann, geese, id, "need a promised date")
    }

    ann.send(accepting(geese, march(19)))
    finish_as(quilter, geese)
    expect_no_swap(ann, geese, stars, "need a promised date")
  })
}

test "both dates have to be after today" with scenarios {
  play(() => {
    (quilter, ann) = (working_quilter(), joined("ann"))
    (stars, rings) = (promised(quilter, ann, "Stars", 1, 3), promised(quilter, ann, "Rings", 1, 12))
    wait_until(2, 23, 59)
    ann.send(swapping(stars, 3, rings, 12))
    for day in [3, 4] {
      wait_until(day, 0, 0)
      expect_no_swap(ann, stars, rings, "after today")
    }
  })
}

test "a swap is stopped if either date has changed since it was seen" with scenarios {
  play(() => {
    (quilter, ann) = (working_quilter(), joined("ann"))
    (stars, rings) = full_week(quilter, ann)
    ann.send(Server.offers.ask_for(rings, march(12)))
    ann.send(accepting(rings, march(12), replaces: march(5)))
    for call in [swapping(stars, 3, rings, 5), swapping(rings, 5, stars, 3)] {
      expect ann.send(call) fails e and e.code == "changed_elsewhere"
    }

    expect due_days(ann, [stars, rings]) == [3, 12]
  })
}

test "a quilt can't be swapped while its top is late" with scenarios {
  play(() => {
    (quilter, ann) = (working_quilter(), joined("ann"))
    stars = promised(quilter, ann, "Stars", 4, 12)
    rings = booked_ahead(quilter, ann, "Rings", 4, drop_off: 1, due: 26)
    wait_until(2, 9, 0)
    expect_no_swap(ann, stars, rings, "while its top is late")
    check_in_as(quilter, rings)
    ann.send(swapping(stars, 12, rings, 26))
    expect due_days(ann, [stars, rings]) == [26, 12]
  })
}

test "a quilt can't be swapped until a request for another drop-off day has ended" with scenarios {
  is_taken_back = each(true, false)
  play(() => {
    (quilter, ann) = (working_quilter(), joined("ann"))
    stars = promised(quilter, ann, "Stars", 4, 12)
    rings = booked_ahead(quilter, ann, "Rings", 4, drop_off: 4, due: 26)
    ann.send(asking_to_bring(rings, if is_taken_back { 5 } else { 2 }, 26))
    expect_no_swap(ann, stars, rings, "asking for another drop-off day")
    if is_taken_back { ann.send(asking_to_bring(rings, 4, 26)) } else { wait_until(3, 0, 0) }

    ann.send(swapping(stars, 12, rings, 26))
    expect due_days(ann, [stars, rings]) == [26, 12] and shown(ann, rings).drop_off == march(4)
  })
}

// ## Both dates have to fit

test "a swap can't take the hours that another customer's promise needs" with scenarios {
  play(() => {
    (quilter, ann, bo) = (working_quilter(), joined("ann"), joined("bo"))
    (stars, rings) =
      (promised(quilter, ann, "Stars", 2, 3), promised(quilter, ann, "Rings", 4.1, 12))
    _ = promised(quilter, bo, "Geese", 12, 5)
    expect_no_swap(ann, stars, rings, no_hours)
    estimate_as(quilter, rings, 4)
    ann.send(swapping(stars, 3, rings, 12))
    expect flags(quilter).is_empty()
  })
}

test "a swap is refused unless both of its own quilts would be on time" with scenarios {
  play(() => {
    (quilter, ann) = (working_quilter(), joined("ann"))
    (stars, rings) =
      (promised(quilter, ann, "Stars", 2, 3), promised(quilter, ann, "Rings", 8.1, 12))
    expect_no_swap(ann, stars, rings, no_hours)

    // It's now the later date that can't be kept.
    estimate_as(quilter, rings, 8)
    estimate_as(quilter, stars, 28.1)
    expect_no_swap(ann, stars, rings, no_hours)

    // This swap takes a quilt out of risk.
    estimate_as(quilter, stars, 28)
    expect flags(quilter) == ["Stars 16.0"]
    ann.send(swapping(stars, 3, rings, 12))
    expect flags(quilter).is_empty()
  })
}

test "a swap leaves a quilt its hours after its drop-off day" with scenarios {
  (drop_off, why): (Int, Text) = each((11, no_hours), (12, "drop-off day"), (15, "drop-off day"))
  play(() => {
    (quilter, ann) = (working_quilter(), joined("ann"))
    stars = promised(quilter, ann, "Stars", 8, 12)
    rings = booked_ahead(quilter, ann, "Rings", 8, drop_off: drop_off, due: 26)
    expect_no_swap(ann, stars, rings, why)
  })
}

test "a promise that's at risk holds up only the swaps that would make it shorter" with scenarios {
  play(() => {
    (quilter, ann, bo) = (working_quilter(), joined("ann"), joined("bo"))
    (stars, rings) =
      (promised(quilter, ann, "Stars", 4, 3), promised(quilter, ann, "Rings", 4.1, 19))
    estimate_as(quilter, promised(quilter, bo, "Geese", 12, 5), 18)
    expect flags(quilter) == ["Geese 2.0"]
    expect_no_swap(ann, stars, rings, no_hours)
    estimate_as(quilter, rings, 4)
    ann.send(swapping(stars, 3, rings, 19))
    expect flags(quilter) == ["Geese 2.0"]
  })
}

// ## Against a quilter who works through the quilts an hour at a time

// Whether the first two promises can trade dates. `days` starts today.
fn played_swap(days: [Few], before: [Promise]) -> Bool {
  var after = before.map(it => copy it)
  after[0].due = before[1].due
  after[1].due = before[0].due
  for today in [days[0], 0] {
    var hours: List<Few> = [today]
    hours.extend(days[1..])
    for i, promise in after {
      short = played_shortfall(hours, after, i)
      if short > if i < 2 { 0 } else { played_shortfall(hours, before, i) } { return false }

      // The second quilt has gone ahead of those that shared its date.
      if i >= 2 and promise.due == before[1].due {
        if short > played_shortfall(hours, after[..1] + after[2..], i - 1) { return false }
      }
    }
  }

  every i in 2..before.size { not is_set_back_in_tie(days, before, after, i) }
}

fn is_swapped(days: [Few], promises: [Promise]) -> Bool {
  var jobs = jobs_for(promises)
  trade_dates(edit jobs, calendar_of(days), "0", "1") catch _ { return false }
  true
}

test "a swap fits just if it does when each hour is played out" (seed: u32) {
  var rng = random.new(seed)
  for _ in 0..50 {
    days: List<Few> = List.filled_by(7, _ => rng.below(7))
    sooner = 1 + rng.below(5)
    dues = [sooner, sooner + 1 + rng.below(6 - sooner)]
    promises = List.filled_by(2 + rng.below(4), i => {
      due = dues.get(i) else (rng.below(8) - 1)
      Promise {
        quilt_id: "{i}",
        due,
        hours_left: Hours.units(rng.below(5) * 10 + 10),
        drop_off: if due > 0 and rng.below(2) == 0 { rng.below(due) } else { none },
      }
    })

    expect is_swapped(days, promises) == played_swap(days, promises)
  }
}

test "in a crowded week too, a swap fits just if it does when each hour is played out" (seed: u32) {
  var rng = random.new(seed)
  for _ in 0..20 {
    (days, promises) = crowded(edit rng)
    expect is_swapped(days, promises) == played_swap(days, promises)
  }
}

// Drawn cases seldom fail in just one of these ways.
test "a swap is refused if it harms a promise only with today's hours, or only without them" {
  (first_hours, drop_off, third_hours): (JobHours, time.DayNumber?, JobHours) =
    each((4, 0, 8), (1, none, 5))
  days: List<Few> = List.filled(7, 4)
  promises = [
    Promise { quilt_id: "0", due: 1, hours_left: first_hours },
    Promise { quilt_id: "1", due: 6, hours_left: 4, drop_off },
    Promise { quilt_id: "2", due: 2, hours_left: third_hours, drop_off },
  ]

  expect not is_swapped(days, promises) and not played_swap(days, promises)
  expect is_swapped(days, promises[..2])
}

// ## Crashes and races

test "a swap changes both dates or neither, once, even if the server crashes or its disk fails"
    with scenarios {
  play(() => {
    (quilter, ann) = (working_quilter(), joined("ann"))
    (stars, rings) = full_week(quilter, ann)
    same_call = ann.with_header("idempotency-key", "swapping")
    _ = simulate(() => same_call.post_call(swapping(stars, 3, rings, 5)))
    found = (due_days(ann, [stars, rings]), [stars, rings].map(id => events(ann, id).size))
    expect found == ([3, 5], [3, 3]) or found == ([5, 3], [4, 4])

    same_call.send(swapping(stars, 3, rings, 5))
    expect due_days(ann, [stars, rings]) == [5, 3]
    expect [stars, rings].all(id => events(ann, id).size == 4)
  })
}

test "of two swaps of one quilt that are made at once, just one is saved" with scenarios {
  play(() => {
    (quilter, ann) = (working_quilter(), joined("ann"))
    ids = [5, 12, 19].map(due => promised(quilter, ann, "Stars", 4, due))
    swaps = [swapping(ids[0], 5, ids[1], 12), swapping(ids[2], 19, ids[0], 5)]
    statuses = race(swaps.map(it => ann.new_call(it)))
    expect statuses.sorted() == [200, 400]
    expect due_days(ann, ids) == if statuses[0] == 200 { [12, 5, 19] } else { [19, 12, 5] }
  })
}

test "if a swap and an acceptance want the same hours at once, just one gets them" with scenarios {
  play(() => {
    (quilter, ann, bo) = (working_quilter(), joined("ann"), joined("bo"))
    (stars, rings) = (promised(quilter, ann, "Stars", 2, 3), promised(quilter, ann, "Rings", 8, 12))
    geese = estimated(quilter, bo, "Geese", 12, 5)
    statuses =
      race([ann.new_call(swapping(stars, 3, rings, 12)), bo.new_call(accepting(geese, march(5)))])

    expect statuses.sorted() == [200, 400] and flags(quilter).is_empty()
    expect due_days(quilter, [stars, rings, geese])
      == if statuses[0] == 200 { [12, 3, 0] } else { [3, 12, 5] }
  })
}

// ## Through the page

const swap_heading: Text = "Swap dates with another of your quilts"

test "a customer picks a quilt, sees both new dates, and confirms" with scenarios, test_tabs {
  play(() => {
    (quilter, ann) = (working_quilter(), joined("ann"))
    (stars, rings) = full_week(quilter, ann)
    (tab, workroom) = (ann.open_tab("/quilts/{stars}"), quilter.open_tab("/workroom"))
    expect workroom.texts(css("tbody a")) == ["Stars ann", "Rings ann"]
    tab.click(swap_heading)
    tab.click("Swap with Rings, promised for Fri, Mar 5")
    expect tab.is_visible("Stars will be promised for Fri, Mar 5, and Rings for Wed, Mar 3.")
    tab.click("Cancel")
    expect due_days(ann, [stars, rings]) == [3, 5]

    tab.click("Swap with Rings, promised for Fri, Mar 5")
    tab.set_network(each(:ok, :lost_reply(1)))
    tab.click("Swap the dates")
    expect becomes_true(20s, () => tab.is_visible("The dates are swapped."))
    expect tab.texts(css(".big-date")) == ["Friday, March 5, 2027"]
    expect tab.texts(css(".facts > div"))[0] == "Asked for Fri, Mar 5"
    expect tab.texts(css(".history p"))[..2] == [
      "You swapped dates with another quilt, from Wed, Mar 3 to Fri, Mar 5.",
      "You accepted Wed, Mar 3.",
    ]
    expect becomes_true(5s, () => workroom.texts(css("tbody a")) == ["Rings ann", "Stars ann"])

    tab.click("Swap with Rings, promised for Wed, Mar 3")
    tab.click("Swap the dates")
    expect due_days(ann, [stars, rings]) == [3, 5]
  })
}

test "a page lists just its customer's quilts that can be swapped, soonest first"
    with scenarios, test_tabs {
  play(() => {
    (quilter, ann) = (working_quilter(), joined("ann"))
    stars = promised(quilter, ann, "Stars", 1, 12)
    for (title, due) in [("Geese", 19), ("Cabin", 26), ("Rings", 3), ("Tied", 12)] {
      _ = promised(quilter, ann, title, 1, due)
    }

    _ = promised(quilter, joined("bo"), "Bo's", 1, 24)
    asking = booked_ahead(quilter, ann, "Asking", 1, drop_off: 4, due: 23)
    ann.send(asking_to_bring(asking, 5, 23))
    unlisted = [
      asking,
      booked_ahead(quilter, ann, "Late", 1, drop_off: 1, due: 22),
      promised(quilter, ann, "Due today", 1, 2),
      estimated(quilter, ann, "No date", 1, 25),
    ]

    wait_until(2, 9, 0)
    tab = ann.open_tab("/quilts/{stars}")
    tab.click(swap_heading)
    expect tab.texts(css(".swaps li > div")) == [
      "Rings Promised for Wed, Mar 3",
      "Geese Promised for Fri, Mar 19",
      "Cabin Promised for Fri, Mar 26",
    ]

    for id in unlisted {
      expect not ann.open_tab("/quilts/{id}").is_visible(swap_heading)
    }

    expect not quilter.open_tab("/quilts/{stars}").is_visible(swap_heading)
  })
}

test "with nothing to list, a page shows no swap" with scenarios, test_tabs {
  play(() => {
    (quilter, ann) = (working_quilter(), joined("ann"))
    ids = [
      promised(quilter, ann, "Stars", 4, 12),
      promised(quilter, ann, "Rings", 4, 12),
      estimated(quilter, ann, "Geese", 4, 19),
    ]

    tabs = ids.map(id => ann.open_tab("/quilts/{id}"))
    expect tabs.all(tab => not tab.is_visible(swap_heading))
    ann.send(accepting(ids[2], march(19)))
    expect becomes_true(5s, () => tabs.all(tab => tab.is_visible(swap_heading)))
  })
}

test "a date that changes in another tab stops the swap that's being confirmed"
    with scenarios, test_tabs {
  play(() => {
    (quilter, ann) = (working_quilter(), joined("ann"))
    (stars, rings) = full_week(quilter, ann)
    (tab, other_tab) = (ann.open_tab("/quilts/{stars}"), ann.open_tab("/quilts/{rings}"))
    tab.click(swap_heading)
    tab.click("Swap with Rings, promised for Fri, Mar 5")
    other_tab.click("Ask for a different date")
    other_tab.type("Date you'd like", "2027-03-12")
    other_tab.click("Ask for this date")
    other_tab.click("Move my date to Fri, Mar 12")
    wait(each(0s, 5s))
    tab.click("Swap the dates")
    expect tab.has_text(css("body"), "has changed since")
    expect due_days(ann, [stars, rings]) == [3, 12]

    tab.click("Swap with Rings, promised for Fri, Mar 12")
    expect tab.is_visible("Stars will be promised for Fri, Mar 12, and Rings for Wed, Mar 3.")
    tab.click("Swap the dates")
    expect due_days(ann, [stars, rings]) == [12, 3]
  })
}

test "a refused swap says why, and one that leaves the list is no longer asked about"
    with scenarios, test_tabs {
  play(() => {
    (quilter, ann) = (working_quilter(), joined("ann"))
    stars = promised(quilter, ann, "Stars", 4, 5)
    rings = booked_ahead(quilter, ann, "Rings", 8, drop_off: 4, due: 26)
    tab = ann.open_tab("/quilts/{stars}")
    tab.click(swap_heading)
    tab.click("Swap with Rings, promised for Fri, Mar 26")
    tab.click("Swap the dates")
    expect tab.has_text(css("body"), no_hours)

    tab.click("Swap with Rings, promised for Fri, Mar 26")
    ann.send(asking_to_bring(rings, 5, 26))
    expect becomes_true(5s, () => tab.has_text(css("body"), "changed before you could answer"))
    expect not tab.is_visible("Swap the dates") and due_days(ann, [stars, rings]) == [5, 26]
  })
}
