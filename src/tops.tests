// The quilter has four hours on each weekday, and today is Monday, March 1.
import test_tabs { css }
import server/scenarios { TestClient, becomes_true, checkpoint, wait }
import ./main { play }
import ./offers { Offer }
import ./risks
import ./scenes {
  accept_offer, accepting, accepting_offer, asking_to_bring, booked_ahead, check_in_as, checking_in,
  described, estimate_as, estimated, estimated_ahead, events, finish_as, flags, joined, log_as,
  mail_to, march, offer_to, offered, planned, promised, race, rings_for_friday, set_week, shown,
  top_is_late, wait_until, working_quilter,
}
import ./workroom

// Its top comes on Wednesday the 10th, and it's promised for Monday the 15th.
fn booked_rings(quilter: TestClient, ann: TestClient) -> Text {
  id = estimated_ahead(quilter, ann, "Rings", 12, drop_off: 10, wanted: 11)
  ann.send(accepting(id, march(15)))
  id
}

test "a drop-off day is from today on, and before the date that's asked for" with scenarios {
  play(() => {
    (ann, rings) = (joined("ann"), described("Rings"))
    expect ann.send(Server.quilts.add(rings, march(11), march(0))) fails e
      and e.message == "Choose a day from today on."
    expect ann.send(Server.quilts.add(rings, march(11), march(11))) fails e
      and e.message == "Choose a day before the date that you need it."
    for day in [1, 10] {
      id = ann.send(Server.quilts.add(rings, march(11), march(day)))
      expect shown(ann, id).drop_off == march(day)
    }

    id = ann.send(Server.quilts.add(rings, march(20), march(10)))
    expect ann.send(Server.offers.ask_for(id, march(10))) fails e
      and e.message == "Choose a date after your drop-off day."
    ann.send(Server.offers.ask_for(id, march(11)))
  })
}

test "a quilt that's booked ahead gets no hours until the day after its drop-off day"
    with scenarios {
  play(() => {
    (quilter, ann) = (working_quilter(), joined("ann"))
    id = estimated_ahead(quilter, ann, "Rings", 12, drop_off: 10, wanted: 11)
    offers = ann.send(Server.quilts.one(id)).offers
    expect offers.asked?.date == march(15) and offers.soonest is none
    expect ann.send(accepting(id, march(14))) fails e and e.message.contains("no longer fits")
    ann.send(accepting(id, march(15)))
    queued = copy quilter.send(Server.workroom.overview()).queue[0]
    expect queued.starts == march(11) and queued.ends == march(15)

    wait(24h * 8, jumps: 8)
    expect planned(quilter, id) == ["11: 4.0", "12: 4.0", "15: 4.0"]
  })
}

test "only the quilter checks a top in, once, and until then she can't work on it" with scenarios {
  play(() => {
    (quilter, ann) = (working_quilter(), joined("ann"))
    id = booked_rings(quilter, ann)
    expect log_as(quilter, id, 1, 1) fails e and e.message == "Check the top in first."
    expect finish_as(quilter, id) fails e and e.message == "Check the top in first."
    expect check_in_as(ann, id) fails e and e.kind is :forbidden

    check_in_as(quilter, id)
    expect shown(ann, id).drop_off is none and shown(ann, id).due == march(15)
    expect planned(quilter, id) == ["1: 4.0", "2: 4.0", "3: 4.0"]
    expect events(ann, id)
      == [:added_ahead(march(11), march(10)), :estimated(12), :promised(march(15)), :checked_in]
    expect check_in_as(quilter, id) fails e
      and e.message == "The quilter isn't waiting for this top."
    log_as(quilter, id, 1, 1)
    finish_as(quilter, id)
  })
}

test "a withdrawn quilt's top is no longer awaited" with scenarios {
  play(() => {
    (quilter, ann) = (working_quilter(), joined("ann"))
    id = booked_rings(quilter, ann)
    ann.send(Server.quilts.withdraw(Seen.of(shown(ann, id))))
    expect shown(ann, id).drop_off is none
    expect check_in_as(quilter, id) fails e
      and e.message == "The quilter isn't waiting for this top."
  })
}

test "the hours before a top comes are free for others, and those after it aren't" with scenarios {
  play(() => {
    (quilter, bo) = (working_quilter(), joined("bo"))
    _ = booked_rings(quilter, joined("ann"))
    stars = estimated(quilter, bo, "Stars", 28, 10)
    expect offered(bo, stars) == march(10)
    estimate_as(quilter, stars, 28.1)
    expect offered(bo, stars) == march(16)
  })
}

test "a cut flags only the quilt that waits for its top, until that's checked in" with scenarios {
  play(() => {
    (quilter, ann, bo, cy) = (working_quilter(), joined("ann"), joined("bo"), joined("cy"))
    (rings, stars) = (booked_rings(quilter, ann), promised(quilter, bo, "Stars", 4, 15))
    preview = quilter.send(Server.risks.endangered_by(march(8), [4, 4, 4, 4, 0, 0, 0]))
    expect preview.map(it => "{it.title} {it.shortfall}") == ["Rings 4.0"]

    set_week(quilter, march(8), [4, 4, 4, 4, 0, 0, 0])
    expect shown(ann, rings).is_at_risk and shown(ann, rings).due == march(15)
    expect offered(ann, rings) == march(16) and not shown(bo, stars).is_at_risk

    rush = estimated(quilter, cy, "Rush", 8, 3)
    expect offered(cy, rush) == march(3)
    if each(false, true) { cy.send(accepting(rush, march(3))) }
    expect flags(quilter) == ["Rings 4.0"]

    check_in_as(quilter, rings)
    expect flags(quilter).is_empty() and not shown(ann, rings).is_at_risk
  })
}

test "an early check-in can move a flag to the promise behind it, and moves no date"
    with scenarios {
  play(() => {
    (quilter, ann, bo) = (working_quilter(), joined("ann"), joined("bo"))
    geese = promised(quilter, bo, "Geese", 8, 15)
    rings = booked_ahead(quilter, ann, "Rings", 8, drop_off: 10, due: 12)
    estimate_as(quilter, rings, 40)
    expect flags(quilter) == ["Rings 32.0"]
    check_in_as(quilter, rings)
    expect flags(quilter) == ["Geese 4.0"]
    expect shown(ann, rings).due == march(12) and shown(bo, geese).due == march(15)
  })
}

test "of two who accept the hours after the same drop-off day at once, one gets them"
    with scenarios {
  play(() => {
    (quilter, customers) = (working_quilter(), [joined("ann"), joined("bo")])
    ids = customers.map(it => estimated_ahead(quilter, it, "Rings", 8, drop_off: 19, wanted: 23))
    expect [0, 1].all(i => offered(customers[i], ids[i]) == march(23))
    accepts = List.filled_by(2, i => customers[i].new_call(accepting(ids[i], march(23))))
    expect race(accepts).sorted() == [200, 400]

    second = if shown(customers[0], ids[0]).due is none { 0 } else { 1 }
    expect shown(customers[1 - second], ids[1 - second]).due == march(23)
    expect offered(customers[second], ids[second]) == march(25)
  })
}

// ## Late tops

test "a late top's promise is on hold, and stands at the check-in if it still fits" with scenarios {
  play(() => {
    (quilter, ann) = (working_quilter(), joined("ann"))
    id = rings_for_friday(quilter, ann)
    wait_until(2, 23, 59)
    expect not shown(ann, id).is_top_late and not shown(ann, id).is_at_risk
    expect planned(quilter, id) == ["3: 4.0", "4: 4.0"]

    wait_until(3, 0, 0)
    expect shown(ann, id).is_top_late and shown(quilter, id).is_top_late
    expect shown(ann, id).due == march(5) and planned(quilter, id).is_empty()
    expect quilter.send(Server.workroom.overview()).queue.map(it => it.due) == [march(5)]

    wait_until(3, 11, 0)
    expect quilter.send(Server.tops.preview_check_in(id)).loses is none
    check_in_as(quilter, id)
    expect shown(ann, id).due == march(5) and not shown(ann, id).is_top_late
    expect planned(quilter, id) == ["3: 4.0", "4: 4.0"]
  })
}

test "a late top loses its date if another quilt has taken the hours" with scenarios {
  play(() => {
    (quilter, ann, bo) = (working_quilter(), joined("ann"), joined("bo"))
    rings = rings_for_friday(quilter, ann)
    wait_until(3, 10, 30)
    stars = estimated(quilter, bo, "Stars", 4, 5)
    expect offered(bo, stars) == march(5)
    bo.send(accepting(stars, march(5)))

    wait_until(3, 11, 0)
    since = checkpoint()
    expect quilter.send(Server.tops.preview_check_in(rings)).loses == march(5)
    expect check_in_as(quilter, rings) fails e and e.code == "changed_elsewhere"
    quilter.send(checking_in(rings, loses: march(5)))
    expect shown(ann, rings).due is none and offered(ann, rings) == march(8)
    expect events(ann, rings).last() == some(:checked_in_too_late(march(5)))
    expect mail_to("ann", since)
      == ["Your top came too late for its date, so please choose another."]
    expect shown(bo, stars).due == march(5) and flags(quilter).is_empty()
  })
}

test "a late top's date is lost if it needs today's hours, or has passed" with scenarios {
  day = each(4, 5, 8)
  play(() => {
    (quilter, ann) = (working_quilter(), joined("ann"))
    id = rings_for_friday(quilter, ann)
    wait_until(day, 9, 0)
    expect not shown(ann, id).is_at_risk and flags(quilter).is_empty()
    quilter.send(checking_in(id, loses: march(5)))
    expect shown(ann, id).status is :choosing_date and shown(ann, id).hours_left == 8
  })
}

test "a top that isn't late keeps its date at the check-in, even one that's at risk"
    with scenarios {
  play(() => {
    (quilter, ann) = (working_quilter(), joined("ann"))
    id = rings_for_friday(quilter, ann)
    estimate_as(quilter, id, 30)
    wait_until(2, 23, 59)
    check_in_as(quilter, id)
    expect shown(ann, id).due == march(5) and flags(quilter) == ["Rings 17.0"]
  })
}

test "a late top gets no offer until it's checked in" with scenarios {
  play(() => {
    (quilter, ann) = (working_quilter(), joined("ann"))
    id = estimated_ahead(quilter, ann, "Rings", 8, drop_off: 1, wanted: 12)
    wait_until(2, 0, 0)
    offers = ann.send(Server.quilts.one(id)).offers
    expect offers.asked is none and offers.soonest is none and shown(ann, id).is_top_late
    expect ann.send(accepting(id, march(12))) fails e and e.kind is :invalid
    check_in_as(quilter, id)
    expect offered(ann, id) == march(12)
  })
}

test "if a late top is checked in as its hours are accepted, only one of them has the hours"
    with scenarios {
  play(() => {
    (quilter, ann, bo) = (working_quilter(), joined("ann"), joined("bo"))
    (rings, stars) = (rings_for_friday(quilter, ann), estimated(quilter, bo, "Stars", 4, 5))
    wait_until(3, 10, 30)
    racers = [quilter.new_call(checking_in(rings)), bo.new_call(accepting(stars, march(5)))]
    expect race(racers).count(status => status == 200) == 1
    expect shown(ann, rings).is_top_late == (shown(bo, stars).due == march(5))
    expect shown(ann, rings).due == march(5) and flags(quilter).is_empty()
  })
}

// ## Changing the day

// The days of March of its drop-off and its promise.
fn drop_off_and_due(customer: TestClient, id: Str) -> (Int, Int) {
  quilt = shown(customer, id)
  (quilt.drop_off?.day else 0, quilt.due?.day else 0)
}

test "a promised quilt keeps both of its days until its customer accepts new ones" with scenarios {
  play(() => {
    (quilter, ann, bo) = (working_quilter(), joined("ann"), joined("bo"))
    rings = booked_ahead(quilter, ann, "Rings", 8, drop_off: 8, due: 12)
    stars = booked_ahead(quilter, bo, "Stars", 8, drop_off: 10, due: 12)
    ann.send(asking_to_bring(rings, 5, 12))
    first = offer_to(ann, rings)
    expect first.date == march(12) and first.new_drop_off == march(5)

    ann.send(asking_to_bring(rings, 9, 12))
    second = offer_to(ann, rings)
    expect second.date == march(15) and second.new_drop_off == march(9)
    expect ann.send(accepting_offer(first)) fails e and e.code == "changed_elsewhere"
    expect ann.send(accepting_offer(Offer { ..second, date: march(12) })) fails e
      and e.message.contains("no longer fits")
    expect drop_off_and_due(ann, rings) == (8, 12) and flags(quilter).is_empty()

    ann.send(accepting_offer(second))
    expect drop_off_and_due(ann, rings) == (9, 15) and offered(ann, rings) is none
    expect drop_off_and_due(bo, stars) == (10, 12) and flags(quilter).is_empty()
    expect events(ann, rings)[3..] == [
      :asked_to_bring(march(5), march(12)),
      :asked_to_bring(march(9), march(12)),
      :moved_drop_off(march(9), march(15)),
    ]
  })
}

test "a new drop-off day can be accepted with the date that the quilt holds" with scenarios {
  play(() => {
    (quilter, ann) = (working_quilter(), joined("ann"))
    id = booked_ahead(quilter, ann, "Rings", 8, drop_off: 8, due: 12)
    ann.send(asking_to_bring(id, 2, 12))
    accept_offer(ann, id)
    expect drop_off_and_due(ann, id) == (2, 12) and planned(quilter, id) == ["3: 4.0", "4: 4.0"]
  })
}

test "only its customer asks for another day, and only until the check-in" with scenarios {
  play(() => {
    (quilter, ann, bo) = (working_quilter(), joined("ann"), joined("bo"))
    id = booked_rings(quilter, ann)
    expect quilter.send(asking_to_bring(id, 5, 12)) fails e and e.kind is :forbidden
    expect bo.send(asking_to_bring(id, 5, 12)) fails e and e.kind is :not_found
    for (drop_off, wanted) in [(0, 12), (12, 12), (5, 732)] {
      expect ann.send(asking_to_bring(id, drop_off, wanted)) fails e
        and e.message.starts_with("Choose a")
    }

    ann.send(asking_to_bring(id, 12, 19))
    expect ann.send(Server.offers.ask_for(id, march(12))) fails e
      and e.message == "Choose a date after your drop-off day."
    offer = offer_to(ann, id)
    check_in_as(quilter, id)
    expect ann.send(accepting_offer(offer)) fails e and e.code == "changed_elsewhere"
    for at_hand in [id, estimated(quilter, ann, "Stars", 4, 12)] {
      expect ann.send(asking_to_bring(at_hand, 5, 12)) fails e
        and e.message == "The quilter isn't waiting for this top."
    }
  })
}

test "a request ends when its day passes, or when they ask for the day that they hold"
    with scenarios {
  is_taken_back = each(false, true)
  play(() => {
    (quilter, ann) = (working_quilter(), joined("ann"))
    id = booked_ahead(quilter, ann, "Rings", 8, drop_off: 8, due: 12)
    ann.send(asking_to_bring(id, 2, 12))
    wait_until(2, 23, 59)
    offer = offer_to(ann, id)
    if is_taken_back { ann.send(asking_to_bring(id, 8, 12)) } else { wait_until(3, 0, 0) }
    expect offered(ann, id) is none and shown(ann, id).new_drop_off is none
    expect ann.send(accepting_offer(offer)) fails e and e.code == "changed_elsewhere"
    expect drop_off_and_due(ann, id) == (8, 12) and not shown(ann, id).is_top_late
  })
}

test "a check-in ends a request for another day, but its date is still the one that's asked for"
    with scenarios {
  play(() => {
    (quilter, ann) = (working_quilter(), joined("ann"))
    id = booked_ahead(quilter, ann, "Rings", 8, drop_off: 8, due: 12)
    ann.send(asking_to_bring(id, 15, 19))
    check_in_as(quilter, id)
    quilt = shown(ann, id)
    expect quilt.drop_off is none and quilt.new_drop_off is none
    expect quilt.due == march(12) and quilt.wanted == march(19) and offered(ann, id) == march(19)
  })
}

test "with no promise, a new day counts at once, even for a late top" with scenarios {
  play(() => {
    (quilter, ann) = (working_quilter(), joined("ann"))
    id = estimated_ahead(quilter, ann, "Rings", 8, drop_off: 1, wanted: 5)
    wait_until(2, 9, 0)
    ann.send(asking_to_bring(id, 4, 5))
    expect drop_off_and_due(ann, id) == (4, 0) and not shown(ann, id).is_top_late
    expect offered(ann, id) == march(8)
  })
}

test "a top that never comes costs only its customer, who is mailed for each day they miss"
    with scenarios {
  play(() => {
    (quilter, ann, bo) = (working_quilter(), joined("ann"), joined("bo"))
    rings = rings_for_friday(quilter, ann)
    stars = booked_ahead(quilter, bo, "Stars", 8, drop_off: 5, due: 9)
    wait(1m)
    since = checkpoint()
    wait_until(5, 12, 0)
    check_in_as(quilter, stars)
    wait_until(8, 9, 0)
    expect not shown(bo, stars).is_at_risk and offered(ann, rings) is none
    expect mail_to("ann", since) == [top_is_late]

    // Without Monday's hours, Stars would take Wednesday.
    ann.send(asking_to_bring(rings, 9, 10))
    expect offered(ann, rings) == march(12)
    expect drop_off_and_due(ann, rings) == (2, 5) and shown(ann, rings).is_top_late
    accept_offer(ann, rings)
    expect drop_off_and_due(ann, rings) == (9, 12) and not shown(ann, rings).is_top_late

    wait_until(10, 12, 0)
    expect mail_to("ann", since) == [top_is_late, top_is_late]
  })
}

test "of two who accept later drop-off days at once, only the one that fits gets it"
    with scenarios {
  play(() => {
    (quilter, customers) = (working_quilter(), [joined("ann"), joined("bo")])
    ids = customers.map(it => booked_ahead(quilter, it, "Rings", 8, drop_off: 3, due: 12))
    for i in 0..2 { customers[i].send(asking_to_bring(ids[i], 10, 12)) }
    offers = List.filled_by(2, i => offer_to(customers[i], ids[i]))
    accepts = List.filled_by(2, i => customers[i].new_call(accepting_offer(offers[i])))
    expect race(accepts).sorted() == [200, 400]
    expect [0, 1].map(i => drop_off_and_due(customers[i], ids[i])).sorted() == [(3, 12), (10, 12)]
    expect flags(quilter).is_empty()
  })
}

// ## Through the page

test "a customer books ahead, and the quilter checks the top in" with scenarios, test_tabs {
  play(() => {
    (quilter, ann) = (working_quilter(), joined("ann"))
    tab = ann.open_tab("/quilts/new")
    tab.type("Name of the quilt", "Rings")
    tab.type("Width in inches", "90")
    tab.type("Length in inches", "100")
    tab.type("When do you need it?", "2027-03-11")
    tab.type("Drop-off day, if you're booking ahead", "2027-03-11")
    tab.click("Add this quilt")
    expect tab.is_visible("Choose a day before the date that you need it.")
    tab.type("Drop-off day, if you're booking ahead", "2027-03-10")
    tab.click("Add this quilt")
    expect tab.is_visible("Waiting for an estimate")

    hers = quilter.open_tab(tab.address())
    hers.type("Hours it will take", "12")
    hers.click("Save estimate")
    expect becomes_true(5s, () => tab.is_visible("Accept Mon, Mar 15"))
    tab.click("Accept Mon, Mar 15")
    expect becomes_true(5s, () => hers.is_visible("Promised for"))
    for side in [tab, hers] {
      expect side.is_visible("The top is due at the studio by Wed, Mar 10")
      expect side.texts(css(".facts > div"))[1] == "Drop-off day Wed, Mar 10"
    }

    expect not hers.is_visible("Log your work") and not tab.is_visible("Check the top in")
    expect ann.open_tab("/").is_visible("Drop-off day: Wed, Mar 10")
    hers.click("Check the top in")
    expect hers.is_visible("It keeps its date of Mon, Mar 15. This can't be undone.")
    hers.click("Check it in")
    expect hers.is_visible("Log your work")
    expect becomes_true(5s, () => tab.count(css(".drop-off")) == 0)
    expect tab.texts(css(".history p")) == [
      "The quilter checked the top in.",
      "You accepted Mon, Mar 15.",
      "The quilter estimated 12 h to go.",
      "You added the quilt, with a drop-off day of Wed, Mar 10, and asked for Thu, Mar 11.",
    ]
  })
}

test "both see that a top is late, and she's told that it will lose its date"
    with scenarios, test_tabs {
  play(() => {
    (quilter, ann, bo) = (working_quilter(), joined("ann"), joined("bo"))
    id = rings_for_friday(quilter, ann)
    wait_until(2, 23, 59)
    (tab, hers) = (ann.open_tab("/quilts/{id}"), quilter.open_tab("/quilts/{id}"))
    expect not tab.is_visible("Top is late")
    wait_until(3, 0, 0)
    for side in [tab, hers] {
      expect becomes_true(5s, () => side.texts(css(".badge")) == ["In line", "Top is late"])
      expect side.texts(css(".big-date")) == ["Friday, March 5, 2027"]
    }

    // Bo takes the hours while she's being asked.
    hers.click("Check the top in")
    expect hers.has_text(css("dialog"), "It keeps its date of Fri, Mar 5.")
    _ = promised(quilter, bo, "Stars", 4, 5)
    wait(each(0s, 5s))
    hers.click("Check it in")
    expect hers.has_text(css("body"), "has changed since") and shown(ann, id).is_top_late

    hers.click("Check the top in")
    expect hers.has_text(css("dialog"), "Fri, Mar 5 no longer fits, so that promise will end.")
    hers.click("Check it in")
    expect becomes_true(5s, () => tab.is_visible("Accept Mon, Mar 8"))
    expect tab.is_visible("The quilter checked the top in, too late to keep Fri, Mar 5.")
  })
}

test "a customer asks for another drop-off day, and accepts a date with it"
    with scenarios, test_tabs {
  play(() => {
    (quilter, ann) = (working_quilter(), joined("ann"))
    id = booked_ahead(quilter, ann, "Rings", 8, drop_off: 8, due: 12)
    tab = ann.open_tab("/quilts/{id}")
    tab.click("Ask for another drop-off day")
    expect tab.value("Quilt needed by") == "2027-03-12"
    tab.type("New drop-off day", "2027-03-11")
    tab.click("Ask for this day")
    expect tab.is_visible(
      "With a drop-off day of Thu, Mar 11, your quilt can be done by Mon, Mar 15."
    )
    expect tab.is_visible("The top is due at the studio by Mon, Mar 8")
    expect quilter.open_tab("/quilts/{id}").has_text(css(".drop-off"), "bring it by Thu, Mar 11")

    tab.click("Accept both days")
    expect tab.is_visible("The top is due at the studio by Thu, Mar 11")
    expect tab.texts(css(".big-date")) == ["Monday, March 15, 2027"]
    expect tab.texts(css(".history p"))[..2] == [
      "You accepted Mon, Mar 15, with a drop-off day of Thu, Mar 11.",
      "You asked for a drop-off day of Thu, Mar 11, and for Fri, Mar 12.",
    ]
  })
}
