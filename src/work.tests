import test_tabs { css }
import server/scenarios { TestClient, becomes_true, wait }
import ./main { play }
import ./offers
import ./quilts
import ./scenes {
  accepting, described, estimate_as, estimated, finish_as, joined, log_as, march, offered, promised,
  set_zone, shown, signed_in, working_quilter,
}

test "a customer can't estimate their own quilt" with scenarios {
  play(() => {
    ann = joined("ann")
    id = estimated(signed_in("quilter"), ann, "Rings", 12, 20)
    expect estimate_as(ann, id, 1) fails e and e.kind is :forbidden
    expect shown(ann, id).hours_left == 12
  })
}

test "an estimate is refused if the description has changed since she read it" with scenarios {
  play(() => {
    (ann, quilter, rings) = (joined("ann"), signed_in("quilter"), described("Rings"))
    id = ann.send(Server.quilts.add(rings, march(20)))
    seen = Seen.of(shown(quilter, id))
    var fancier = copy rings
    fancier.style = :custom
    _ = ann.send(Server.quilts.describe(id, calls.Edit.of(rings, fancier)))
    expect quilter.send(Server.work.estimate(seen, 3)) fails e and e.code == "changed_elsewhere"
  })
}

test "work is logged only by the quilter, on a promised quilt, and for a day that has come"
    with scenarios {
  play(() => {
    (quilter, ann) = (working_quilter(), joined("ann"))
    id = estimated(quilter, ann, "Rings", 6, 5)
    expect log_as(quilter, id, 1, 2) fails e and e.message.starts_with("Only a quilt that's")
    expect finish_as(quilter, id) fails e and e.message.starts_with("Only a quilt that's")

    ann.send(accepting(id, march(5)))
    expect log_as(ann, id, 1, 2) fails e and e.kind is :forbidden
    expect finish_as(ann, id) fails e and e.kind is :forbidden
    expect log_as(quilter, id, 2, 2) fails e and e.message == "That day hasn't come yet."
    expect log_as(quilter, id, 1, 6) fails e and e.message.starts_with("That uses up the estimate")
    expect quilter.send(Server.work.hand_over(Seen.of(shown(quilter, id)))) fails e
      and e.message == "This quilt isn't ready to pick up."
    expect shown(ann, id).hours_left == 6 and shown(ann, id).hours_done == 0
  })
}

const too_early: Text = "That day is before the quilt was added."

test "work can't be logged on a day before the quilt was added, even as she finishes it"
    with scenarios {
  play(() => {
    (quilter, ann) = (working_quilter(), joined("ann"))
    id = promised(quilter, ann, "Rings", 8, 12)
    wait(48h)
    seen = Seen.of(shown(quilter, id))
    for day in [march(0), Date { year: 27, month: 3, day: 1 }] {
      expect quilter.send(Server.work.log(seen, day, 2)) fails e and e.message == too_early
      expect quilter.send(Server.work.finish(seen, day, 2)) fails e and e.message == too_early
    }

    expect shown(ann, id).hours_left == 8
    log_as(quilter, id, 1, 2)
    expect shown(ann, id).hours_left == 6
  })
}

test "the day that a quilt was added is the studio's, and doesn't matter if no hours are given"
    with scenarios {
  // The scene begins at 23:00 on February 28 in Honolulu. Five hours on, it's March 2 in Auckland.
  (time_zone, later, added): (Text, Duration, Int) =
    each(("Pacific/Honolulu", 0s, 0), ("Pacific/Auckland", 5h, 2))
  play(() => {
    quilter = working_quilter()
    set_zone(quilter, time_zone)
    wait(later)
    id = promised(quilter, joined("ann"), "Rings", 8, 12)
    expect log_as(quilter, id, added - 1, 2) fails e and e.message == too_early
    log_as(quilter, id, added, 2)
    quilter.send(Server.work.finish(Seen.of(shown(quilter, id)), march(added - 1), none))
    expect shown(quilter, id).hours_done == 2
  })
}

fn day_is_full(logged: Str) -> Text {
  "A quilt can't get more than 24 hours in a day, and this one has {logged} for that day already."
}

test "one quilt gets at most 24 hours for one day, even as she finishes it"
    with scenarios, test_tabs {
  play(() => {
    (quilter, ann) = (working_quilter(), joined("ann"))
    (rings, stars) =
      (promised(quilter, ann, "Rings", 60, 31), promised(quilter, ann, "Stars", 4, 31))
    log_as(quilter, rings, 1, 20)
    expect log_as(quilter, rings, 1, 20) fails e and e.message == day_is_full("20 h")
    log_as(quilter, rings, 1, 4)
    expect shown(ann, rings).hours_left == 36

    tab = quilter.open_tab("/quilts/{rings}")
    tab.type("Hours worked", "0.1")
    buttons: List<Text> = each(["Log hours"], ["Finish the quilt", "It's finished"])
    for button in buttons { tab.click(button) }
    expect tab.is_visible(day_is_full("24 h"))
    expect shown(ann, rings).status is :on_the_frame and shown(ann, rings).hours_left == 36

    log_as(quilter, stars, 1, 2)
    tab.click("Remove 4 h on Mon, Mar 1")
    log_as(quilter, rings, 1, 3)
    expect shown(ann, rings).hours_left == 37
  })
}

test "a finished quilt frees its hours, and takes no more changes" with scenarios {
  play(() => {
    (quilter, ann, bo) = (working_quilter(), joined("ann"), joined("bo"))
    (rings, stars) = (promised(quilter, ann, "Rings", 16, 5), estimated(quilter, bo, "Stars", 4, 2))
    expect offered(bo, stars) == march(8)
    finish_as(quilter, rings)
    expect offered(bo, stars) == march(2)

    expect estimate_as(quilter, rings, 3) fails e and e.kind is :invalid
    expect ann.send(accepting(rings, march(19))) fails e and e.kind is :invalid
    expect ann.send(Server.offers.ask_for(rings, march(19))) fails e and e.kind is :invalid
    expect ann.send(Server.quilts.withdraw(Seen.of(shown(ann, rings)))) fails e
      and e.kind is :invalid
  })
}

test "only the quilter is sent the ids of her sessions, and can remove one" with scenarios {
  play(() => {
    (quilter, ann) = (working_quilter(), joined("ann"))
    id = promised(quilter, ann, "Rings", 6, 5)
    log_as(quilter, id, 1, 2)
    expect ann.send(Server.quilts.one(id)).sessions.is_empty()

    session_id = copy quilter.send(Server.quilts.one(id)).sessions[0].id
    expect ann.send(Server.work.unlog(Seen.of(shown(ann, id)), session_id)) fails e
      and e.kind is :forbidden
    quilter.send(Server.work.unlog(Seen.of(shown(quilter, id)), session_id))
    expect quilter.send(Server.work.unlog(Seen.of(shown(quilter, id)), session_id)) fails e
      and e.message == "Those hours have been removed already."
    expect shown(ann, id).hours_left == 6
  })
}

test "a session can't be removed if that would leave over 999 hours to go" with scenarios {
  play(() => {
    quilter = working_quilter()
    id = promised(quilter, joined("ann"), "Rings", 8, 12)
    log_as(quilter, id, 1, 2)
    session_id = copy quilter.send(Server.quilts.one(id)).sessions[0].id
    estimate_as(quilter, id, 998)
    expect quilter.send(Server.work.unlog(Seen.of(shown(quilter, id)), session_id)) fails e
      and e.message == "That would leave over 999 hours to go."
    expect quilter.send(Server.quilts.one(id)).sessions.map(it => it.id) == [session_id]

    estimate_as(quilter, id, 997)
    quilter.send(Server.work.unlog(Seen.of(shown(quilter, id)), session_id))
    expect shown(quilter, id).hours_left == 999 and shown(quilter, id).status.label == "In line"
  })
}

// ## Through the page

test "the quilter finds a quilt among them all, and estimates it" with scenarios, test_tabs {
  play(() => {
    ann = joined("ann")
    _ = joined("bo").send(Server.quilts.add(described("Stars"), march(9)))
    id = ann.send(Server.quilts.add(described("Rings"), march(20)))
    (customer, tab) = (ann.open_tab("/quilts/{id}"), signed_in("quilter").open_tab("/quilts"))
    expect customer.is_visible("Bring in your top") and not customer.is_visible("Save estimate")
    expect tab.texts(css("tbody .quilt-link")) == ["Rings", "Stars"]

    tab.click("Rings")
    tab.type("Hours it will take", "0")
    tab.click("Save estimate")
    expect tab.is_visible("Enter hours from 0.1 to 999, such as 6 or 2.5.")
    tab.type("Hours it will take", "7.5")
    tab.click("Save estimate")
    expect tab.is_visible("Waiting for ann to accept a date")
    expect becomes_true(5s, () => customer.is_visible("Needs a date"))
    expect customer.texts(css(".facts > div")) == ["Asked for Sat, Mar 20", "Still to stitch 7.5 h"]
  })
}

test "a customer follows their quilt from the line to the frame to home" with scenarios, test_tabs {
  play(() => {
    (quilter, ann) = (working_quilter(), joined("ann"))
    address = "/quilts/{promised(quilter, ann, "Rings", 12, 12)}"
    (customer, tab) = (ann.open_tab(address), quilter.open_tab(address))
    expect customer.texts(css(".steps .reached")) == ["Added", "Estimated", "Promised"]

    for worked in ["5", "3"] {
      tab.type("Hours worked", worked)
      tab.click("Log hours")
    }

    expect becomes_true(5s, () => customer.is_visible("66% stitched"))
    tab.click("Remove 5 h on Mon, Mar 1")
    expect becomes_true(5s, () => customer.is_visible("25% stitched"))
    expect customer.texts(css(".steps [aria-current]")) == ["Quilting"]
    expect customer.texts(css(".facts > div"))[1..] == ["Stitched 3 h", "Still to stitch 9 h"]

    tab.type("Hours worked", "10")
    tab.click("Finish the quilt")
    tab.click("It's finished")
    expect becomes_true(5s, () => customer.is_visible("Your quilt is ready!"))
    expect customer.texts(css(".facts > div"))[1..] == ["Stitched 13 h"]
    tab.click("It's been picked up")
    expect becomes_true(5s, () => customer.texts(css(".steps [aria-current]")) == ["Home"])
  })
}

test "a day before the quilt was added is refused beside its field" with scenarios, test_tabs {
  // The page catches a short year by itself.
  (typed, why): (Str, Str) =
    each(("2027-02-28", too_early), ("0027-03-01", "Enter the year in full."))
  buttons: List<Text> = each(["Log hours"], ["Finish the quilt", "It's finished"])
  play(() => {
    quilter = working_quilter()
    id = promised(quilter, joined("ann"), "Rings", 8, 12)
    tab = quilter.open_tab("/quilts/{id}")
    tab.type("Hours worked", "2")
    tab.type("Day", typed)
    for button in buttons {
      if tab.is_visible(button) { tab.click(button) }
    }

    expect tab.has_text(css("form > div:has([name=day])"), why)
    expect shown(quilter, id).hours_left == 8
  })
}

test "a customer can withdraw their quilt until the stitching has begun" with scenarios, test_tabs {
  play(() => {
    (quilter, ann) = (working_quilter(), joined("ann"))
    (rings, stars) = (promised(quilter, ann, "Rings", 8, 5), promised(quilter, ann, "Stars", 8, 5))
    expect quilter.send(Server.quilts.withdraw(Seen.of(shown(quilter, rings)))) fails e
      and e.kind is :forbidden

    log_as(quilter, stars, 1, 1)
    expect not ann.open_tab("/quilts/{stars}").is_visible("Withdraw this quilt")
    expect ann.send(Server.quilts.withdraw(Seen.of(shown(ann, stars)))) fails e
      and e.message.starts_with("It's too late to withdraw")

    tab = ann.open_tab("/quilts/{rings}")
    tab.click("Withdraw this quilt")
    tab.click("Withdraw it")
    expect tab.is_visible("Withdrawn") and shown(ann, rings).due is none
  })
}

test "the quilter sees the date that a customer is being offered" with scenarios, test_tabs {
  play(() => {
    quilter = working_quilter()
    tab = quilter.open_tab("/quilts/{estimated(quilter, joined("ann"), "Rings", 9, 2)}")
    expect tab.is_visible("They're being offered Thu, Mar 4.")
  })
}
