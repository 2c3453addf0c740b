// The quilter has four hours on each weekday, and today is Monday, March 1.
import calls
import test_tabs { css }
import server/scenarios { TestClient, becomes_true, day, kill, start, wait }
import ../share/hours
import ./main { play }
import ./scenes {
  accepting, estimate_as, estimated, every_quilt, flags, joined, log_as, march, promised, race,
  set_week, shown, wait_until, working_quilter,
}

fn dates_of_all(quilter: TestClient) -> List<Date?> { every_quilt(quilter).map(quilt => quilt.due) }

test "cutting hours flags every endangered promise and no other, and moves none" with scenarios {
  play(() => {
    (quilter, ann, bo) = (working_quilter(), joined("ann"), joined("bo"))
    safe = promised(quilter, ann, "Baby", 4, 3)
    rings = promised(quilter, ann, "Rings", 24, 12)
    stars = promised(quilter, bo, "Stars", 20, 19)
    _ = promised(quilter, bo, "Geese", 4, 26)
    dates = dates_of_all(quilter)

    // Stars is due a week after the cut, and is endangered by the work that spills over.
    set_week(quilter, march(8), [0, 0, 0, 0, 2, 0, 0])
    kill()
    start([])
    expect flags(quilter) == ["Rings 6.0", "Stars 6.0"] and dates_of_all(quilter) == dates
    expect shown(ann, rings).is_at_risk and shown(bo, stars).is_at_risk
    expect not shown(ann, safe).is_at_risk

    set_week(quilter, march(8), [0, 0, 0, 0, 8, 0, 0])
    expect flags(quilter).is_empty() and dates_of_all(quilter) == dates
  })
}

test "a raised estimate flags the promises behind it too" with scenarios {
  play(() => {
    (quilter, ann) = (working_quilter(), joined("ann"))
    baby = promised(quilter, ann, "Baby", 2, 4)
    _ = promised(quilter, ann, "Rings", 14, 5)
    estimate_as(quilter, baby, 7)
    expect flags(quilter) == ["Rings 1.0"] and shown(ann, baby).due == march(4)
  })
}

test "hours that pass unworked flag a promise, and so does its day going by" with scenarios {
  play(() => {
    (quilter, ann) = (working_quilter(), joined("ann"))
    id = promised(quilter, ann, "Rings", 8, 3)
    wait(day)
    expect flags(quilter).is_empty()
    wait(day)
    expect flags(quilter) == ["Rings 4.0"]

    // Yesterday's work, logged late, doesn't use up today's hours.
    log_as(quilter, id, 2, 4)
    expect flags(quilter).is_empty()
    wait(day)
    expect flags(quilter) == ["Rings 4.0"] and shown(ann, id).due == march(3)
  })
}

test "hours that were spent today on one quilt are no longer there for another" with scenarios {
  play(() => {
    (quilter, ann) = (working_quilter(), joined("ann"))
    (_, later) = (promised(quilter, ann, "Baby", 4, 2), promised(quilter, ann, "Rings", 9, 19))
    wait(day)
    log_as(quilter, later, 2, 1.5)
    expect flags(quilter) == ["Baby 1.5"]
  })
}

test "late in the evening, a preview doesn't count on hours that today no longer has"
    with scenarios {
  play(() => {
    quilter = working_quilter()
    _ = promised(quilter, joined("ann"), "Rings", 8, 5)
    preview = Server.risks.endangered_by(march(1), [4, 4, 4, 0, 0, 0, 0])
    wait_until(2, 15, 0)
    expect quilter.send(preview).is_empty()
    wait_until(2, 23, 0)
    expect quilter.send(preview).map(it => "{it.title} {it.shortfall}") == ["Rings 3.0"]
  })
}

test "a date is either refused or flagged if the hours are cut as it's accepted" with scenarios {
  play(() => {
    (quilter, ann) = (working_quilter(), joined("ann"))
    id = estimated(quilter, ann, "Rings", 12, 5)
    cut = Server.weeks.set(march(1), calls.Edit.of([4, 4, 4, 4, 4, 0, 0], hours.week_off))
    _ = race([ann.new_call(accepting(id, march(5))), quilter.new_call(cut)], during_mail: true)
    expect flags(quilter) == if shown(ann, id).due is none { [] } else { ["Rings 12.0"] }
  })
}

// ## Through the page

test "the quilter is warned before a cut, and its customer chooses whether to move"
    with scenarios, test_tabs {
  play(() => {
    (quilter, ann) = (working_quilter(), joined("ann"))
    id = promised(quilter, ann, "Rings", 28, 12)
    (tab, customer) = (quilter.open_tab("/hours"), ann.open_tab("/"))
    tab.click("Change Mar 8 – 14")
    tab.click("Take the week off")
    risk = "Rings (ann) is 8 h short by Fri, Mar 12"
    expect tab.texts(css("dialog .risk-list li")) == [risk] and flags(quilter).is_empty()
    tab.click("Save hours")
    expect tab.texts(css(".risk-list li")) == [risk]

    expect becomes_true(5s, () => customer.is_visible("At risk"))
    customer.click("Rings")
    expect customer.is_visible("This date is at risk")
    expect customer.texts(css(".big-date")) == ["Friday, March 12, 2027"]
    customer.click("Move my date to Wed, Mar 17")
    expect not customer.is_visible("This date is at risk") and shown(ann, id).due == march(17)
    expect becomes_true(5s, () => tab.count(css(".risks")) == 0)
  })
}

test "she's warned before a week of overtime goes back to her usual hours"
    with scenarios, test_tabs {
  play(() => {
    quilter = working_quilter()
    set_week(quilter, march(1), [8, 8, 8, 8, 8, 0, 0])
    _ = promised(quilter, joined("ann"), "Rings", 30, 5)
    tab = quilter.open_tab("/hours")
    tab.click("Change Mar 1 – 7")
    tab.click("Use my usual hours")
    expect flags(quilter).is_empty()
    expect tab.texts(css("dialog .risk-list li")) == ["Rings (ann) is 10 h short by Fri, Mar 5"]
  })
}

type Cut = typed | week_off | back_to_usual | usual_week

test "however she cuts her hours, they aren't saved until she has been shown the risk"
    with scenarios, test_tabs {
  cut = each(Cut.typed, Cut.week_off, Cut.back_to_usual, Cut.usual_week)
  play(() => {
    quilter = working_quilter()
    set_week(quilter, march(1), [8, 8, 8, 8, 8, 0, 0])
    id = promised(quilter, joined("ann"), "Rings", 50, 12)
    estimate_as(quilter, id, 60)  // which takes every hour, even today's
    tab = quilter.open_tab("/hours")
    tab.click(if cut is :usual_week { "Change the usual week" } else { "Change Mar 1 – 7" })

    // She presses Enter before the preview has come. Stet holds a form back while its query loads.
    tab.set_network(:late_reply(5s), only: "/risks/endangered_by")
    match cut {
      :typed | :usual_week => tab.type("Tue", "0")
      :week_off => tab.click("Take the week off")
      :back_to_usual => tab.click("Use my usual hours")
    }

    expect flags(quilter).is_empty()
    tab.press_in("Tue", "enter")
    tab.set_network(:ok)
    wait(10s)
    expect flags(quilter).is_empty()

    previewed = tab.texts(css("dialog .risk-list li"))
    tab.click("Save hours")
    expect previewed.size == 1 and tab.texts(css(".risk-list li")) == previewed
    expect flags(quilter).size == 1
  })
}

test "an overdue quilt keeps its date, and says so to both of them" with scenarios, test_tabs {
  play(() => {
    (quilter, ann) = (working_quilter(), joined("ann"))
    id = estimated(quilter, ann, "Rings", 8, 2)
    ann.send(accepting(id, march(3)))
    log_as(quilter, id, 1, 2)
    wait(day * 3)
    expect quilter.open_tab("/workroom").texts(css(".risk-list li"))
      == ["Rings (ann) was due Wed, Mar 3"]

    tab = ann.open_tab("/")
    expect tab.texts(css(".quilt-card .badge")) == ["On the frame", "At risk"]
    expect tab.is_visible("Promised for Wed, Mar 3") and tab.is_visible("25% stitched")
    tab.click("Rings")
    expect tab.is_visible("This quilt is overdue") and tab.is_visible("Move my date to Mon, Mar 8")
  })
}

test "as the evening runs out, both of them see the flag, and the plan shrinks"
    with scenarios, test_tabs {
  play(() => {
    (quilter, ann) = (working_quilter(), joined("ann"))
    id = promised(quilter, ann, "Rings", 8, 3)
    wait_until(2, 20, 59)
    (tab, customer) = (quilter.open_tab("/workroom"), ann.open_tab("/quilts/{id}"))
    expect tab.count(css(".risks")) == 0 and customer.count(css(".risks")) == 0
    expect tab.texts(css(".coming-days > li"))[0] == "Today 4 h Rings"

    wait_until(2, 21, 0)
    expect becomes_true(5s, () => customer.is_visible("This date is at risk"))
    expect becomes_true(5s, () => tab.is_visible("1 promise is at risk"))
    expect tab.texts(css(".risk-list li")) == ["Rings (ann) is 1 h short by Wed, Mar 3"]
    expect tab.texts(css(".coming-days > li"))[0] == "Today 3 h Rings"
    expect shown(ann, id).due == march(3)
  })
}
