import test_tabs { css }
import server/scenarios { TestClient, day, wait }
import ./main { play }
import ./scenes { finish_as, joined, march, promised, set_week, signed_in, working_quilter }

test "hours can only be set for a week that's still to come, and by the quilter" with scenarios {
  play(() => {
    (quilter, off) = (working_quilter(), hours.week_off)
    expect set_week(quilter, march(-6), off) fails e and e.message == "That week is over."
    for monday in [march(2), march(736)] {
      expect set_week(quilter, monday, off) fails e and e.message.starts_with("Choose a week")
    }

    cut = Server.weeks.set(march(1), Edit.of([4, 4, 4, 4, 4, 0, 0], off))
    expect joined("ann").send(cut) fails e and e.kind is :forbidden
    wait(day * 6)
    _ = quilter.send(cut)
  })
}

test "a week's hours aren't overwritten from a screen that's out of date" with scenarios {
  play(() => {
    quilter = working_quilter()
    seen = copy quilter.send(Server.weeks.list(0)).weeks[1]
    set_week(quilter, march(8), hours.week_off)
    late_edit = Edit.of(seen.days, [8, 4, 4, 4, 4, 0, 0])
    expect quilter.send(Server.weeks.set(march(8), late_edit)) fails _
    late_reset = Server.weeks.reset(march(8), Edit.of([8, 8, 8, 8, 8, 0, 0], seen.days))
    expect quilter.send(late_reset) fails e and e.code == "changed_elsewhere"
    old_usual = Server.weeks.reset(march(8), Edit.of(hours.week_off, [5, 5, 5, 5, 5, 0, 0]))
    expect quilter.send(old_usual) fails e and e.message.starts_with("Your usual hours have")
    expect quilter.send(Server.weeks.list(0)).weeks[1].days == hours.week_off
  })
}

test "the pages of weeks run on until the last date that can be asked for" with scenarios {
  play(() => {
    quilter = working_quilter()
    expect quilter.send(Server.weeks.list(1)).weeks[0].monday == march(85)
    last = quilter.send(Server.weeks.list(8))
    expect not last.has_later and last.weeks.last()?.monday == march(729)
    expect quilter.send(Server.weeks.list(9)).weeks.is_empty()
  })
}

// ## Through the page

test "the quilter sets her usual week, changes one week, and puts it back"
    with scenarios, test_tabs {
  play(() => {
    tab = signed_in("quilter").open_tab("/hours")
    tab.click("Change the usual week")
    tab.type("Mon", "6")
    tab.type("Sat", "25")
    tab.click("Save hours")
    expect tab.is_visible("Enter hours from 0 to 24, such as 6 or 2.5.")
    tab.type("Sat", "2.5")
    expect tab.is_visible("8.5 h in all")
    tab.click("Save hours")
    expect tab.is_visible("8.5 h a week")

    tab.click("Change Mar 8 – 14")
    tab.click("Take the week off")
    tab.type("Wed", "3")
    tab.click("Save hours")
    expect tab.texts(css(".weeks .days"))[..2] == [
      "Mon 1 6 h Tue 2 off Wed 3 off Thu 4 off Fri 5 off Sat 6 2.5 h Sun 7 off",
      "Mon 8 off Tue 9 off Wed 10 3 h Thu 11 off Fri 12 off Sat 13 off Sun 14 off",
    ]
    expect tab.count(css(".badge")) == 1

    tab.click("Change Mar 8 – 14")
    tab.click("Use my usual hours")
    tab.type("Tue", "1")
    tab.click("Save hours")
    expect tab.texts(css(".weeks .days"))[1].starts_with("Mon 8 6 h Tue 9 1 h Wed 10 off")

    tab.click("Change Mar 8 – 14")
    tab.click("Use my usual hours")
    tab.click("Save hours")
    expect tab.texts(css(".weeks .days"))[1].starts_with("Mon 8 6 h Tue 9 off Wed 10 off")
    expect tab.count(css(".badge")) == 0
  })
}

test "the calendar marks each promised date, and adds up each week" with scenarios, test_tabs {
  play(() => {
    (quilter, ann) = (working_quilter(), joined("ann"))
    for due in [7, 8, 14] { _ = promised(quilter, ann, "Rings", 2, due) }
    finish_as(quilter, promised(quilter, ann, "Done", 2, 9))
    set_week(quilter, march(15), [1, 0, 0, 0, 0, 0, 2.5])
    tab = quilter.open_tab("/hours")
    expect tab.texts(css(".days .due small")) == ["Sun 7", "Mon 8", "Sun 14"]
    expect tab.texts(css(".weeks .total"))[..3]
      == ["20 h 1 quilt due", "20 h 2 quilts due", "3.5 h"]
  })
}
