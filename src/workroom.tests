// The quilter has four hours on each weekday, and today is Monday, March 1.
import calls
import test_tabs { BrowserTab, css, role }
import server/scenarios { TestClient, becomes_true, wait }
import ../share/hours
import ./history
import ./main { play }
import ./quilts
import ./scenes {
  accepting, booked_ahead, check_in_as, described, disable, estimated, estimated_ahead, finish_as,
  joined, log_as, march, promised, set_week, shown, signed_in, wait_until, working_quilter,
}
import ./weeks

fn listed(tab: BrowserTab, title: Str) -> List<Text> {
  tab.texts(css("section[aria-label='{title}'] .list li"))
}

test "a new quilter lands in an empty workroom, and is told to enter her hours"
    with scenarios, test_tabs {
  play(() => {
    tab = signed_in("quilter").open_tab("/")
    expect tab.address() == "/workroom" and tab.is_visible("enter your working hours")
    expect tab.texts(css(".stats dd")) == ["0", "0 h", "Nothing", "Today"]
    expect tab.is_visible("Nothing is promised yet.")
    expect joined("ann").open_tab("/workroom").is_visible("Back to the start")
  })
}

test "the workroom shows the plan, the queue, and who is waiting" with scenarios, test_tabs {
  play(() => {
    (quilter, ann, bo) = (working_quilter(), joined("ann"), joined("bo"))
    _ = promised(quilter, ann, "Rings", 9, 12)
    log_as(quilter, promised(quilter, bo, "Stars", 7, 4), 1, 1)
    finish_as(quilter, promised(quilter, bo, "Geese", 2, 19))
    _ = estimated(quilter, ann, "Baby", 3, 26)
    for title in ["Older", "Newer"] { _ = bo.send(Server.quilts.add(described(title), march(9))) }

    tab = quilter.open_tab("/workroom")
    expect tab.texts(css(".stats dd")) == ["2", "15 h", "Thu, Mar 4", "Thu, Mar 4"]
    expect tab.texts(css(".coming-days > li")) == [
      "Today 3 h Stars",
      "Tue 2 3 h Stars 1 h Rings",
      "Wed 3 4 h Rings",
      "Thu 4 4 h Rings",
      "Fri 5 4 h free",
      "Sat 6 Off",
      "Sun 7 Off",
    ]
    expect tab.texts(css("tbody tr"))
      == ["Stars bo 6 h Tue, Mar 2 Thu, Mar 4", "Rings ann 9 h Thu, Mar 4 Fri, Mar 12"]

    // Rings is drawn from the start of Tuesday to the end of Thursday, and is due after 12 days.
    bar = css("tbody tr:last-child .timeline rect")
    expect tab.attribute(bar, "x") == "1" and tab.attribute(bar, "width") == "3"
    expect tab.attribute(css("tbody tr:last-child .timeline path"), "transform")
      == "translate(12 1.5)"

    expect listed(tab, "To estimate")
      == ["Older bo · asks for Tue, Mar 9", "Newer bo · asks for Tue, Mar 9"]
    expect listed(tab, "Choosing a date") == ["Baby ann · asks for Fri, Mar 26"]
    expect listed(tab, "To be picked up") == ["Geese bo"]

    set_week(quilter, march(1), [4, 0, 0, 0, 4, 0, 0])
    expect becomes_true(5s, () => tab.is_visible("1 promise is at risk"))
    expect tab.texts(css("tbody tr"))
      == ["Stars bo 6 h Fri, Mar 5 Thu, Mar 4 At risk", "Rings ann 9 h Tue, Mar 9 Fri, Mar 12"]
  })
}

test "the workroom lists the promised tops to come, and keeps a promise that's on hold"
    with scenarios, test_tabs {
  play(() => {
    (quilter, ann, bo) = (working_quilter(), joined("ann"), joined("bo"))
    rings = booked_ahead(quilter, ann, "Rings", 12, drop_off: 10, due: 15)
    stars = booked_ahead(quilter, bo, "Stars", 4, drop_off: 2, due: 19)
    _ = estimated_ahead(quilter, bo, "Baby", 3, drop_off: 1, wanted: 26)
    tab = quilter.open_tab("/workroom")
    expect listed(tab, "Tops to come") == [
      "Stars bo · promised for Fri, Mar 19 Tue, Mar 2",
      "Rings ann · promised for Mon, Mar 15 Wed, Mar 10",
    ]
    expect tab.texts(css(".stats dd")) == ["2", "16 h", "Mon, Mar 15", "Mon, Mar 15"]
    expect tab.texts(css(".coming-days > li"))[1..3] == ["Tue 2 4 h free", "Wed 3 4 h Stars"]

    tab.close()
    wait_until(3, 0, 0)
    later = quilter.open_tab("/workroom")
    expect listed(later, "Tops to come")[0]
      == "Stars bo · promised for Fri, Mar 19 Tue, Mar 2 Top is late"
    expect listed(later, "Choosing a date") == ["Baby bo · asks for Fri, Mar 26 Top is late"]
    expect later.count(css(".task")) == 0
      and later.texts(css("tbody tr")) == [
        "Rings ann 12 h Mon, Mar 15 Mon, Mar 15",
        "Stars bo 4 h On hold Fri, Mar 19 Top is late",
      ]

    check_in_as(quilter, rings)
    expect becomes_true(5s, () => listed(later, "Tops to come").size == 1)
    expect later.texts(css(".stats dd"))[3] == "Fri, Mar 5"
    finish_as(quilter, rings)
    expect becomes_true(5s, () => later.texts(css(".stats dd"))[3] == "On hold")
    check_in_as(quilter, stars)
    expect becomes_true(5s, () => not later.has_text(css("main"), "Tops to come"))
  })
}

test "the queue goes by date, then by hours to go, then by id, even for a promise on hold"
    with scenarios {
  play(() => {
    (quilter, ann) = (working_quilter(), joined("ann"))
    last = promised(quilter, ann, "Later", 1, 26)
    largest = promised(quilter, ann, "Largest", 3, 19)
    var equals = List.filled_by(5, _ => promised(quilter, ann, "Equal", 2, 19))
    equals.push(booked_ahead(quilter, ann, "On hold", 2, drop_off: 1, due: 19))
    smallest = promised(quilter, ann, "Smallest", 1, 19)
    wait_until(2, 9, 0)
    expect quilter.send(Server.workroom.overview()).queue.map(it => it.quilt.id)
      == [smallest] + equals.sorted() + [largest, last]
  })
}

test "a long list in the workroom says how many it has, and she can reach each one"
    with scenarios, test_tabs {
  play(() => {
    (quilter, ann) = (working_quilter(), joined("ann"))
    for i in 1..=12 {
      id = ann.send(Server.quilts.add(described("Top {i}"), march(9)))
      ann.send(Server.history.write(id, "Hello"))
      wait(1s)
    }

    tab = quilter.open_tab("/workroom")
    tops = List.filled_by(12, i => "Top {i + 1} ann · asks for Tue, Mar 9")
    expect tab.is_visible("12 quilts are waiting.") and listed(tab, "To estimate") == tops[..10]
    tab.click(css("section[aria-label='To estimate'] [aria-label='Next page']"))
    expect listed(tab, "To estimate") == tops[10..]

    messages = List.filled_by(12, i => "ann wrote about Top {12 - i}")
    expect tab.is_visible("12 quilts have a new message")
    expect tab.texts(css(".alert a")) == messages[..10]
    tab.click(css(".alert [aria-label='Next page']"))
    expect tab.texts(css(".alert a")) == messages[10..]

    tab.click("Top 12")
    tab.back()
    expect listed(tab, "To estimate") == tops[10..]
  })
}

test "a disabled customer's quilts leave the workroom, except those that hold a promise"
    with scenarios, test_tabs {
  play(() => {
    (quilter, ann) = (working_quilter(), joined("ann"))
    rings = promised(quilter, ann, "Rings", 8, 5)
    stars = ann.send(Server.quilts.add(described("Stars"), march(9)))
    for id in [rings, stars] { ann.send(Server.history.write(id, "Hello")) }
    _ = estimated(quilter, ann, "Baby", 3, 26)
    finish_as(quilter, promised(quilter, ann, "Geese", 2, 19))
    _ = joined("bo").send(Server.quilts.add(described("Wedding star"), march(9)))
    tab = quilter.open_tab("/workroom")
    at_first = tab.texts(css("main"))
    expect tab.count(css(".list li")) == 4 and tab.count(css(".alert a")) == 2

    disable(quilter, "ann")
    expect becomes_true(5s, () => tab.texts(css(".list a")) == ["Wedding star"])
    expect tab.texts(css(".columns p"))
      == ["1 quilt is waiting.", "None just now.", "None just now."]
    expect tab.texts(css(".alert a")) == ["ann wrote about Rings"]
    expect quilter.open_tab("/quilts").count(css("tbody tr")) == 5

    disable(quilter, "ann", is_disabled: false)
    expect becomes_true(5s, () => tab.texts(css("main")) == at_first)

    disable(quilter, "ann")
    set_week(quilter, march(1), hours.week_off)
    expect becomes_true(5s, () => tab.is_visible("1 promise is at risk"))
    expect tab.texts(css("tbody tr")) == ["Rings ann 8 h Tue, Mar 9 Fri, Mar 5 At risk"]
  })
}

test "a quilt that the calendar has no room for is given no day" with scenarios, test_tabs {
  play(() => {
    quilter = working_quilter()
    _ = promised(quilter, joined("ann"), "Rings", 30, 19)
    set_week(quilter, march(1), [4, 4, 0, 0, 0, 0, 0])
    _ = quilter.send(Server.weeks.set_usual(calls.Edit.of([4, 4, 4, 4, 4, 0, 0], hours.week_off)))
    tab = quilter.open_tab("/workroom")
    expect tab.texts(css("tbody tr")) == ["Rings ann 30 h No hours for it Fri, Mar 19 At risk"]
    expect tab.is_visible("Needs more hours")
  })
}

test "the table of all quilts has each one's customer, status and dates" with scenarios, test_tabs {
  play(() => {
    (quilter, ann) = (working_quilter(), joined("ann"))
    id = estimated(quilter, ann, "Rings", 9, 2)
    ann.send(accepting(id, march(4)))
    _ = joined("bo").send(Server.quilts.add(described("Stars"), march(310)))
    tab = quilter.open_tab("/quilts")
    rings = "Rings ann In line Tue, Mar 2 Thu, Mar 4"
    expect tab.texts(css("tbody tr")) == ["Stars bo Awaiting estimate Tue, Jan 4, 2028", rings]
    tab.type("Search", "ann")
    expect becomes_true(2s, () => tab.texts(css("tbody tr")) == [rings])
  })
}

// The oldest four are on the second page until she searches, filters or sorts.
fn table_of_29(quilter: TestClient) -> BrowserTab {
  (ann, zoe, eve) = (joined("ann"), joined("zoe"), joined("eve"))
  log_as(quilter, promised(quilter, zoe, "Étoile", 4, 12), 1, 1)
  _ = promised(quilter, ann, "wedding star", 4, 5)
  _ = estimated(quilter, ann, "Baby", 3, 40)
  finish_as(quilter, promised(quilter, zoe, "Geese", 2, 3))
  for i in 1..=25 {
    _ = eve.send(Server.quilts.add(described("Junk {i}"), march(20)))
  }

  quilter.open_tab("/quilts")
}

fn titles(tab: BrowserTab) -> List<Text> { tab.texts(css("tbody .quilt-link")) }

test "the table of all quilts pages, searches and filters through every quilt"
    with scenarios, test_tabs {
  play(() => {
    tab = table_of_29(working_quilter())
    expect tab.is_visible("1–25 of 29") and titles(tab) == List.filled_by(25, i => "Junk {25 - i}")
    tab.click("Next page")
    expect titles(tab) == ["Geese", "Baby", "wedding star", "Étoile"]

    searches: [(Str, List<Text>)] = [
      ("Star WEDDING", ["wedding star"]),
      ("etoile", ["Étoile"]),
      ("zoe", ["Geese", "Étoile"]),
      ("on the frame", ["Étoile"]),
      ("apr 9,", ["Baby"]),
      ("2027-03-05", ["wedding star"]),
      ("wedding zoe", []),
    ]

    for (typed, found) in searches {
      tab.type("Search", typed)
      expect becomes_true(2s, () => titles(tab) == found)
    }

    tab.click("Reset")
    tab.click("Filter by Status")
    for status in ["In line", "Needs a date"] { tab.click(role(:checkbox, status)) }
    expect titles(tab) == ["Baby", "wedding star"] and tab.is_visible("1–2 of 2")
  })
}

test "the table of all quilts sorts every quilt, by any of its columns" with scenarios, test_tabs {
  play(() => {
    tab = table_of_29(working_quilter())
    tab.click(css("th button", text: "Quilt"))
    expect titles(tab)[..5] == ["Baby", "Étoile", "Geese", "Junk 1", "Junk 2"]

    orders: [(Str, List<Text>)] = [
      ("-title", ["wedding star", "Junk 25", "Junk 24"]),
      ("customer", ["Baby", "wedding star", "Junk 25"]),
      ("-customer,title", ["Étoile", "Geese", "Junk 1"]),
      ("-status", ["Geese", "Étoile", "wedding star", "Baby"]),
      ("wanted", ["Geese", "wedding star", "Étoile"]),
      ("due", ["wedding star", "Étoile", "Junk 25"]),
      ("-due", ["Étoile", "wedding star", "Junk 25"]),
    ]

    for (sort, first) in orders {
      tab.visit("/quilts?sort={sort}")
      expect titles(tab)[..first.size] == first
    }
  })
}

// Each way in which strangers can give the quilter more to look at.
type Junk = quilts | messages | withdrawn_with_messages | accounts

fn add_junk(junk: Junk, name: Str) {
  if junk is :accounts {
    for i in 0..30 { _ = joined("{name}{i}") }
    return
  }

  stranger = joined(name)
  for _ in 0..30 {
    id = stranger.send(Server.quilts.add(described("Junk"), march(20)))
    if junk is not :quilts { stranger.send(Server.history.write(id, "Junk")) }
    if junk is :withdrawn_with_messages {
      stranger.send(Server.quilts.withdraw(calls.Seen.of(shown(stranger, id))))
    }
  }
}

// The screens are those that her navigation links to, so this covers any that's added later.
fn bytes_for_each_screen(quilter: TestClient) -> Map<Text, Int> {
  tab = quilter.open_tab("/account")
  Map.of(tab.texts(css("header nav a")), screen => {
    before = tab.received_text().size
    tab.click(css("header nav a", text: screen))
    (copy screen, tab.received_text().size - before)
  })
}

test "once her lists are long, more junk adds nothing to what the quilter's screens load"
    with scenarios, test_tabs {
  set_time_limit(3m)
  junk = each(Junk.quilts, Junk.messages, Junk.withdrawn_with_messages, Junk.accounts)
  play(() => {
    quilter = working_quilter()
    _ = promised(quilter, joined("ann"), "Rings", 8, 5)
    add_junk(junk, "eve")
    before = bytes_for_each_screen(quilter)
    add_junk(junk, "fay")

    // That leaves room for one more name, but not for 30 more rows.
    grown = bytes_for_each_screen(quilter).filter((screen, bytes) => bytes > before[screen] + 300)
    expect grown.keys() == []
  })
}
