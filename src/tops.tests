// The quilter has four hours on each weekday, and today is Monday, March 1.
import calls { Edit }
import tasks
import server/scenarios { TestClient, wait }
import ../share/events { Event }
import ../share/hours { JobHours }
import ./account { joined }
import ./main { play }
import ./offers { accepting, offered, promised }
import ./quilts { described, march, shown }
import ./risks { flags }
import ./weeks { set_week, working_quilter }
import ./work { estimate_as, estimated, finish_as, log_as }
import ./workroom

// Returns the id of a new quilt that has a drop-off day and an estimate.
pub fn estimated_ahead(
  quilter: TestClient,
  customer: TestClient,
  title: Str,
  hours: JobHours,
  drop_off: Int = 1,
  wanted: Int = 2,
) -> Text {
  id = customer.send(Server.quilts.add(described(title), march(wanted), march(drop_off)))
  estimate_as(quilter, id, hours)
  id
}

// The same, and promised for that day of March.
pub fn booked_ahead(
  quilter: TestClient,
  customer: TestClient,
  title: Str,
  hours: JobHours,
  drop_off: Int = 1,
  due: Int = 2,
) -> Text {
  id = estimated_ahead(quilter, customer, title, hours, drop_off: drop_off, wanted: due)
  customer.send(accepting(id, march(due)))
  id
}

pub fn check_in_as(client: TestClient, id: Str) {
  client.send(Server.tops.check_in(Seen.of(CheckIn { quilt_id: id })))
}

// The next seven days of the plan, each as in "11: 4.0", with its day of the month and its hours.
fn planned(quilter: TestClient, id: Str) -> List<Text> {
  quilter.send(Server.workroom.overview()).coming_days.flat_map(day => {
    day.tasks.filter(it => it.quilt_id == id).map(it => "{day.date.day}: {it.hours}")
  })
}

// With the oldest first.
pub fn events(client: TestClient, id: Str) -> List<Event> {
  client.send(Server.history.of(id)).reversed().map(it => copy it.event)
}

// Its top comes on Wednesday the 10th, and it's promised for Monday the 15th.
fn booked_rings(quilter: TestClient, ann: TestClient) -> Text {
  id = estimated_ahead(quilter, ann, "Rings", 12, drop_off: 10, wanted: 11)
  ann.send(accepting(id, march(15)))
  id
}

test "a drop-off day is from today on, and before the date that's asked for" with scenarios {
  play(() => {
    (ann, rings) = (joined("ann"), described("Rings"))
    expect ann.send(Server.quilts.add(rings, march(11), march(0))) fails e
      and e.message == "Choose a day from today on."
    expect ann.send(Server.quilts.add(rings, march(11), march(11))) fails e
      and e.message == "Choose a day before the date that you need it."
    for day in [1, 10] {
      id = ann.send(Server.quilts.add(rings, march(11), march(day)))
      expect shown(ann, id).drop_off == march(day)
    }

    id = ann.send(Server.quilts.add(rings, march(20), march(10)))
    expect ann.send(Server.offers.ask_for(id, march(10))) fails e
      and e.message == "Choose a date after your drop-off day."
    ann.send(Server.offers.ask_for(id, march(11)))
  })
}

test "a quilt that's booked ahead gets no hours until the day after its drop-off day"
    with scenarios {
  play(() => {
    (quilter, ann) = (working_quilter(), joined("ann"))
    id = estimated_ahead(quilter, ann, "Rings", 12, drop_off: 10, wanted: 11)
    offers = ann.send(Server.quilts.one(id)).offers
    expect offers.asked?.date == march(15) and offers.soonest is none
    expect ann.send(accepting(id, march(14))) fails e and e.message.contains("no longer fits")
    ann.send(accepting(id, march(15)))
    queued = copy quilter.send(Server.workroom.overview()).queue[0]
    expect queued.starts == march(11) and queued.ends == march(15)

    wait(24h * 8, jumps: 8)
    expect planned(quilter, id) == ["11: 4.0", "12: 4.0", "15: 4.0"]
  })
}

test "only the quilter checks a top in, once, and until then she can't work on it" with scenarios {
  play(() => {
    (quilter, ann) = (working_quilter(), joined("ann"))
    id = booked_rings(quilter, ann)
    expect log_as(quilter, id, 1, 1) fails e and e.message == "Check the top in first."
    expect finish_as(quilter, id) fails e and e.message == "Check the top in first."
    expect check_in_as(ann, id) fails e and e.kind is :forbidden

    check_in_as(quilter, id)
    expect shown(ann, id).drop_off is none and shown(ann, id).due == march(15)
    expect planned(quilter, id) == ["1: 4.0", "2: 4.0", "3: 4.0"]
    expect events(ann, id)
      == [:added_ahead(march(11), march(10)), :estimated(12), :promised(march(15)), :checked_in]
    expect check_in_as(quilter, id) fails e
      and e.message == "The quilter isn't waiting for this top."
    log_as(quilter, id, 1, 1)
    finish_as(quilter, id)
  })
}

test "a withdrawn quilt's top is no longer awaited" with scenarios {
  play(() => {
    (quilter, ann) = (working_quilter(), joined("ann"))
    id = booked_rings(quilter, ann)
    ann.send(Server.quilts.withdraw(Seen.of(shown(ann, id))))
    expect shown(ann, id).drop_off is none
    expect check_in_as(quilter, id) fails e
      and e.message == "The quilter isn't waiting for this top."
  })
}

test "the hours before a top comes are free for others, and those after it aren't" with scenarios {
  play(() => {
    (quilter, bo) = (working_quilter(), joined("bo"))
    _ = booked_rings(quilter, joined("ann"))
    stars = estimated(quilter, bo, "Stars", 28, 10)
    expect offered(bo, stars) == march(10)
    estimate_as(quilter, stars, 28.1)
    expect offered(bo, stars) == march(16)
  })
}

test "a cut flags only the quilt that waits for its top, until that's checked in" with scenarios {
  play(() => {
    (quilter, ann, bo, cy) = (working_quilter(), joined("ann"), joined("bo"), joined("cy"))
    (rings, stars) = (booked_rings(quilter, ann), promised(quilter, bo, "Stars", 4, 15))
    preview = quilter.send(Server.risks.endangered_by(march(8), [4, 4, 4, 4, 0, 0, 0]))
    expect preview.map(it => "{it.title} {it.shortfall}") == ["Rings 4.0"]

    set_week(quilter, march(8), [4, 4, 4, 4, 0, 0, 0])
    expect shown(ann, rings).is_at_risk and shown(ann, rings).due == march(15)
    expect offered(ann, rings) == march(16) and not shown(bo, stars).is_at_risk

    rush = estimated(quilter, cy, "Rush", 8, 3)
    expect offered(cy, rush) == march(3)
    if each(false, true) { cy.send(accepting(rush, march(3))) }
    expect flags(quilter) == ["Rings 4.0"]

    check_in_as(quilter, rings)
    expect flags(quilter).is_empty() and not shown(ann, rings).is_at_risk
  })
}

test "of two who accept the hours after the same drop-off day at once, one gets them"
    with scenarios {
  play(() => {
    (quilter, customers) = (working_quilter(), [joined("ann"), joined("bo")])
    ids = customers.map(it => estimated_ahead(quilter, it, "Rings", 8, drop_off: 19, wanted: 23))
    expect [0, 1].all(i => offered(customers[i], ids[i]) == march(23))
    wait(1m)  // so that the mail is out of the way
    simulate(only: [], () => {
      replies = tasks.map_index(2, i => customers[i].post_call(accepting(ids[i], march(23))))
      expect replies.map(reply => reply.status()).sorted() == [200, 400]
    })

    second = if shown(customers[0], ids[0]).due is none { 0 } else { 1 }
    expect shown(customers[1 - second], ids[1 - second]).due == march(23)
    expect offered(customers[second], ids[second]) == march(25)
  })
}
