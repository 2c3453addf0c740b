// Flagged quilts that share a date. The plan may still get one of them done in time, so another
// customer's change can set it back and leave every flag as it was.
//
// The quilter has four hours on each weekday, and today is Monday, March 1.
import server/scenarios { TestClient }
import ../share/hours { JobHours }
import ./main { play }
import ./offers { Offer }
import ./scenes {
  accept_offer, accepting_offer, asking_to_bring, booked_ahead, estimate_as, expect_no_swap, flags,
  joined, march, no_hours, offer_to, offered, promised, set_week, working_quilter,
}
import ./workroom

// Each as in "Stars 11", with the day of March that the workroom has it done by.
fn done_by(quilter: TestClient) -> List<Text> {
  quilter.send(Server.workroom.overview()).queue
    .map(it => { "{it.quilt.details.title} {it.ends?.day else 0}" })
}

// Bo's Geese is for Friday the 12th, and so are Cy's quilts, whose tops come on the 9th. Geese then
// turns out to need 8 hours more.
fn crowd_friday(quilter: TestClient, cys_quilts: [(Str, JobHours)]) {
  (geese, cy) = (promised(quilter, joined("bo"), "Geese", 20, 12), joined("cy"))
  for (title, hours) in cys_quilts {
    _ = booked_ahead(quilter, cy, title, hours, drop_off: 9, due: 12)
  }

  estimate_as(quilter, geese, 28)
}

test "a new drop-off day can't push a flagged quilt past its date" with scenarios {
  play(() => {
    (quilter, ann) = (working_quilter(), joined("ann"))
    rings = booked_ahead(quilter, ann, "Rings", 8, drop_off: 2, due: 11)
    crowd_friday(quilter, [("Stars", 8)])
    expect flags(quilter).sorted() == ["Geese 4.0", "Stars 4.0"]
    expect done_by(quilter) == ["Rings 4", "Stars 11", "Geese 15"]

    ann.send(asking_to_bring(rings, 9, 11))
    offer = offer_to(ann, rings)
    expect offer.date == march(16)
    expect ann.send(accepting_offer(Offer { ..offer, date: march(11) })) fails e
      and e.message.contains("no longer fits")

    ann.send(asking_to_bring(rings, 3, 11))
    expect offered(ann, rings) == march(11)
    accept_offer(ann, rings)
    expect done_by(quilter) == ["Rings 5", "Stars 11", "Geese 15"]
  })
}

test "a new drop-off day can't push the second of three flagged quilts past its date"
    with scenarios {
  play(() => {
    (quilter, ann) = (working_quilter(), joined("ann"))
    rings = booked_ahead(quilter, ann, "Rings", 8, drop_off: 2, due: 11)
    crowd_friday(quilter, [("Stars", 3), ("Moon", 4)])
    expect done_by(quilter) == ["Rings 4", "Stars 10", "Moon 11", "Geese 15"]
    ann.send(asking_to_bring(rings, 9, 11))
    expect offered(ann, rings) == march(16)
  })
}

test "a new drop-off day can't put a flagged quilt further behind, even within its last day"
    with scenarios {
  play(() => {
    (quilter, ann) = (working_quilter(), joined("ann"))
    rings = booked_ahead(quilter, ann, "Rings", 0.5, drop_off: 2, due: 11)
    geese = promised(quilter, joined("bo"), "Geese", 20, 12)
    stars = booked_ahead(quilter, joined("cy"), "Stars", 8, drop_off: 9, due: 12)
    estimate_as(quilter, geese, 28)
    estimate_as(quilter, stars, 13)
    expect done_by(quilter) == ["Rings 3", "Stars 15", "Geese 15"]
    ann.send(asking_to_bring(rings, 9, 11))
    expect offered(ann, rings) == march(16)
  })
}

test "a swap can't jump a promise that shares the later date, for the hours that it needs"
    with scenarios {
  play(() => {
    (quilter, ann, bo) = (working_quilter(), joined("ann"), joined("bo"))
    stars = promised(quilter, ann, "Stars", 4, 12)
    rings = booked_ahead(quilter, ann, "Rings", 8, drop_off: 10, due: 16)
    _ = booked_ahead(quilter, bo, "Geese", 8, drop_off: 10, due: 16)
    set_week(quilter, march(15), [4, 0, 4, 4, 4, 0, 0])
    expect flags(quilter).sorted() == ["Geese 4.0", "Rings 4.0"]
    expect_no_swap(ann, stars, rings, no_hours)
  })
}

test "a swap can't push a flagged quilt past its date" with scenarios {
  play(() => {
    (quilter, ann) = (working_quilter(), joined("ann"))
    cabin = promised(quilter, ann, "Cabin", 8, 11)
    rings = booked_ahead(quilter, ann, "Rings", 8, drop_off: 9, due: 26)
    crowd_friday(quilter, [("Stars", 8)])
    expect_no_swap(ann, cabin, rings, "Sorry, {no_hours}, so nothing has changed.")
    expect done_by(quilter) == ["Cabin 2", "Stars 11", "Geese 15", "Rings 17"]
  })
}
