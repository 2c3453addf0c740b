import test_tabs { css, role }
import server/scenarios { TestClient, wait }
import ./account
import ./main { play }
import ./scenes {
  booked_ahead, check_in_as, estimated_ahead, flags, joined, march, promised, set_zone, shown,
  signed_in, wait_until, working_quilter,
}

test "the day turns at midnight in the studio's time zone" with scenarios, test_tabs {
  play(() => {
    quilter = signed_in("quilter")
    tab = quilter.open_tab("/studio")
    tab.type(css("[role=combobox]"), "honol")
    tab.click(role(:option, "Pacific/Honolulu"))
    tab.click("Save")
    expect tab.is_visible("The studio's details are saved.")
    expect quilter.send(Server.account.me()).today == march(0)
    wait(1h)
    expect quilter.send(Server.account.me()).today == march(1)
  })
}

test "only the quilter sets the studio's details, and the zone has to exist" with scenarios {
  play(() => {
    (ann, quilter) = (joined("ann"), signed_in("quilter"))
    saved = ann.send(Server.studio.settings())
    moving = Edit.of(saved, Settings { ..saved, directions: "4 Mill Lane" })
    expect ann.send(Server.studio.save(moving)) fails e and e.kind is :forbidden
    _ = quilter.send(Server.studio.save(moving))
    moved = ann.send(Server.studio.settings())
    expect moved.directions == "4 Mill Lane"

    to_nowhere = Edit.of(moved, Settings { ..moved, time_zone: "Narnia" })
    expect quilter.send(Server.studio.save(to_nowhere)) fails e
      and e.message == "Choose a time zone from the list."
  })
}

// ## Late tops

const turns_back: Text = "That time zone would turn the date back, and take a late top's promise off hold. Check the top in, or try again tomorrow."

test "a time zone that would take a promise off hold is refused, until the date is the same there"
    with scenarios, test_tabs {
  play(() => {
    (quilter, ann, bo) = (working_quilter(), joined("ann"), joined("bo"))
    rings = booked_ahead(quilter, ann, "Rings", 12, drop_off: 1, due: 4)
    wait_until(2, 1, 0)
    _ = promised(quilter, bo, "Geese", 12, 5)
    tab = quilter.open_tab("/studio")
    tab.type(css("textarea"), "4 Mill Lane")
    tab.type(css("[role=combobox]"), "los ang")
    tab.click(role(:option, "America/Los Angeles"))
    tab.click("Save")
    expect quilter.send(Server.studio.settings()) == Settings { directions: "", time_zone: "UTC" }
    expect tab.is_visible(turns_back)
    expect shown(ann, rings).is_top_late and flags(quilter).is_empty()

    wait_until(2, 9, 0)
    tab.click("Save")
    expect quilter.send(Server.studio.settings()).time_zone == "America/Los_Angeles"
    expect shown(ann, rings).is_top_late and flags(quilter).is_empty()
  })
}

type Top = not_yet_due | unpromised | checked_in | long_late

test "the date can be turned back if no promise comes off hold" with scenarios {
  top = each(Top.all)
  play(() => {
    (quilter, ann) = (working_quilter(), joined("ann"))
    if top is :unpromised {
      _ = estimated_ahead(quilter, ann, "Rings", 4, drop_off: 1, wanted: 12)
    }

    id = booked_ahead(
      quilter,
      ann,
      "Stars",
      4,
      drop_off: if top is :checked_in | :long_late { 1 } else { 5 },
      due: 12,
    )
    day = if top is :long_late { 3 } else { 2 }
    wait_until(day, 1, 0)
    if top is :checked_in { check_in_as(quilter, id) }
    set_zone(quilter, "America/Los_Angeles")
    expect quilter.send(Server.account.me()).today == march(day - 1)
  })
}
