import test_tabs { css, role }
import server/scenarios { wait }
import ./account { joined, signed_in }
import ./main { play }
import ./quilts { march }

test "the day turns at midnight in the studio's time zone" with scenarios, test_tabs {
  play(() => {
    quilter = signed_in("quilter")
    tab = quilter.open_tab("/studio")
    tab.type(css("[role=combobox]"), "honol")
    tab.click(role(:option, "Pacific/Honolulu"))
    tab.click("Save")
    expect tab.is_visible("The studio's details are saved.")
    expect quilter.send(Server.account.me()).today == march(0)
    wait(1h)
    expect quilter.send(Server.account.me()).today == march(1)
  })
}

test "only the quilter sets the studio's details, and the zone has to exist" with scenarios {
  play(() => {
    (ann, quilter) = (joined("ann"), signed_in("quilter"))
    saved = ann.send(Server.studio.settings())
    moving = Edit.of(saved, Settings { ..saved, directions: "4 Mill Lane" })
    expect ann.send(Server.studio.save(moving)) fails e and e.kind is :forbidden
    _ = quilter.send(Server.studio.save(moving))
    moved = ann.send(Server.studio.settings())
    expect moved.directions == "4 Mill Lane"

    to_nowhere = Edit.of(moved, Settings { ..moved, time_zone: "Narnia" })
    expect quilter.send(Server.studio.save(to_nowhere)) fails e
      and e.message == "Choose a time zone from the list."
  })
}
