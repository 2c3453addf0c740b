import test_tabs { css }
import server/scenarios { TestClient, becomes_true }
import ./account { joined, signed_in }
import ./main { play }
import ./quilts { described, march, shown }

// Returns the id of a new quilt that the quilter has estimated.
pub fn estimated(
  quilter: TestClient,
  customer: TestClient,
  title: Str,
  hours: JobHours,
  wanted: Int,
) -> Text {
  id = customer.send(Server.quilts.add(described(title), march(wanted)))
  estimate_as(quilter, id, hours)
  id
}

pub fn estimate_as(client: TestClient, id: Str, hours: JobHours) {
  client.send(Server.work.estimate(Seen.of(shown(client, id)), hours))
}

test "a customer can't estimate their own quilt" with scenarios {
  play(() => {
    ann = joined("ann")
    id = estimated(signed_in("quilter"), ann, "Rings", 12, 20)
    expect estimate_as(ann, id, 1) fails e and e.kind is :forbidden
    expect shown(ann, id).hours_left == 12
  })
}

test "an estimate is refused if the description has changed since she read it" with scenarios {
  play(() => {
    (ann, quilter, rings) = (joined("ann"), signed_in("quilter"), described("Rings"))
    id = ann.send(Server.quilts.add(rings, march(20)))
    seen = Seen.of(shown(quilter, id))
    var fancier = copy rings
    fancier.style = :custom
    _ = ann.send(Server.quilts.describe(id, calls.Edit.of(rings, fancier)))
    expect quilter.send(Server.work.estimate(seen, 3)) fails e and e.code == "changed_elsewhere"
  })
}

// ## Through the page

test "the quilter finds a quilt among them all, and estimates it" with scenarios, test_tabs {
  play(() => {
    ann = joined("ann")
    _ = joined("bo").send(Server.quilts.add(described("Stars"), march(9)))
    id = ann.send(Server.quilts.add(described("Rings"), march(20)))
    (customer, tab) = (ann.open_tab("/quilts/{id}"), signed_in("quilter").open_tab("/quilts"))
    expect customer.is_visible("Bring in your top") and not customer.is_visible("Save estimate")
    expect tab.texts(css("tbody .quilt-link")) == ["Rings", "Stars"]

    tab.click("Rings")
    tab.type("Hours it will take", "0")
    tab.click("Save estimate")
    expect tab.is_visible("Enter hours from 0.1 to 999, such as 6 or 2.5.")
    tab.type("Hours it will take", "7.5")
    tab.click("Save estimate")
    expect tab.is_visible("Waiting for ann to accept a date")
    expect becomes_true(5s, () => customer.is_visible("Needs a date"))
    expect customer.texts(css(".facts > div")) == ["Asked for Sat, Mar 20", "Still to stitch 7.5 h"]
  })
}
