import test_tabs { css }
import server/scenarios { TestClient, anonymous, becomes_true, kill, start }
import ./main { play }
import ./scenes { described, estimate_as, joined, march, shown, signed_in }

test "a quilt is added once, even if it's sent again after the server is killed" with scenarios {
  play(() => {
    ann = joined("ann")
    same_call = ann.with_header("idempotency-key", "k1")
    id = same_call.send(Server.quilts.add(described("Rings"), march(20)))
    kill()
    start([])
    expect same_call.send(Server.quilts.add(described("Rings"), march(20))) == id
    expect ann.send(Server.quilts.mine()).size == 1
  })
}

test "only a customer adds a quilt, for a date from tomorrow to two years ahead" with scenarios {
  play(() => {
    (ann, rings) = (joined("ann"), described("Rings"))
    expect ann.send(Server.quilts.add(rings, march(1))) fails e
      and e.message == "Choose a date after today."
    expect ann.send(Server.quilts.add(rings, march(732))) fails e
      and e.message == "Choose a date within the next two years."
    for day in [2, 731] { _ = ann.send(Server.quilts.add(rings, march(day))) }

    adding = Server.quilts.add(rings, march(20))
    expect signed_in("quilter").send(adding) fails e and e.kind is :forbidden
    expect anonymous().send(adding) fails e and e.kind is :signed_out
  })
}

test "another customer's quilt looks just like one that doesn't exist" with scenarios {
  play(() => {
    (rings, bo) = (described("Rings"), joined("bo"))
    id = joined("ann").send(Server.quilts.add(rings, march(20)))
    for asked in [id, "no-such-id"] {
      expect shown(bo, asked) fails e and e.message == "We can't find that quilt."
      expect bo.send(Server.quilts.describe(asked, Edit.of(rings, described("Mine")))) fails e
        and e.message == "We can't find that quilt."
    }
  })
}

// ## Through the page

test "a customer adds a quilt, and lists only their own, newest first" with scenarios, test_tabs {
  play(() => {
    ann = joined("ann")
    _ = joined("bo").send(Server.quilts.add(described("Bo's stars"), march(9)))
    tab = ann.open_tab("/")
    expect tab.is_visible("No quilts here yet")

    _ = ann.send(Server.quilts.add(described("Baby quilt"), march(9)))
    tab.click("Add a quilt")
    tab.type("Name of the quilt", "Wedding rings")
    tab.type("Width in inches", "900")
    tab.type("Length in inches", "100")
    tab.type("When do you need it?", "2027-03-20")
    tab.click("Add this quilt")
    expect tab.is_visible("Enter whole inches, from 6 to 150.")

    tab.type("Width in inches", "90")
    tab.click("Add this quilt")
    tab.visit("/")
    expect tab.texts(css(".quilt-card h2")) == ["Wedding rings", "Baby quilt"]
    expect tab.has_text(css(".quilt-card", showing: "Wedding rings"), "90 × 100 in · Edge to edge")
  })
}

test "only its customer changes a description, and only until the estimate"
    with scenarios, test_tabs {
  play(() => {
    (ann, quilter) = (joined("ann"), signed_in("quilter"))
    id = ann.send(Server.quilts.add(described("Rings"), march(20)))
    tab = ann.open_tab("/quilts/{id}")
    tab.click("Change the description")
    tab.type("Width in inches", "72")
    tab.click("Save")
    expect tab.is_visible("72 × 80 in · Edge to edge")

    renaming = Server.quilts.describe(id, Edit.of(shown(ann, id).details, described("Other")))
    expect quilter.send(renaming) fails e and e.kind is :forbidden
    estimate_as(quilter, id, 5)
    expect ann.send(renaming) fails e and e.message.starts_with("The estimate rests on")
    expect becomes_true(5s, () => not tab.is_visible("Change the description"))
  })
}
