import test_tabs { css }
import server/scenarios { TestClient, becomes_true, wait }
import ./main { play }
import ./offers
import ./scenes { accepting, finish_as, joined, log_as, march, promised, shown, working_quilter }
import ./work
import ./workroom

test "a history tells what happened to a quilt, newest first" with scenarios, test_tabs {
  play(() => {
    (quilter, ann) = (working_quilter(), joined("ann"))
    id = promised(quilter, ann, "Rings", 6, 5)
    _ = promised(quilter, ann, "Another", 2, 26)
    ann.send(Server.offers.ask_for(id, march(12)))
    ann.send(accepting(id, march(12), replaces: march(5)))
    wait(24h)
    log_as(quilter, id, 1, 2.5)
    finish_as(quilter, id)
    expect ann.open_tab("/quilts/{id}").texts(css(".history p")) == [
      "The quilting is finished.",
      "Stitched for 2.5 h on Mon, Mar 1.",
      "You moved the date from Fri, Mar 5 to Fri, Mar 12.",
      "You asked for Fri, Mar 12.",
      "You accepted Fri, Mar 5.",
      "The quilter estimated 6 h to go.",
      "You added the quilt, and asked for Fri, Mar 5.",
    ]
  })
}

test "a message waits in the workroom until the quilter answers it" with scenarios, test_tabs {
  play(() => {
    (quilter, ann) = (working_quilter(), joined("ann"))
    customer = ann.open_tab("/quilts/{promised(quilter, ann, "Rings", 6, 5)}")
    customer.type("Message", "Cream thread?")
    customer.click("Send")

    tab = quilter.open_tab("/workroom")
    tab.click("ann wrote about Rings")
    tab.type("Message", "Good choice.")
    tab.click("Send")
    expect tab.texts(css(".history p"))[..2] == ["The quilter wrote:", "ann wrote:"]
    expect becomes_true(5s, () => {
      customer.texts(css(".history blockquote")) == ["Good choice.", "Cream thread?"]
    })

    tab.click("Workroom")
    expect not tab.is_visible("ann wrote about Rings")
  })
}

test "a message isn't marked as read if it came after the quilter looked" with scenarios {
  play(() => {
    (quilter, ann) = (working_quilter(), joined("ann"))
    id = promised(quilter, ann, "Rings", 6, 5)
    ann.send(Server.history.write(id, "Thanks!"))
    read = quilter.send(Server.history.of(id)).size
    ann.send(Server.history.write(id, "Wait, use blue."))
    expect quilter.send(Server.history.mark_read(id, Seen.of(read))) fails e
      and e.code == "changed_elsewhere"
    quilter.send(Server.history.mark_read(id, Seen.of(read + 1)))
    expect not shown(quilter, id).has_unread_message
  })
}

test "a message that crosses the quilter's reply still waits in the workroom"
    with scenarios, test_tabs {
  play(() => {
    (quilter, ann) = (working_quilter(), joined("ann"))
    id = promised(quilter, ann, "Rings", 6, 5)
    tab = quilter.open_tab("/quilts/{id}")
    tab.type("Message", "I'll use cream thread.")
    tab.set_network(:late_request(1s))
    tab.click("Send")
    ann.send(Server.history.write(id, "The wedding has moved to Wednesday!"))
    wait(5s)
    expect ann.send(Server.history.of(id))[0].event == :quilter_wrote("I'll use cream thread.")
    expect quilter.open_tab("/workroom").is_visible("ann wrote about Rings")
  })
}

test "nothing that the quilter does to a quilt clears a message that she hasn't been shown"
    with scenarios, test_tabs {
  (field, typed, buttons): (Str, Str, List<Text>) = each(
    ("Message", "Good choice.", ["Send"]),
    ("Message", "", ["No reply needed"]),
    ("Hours worked", "2", ["Log hours"]),
    ("Hours worked", "6", ["Finish the quilt", "It's finished"]),
    ("Hours still to go", "7", ["Save estimate"]),
    ("Why? ann will see this.", "The seams are weak.", ["Return the top"]),
  )

  play(() => {
    (quilter, ann) = (working_quilter(), joined("ann"))
    id = promised(quilter, ann, "Rings", 6, 5)
    ann.send(Server.history.write(id, "Cream thread?"))
    tab = quilter.open_tab("/quilts/{id}")
    tab.click("Change the estimate")
    if field.starts_with("Why?") { tab.click("Return it unfinished") }
    tab.type(field, typed)
    tab.set_network(:late_request(1s))
    for button in buttons { tab.click(button) }
    ann.send(Server.history.write(id, "Wait, use blue."))
    wait(5s)
    expect quilter.send(Server.workroom.waiting(:unread, 1)).rows.map(quilt => quilt.id) == [id]
  })
}

test "another customer can't read or add to a history" with scenarios {
  play(() => {
    (id, bo) = (promised(working_quilter(), joined("ann"), "Rings", 6, 5), joined("bo"))
    expect bo.send(Server.history.of(id)) fails e and e.kind is :not_found
    expect bo.send(Server.history.write(id, "Hello")) fails e and e.kind is :not_found
    expect bo.send(Server.history.reply(id, 3, "Hello")) fails e and e.kind is :forbidden
  })
}

test "only the quilter returns a top, and she has to tell its customer why"
    with scenarios, test_tabs {
  play(() => {
    (quilter, ann) = (working_quilter(), joined("ann"))
    id = promised(quilter, ann, "Rings", 6, 5)
    expect ann.send(Server.work.send_back(Seen.of(shown(ann, id)), "No")) fails e
      and e.kind is :forbidden

    tab = quilter.open_tab("/quilts/{id}")
    tab.click("Return it unfinished")
    tab.type("Why? ann will see this.", " ")
    tab.click("Return the top")
    expect tab.is_visible("Write a message of up to 2,000 characters.")
    tab.type("Why? ann will see this.", "The backing is too small.")
    tab.click("Return the top")

    customer = ann.open_tab("/quilts/{id}")
    expect customer.is_visible("Withdrawn") and customer.is_visible("The backing is too small.")
    expect quilter.send(Server.work.send_back(Seen.of(shown(quilter, id)), "Again")) fails e
      and e.kind is :invalid
  })
}
