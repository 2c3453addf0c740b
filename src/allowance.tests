import tasks
import test_tabs { css }
import server/scenarios { TestClient, kill, start, wait }
import ./history
import ./main { play }
import ./offers
import ./quilts
import ./scenes {
  accepting, described, estimate_as, joined, march, promised, shown, swapping, working_quilter,
}
import ./workroom

fn can_write(customer: TestClient, id: Str) -> Bool {
  customer.post_call(Server.history.write(id, "Hello")).status() == 200
}

test "a customer at the limit is told why, and only the quilter's answer to them lifts it"
    with scenarios, test_tabs {
  play(() => {
    (quilter, eve, bo) = (working_quilter(), joined("eve"), joined("bo"))
    (rings, stars) = (promised(quilter, eve, "Rings", 6, 5), promised(quilter, bo, "Stars", 2, 26))
    estimate_as(quilter, rings, 30)
    for _ in 0..248 { expect can_write(eve, rings) }
    expect tasks.map_index(5, _ => can_write(eve, rings)).count(it => it) == 2

    // Neither Bo's quilt, a restart, nor the hourly warning about her own makes any difference.
    expect can_write(bo, stars)
    estimate_as(quilter, stars, 3)
    kill()
    start([])
    wait(1h)
    expect eve.send(Server.history.of(rings))[0].event == :at_risk(march(5))
    tab = eve.open_tab("/quilts/{rings}")
    tab.type("Message", "Hello again")
    tab.click("Send")
    expect tab.has_text(css("form"), "Please wait until the quilter has answered")

    estimate_as(quilter, rings, 6)
    expect can_write(eve, rings)
  })
}

test "a swap counts as two things, and needs room for both" with scenarios {
  play(() => {
    (quilter, eve) = (working_quilter(), joined("eve"))
    (rings, stars) = (promised(quilter, eve, "Rings", 2, 5), promised(quilter, eve, "Stars", 2, 12))
    estimate_as(quilter, rings, 3)
    for _ in 0..247 { expect can_write(eve, rings) }
    eve.send(swapping(rings, 5, stars, 12))
    expect eve.send(swapping(rings, 12, stars, 5)) fails e and e.message.contains("Please wait")
    expect shown(eve, rings).due == march(12) and shown(eve, stars).due == march(5)
    expect can_write(eve, rings) and not can_write(eve, rings)
  })
}

test "a guild can bring a hundred tops at once, and choose a date for each" with scenarios {
  set_time_limit(2m)
  play(() => {
    (quilter, guild) = (working_quilter(), joined("guild"))
    ids = List.filled_by(100, i => guild.send(Server.quilts.add(described("Top {i}"), march(90))))
    for id in ids { expect can_write(guild, id) }
    for id in ids { estimate_as(quilter, id, 2) }
    for id in ids {
      guild.send(Server.offers.ask_for(id, march(120)))
      guild.send(accepting(id, march(120)))
    }

    expect quilter.send(Server.workroom.overview()).queue.size == 100
  })
}
