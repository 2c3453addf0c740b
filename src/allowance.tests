import calls { Seen }
import tasks
import test_tabs { css }
import server/scenarios { TestClient, kill, start, wait }
import ../share/quilt { Details }
import ./history
import ./main { play }
import ./offers
import ./quilts
import ./scenes {
  accepting, described, estimate_as, every_quilt, joined, log_as, march, promised, shown, swapping,
  working_quilter,
}
import ./workroom

fn can_write(customer: TestClient, id: Str) -> Bool {
  customer.post_call(Server.history.write(id, "Hello")).status() == 200
}

test "a customer at the limit is told why, and only the quilter's answer to them lifts it"
    with scenarios, test_tabs {
  play(() => {
    (quilter, eve, bo) = (working_quilter(), joined("eve"), joined("bo"))
    (rings, stars) = (promised(quilter, eve, "Rings", 6, 5), promised(quilter, bo, "Stars", 2, 26))
    estimate_as(quilter, rings, 30)
    for _ in 0..248 { expect can_write(eve, rings) }
    expect tasks.map_index(5, _ => can_write(eve, rings)).count(it => it) == 2

    // Neither Bo's quilt, a restart, nor the hourly warning about her own makes any difference.
    expect can_write(bo, stars)
    estimate_as(quilter, stars, 3)
    kill()
    start([])
    wait(1h)
    expect eve.send(Server.history.of(rings))[0].event == :at_risk(march(5))
    tab = eve.open_tab("/quilts/{rings}")
    tab.type("Message", "Hello again")
    tab.click("Send")
    expect tab.has_text(css("form"), "Please wait until the quilter has answered")

    estimate_as(quilter, rings, 6)
    expect can_write(eve, rings)
  })
}

test "a swap counts as two things, and needs room for both" with scenarios {
  play(() => {
    (quilter, eve) = (working_quilter(), joined("eve"))
    (rings, stars) = (promised(quilter, eve, "Rings", 2, 5), promised(quilter, eve, "Stars", 2, 12))
    estimate_as(quilter, rings, 3)
    for _ in 0..247 { expect can_write(eve, rings) }
    eve.send(swapping(rings, 5, stars, 12))
    expect eve.send(swapping(rings, 12, stars, 5)) fails e and e.message.contains("Please wait")
    expect shown(eve, rings).due == march(12) and shown(eve, stars).due == march(5)
    expect can_write(eve, rings) and not can_write(eve, rings)
  })
}

test "a guild can bring a hundred tops at once, and choose a date for each" with scenarios {
  set_time_limit(2m)
  play(() => {
    (quilter, guild) = (working_quilter(), joined("guild"))
    ids = List.filled_by(100, i => guild.send(Server.quilts.add(described("Top {i}"), march(90))))
    for id in ids { expect can_write(guild, id) }
    for id in ids { estimate_as(quilter, id, 2) }
    for id in ids {
      guild.send(Server.offers.ask_for(id, march(120)))
      guild.send(accepting(id, march(120)))
    }

    expect quilter.send(Server.workroom.overview()).queue.size == 100
  })
}

test "a stranger can't bury the workroom in quilts" with scenarios {
  play(() => {
    (quilter, eve) = (working_quilter(), joined("eve"))
    junk = Details { ..described("Junk"), notes: "x".repeat(2_000) }
    for _ in 0..300 { _ = eve.post_call(Server.quilts.add(junk, march(20))) }
    expect quilter.send(Server.workroom.waiting(:to_estimate, 1)).total == 250
  })
}

// Each of a customer's calls that adds a row.
type Addition = quilt | withdrawal | message | request | move

// `id` is a quilt of theirs that has a promise. Each `turn` asks for something new.
fn try_adding(customer: TestClient, id: Str, addition: Addition, turn: Int) {
  date = march(10 + turn)
  _ = match addition {
    :quilt => customer.post_call(Server.quilts.add(described("Junk"), date))
    :withdrawal => {
      junk = customer.send(Server.quilts.add(described("Junk"), date)) catch _ { return }
      customer.post_call(Server.quilts.withdraw(Seen.of(shown(customer, junk))))
    }
    :message => customer.post_call(Server.history.write(id, "Junk"))
    :request => customer.post_call(Server.offers.ask_for(id, date))
    :move => customer.post_call(accepting(id, date, replaces: shown(customer, id).due))
  }
}

// Every quilt has at least one entry, so this counts those too.
fn entries_at_studio(quilter: TestClient) -> Int {
  quilts = every_quilt(quilter)
  quilts.sum(quilt => quilter.send(Server.history.of(quilt.id)).size)
}

test "whatever a customer does, they add only so much before the quilter takes a turn"
    with scenarios {
  set_time_limit(3m)
  pattern: List<Addition> =
    each([:quilt], [:withdrawal], [:message], [:request], [:move], copy Addition.all)
  play(() => {
    (quilter, eve) = (working_quilter(), joined("eve"))
    id = promised(quilter, eve, "Rings", 6, 5)
    log_as(quilter, id, 1, 1)
    before = entries_at_studio(quilter)
    for turn in 0..260 { try_adding(eve, id, pattern[turn % pattern.size], turn) }
    expect entries_at_studio(quilter) - before == 250
  })
}
