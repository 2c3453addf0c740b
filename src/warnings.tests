import calls { Edit, Seen }
import random
import server/scenarios { Checkpoint, TestClient, checkpoint, kill, set_peer, start, wait }
import ../share/hours { JobHours, week_off }
import ./main { play }
import ./offers
import ./quilts
import ./scenes {
  accept_offer, accepting, accepting_offer, asking_to_bring, booked_ahead, check_in_as, estimate_as,
  estimated_ahead, events, finish_as, joined, log_as, mail_to, march, promised, rings_for_friday,
  set_week, set_zone, shown, swapping, top_is_late, wait_until, working_quilter,
}
import ./tops
import ./weeks
import ./work

const at_risk: Text = "Your quilt's date is at risk."
const back_on_track: Text = "Your quilt is back on track."

test "a customer is mailed once when their date is at risk, and once when it's safe"
    with scenarios {
  play(() => {
    (quilter, ann, bo) = (working_quilter(), joined("ann"), joined("bo"))
    _ = promised(quilter, bo, "Baby", 2, 3)
    id = promised(quilter, ann, "Rings", 28, 12)
    wait(1m)
    since = checkpoint()
    set_week(quilter, march(8), week_off)
    wait(1h)
    kill()
    start([])
    wait(2h)
    expect mail_to("ann", since) == [at_risk] and mail_to("bo", since).is_empty()
    expect ann.send(Server.history.of(id))[0].event == :at_risk(march(12))

    set_week(quilter, march(8), [4, 4, 4, 4, 4, 0, 0])
    wait(3h)
    expect mail_to("ann", since) == [at_risk, back_on_track]
  })
}

test "a moved date gets a warning of its own, which waits until midmorning" with scenarios {
  play(() => {
    (quilter, ann) = (working_quilter(), joined("ann"))
    id = promised(quilter, ann, "Rings", 8, 3)
    estimate_as(quilter, id, 14)
    wait(1m)
    since = checkpoint()
    wait(12h)
    ann.send(accepting(id, march(5), replaces: march(3)))
    estimate_as(quilter, id, 30)
    wait(12h)
    expect mail_to("ann", since) == [at_risk]
    wait(1h)
    expect mail_to("ann", since) == [at_risk, at_risk]
  })
}

test "an evening's flag is mailed the next morning, unless she has logged the work by then"
    with scenarios {
  logs_work = each(false, true)
  play(() => {
    (quilter, ann) = (working_quilter(), joined("ann"))
    id = promised(quilter, ann, "Rings", 8, 3)
    wait(1m)
    since = checkpoint()
    wait_until(2, 21, 30)
    expect shown(ann, id).is_at_risk
    if logs_work { log_as(quilter, id, 2, 4) }
    expect shown(ann, id).is_at_risk == not logs_work

    wait_until(3, 9, 58)
    expect mail_to("ann", since).is_empty()
    wait_until(3, 12, 0)
    expect mail_to("ann", since) == if logs_work { [] } else { [at_risk] }
  })
}

test "the check runs on UTC's hour, which is half past in Adelaide" with scenarios {
  play(() => {
    (quilter, ann) = (working_quilter(), joined("ann"))
    id = promised(quilter, ann, "Rings", 8, 12)
    set_zone(quilter, "Australia/Adelaide")

    // It's ten and a half hours later there, so these are 06:30, 10:29 and 10:31 on the 2nd.
    wait_until(1, 20, 0)
    estimate_as(quilter, id, 80)
    expect shown(ann, id).is_at_risk
    wait_until(1, 23, 59)
    expect warnings_in_history(ann, id) == 0
    wait_until(2, 0, 1)
    expect warnings_in_history(ann, id) == 1
  })
}

test "a long day's hours are trusted until 20:00, so logging them late sets off no mail"
    with scenarios {
  play(() => {
    (quilter, ann) = (working_quilter(), joined("ann"))
    _ = quilter.send(Server.weeks.set_usual(Edit.of([4, 4, 4, 4, 4, 0, 0], [8, 8, 8, 8, 8, 0, 0])))
    id = promised(quilter, ann, "Rings", 16, 3)
    wait(1m)
    since = checkpoint()
    wait_until(2, 19, 59)
    expect not shown(ann, id).is_at_risk and since.outgoing_calls("MAIL").is_empty()
    wait_until(2, 20, 0)
    expect shown(ann, id).is_at_risk and mail_to("ann", since).is_empty()
  })
}

test "a customer is mailed about what the quilter does, even after an outage" with scenarios {
  play(() => {
    (quilter, ann) = (working_quilter(), joined("ann"))
    since = checkpoint()
    id = promised(quilter, ann, "Rings", 8, 12)
    log_as(quilter, id, 1, 2)
    estimate_as(quilter, id, 7)
    ann.send(Server.history.write(id, "Lovely!"))
    expect mail_to("ann", since) == ["Your quilt has its estimate, so you can choose a date."]
    expect since.outgoing_calls("MAIL")[0].body.contains("https://app.example/quilts/{id}")

    set_peer("smtp", :down)
    finish_as(quilter, id)
    wait(10m)
    later = checkpoint()
    set_peer("smtp", :ok)
    wait(20m)
    expect mail_to("ann", later) == ["Your quilt is ready to pick up."]
  })
}

test "mail that was held up doesn't say that a date is safe while it's at risk" with scenarios {
  play(() => {
    (quilter, ann) = (working_quilter(), joined("ann"))
    id = promised(quilter, ann, "Rings", 8, 3)
    wait(1m)
    set_peer("smtp", :down)
    estimates: [JobHours] = [20, 8, 20]
    for hours in estimates {
      estimate_as(quilter, id, hours)
      wait(1h)
    }

    since = checkpoint()
    set_peer("smtp", :ok)
    wait(20m)
    expect mail_to("ann", since) == [at_risk]
  })
}

test "a warning that was held up isn't sent once the flag has gone, and a later risk still is"
    with scenarios {
  comes_back = each(false, true)
  play(() => {
    (quilter, ann) = (working_quilter(), joined("ann"))
    id = promised(quilter, ann, "Rings", 8, 12)
    wait_until(1, 18, 30)
    since = checkpoint()
    set_peer("smtp", :down)
    estimate_as(quilter, id, 80)
    wait_until(1, 19, 10)
    estimate_as(quilter, id, 8)
    wait_until(1, 21, 0)
    set_peer("smtp", :ok)
    wait_until(1, 22, 59)
    expect mail_to("ann", since).is_empty()

    if comes_back { estimate_as(quilter, id, 80) }
    wait_until(2, 12, 0)
    expect mail_to("ann", since) == [if comes_back { at_risk } else { back_on_track }]
  })
}

test "a warning is tried for three days, and then only the flag and the history show the risk"
    with scenarios {
  set_time_limit(2m)
  (back_on, mail): (Int, List<Text>) = each((3, [at_risk]), (5, []))
  play(() => {
    (quilter, ann) = (working_quilter(), joined("ann"))
    id = promised(quilter, ann, "Rings", 8, 12)
    wait(1m)
    set_peer("smtp", :down)
    estimate_as(quilter, id, 80)
    wait_until(back_on, 9, 0)
    since = checkpoint()
    set_peer("smtp", :ok)
    wait_until(back_on + 1, 12, 0)
    expect mail_to("ann", since) == mail
    expect shown(ann, id).is_at_risk and warnings_in_history(ann, id) == 1
  })
}

type Step = estimate_high | estimate_low | accept_offer | finish | hand_over | send_back

fn take_step(quilter: TestClient, customer: TestClient, id: Str, step: Step) {
  seen = Seen.of(shown(quilter, id))
  _ = match step {
    :estimate_high => quilter.post_call(Server.work.estimate(seen, 60))
    :estimate_low => quilter.post_call(Server.work.estimate(seen, 8))
    :accept_offer => {
      offer = customer.send(Server.quilts.one(id)).offers.asked else return
      customer.post_call(accepting_offer(offer))
    }
    :finish => quilter.post_call(Server.work.finish(seen, march(1), none))
    :hand_over => quilter.post_call(Server.work.hand_over(seen))
    :send_back => quilter.post_call(Server.work.send_back(seen, "The seams are weak."))
  }
}

const estimate_is_in: Text = "Your quilt has its estimate, so you can choose a date."

test "however long mail is held up, it agrees with the quilt's page when it comes" (
  steps: [Step; 3],
) with scenarios {
  set_time_limit(5m)
  play(() => {
    (quilter, ann) = (working_quilter(), joined("ann"))
    set_peer("smtp", :down)
    id = promised(quilter, ann, "Rings", 8, 3)
    for step in steps {
      take_step(quilter, ann, id, step)
      wait(1h, jumps: 2)
    }

    since = checkpoint()
    set_peer("smtp", :ok)
    wait(20m, jumps: 4)
    (mail, quilt) = (mail_to("ann", since), shown(ann, id))
    expect mail.has(estimate_is_in) == quilt.status.is_open()
    expect mail.has(at_risk) == quilt.is_at_risk
    expect mail.has("Your quilt is ready to pick up.") == (quilt.status is :ready)
    expect mail.has("The quilter is returning your top.") == (quilt.status is :withdrawn)
    if mail.has(back_on_track) { expect quilt.due is not none and not quilt.is_at_risk }
  })
}

test "whenever the relay is down, a warning only comes with the flag, and a lasting risk gets one" (
  seed: u32,
) with scenarios {
  set_time_limit(5m)
  var rng = random.new(seed)

  // Each has whether the relay is up, and for how long. They run from the afternoon into the night.
  periods = List.filled_by(7, i => (i > 0 and rng.below(3) == 0, 1m * (5 + rng.below(70))))
  play(() => {
    (quilter, ann) = (working_quilter(), joined("ann"))
    id = promised(quilter, ann, "Rings", 8, 12)
    wait_until(1, 17, 55)
    wait(30s)  // so that no period begins in the middle of a check

    // The warnings that she has had since a check last found the date safe.
    var mailed = 0
    for i, (is_up, length) in periods + [(true, 17h)] {
      is_flagged = i % 2 == 0 or i == periods.size
      estimate_as(quilter, id, if is_flagged { 80 } else { 8 })
      (since, entries) = (checkpoint(), events(ann, id).size)
      set_peer("smtp", if is_up { :ok } else { :down })
      wait(length, jumps: 6)
      sent = mail_to("ann", since).count(it => it == at_risk)
      if events(ann, id)[entries..].has(:back_on_track) { mailed = 0 }
      mailed += sent
      expect shown(ann, id).is_at_risk == is_flagged and (is_flagged or sent == 0) and mailed <= 1
    }

    expect mailed == 1
  })
}

// ## A second spell of risk

fn warnings_in_history(customer: TestClient, id: Str) -> Int {
  events(customer, id).count(it => it is :at_risk(_))
}

test "a customer who gets their date out of risk is warned of the next risk, or told it's safe"
    with scenarios {
  is_cut_again = each(true, false)
  play(() => {
    (quilter, ann) = (working_quilter(), joined("ann"))
    id = booked_ahead(quilter, ann, "Rings", 8, drop_off: 10, due: 12)
    wait(1m)
    since = checkpoint()
    set_week(quilter, march(8), [4, 4, 4, 0, 4, 0, 0])
    wait_until(1, 10, 0)
    expect mail_to("ann", since) == [at_risk]

    wait_until(1, 19, 30)
    ann.send(asking_to_bring(id, 9, 12))
    accept_offer(ann, id)
    expect not shown(ann, id).is_at_risk
    kill()
    start([])
    wait_until(2, 9, 0)
    if is_cut_again { set_week(quilter, march(8), [4, 4, 0, 0, 4, 0, 0]) }
    for (day, hour) in [(2, 10), (4, 12)] {
      wait_until(day, hour, 0)
      expect mail_to("ann", since) == [at_risk, if is_cut_again { at_risk } else { back_on_track }]
      expect warnings_in_history(ann, id) == if is_cut_again { 2 } else { 1 }
    }
  })
}

test "a spell of risk also ends when another customer's move or swap makes the date safe"
    with scenarios {
  is_swap = each(false, true)
  play(() => {
    (quilter, ann, bo) = (working_quilter(), joined("ann"), joined("bo"))
    (stars, geese) = (promised(quilter, bo, "Stars", 8, 4), promised(quilter, bo, "Geese", 1, 19))
    rings = promised(quilter, ann, "Rings", 8, 5)
    wait(1m)
    since = checkpoint()
    estimate_as(quilter, rings, 13)
    wait_until(1, 10, 10)
    if is_swap {
      bo.send(swapping(stars, 4, geese, 19))
    } else {
      bo.send(Server.offers.ask_for(stars, march(12)))
      accept_offer(bo, stars)
    }

    expect not shown(ann, rings).is_at_risk
    estimate_as(quilter, rings, 21)
    wait_until(1, 11, 0)
    expect mail_to("ann", since) == [at_risk, at_risk] and warnings_in_history(ann, rings) == 2
  })
}

test "a flag that a withdrawal clears, and that's back by the next check, is one spell"
    with scenarios {
  play(() => {
    (quilter, ann, bo) = (working_quilter(), joined("ann"), joined("bo"))
    (stars, rings) = (promised(quilter, bo, "Stars", 8, 4), promised(quilter, ann, "Rings", 8, 5))
    wait(1m)
    since = checkpoint()
    estimate_as(quilter, rings, 13)
    wait_until(1, 10, 0)
    expect mail_to("ann", since) == [at_risk]

    wait_until(1, 10, 10)
    bo.send(Server.quilts.withdraw(Seen.of(shown(bo, stars))))
    expect not shown(ann, rings).is_at_risk
    wait_until(1, 10, 20)
    estimate_as(quilter, rings, 21)
    expect shown(ann, rings).is_at_risk
    wait_until(1, 12, 0)
    expect mail_to("ann", since) == [at_risk] and warnings_in_history(ann, rings) == 1
  })
}

test "a spell of risk ends when a late top keeps its date at the check-in" with scenarios {
  play(() => {
    (quilter, ann) = (working_quilter(), joined("ann"))
    id = rings_for_friday(quilter, ann)
    wait(1m)
    since = checkpoint()
    estimate_as(quilter, id, 13)
    wait_until(3, 10, 10)
    expect shown(ann, id).is_top_late
    estimate_as(quilter, id, 8)
    check_in_as(quilter, id)
    expect shown(ann, id).due == march(5)
    estimate_as(quilter, id, 13)
    wait_until(3, 11, 0)
    expect mail_to("ann", since) == [at_risk, top_is_late, at_risk]
    expect warnings_in_history(ann, id) == 2
  })
}

type Move = lower_estimate | own_drop_off | own_swaps | other_moves | hourly_check | endanger

test "each spell of risk that an hourly check finds gets one mail and one entry" (seed: u32)
    with scenarios {
  set_time_limit(5m)
  var rng = random.new(seed), moves: List<Move> = [:endanger, :hourly_check]
  for _ in 0..3 {
    for _ in 0..1 + rng.below(2) { moves.push(Move.all[rng.below(5)]) }
    moves.extend([:endanger, :hourly_check])
  }

  play(() => {
    (quilter, ann, bo) = (working_quilter(), joined("ann"), joined("bo"))
    rings = booked_ahead(quilter, ann, "Rings", 4, drop_off: 9, due: 12)
    cabin = promised(quilter, ann, "Cabin", 1, 19)
    var ahead = ["Stars", "Geese"].map(it => booked_ahead(quilter, bo, it, 4, drop_off: 9, due: 11))
    wait(1m)
    since = checkpoint()

    var spells = 0, is_in_spell = false
    for move in moves {
      was = shown(ann, rings)
      (some(due), some(drop_off)) = (was.due, was.drop_off) else panic("it's booked ahead")
      match move {
        :endanger => while not shown(ann, rings).is_at_risk {
          estimate_as(quilter, rings, (shown(ann, rings).hours_left else 0) + 4)
        }
        :lower_estimate => estimate_as(quilter, rings, 4)
        :own_drop_off => {
          ann.send(Server.tops.ask_for(rings, march(drop_off.day - 1), due))
          accept_offer(ann, rings)
          is_in_spell = false
        }
        :own_swaps => if ann.post_call(swapping(rings, due.day, cabin, 19)).status() == 200 {
          _ = ann.post_call(swapping(rings, 19, cabin, due.day))
          is_in_spell = false
        }
        :other_moves => if ahead.pop() is some(id) {
          bo.send(Server.offers.ask_for(id, march(60)))
          accept_offer(bo, id)
          if was.is_at_risk and not shown(ann, rings).is_at_risk { is_in_spell = false }
        }
        :hourly_check => {
          wait(1h, jumps: 2)
          if was.is_at_risk and not is_in_spell { spells += 1 }
          is_in_spell = was.is_at_risk
        }
      }

      expect warnings_in_history(ann, rings) == spells
    }

    wait(1m)
    mails = since.outgoing_calls("MAIL ann@example.com").filter(it => it.body.contains(rings))
    expect mails.count(it => it.body.starts_with(at_risk)) == spells
  })
}

// ## Late tops

test "a late top's customer is mailed once, at 10:00, and only if they have a promise"
    with scenarios {
  play(() => {
    (quilter, ann, bo) = (working_quilter(), joined("ann"), joined("bo"))
    id = rings_for_friday(quilter, ann)
    _ = estimated_ahead(quilter, bo, "Stars", 4, drop_off: 2, wanted: 5)
    wait(1m)
    since = checkpoint()
    wait_until(3, 9, 58)
    expect mail_to("ann", since).is_empty()
    wait_until(3, 10, 0)
    expect mail_to("ann", since) == [top_is_late]

    kill()
    start([])
    wait_until(6, 12, 0)
    expect mail_to("ann", since) == [top_is_late] and mail_to("bo", since).is_empty()
    expect events(ann, id)[3..] == [:top_late(march(2))]
  })
}

test "a date that was at risk isn't called safe while it's on hold" with scenarios {
  play(() => {
    (quilter, ann) = (working_quilter(), joined("ann"))
    id = rings_for_friday(quilter, ann)
    wait(1m)
    since = checkpoint()
    estimate_as(quilter, id, 13)
    wait_until(3, 11, 30)
    expect mail_to("ann", since) == [at_risk, top_is_late] and not shown(ann, id).is_at_risk

    estimate_as(quilter, id, 8)
    check_in_as(quilter, id)
    wait(1h)
    expect mail_to("ann", since) == [at_risk, top_is_late, back_on_track]
  })
}

test "mail that was held up says that a top is late only if it still is, and then not at risk"
    with scenarios {
  has_come = each(false, true)
  play(() => {
    (quilter, ann) = (working_quilter(), joined("ann"))
    id = rings_for_friday(quilter, ann)
    wait_until(2, 18, 30)
    set_peer("smtp", :down)
    if not has_come { estimate_as(quilter, id, 13) }
    wait_until(3, 10, 30)
    if has_come { check_in_as(quilter, id) }

    since = checkpoint()
    set_peer("smtp", :ok)
    wait(2h)
    expect mail_to("ann", since) == if has_come { [] } else { [top_is_late] }
  })
}

test "a warning that's dropped while the top is late is sent if the date is at risk again"
    with scenarios {
  play(() => {
    (quilter, ann) = (working_quilter(), joined("ann"))
    id = rings_for_friday(quilter, ann)
    wait_until(2, 18, 30)
    set_peer("smtp", :down)
    estimate_as(quilter, id, 13)
    wait_until(3, 1, 0)
    since = checkpoint()
    set_peer("smtp", :ok)
    estimate_as(quilter, id, 8)
    check_in_as(quilter, id)
    estimate_as(quilter, id, 13)
    wait_until(3, 12, 0)
    expect mail_to("ann", since) == [at_risk]
  })
}
