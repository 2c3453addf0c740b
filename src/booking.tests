// Three customers accept dates while the quilter changes this week's hours, all at once and through
// the real routes. Each run has its own order of the server's tasks.
import calls { Edit }
import concurrency_check { Call, Timing }
import random
import tasks
import server/scenarios
import ../share/hours { DayHours, Hours, JobHours }
import ./main { play }
import ./model { calendar_of, crowded, job_for, jobs_for }
import ./plan
import ./scenes { accepting, estimated, joined, march, shown, working_quilter }
import ./swaps
import ./weeks

type Weekday = Int where 2 <= it <= 5  // the day of March, from Tuesday to Friday
type QuiltHours = Int where 2 <= it <= 9
data Order { hours: QuiltHours, due: Weekday }

type Step = accept(Order) | set_hours(daily: Int)

// The quilter has the same hours each day from tomorrow.
data Model { daily: Int = 4, promised: List<Order> = [] }

fn Model.is_at_risk(self, due: Int) -> Bool {
  @promised.sum(it => if it.due <= due { it.hours } else { 0 }) > @daily * (due - 1)
}

// Returns whether the step is granted.
fn Model.take_step(edit self, step: Step) -> Bool {
  match step {
    :set_hours(daily) => @daily = daily
    :accept(order) => {
      @promised.push(order)
      if @promised.any(it => it.due >= order.due and @is_at_risk(it.due)) {
        _ = @promised.pop()
        return false
      }
    }
  }

  true
}

test "calls that are made at once are answered as if they had taken turns" (orders: [Order; 3])
    with scenarios {
  daily = each(0, 2, 3, 4, 6)
  play(() => {
    (quilter, customers) = (working_quilter(), ["ann", "bo", "cy"].map(name => joined(name)))
    ids = [0, 1, 2].map(i => {
      estimated(quilter, customers[i], "Rush", Hours.units(orders[i].hours * 10), orders[i].due)
    })

    steps = orders.map(order => Step.accept(order)) + [Step.set_hours(daily)]
    hours: DayHours = Hours.units(daily * 10)
    setting = Server.weeks.set(
      march(1),
      Edit.of([4, 4, 4, 4, 4, 0, 0], [0, hours, hours, hours, hours, 0, 0]),
    )
    made = tasks.map_index(
      4,
      i => concurrency_check.call(steps[i], Timing { gaps: [0s, 0s, 1ms] }, step => {
        reply = match step {
          :accept(order) => customers[i].post_call(accepting(ids[i], march(order.due)))
          :set_hours(_) => quilter.post_call(setting)
        }

        expect reply.status() == 200 or (reply.status() == 400 and reply.contains("no longer fits"))
        reply.status() == 200
      }),
    )

    in_order = concurrency_check.merge(made.map(call => List.filled(1, call)))
    expect concurrency_check.find_violation(Model {}, in_order, (model, call) => {
      call.result == model.take_step(call.request)
    }) is none

    granted = [0, 1, 2].filter(i => made[i].result == true)
    end = Model { daily, promised: granted.map(i => orders[i]) }
    for i, order in orders {
      quilt = shown(customers[i], ids[i])
      expect quilt.due == if granted.has(i) { some(march(order.due)) } else { none }
      expect quilt.is_at_risk == (granted.has(i) and end.is_at_risk(order.due))
    }
  })
}

// ## Whatever is granted, against the workroom's plan

// The day that each quilt is done by, or 99 if the hours run out first.
fn days_done(jobs: Jobs, calendar: Calendar, promises: [Promise]) -> List<Day> {
  planned = plan.stretches(saved_schedule.of_jobs(jobs, calendar))
  promises.map(promise => {
    own = planned.filter(it => it.quilt_id == promise.quilt_id)
    if own.sum(it => it.hours) == promise.hours_left { own[own.size - 1].day } else { 99 }
  })
}

// Every way in which the first quilt can get a date, each with the jobs that it leaves.
fn granted_changes(jobs: Jobs, calendar: Calendar, promises: [Promise]) -> List<Jobs> {
  var granted = List<Jobs>(), asks = List<Job>()
  held = job_for(promises[0])
  asks.push(held)
  for day in 0..6 {
    asks.push(Job { ..held, asked_drop_off: Date.from_day_number(day) })
  }

  for ask in asks {
    for day in 1..=6 {
      var after = copy jobs
      after.put("0", ask)
      book(edit after, calendar, "0", Date.from_day_number(day)) catch _ { continue }
      granted.push(after)
    }
  }

  for other in promises {
    if other.due == promises[0].due { continue }
    var after = copy jobs
    ids = [promises[0], other].sorted_by(it => it.due).map(it => copy it.quilt_id)
    swaps.trade_dates(edit after, calendar, ids[0], ids[1]) catch _ { continue }
    granted.push(after)
  }

  granted
}

test "no acceptance or swap gets another quilt done after its date, or any later if it was" (
  seed: u32,
) {
  var rng = random.new(seed)
  for _ in 0..5 {
    (days, promises) = crowded(edit rng)
    (jobs, calendar) = (jobs_for(promises), calendar_of(days + [2, 2, 2, 2, 2, 2]))
    before = days_done(jobs, calendar, promises)
    for changed in granted_changes(jobs, calendar, promises) {
      for i, day in days_done(changed, calendar, promises) {
        job = changed.get(promises[i].quilt_id) else panic("it's still there")
        due = job.due()?.day_number() else panic("it's still promised")
        expect day <= if job == job_for(promises[i]) { max(due, before[i]) } else { due }
      }
    }
  }
}
