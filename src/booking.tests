// Three customers accept dates while the quilter changes this week's hours, all at once and through
// the real routes. Each run has its own order of the server's tasks.
import calls { Edit }
import concurrency_check { Call, Timing }
import tasks
import server/scenarios
import ../share/hours { DayHours, Hours }
import ./account { joined }
import ./main { play }
import ./offers { accepting }
import ./quilts { march, shown }
import ./weeks { working_quilter }
import ./work { estimated }

type Weekday = Int where 2 <= it <= 5  // the day of March, from Tuesday to Friday
type QuiltHours = Int where 2 <= it <= 9
data Order { hours: QuiltHours, due: Weekday }

type Step = accept(Order) | set_hours(daily: Int)

// The quilter has the same hours each day from tomorrow.
data Model { daily: Int = 4, promised: List<Order> = [] }

fn Model.is_late(self, due: Int) -> Bool {
  @promised.sum(it => if it.due <= due { it.hours } else { 0 }) > @daily * (due - 1)
}

// Returns whether the step is granted.
fn Model.take_step(edit self, step: Step) -> Bool {
  match step {
    :set_hours(daily) => @daily = daily
    :accept(order) => {
      @promised.push(order)
      if @promised.any(it => it.due >= order.due and @is_late(it.due)) {
        _ = @promised.pop()
        return false
      }
    }
  }

  true
}

test "calls that are made at once are answered as if they had taken turns" (orders: [Order; 3])
    with scenarios {
  daily = each(0, 2, 3, 4, 6)
  play(() => {
    (quilter, customers) = (working_quilter(), ["ann", "bo", "cy"].map(name => joined(name)))
    ids = [0, 1, 2].map(i => {
      estimated(quilter, customers[i], "Rush", Hours.units(orders[i].hours * 10), orders[i].due)
    })

    steps = orders.map(order => Step.accept(order)) + [Step.set_hours(daily)]
    hours: DayHours = Hours.units(daily * 10)
    setting = Server.weeks.set(
      march(1),
      Edit.of([4, 4, 4, 4, 4, 0, 0], [0, hours, hours, hours, hours, 0, 0]),
    )
    made = tasks.map_index(
      4,
      i => concurrency_check.call(steps[i], Timing { gaps: [0s, 0s, 1ms] }, step => {
        reply = match step {
          :accept(order) => customers[i].post_call(accepting(ids[i], march(order.due)))
          :set_hours(_) => quilter.post_call(setting)
        }

        expect reply.status() == 200 or (reply.status() == 400 and reply.contains("no longer fits"))
        reply.status() == 200
      }),
    )

    in_order = concurrency_check.merge(made.map(call => List.filled(1, call)))
    expect concurrency_check.find_violation(Model {}, in_order, (model, call) => {
      call.result == model.take_step(call.request)
    }) is none

    granted = [0, 1, 2].filter(i => made[i].result == true)
    end = Model { daily, promised: granted.map(i => orders[i]) }
    for i, order in orders {
      quilt = shown(customers[i], ids[i])
      expect quilt.due == if granted.has(i) { some(march(order.due)) } else { none }
      expect quilt.is_at_risk == (granted.has(i) and end.is_late(order.due))
    }
  })
}
