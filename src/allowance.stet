// Limits what one customer can add to the store. Anyone can join and nothing is deleted, so without
// this a stranger could make a quilt's history too large to load.
//
// Whatever a customer adds, even a quilt, puts an entry in a history. Those are counted here for
// every change, so a mutation needs no test of its own.
import ./state { State }

// That's enough for a guild to add a hundred tops and write about each.
const max_unanswered = 250

// A customer's own entries count against them, and one by the quilter starts them afresh.
pub fn count_entries(before: State, edit after: State, user_id: Str, is_quilter: Bool) {
  var customer_ids = List<Text>()
  _ = after.history.all_changes(before.history, (_, _, entry) => {
    if entry is some(added) { customer_ids.push(added.owner) }
    true
  })

  for id in customer_ids {
    if is_quilter {
      after.unanswered.remove(id)
    } else if id == user_id {
      after.unanswered.put(id, (after.unanswered.get(id) else 0) + 1)
    }
  }
}

pub fn is_kept(before: State, after: State) -> Bool {
  after.unanswered.all_new_values(before.unanswered, count => count, it => it <= max_unanswered)
}
