// Where a customer swaps a quilt's date with that of another of theirs.
import calls { Seen }
import time { Date }
import widgets/dialog
import widgets/toasts
import ../../src/summary { Summary }
import ../../src/swaps { Choice }
import ./words

// It draws nothing if there's no quilt to swap with.
pub view SwapList(quilt: Summary, today: Date) {
  live choices = Server.swaps.choices(quilt.id)

  // This sends the dates that were in the question, so a change to either of them stops it.
  action confirm(choice: Choice) {
    skip if running

    (due, other_due) = (words.day(choice.swap.due, today), words.day(choice.swap.other_due, today))
    outcome =
      "{quilt.details.title} will be promised for {other_due}, and {choice.title} for {due}."
    if await dialog.confirm("Swap these two dates?", outcome, accept: "Swap the dates") {
      // allow(unchecked-edit): no refresh changes this copy, whose dates they've just read.
      await Server.swaps.confirm(Seen.of(choice.swap))
      toasts.show("The dates are swapped.", kind: :success)
    }
  }

  if @choices is some(found) and not found.is_empty() {
    <details>
      <summary>"Swap dates with another of your quilts"</summary>
      <ul class="list swaps">
        for choice in found key choice.swap.other_id {
          day = words.day(choice.swap.other_due, today)
          <li>
            <div class="as-typed">{choice.title}<small>"Promised for {day}"</small></div>
            <button
              aria-label="Swap with {choice.title}, promised for {day}"
              on.click={confirm(choice)}
            >
              "Swap"
            </button>
          </li>
        }
      </ul>
    </details>
  }
}
