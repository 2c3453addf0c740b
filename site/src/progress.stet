// How far a quilt has come.
import ../../share/status { Status }
import ../../src/summary { Summary }

table Step  | label: Str  | reached_at: Status {
  added     | "Added"     | :awaiting_estimate
  estimated | "Estimated" | :choosing_date
  promised  | "Promised"  | :in_line
  quilting  | "Quilting"  | :on_the_frame
  ready     | "Ready"     | :ready
  home      | "Home"      | :collected
}

pub view Steps(status: Status) {
  <ol class="steps" aria-label="Progress">
    for step in Step.all {
      <li
        class.reached={Int(step.reached_at) <= Int(status)}
        aria-current={if step.reached_at == status { "step" }}
      >
        {step.label}
      </li>
    }
  </ol>
}

// Rounds down, so that an unfinished quilt is never at 100.
fn percent_stitched(quilt: Summary) -> Int {
  left = quilt.hours_left else return 0
  quilt.hours_done.units * 100 / (quilt.hours_done + left).units
}

pub view StitchedBar(quilt: Summary) {
  percent = percent_stitched(quilt)

  <label class="stitched">
    <progress max="100" value="{percent}"></progress>
    <span>"{percent}% stitched"</span>
  </label>
}
