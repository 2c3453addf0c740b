// How far along a quilt is, as the screens say it.

pub table Status    | label: Str          | tone: Literal {
  awaiting_estimate | "Awaiting estimate" | "plain"
  choosing_date     | "Needs a date"      | "warning"
  in_line           | "In line"           | "primary"
  on_the_frame      | "On the frame"      | "primary"
  ready             | "Ready to pick up"  | "success"
  collected         | "Picked up"         | "plain"
  withdrawn         | "Withdrawn"         | "plain"
}

// Whether there's still quilting to be done.
pub fn Status.is_open(self) -> Bool { self is not (:ready | :collected | :withdrawn) }
