// What can happen to a quilt, as its history tells it.
import time { Date }
import ./hours { Hours }

pub type Message = Text
  where not it.is_blank() and it.char_count() <= 2_000, "Write a message of up to 2,000 characters."

pub type Event =
  | added(wanted: Date)
  | estimated(hours_left: Hours)
  | asked_for(wanted: Date)
  | promised(due: Date)
  | moved(from: Date, to: Date)
  | worked(day: Date, hours: Hours)
  | unlogged(day: Date, hours: Hours)
  | at_risk(due: Date)
  | back_on_track
  | finished
  | collected
  | withdrawn
  | sent_back(reason: Message)
  | customer_wrote(text: Message)
  | quilter_wrote(text: Message)
  | added_ahead(wanted: Date, drop_off: Date)
  | asked_to_bring(drop_off: Date, wanted: Date)
  | moved_drop_off(drop_off: Date, due: Date)
  | top_late(drop_off: Date)
  | checked_in
  | checked_in_too_late(lost: Date)
  | swapped(from: Date, to: Date)
