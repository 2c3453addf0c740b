// A job is a quilt as the schedule sees it. What the quilt is, and what's said about it, are kept
// apart in private tables.
import time { Date }

pub data Job { customer_id: Text, requested_at: Moment, wanted: Date }
