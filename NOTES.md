# Notes

## Open questions
- **What should happen when junk fills the server's memory?** Nothing is deleted, and the largest quilt takes about 9 KB. Once the store has three quarters of the memory, Stet refuses any change that adds data, even the quilter's. Today the only way out is more memory.

## Rules that always hold
There are two kinds of people. A **customer** sees their own quilts and the studio's details. The **quilter** sees every quilt, and runs the studio. A visitor can only sign in or join.

- Accepting a date never makes another promised quilt late, or an endangered one any later, even when two customers accept at once.
- A date is only promised if the quilt itself, and each promise that it goes ahead of, can be finished in time without any of today's hours.
- The date that's offered is the earliest that fits, on or after the one that was asked for.
- Only a quilt's own customer can accept a date for it or move that date. Nothing that the quilter does moves one.
- A promise is flagged whenever the work that's due by its date is more than the hours that are left until then, whatever the cause. So if two quilts are due on one day, and there's only time for one, both are flagged.
- Whatever customers add, the quilter can open her workroom and see every promise and every flag. The plan, the promises and the risks are always whole.
- Customers never see each other's jobs. All that one can learn of the rest is which dates fit, and whether their own promise is at risk. That may tell them when the studio is busy.
- Only the quilter sets her hours, estimates a job, logs work, or says that a quilt is finished.
- A customer can change a description only until the estimate, and withdraw a quilt only while it has no work logged on it.
- A quilt never changes hands and is never deleted. Its history is only ever added to, and never by another customer.

## Other rules
- Days are the studio's, in the time zone that the quilter chooses. Until she does, that's UTC.
- Until 20:00, the hours that she hasn't logged today count in full. From then they count for no more than the time until midnight, rounded up: 4 from 20:00, 3 from 21:00, 2 from 22:00 and 1 from 23:00. Flags, previews and the plan all follow that.
- She enters hours for each day of a week, to a tenth of an hour. A week that she hasn't entered has her usual hours, which start at none.
- A date can be asked for from tomorrow until two years ahead.
- The quilter estimates a top once she has it, and there's no offer without an estimate.
- If a date that's sooner than the one they asked for fits too, the customer can take that instead.
- A promise that's at risk holds up every rush before it, however far off it is. If its customer doesn't answer or is disabled, she can only add hours or return the top.
- An offer holds no time. Whoever accepts first gets it, and the other is told the new earliest date.
- A customer who has a promise can ask for another date, and keeps the old one until they accept the new.
- The quilter can always cut her hours or raise an estimate, since the app has to know the truth.
- A promised quilt is offered a nearer date if one opens up that its customer had asked for. It's only offered a later one if they ask for that, or theirs is at risk.
- An overdue quilt stays first in line, and stays flagged, until it's finished or its customer moves its date.
- The quilter can drop a promise only by returning the top, with a reason that its customer is shown. That can't be undone, and nor can finishing a quilt.
- Logged hours come off the estimate, and can't use it all up unless the quilt is being finished. She can log any day from the one on which the quilt was added until today, and remove any session until the quilt is finished.
- She can finish a quilt with blank hours. That logs no work, so its day isn't looked at.
- A customer is mailed when an estimate lets them choose a date, when the quilter writes, and when their quilt is finished or returned. The mail has only a subject and a link. If it's held up until it's no longer true, it isn't sent.
- A flag shows at once. On the hour, from 10:00 to 19:00 at the studio, it's also put in the quilt's history and mailed, once for each spell of risk. So is the news that the date is safe again.
- The quilter gets no mail about quilts. A customer's message waits in her workroom until she replies or dismisses it, with that message on her screen.
- Anyone can join as a customer. The quilter can invite people, disable them, or make a partner a quilter, and quilters share one calendar. A disabled customer's promises stand.
- A disabled customer's quilts and messages leave the workroom, except for quilts that hold a promise. So a finished quilt leaves too. They stay in All quilts, and come back if she enables the account.
- The workroom shows its messages, and each list of waiting quilts, ten at a time, and says how many there are in all. The waiting quilts have the oldest first.
- All quilts and People show a page at a time, and searching, sorting and filtering cover every row. A search finds a date as "Mar 5, 2027" or 2027-03-05, whatever the browser's language.
- A customer can do 250 things in a row, counting each new quilt, message, request, acceptance and withdrawal. The next is refused until the quilter does something that goes in the history of one of their quilts, such as estimating or replying.
- A quilter can't add a quilt, for herself or for a customer. She makes room for her own sewing by entering fewer hours.
