# Notes

## Open questions
- **Does a spell of risk end when the quilter's own change, or a withdrawal, makes a date safe between two hourly checks?** The ticket only names an acceptance or a swap. So if the flag is back by the next check, that's still one spell, with no second mail. Its customer hasn't been told meanwhile that the date is safe.
- **Should a warning outlast a mail outage of over three days?** The ticket wants each spell warned of, but leaves that finding in REVIEWS.md as it is. So such a mail is still given up, and only the flag and the history show the risk.

## Rules that always hold
There are two kinds of people. A **customer** sees their own quilts and the studio's details. The **quilter** sees every quilt, and runs the studio. A visitor can only sign in or join.

- Accepting a date or a new drop-off day, or swapping two dates, never moves another promise's "Done by" past its date, or later if it's past already, unless that one is on hold. That's so even among flagged quilts that share a date, and when two customers act at once.
- A date is only promised if the quilt itself would be on time, and no other promise would become short, or shorter, both with today's hours and without them. That goes for both dates of a swap, even if only the customer's own quilt would be short.
- A swap changes both dates or neither, even in a crash, and changes no other quilt's date. Only the customer who owns both quilts can swap them.
- Until a top that has a drop-off day is checked in, no offer, flag, preview or plan gives it an hour on or before that day, and it can't be worked on or finished.
- A late top costs only its own customer. Neither its absence nor its check-in makes another promise short, or shorter, and no change of time zone takes its promise off hold.
- The date that's offered is the earliest that fits, on or after the one that was asked for.
- Only a quilt's own customer can accept a date for it or move that date. Nothing that the quilter does moves one.
- Only its customer changes a drop-off day, and only until the check-in. Only the quilter checks a top in, and that can't be undone.
- Each day, she's taken to work on whatever is due soonest among the tops that she has. A promise that isn't on hold is flagged whenever it wouldn't be done in time, going last among those that share its date, whatever the cause. It's then short by the work that's due by that date and still undone. So if she has two quilts that are due on one day, and there's only time for one, both are flagged.
- Whatever customers add, the quilter can open her workroom and see every promise and every flag. The plan, the promises and the risks are always whole.
- Customers never see each other's jobs. All that one can learn of the rest is which dates fit, singly or in a swap, and whether their own promise is at risk. That may tell them when the studio is busy.
- Disabling a quilter, or making one a customer, ends every unused invitation to be a quilter, whoever sent it.
- A customer is warned of each spell of risk that an hourly check finds, and never while their date is safe.
- Only the quilter sets her hours, estimates a job, logs work, or says that a quilt is finished.
- A customer can change a description only until the estimate, and withdraw a quilt only while it has no work logged on it.
- A quilt never changes hands and is never deleted. Its history is only ever added to, and never by another customer.

## Other rules
- Days are the studio's, in the time zone that the quilter chooses. Until she does, that's UTC.
- Until 20:00, the hours that she hasn't logged today count in full. From then they count for no more than the time until midnight, rounded up: 4 from 20:00, 3 from 21:00, 2 from 22:00 and 1 from 23:00. Flags, previews and the plan all follow that.
- She enters hours for each day of a week, to a tenth of an hour. A week that she hasn't entered has her usual hours, which start at none.
- A date can be asked for from tomorrow until two years ahead.
- A drop-off day is optional, and can only be named as a quilt is added. It's from today on, and before the date that's asked for, so asking for a date on or before it is refused too.
- The quilter estimates a top once she has it, or from its description if it has a drop-off day. There's no offer without an estimate.
- If a date that's sooner than the one they asked for fits too, the customer can take that instead.
- A promise that's at risk holds up only the rushes that would make it shorter, or set it back in the plan. With no drop-off days, that's every rush before it, however far off it is, apart from a swap that puts no more work ahead of it. If its customer doesn't answer or is disabled, she can only add hours or return the top.
- A quilt can't move ahead of a promise that shares its date, even by a swap, if it would take any hour that the other needs.
- Of quilts that share a date, the plan does the one with fewest hours to go first. If the plan wouldn't finish one of them by that date, it's behind by the hours still to go on it and on those ahead of it. No date, drop-off day or swap is granted that would put it behind, or further behind, even if its "Done by" would stay on the same day.
- An offer holds no time. Whoever accepts first gets it, and the other is told the new earliest date.
- A customer who has a promise can ask for another date, and keeps the old one until they accept the new.
- A customer can swap the dates of two of their promised quilts, if those differ and are both after today, and neither quilt has a late top or a request for another drop-off day. Each new date is also the one that's asked for. Estimates, logged work and drop-off days stay with their quilts. Each history gets one entry, and nobody is mailed.
- A quilt's page lists the quilts that it can be swapped with, soonest first, and shows no swap if there are none. The hours are only tested when the customer confirms, so a swap that's listed can be refused. The refusal doesn't say whose quilt would be short.
- If either date has changed since the customer looked, their swap is stopped.
- A customer asks for another drop-off day together with a date. With no promise, the new day counts at once. A promised quilt is offered the earliest date that fits with that day, from the one asked for, even if that's the date that it holds, and keeps both old days until they accept.
- That request ends if its day passes, if the top is checked in, or if they ask for the drop-off day that they hold. The date that they asked for with it stays the one that's asked for.
- A top is late from the midnight after its drop-off day until it's checked in or has a new day. Both sides see "Top is late" in place of any risk, and it gets no offer unless its customer has asked for a new day.
- A late top's promise is on hold. It shows its date, and stays in the workroom's table and totals, but the plan and all offers and flags leave it out.
- When she checks a late top in, its date stands if it fits as a new one would have to. Otherwise the promise ends, and its customer is mailed and offered dates afresh. She's told which before she confirms, and is stopped if that has changed meanwhile.
- Checking in a top that isn't late never ends its promise. An early top takes its turn by due date from then on, so if it's short of hours, that can flag a promise behind it.
- The workroom lists every promised top that's still to come, by drop-off day, so late ones are first.
- The quilter can always cut her hours or raise an estimate, since the app has to know the truth.
- A promised quilt is offered a nearer date if one opens up that its customer had asked for. It's only offered a later one if they ask for that or for another drop-off day, or theirs is at risk.
- An overdue quilt whose top she has stays first in line, and stays flagged, until it's finished or its customer moves its date.
- Apart from a late check-in, the quilter can drop a promise only by returning the top, even one that hasn't come, with a reason that its customer is shown. That can't be undone, and nor can finishing a quilt.
- Logged hours come off the estimate, and can't use it all up unless the quilt is being finished. She can log any day from the one on which the quilt was added until today, and remove any session until the quilt is finished.
- One quilt's sessions on one day total 24 hours at most, counting any that's logged as it's finished. Older sessions that total more stay, and can be removed.
- She can finish a quilt with blank hours. That logs no work, so its day isn't looked at.
- A customer is mailed when a quilt with no date gets an estimate, even if its top is late, when the quilter writes, and when their quilt is finished or returned. The mail has only a subject and a link. If it's held up until it's no longer true, it isn't sent.
- A flag shows at once. On the hour, from 10:00 to 19:00 at the studio, it's also put in the quilt's history and mailed, once for each spell of risk. So is the news that the date is safe again. Neither is sent while a promise is on hold.
- A spell of risk ends when an hourly check finds the date safe. It also ends at once when anyone's acceptance or swap makes it safe, or when a late top keeps its date at the check-in. The next spell then gets its own mail and entry at the next check, however soon it begins.
- A warning of risk is only mailed while the page shows the flag. One that's dropped for that reason ends its spell too, so a later check that finds the date at risk adds another entry, and mails it.
- On the hour from 10:00 to 19:00, a promised top that's late is put in its history and mailed, once for each drop-off day that's missed. A late top with no promise gets neither, and nor does a request that lapses.
- The quilter gets no mail about quilts. A customer's message waits in her workroom until she replies or dismisses it, with that message on her screen.
- Anyone can join as a customer. The quilter can invite people, disable them, or make a partner a quilter, and quilters share one calendar. A disabled customer's promises stand.
- An invitation that ends when a quilter is removed is deleted, so its address can be invited again. Invitations to be a customer stand. Someone who is only invited as a quilter counts as one here, so disabling them deletes their own invitation too.
- A disabled customer's quilts and messages leave the workroom, except for quilts that hold a promise. So a finished quilt leaves too. They stay in All quilts, and come back if she enables the account.
- The workroom shows its messages, and each list of waiting quilts, ten at a time, and says how many there are in all. The waiting quilts have the oldest first.
- All quilts and People show a page at a time, and searching, sorting and filtering cover every row. A search finds a date as "Mar 5, 2027" or 2027-03-05, whatever the browser's language.
- A customer can do 250 things in a row, counting each new quilt, message, request, acceptance and withdrawal, and each swap as two. The next is refused until the quilter does something that goes in the history of one of their quilts, such as estimating or replying.
- A quilter can't add a quilt, for herself or for a customer. She makes room for her own sewing by entering fewer hours.
