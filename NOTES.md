# Notes

## Open questions
There are none.

## Rules that always hold
A **customer** sees their own quilts and the studio's details. The **quilter** sees every quilt, and runs the studio. A visitor can only sign in or join.

- **Flags.** Each day, the quilter is taken to work on whatever is due soonest among the tops that she has. A promise is flagged whenever it wouldn't be done in time, going last among those that share its date. It's then **short** by the work that's due by that date and still undone. So if two quilts are due on one day, and there's only time for one, both are flagged.
- **The plan.** Of quilts that share a date, the plan does the one with fewest hours to go first. If it wouldn't finish one by that date, that one is **behind** by the hours still to go on it and on those ahead of it.
- **Dates that fit.** A date is only promised if it fits, even when two people act at once. That goes for an acceptance, a new drop-off day, both dates of a swap, and a late top that keeps its date. A date fits when all of these are true:
  - The quilt would be on time without any of today's hours.
  - No other promise would become short, or shorter, with today's hours or without them. Nor would any fall behind, or further behind, even if its "Done by" stayed on the same day. So no "Done by" passes its date, or gets later once it has.
  - The quilt **jumps no tie**: it doesn't move ahead of a promise that shares its date, if that would take any hour that the other needs.
- **Offers.** The date that's offered is the earliest that fits, on or after the one that was asked for.
- **Who moves a date.** Only a quilt's customer accepts or moves its date, or changes its drop-off day. A swap takes two quilts of one customer's, and changes both dates or neither, even in a crash, and no other quilt's.
- **Tops to come.** Until the quilter checks it in, a top that has a drop-off day gets no hour on or before that day, and can't be worked on or finished. A check-in can't be undone, and the quilt gets no drop-off day after it.
- **Late tops.** A late top costs only its own customer. Its promise is **on hold**, so the plan and all offers and flags leave it out. Neither its absence nor its check-in harms another promise, and no change of time zone takes it off hold.
- **Warnings.** A customer is warned once of each spell of risk that an hourly check finds, and never while their date is safe.
- **Privacy.** Customers never see each other's jobs. All that one can learn of the rest is which dates fit, singly or in a swap, and whether their own promise is at risk.
- **Junk.** Whatever customers add, the quilter can open her workroom and see the whole plan, every promise and every flag.
- **The work.** Only the quilter sets her hours, estimates a job, logs work or finishes a quilt. A customer can change a description only until the estimate, and withdraw a quilt only while it has no work logged on it.
- **The record.** A quilt never changes hands and is never deleted. Its history is only added to, and never by another customer.
- **Partners.** Disabling a quilter, or making one a customer, ends every unused invitation to be a quilter, whoever sent it.

## Other rules

### Hours and work
- She enters each day's hours to a tenth of an hour. A week that she hasn't entered has her usual hours, which start at none. She can always cut her hours or raise an estimate.
- She estimates a top once she has it, or from its description if it has a drop-off day.
- Logged hours come off the estimate, and can't use it all up unless the quilt is being finished. She can log any day from the one on which the quilt was added until today. Finishing with blank hours logs nothing, so its day isn't looked at.
- One quilt's sessions on one day total 24 hours at most, though older ones that total more can stay. She can remove a session until the quilt is finished, unless that would leave over 999 hours to go.
- An overdue quilt whose top she has stays first in line, and stays flagged, until it's finished or its customer moves its date.
- She can return a top, even one that hasn't come, with a reason that its customer is shown. That and a late check-in are her only ways to drop a promise. Neither a return nor a finish can be undone.

### Offers and swaps
- An offer holds no time. Whoever accepts first gets it, and the other is told the new earliest date.
- A quilt with no date is also offered the earliest date of all, if that's sooner than the one that was asked for.
- A promised quilt keeps its date until its customer accepts another. It's offered a nearer one if that opens up and they had asked for it. It's only offered a later one if they ask for that or for another drop-off day, or theirs is at risk.
- Two dates can be swapped if they differ and are both after today, and neither quilt has a late top or a request for another drop-off day. Each new date is also the one that's asked for, and all else stays with its quilt. Each history gets one entry.
- A quilt's page lists its swaps, soonest first. The hours are only tested when the customer confirms, so one that's listed can be refused, without saying whose quilt would be short. It's also stopped if either date has changed since they looked.

### Drop-off days
- A drop-off day is optional, and can only be named as a quilt is added. It's from today on, and always before the date that's asked for.
- A customer asks for another drop-off day together with a date. With no promise, the new day counts at once. A promised quilt is offered the earliest date that fits with that day, even if that's the one that it holds, and keeps both old days until they accept. The request ends if its day passes, if the top is checked in, or if they ask for the day that they hold. Its date stays the one that's asked for.
- A top is late from the midnight after its drop-off day until it's checked in or has a new day. Both sides see "Top is late" in place of any risk, and it gets no offer unless its customer has asked for a new day. Its promise still shows, and counts in the workroom's table and totals.
- When she checks a late top in, its date stands if it fits. Otherwise the promise ends, and its customer is offered dates afresh. She's told which before she confirms, and is stopped if that has changed meanwhile. Any other check-in keeps the date.

### Warnings and mail
- A flag shows at once, but warnings wait for the hourly check. That runs on UTC's hour, so at half past in Adelaide, and only from 10:00 to 19:59 at the studio.
- The check tells a customer, in the history and by mail, that their date is at risk, that it's safe again, or that their promised top is late. A late top is told of once for each day that's missed, and nothing else is while it's on hold. A late top with no promise gets no warning, and nor does a request that lapses.
- A spell of risk ends when a check finds the date safe, when anyone's acceptance or swap makes it safe, when a late top keeps its date at the check-in, or when its warning is dropped because the flag has gone. The next spell gets its own warning, however soon it begins. If the quilter's own change or a withdrawal clears a flag, and it's back by the next check, that's one spell.
- A customer is also mailed when a quilt with no date gets an estimate, even if its top is late, when the quilter writes, when a late check-in ends their promise, and when their quilt is finished or returned. Nobody is mailed about a swap, and the quilter gets no mail about quilts.
- Such a mail has only a subject and a link. If it's held up until it's no longer true, it's dropped. Mail is tried for three days and then given up, even a warning.

### People and lists
- Anyone can join as a customer. The quilter can invite people, disable them, or make a partner a quilter. Quilters share one calendar, and can't add a quilt, for themselves or for a customer.
- An invitation that ends when a quilter is removed is deleted, so its address can be invited again. Invitations to be a customer stand. Someone who is only invited as a quilter counts as one here, so disabling them deletes their own invitation too.
- A disabled customer's promises stand. Their other quilts, even finished ones, leave the workroom with their messages, and stay in All quilts. They come back if she enables the account.
- A customer's message waits in the workroom until she replies or dismisses it, with that message on her screen.
- The workroom lists every promised top that's still to come, by drop-off day. It shows its messages, and each list of waiting quilts, ten at a time, and says how many there are in all. The waiting quilts have the oldest first.
- All quilts and People show a page at a time, and searching, sorting and filtering cover every row. A search finds a date as "Mar 5, 2027" or 2027-03-05, whatever the browser's language.
