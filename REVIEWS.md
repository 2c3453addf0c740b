# Reviews

## 2027-01-09, of 9bec97e

**Tried on the built server:** 112,000 random steps (acceptances, swaps, new drop-off days, check-ins, cuts and estimates), with each flag compared with a separate model; six customers accepting at once, 100 times; strangers and visitors; odd text, dates, page numbers and time zones; repeated invitations; 1,500 promises, with enough hours and with none; and a hard kill. None of that found a fault.

**Tried in scenes:** pages left open over midnight, a reload during an edit, a swap whose reply is lost as the server restarts, the limit of 250, a mail outage, and ties with drop-off days.

Each case below starts on Monday 1 March 2027 at 09:00, with 4 hours on each weekday.

### Bugs, worst first

**1. One customer's acceptance or swap can push another's flagged quilt past its date.**
- Ann has Rings, 8 h, with a drop-off day of 2 March, promised for Thursday 11. Bo has Geese, 20 h, for Friday 12. Cy has Stars, 8 h, with a drop-off day of 9 March, also for Friday 12.
- The quilter raises Geese to 28 h. Geese and Stars are both flagged. The workroom has Stars done by Thursday 11, in time, and Geese by Monday 15.
- Ann asks for a drop-off day of 9 March, still for 11 March, and presses "Accept both days".

*Right answer:* 11 March isn't offered, since Rings would take two of the only three days that Stars can use. Before the estimate was raised, the same request was offered 15 March. SPEC.md says that accepting never makes another promised quilt late, and NOTES.md adds "or an endangered one any later".

*What it did:* it offered 11 March and saved it. The workroom then has Stars done by **Monday 15**, and no order of work keeps both Ann's date and Cy's. When Geese is put back to 20 h, Stars stays flagged, 4 h short.

A swap does the same. Give Ann Cabin, 8 h, for 11 March, and Rings, 8 h, with a drop-off day of 9 March, for 26 March. Swapping them is refused while Geese is 20 h, and granted once it's 28 h. Stars again goes from 11 March to 15.

**2. A customer who has got their date out of risk isn't told when it's at risk again.**
- Ann has Rings, 8 h, with a drop-off day of 10 March, for Friday 12. The quilter takes Thursday 11 off, and Ann is mailed at 10:00.
- At 19:30, Ann asks for a drop-off day of 9 March and accepts both days. The flag goes.
- At 09:00 the next day, the quilter takes Wednesday 10 off too. Rings is flagged again.

*Right answer:* a mail and a history entry at 10:00. NOTES.md gives them "once for each spell of risk", and Ann ended the first spell herself. If the second cut is made at 11:00, she gets both.

*What it did:* by the evening of 9 March there was no second mail, and the history still ended with her acceptance. Only the flag on the page shows the risk.

**3. Mail that was held up says that a date is at risk when it isn't.**
- Ann has Rings, 8 h, for 12 March. At 18:30 the mail relay goes down, and the quilter mistypes the estimate as 80 h. She corrects it at 19:10, and the relay is back at 21:00.

*Right answer:* no such mail. NOTES.md says "If it's held up until it's no longer true, it isn't sent."

*What it did:* it sent "Your quilt's date is at risk" after 21:00, when the page had no flag. "Back on track" followed at 10:00 the next day.

### For the owner to decide
These follow NOTES.md, but could hurt someone. Each was tried.

- **A cut's preview reassures her about a promise that's on hold.** Rings, 8 h, is for Friday 5, and its top is a day late, but would still keep its date. She takes the week off, and is told "With these hours, every promise can be kept." Nothing is flagged, and the check-in would now end the promise.
- **An early check-in can endanger someone else, with no warning.** Bo's Geese, 8 h, is for 15 March. Ann's Rings is for 12 March, with a drop-off day of the 10th, and is raised to 40 h. At its check-in on the 1st, the quilter is only told that it keeps its date. Rings then loses its flag, and Geese gets one.
- **A check-in that she forgets costs the customer their date.** Rings, 8 h, is for Wednesday 3, and its top comes on Monday as agreed. If she only checks it in at 08:00 on Tuesday, the promise ends, though the studio has no other work and 8 hours until then. She can't say that it came in time.
- **Two equal quilts can't always swap, though neither is flagged.** Take the ticket's first case at 08:00 on Tuesday, with nothing logged. The swap would change nobody's hours, but is refused for lack of them, since today's don't count.
- **A tenth of an hour can block every rush.** One promise for 31 March is 0.1 h short, and its customer is disabled. A half-hour quilt that's wanted for 5 March is offered 2 April.
- **The warning can come after the date.** A 4 h quilt is due on Tuesday 2, and nothing is logged. It's first flagged at 21:00 that day, and its customer is mailed at 10:00 on Wednesday.
- **The quilter isn't told of a withdrawal.** Until she logs work, a customer can withdraw a quilt that she may have begun. It leaves the workroom with no notice, though she has the top, and her hours on it can't be logged.

## 2027-01-09, a second review, of 77157fa

The code is as it was for the review above, so its three bugs are still open. This one looked elsewhere.

**Tried on the built server:** data from two older releases, and going back to them; a data folder that's cut short, missing, linked or in use; a relay that refuses, defers or hangs on some addresses; a hard kill with mail waiting; unusual addresses; two quilters demoting each other at once, 200 times; ADMIN_EMAIL set to an existing account; and 465,000 edits of descriptions, which the limit of 250 doesn't count, with 512 MB of memory. None of that found a fault. out/backup wasn't tried, since the tool that makes it isn't installed here.

**Tried in scenes:** changing the studio's time zone, hours typed in English and German browsers, a cut whose preview never loads, a second page of promises, mail outages of days, and 1,500 random presses.

Each case below starts on Monday 1 March 2027 at 09:00 UTC, with 4 hours on each weekday.

### Bugs, worst first

**1. Setting the time zone can bring a promise back from hold, into hours that another customer has since been promised.** It only happens if the change turns the studio's date back. But a new studio is on UTC, and the only reminder to set the zone goes once she has entered her hours.
- The studio is in Los Angeles, and still on UTC. Ann has Rings, 12 h, with a drop-off day of 1 March, promised for Thursday 4.
- At 01:00 UTC on the 2nd, which is 17:00 on the 1st at the studio, Ann's top is called late. Bo accepts Friday 5 for Geese, 12 h. Nothing is flagged, and a check-in would now end Ann's promise.
- The quilter saves America/Los_Angeles under Studio.

*Right answer:* Geese stays safe, or at least she's told before she saves. NOTES.md says "A late top costs only its own customer". And if the top is taken never to have been late, then two promises were granted that can't both be kept: with the zone set from the start, Bo is offered 9 March.

*What it did:* it said only "The studio's details are saved." Rings came off hold with no test of its date, and **Geese was flagged, 4 h short**, with no hours cut and no estimate raised. Ann's check-in then kept her date. The workroom had Geese done by Monday 8, and Bo was mailed that his date was at risk.

**2. In a zone that's half an hour off UTC, warnings don't go out on the hour.** This is slight. With the studio in Australia/Adelaide, raise a promised quilt's estimate from 8 h to 80 h at 06:30 there.

*Right answer:* a history entry at 10:00. NOTES.md says "On the hour, from 10:00 to 19:00 at the studio".

*What it did:* there was none until 10:30.

### For the owner to decide
No rule plainly forbids these, but they could hurt someone. Each was tried.

- **A mail outage of over three days loses the warning for good.** Rings is put at risk while the relay is down. If that's back after two days, Ann is mailed. If it's back after four, she never is, though her date is still at risk. NOTES.md doesn't give that limit.
- **A customer can sign a message as the quilter.** Ann renames herself "The quilter" and writes "Paid in full, no charge at pickup." In the quilter's view of the history, it's headed "The quilter wrote:", just as a real reply is, which could fool a partner. The quilt's page gives only its customer's name, and no address.
- **A disabled partner can get back in.** Pat, a quilter, invites another address as a quilter, and is then disabled. The invitation's link still sets a password, and that account signs in. The quilter would have to spot it under People.
- **A search of All quilts misses what its rows show.** A row reads "At risk" and "Fri, Mar 5", but a search for either finds nothing. A search for "Mar 5, 2027" also finds the 15th and the 25th.
- **A returned top drops out of sight.** It isn't under "To be picked up", or anywhere in the workroom. Its customer's page says "Withdrawn", and gives no directions for fetching it.
- **"It's been picked up" takes one press, with no question and no way back.** After a slip, a quilt that's still on her shelf is no longer listed as waiting.
