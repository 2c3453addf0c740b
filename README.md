# Quilted by the Wedding

A machine quilter's customer portal, which grants a rush date only when that breaks no promise to anyone else.

A **customer** describes a quilt top and asks for a date. Once the quilter has estimated it, they're offered the earliest date that fits, accept it, and follow the stitching. The **quilter** enters her hours, works from a day-by-day plan, and logs what she has done. If she cuts her hours, she first sees which promises that would endanger. Those are then flagged for both sides, and only a customer can move their own date. Until 20:00 at the studio, the app trusts the hours that she hasn't logged today. From then on they count for no more than the time until midnight.

A customer who is still piecing can **book ahead**, by naming a drop-off day. Their quilt gets hours only from the day after it, until the quilter checks the top in. If the top is late, its promise is on hold and others may take its hours.

A customer who has two promised quilts can **swap their dates** in one step, if both would then be on time and no other promise would suffer. [NOTES.md](NOTES.md) has the rules.

    ADMIN_EMAIL=marge@example.com ADMIN_PASSWORD=choose-one stet run --watch

Open http://127.0.0.1:8081, sign in as the quilter, and fill in Hours and Studio. Customers create their own accounts, and `stet run` prints the mail that it would send them. This needs Node 22.15 or later. To check a change, run `stet prove --thorough` and `stet test --thorough --scripts`.

Set the studio's time zone first, since it starts as UTC. A change of zone is refused, and nothing is saved, if it would turn the date back so that a promised top is no longer late. That's so even if it undoes a wrong zone. She can check the top in, or try again tomorrow.

## What's proved, and what's tested
A promise is **short** by the work that's due by its date and would still be undone, if it went last among the quilts that share that date. One that's short is **endangered**, and is flagged. One that's on hold is neither.

Of quilts that share a date, the plan does the smallest first, so it may finish an endangered one in time. A promise is **behind** by what it's short of in its own turn, leaving out the quilts that the plan has after it. The proofs protect both figures. That this keeps the workroom's "Done by" from passing a date, or from getting later once it has, is only tested.

These are proved for every change that a user can make, and also checked as each is saved:
- A quilt that gets a date will be on time, and no other promise becomes short, or shorter. That's so both with today's hours and without them. Nor does any fall behind, or further behind. That covers an acceptance, a swap, a promised quilt's new drop-off day, and a late top that keeps its date at the check-in. It doesn't cover checking a top in early, which can endanger another promise.
- Only a quilt's customer changes its drop-off day. Only the quilter checks a top in, which can't be undone, and until then the quilt isn't worked on or finished.
- No change of time zone takes a promise off hold. That other changes of zone are saved is only tested.
- Only a quilt's customer sets or moves its date. A promise ends only when the quilter finishes the quilt, returns it unfinished or checks in its late top, or when its customer withdraws it. They can't withdraw one that has work logged on it.
- A quilt is never deleted or given to someone else, and one customer can't change another's job or name, or add to their history.
- Only its customer describes a quilt, and only until it has an estimate.
- Only the quilter changes the working hours, the estimates or the work log, or finishes a quilt. A quilt's work log only changes while it's promised, and work is only logged for a day from the one on which the quilt was added until today. Nothing is logged that would give one quilt more than 24 hours in a day.
- A history is only added to, and gets an entry whenever its quilt's stage, date, drop-off day or estimate changes. That the entry says the right thing is only tested.
- Nobody who is signed in can change the record of which customers have been warned of a risk or a late top, except to add that a spell of risk is over. When one is over, and that they are warned of each, are only tested.

These are proved of what the server answers:
- **The calendar.** Each of the next 730 days has the hours that she entered for it, or else her usual ones. Today has what's left after the work that's logged for it, but no more than 4 hours from 20:00, 3 from 21:00, 2 from 22:00 and 1 from 23:00. Saving or resetting one week's hours changes no other week.
- **Offers.** If nothing has changed meanwhile, accepting an offer succeeds, and saves that date.
  - A quilt with no date is offered the earliest that fits from the one that was asked for, and also the earliest of all if that's sooner.
  - A promised quilt is offered the earliest from the one that was asked for. That's only later than the date it holds if its customer asked for a later one, or it's endangered.
  - With a request for another drop-off day, it's offered the earliest that fits with that day, and keeps both old days until its customer accepts. A late top gets no offer without such a request.
- **Refusals.** A day in the next two years is only ruled out if it would leave the quilt short, make another promise short or shorter, or take hours that are needed by one that shares the quilt's old date. Each is tested both with today's hours and without them, and also with each quilt in its own turn.
- **Drop-off days.** A quilt whose date fits, or whose promise is neither endangered nor on hold, has all the hours that it needs after its drop-off day. The plan gives it none on or before that day. While a top is late, every other promise is just as short as it would be without that quilt. A check-in ends a promise exactly when the top is late and the date no longer fits, and only if the quilter has confirmed losing that date.
- **Swaps.** Each quilt gets the other's date, as the one that's promised and the one that's asked for, and nothing else changes in any job. Each of the two histories gets one entry with both dates. A swap is granted exactly when all of these hold:
  - The customer owns both quilts, and they still have the dates that were shown.
  - The dates differ and are after today, and neither quilt has a late top or a request for another drop-off day.
  - The new dates fit. Each is after its quilt's drop-off day, both quilts are on time, and no other promise is shorter, with today's hours and without them, or further behind. The quilt that goes ahead takes no hours, from tomorrow on, that are needed by one that shared its date.

  A quilt's list of swaps has just those that meet the first two. The list's titles and order, that nobody is mailed, and that a refusal or a crash never leaves half a swap, are only tested.
- **Flags.** A quilt is flagged exactly when it's endangered, and its top is called late exactly when it's still awaited after its drop-off day. That goes for its own page, its customer's list and the quilter's tables. The customer's list misses none of their quilts, and the workroom's table misses no promise, even one that's on hold. Her list of risks has every endangered promise and no other, and her preview of a week's hours has what that list would have once she saved them. So neither mentions a promise that's on hold.
- **Privacy.** Other customers' names, jobs, descriptions, histories and logged work make no difference to the replies and refusals that a customer gets, and are never copied into that customer's own data. The exceptions are which dates fit their quilts, singly or in a swap, and whether their own promises are endangered, so they can still tell how busy the studio is. The proof leaves out adding a quilt, joining, signing in and passwords, how long a reply takes, and when an open page is told to refresh.
- A quilt's description and history can only be read through one function, which opens them just for its customer and the quilter.

The proofs stop at the server's answers, so what the page shows, and that it warns her before she saves or confirms, are only tested. They also start from what's saved. That her hours, her estimates and a new quilt's dates are saved as they were typed is only tested, as are the day and the time in her time zone.

The proofs are about calls that return, and take Stet's store and sign-in at their word. Nothing stops a new call from reading other customers' jobs, logged work and names, since every offer is worked out from everyone's jobs. Only the tests would notice a leak there, until that call has its own proof in src/privacy.stet.

A customer can do only 250 things before the quilter answers, and is then refused even an offer or a swap that the rules above would grant. That's checked as each change is saved, and counting them is only tested.

These are only tested:
- That no route at all tells a customer about another. The tests find each export by themselves, play scenes with and without a secret, and compare every reply. The secrets are a name, an address, a new quilt, a description, an estimate, a date, a message, logged work, a risk, a finish and a return. One more scene watches an open page and the mail.
- That changes take effect one at a time when people act at once, and last through a crash. The gate races three customers and a change of hours 1,000 times, against a plain model.
- That the flags and offers agree with a quilter who works through the quilts an hour at a time, with ties, overdue quilts, tops that are still to come, and dates and drop-off days that move. Swaps are tested in the same way. Another test tries every date, drop-off day and swap in crowded weeks, and reads each quilt's "Done by" from the plan.
- That a drop-off day is from today on and before the date that's asked for, that a request for another is kept until it lapses, and that the workroom lists the tops to come.
- That the quilter's screens still open when strangers have added junk. test/junk.py, which needs Python, gives the built server 17,500 of the largest quilts.
- That her other lists miss no quilt and no person, with their pages, searches and orders, and that a disabled customer's quilts leave the workroom.
- That removing a quilter ends the unused invitations to be one, and no others, even one that she sends at that moment.
- That logged hours come off an estimate, and that returning a top gives its reason.
- That a customer's message waits until the quilter has seen it, and that mail which was held up is still true when it's sent. A warning of risk that's dropped is sent afresh if a later check finds the risk again. Mail that can't be sent for three days is given up, even a warning.
- The page, the rest of the day-by-day plan, the hourly warnings and the mail.

## Finding your way
- src/backlog.stet works out how short of hours a promise is, src/schedule.stet decides which dates fit, and src/booking.stet gives a quilt its date, or two quilts each other's. Start there. src/tops.stet has the check-in and requests for another drop-off day, and src/swaps.stet says which quilts may be swapped.
- src/state.stet has the saved data and names its rules, src/rules.stet spells them out, src/access.stet says who may see what, src/allowance.stet limits what one customer can add, and src/paging.stet picks a page out of a long list. src/privacy.stet has only proofs.
- Most other files in src/ export what the screens in site/src/ call. share/ has what both sides use.

The page uses Stet's look, data tables, dialogs, toasts, combobox and icons. It leaves out these parts:
- data_table's grid, for the working hours. A week is edited whole in a dialog, so that she sees what a cut endangers before it's saved.
- uploads, for photos of a top. This toolchain can't strip a photo's location, so each quilt gets a drawn block instead.
- data_table, for the tops to come. That's a short list like the workroom's others, and the table of promises has the same quilts.
- combobox, for picking a quilt to swap with. Most customers have one or two to choose from, so each gets a row and a button.
- relative_time, for a history. That's the record of a promise, so it gives exact times.

## Putting it online
Stet's pages are experimental.

For a hosting service, run `stet release --verify --target x86_64-linux-gnu` and then `stet deploy docker`, which adds a Dockerfile and out/backup. Ship everything in out/, and give it these settings. `stet doc DEPLOY BACKUPS` has the rest.
- HOST=0.0.0.0 serves other machines, and PORT is 8080 by default. HOSTS lists the names that people call it by, separated by commas, such as notes.example.com or a router's nas.lan or nas.fritz.box. The server refuses any other, apart from an address or a local name such as localhost.
- STET_BEHIND_PROXY=https says that a proxy in front of it handles TLS. With no proxy, as on a local network, set it to `none`. Passwords and cookies then travel unencrypted.
- DATA is the folder that it saves in, which has to be on a disk that lasts. After the first start, set DATA_THERE=1, so that it won't start empty if that disk is missing. Back it up with `out/backup --from FOLDER --to NEW_FOLDER`, and never with cp.
- ADMIN_EMAIL and ADMIN_PASSWORD add the quilter. Use an address that's hers, since its mail can reset the password. If no quilter can sign in, a new address adds another.
- SMTP is the mail relay's HOST:PORT, and SMTP_LOGIN is user:password@HOST if it needs a login. MAIL_FROM is the sender's address, and SITE_URL is where a mail's links lead. Without mail, nobody can join.

When a partner leaves, the quilter disables her or makes her a customer. That ends every unused invitation to be a quilter. An invitation that was already used is now an account, and is the quilter's to find under People, so she should look there for any quilter whom she doesn't know.

Back up before the first start of a release that adds drop-off days, swaps or a warning for each spell of risk. It opens older data, but an older release refuses what it saves. If a partner was removed under an older release, her invitations still have to be deleted by hand.

With 3,500 promises, 500 of them booked ahead, each screen's calls took under 0.1 s. With those promises spread over two years, and all one customer's, an acceptance took about 0.2 s, their list of quilts 0.2 s, listing a quilt's swaps 0.03 s, and a swap about 0.4 s. With nearly all of them flagged, an acceptance or a swap took under a second. The plan, the promises and the risks take no longer when there's junk, but her other lists look at every quilt. With 500,000 junk quilts, the workroom and All quilts each loaded in under half a second, and a search took two. At that size, the last pages in order of title got 507, so she would have to reverse the order to see those.

Nothing is deleted, and the largest quilt takes about 9 KB. Once the store has three quarters of the server's memory, Stet refuses any change that adds data, even the quilter's. If junk fills it that far, the remedy is to give the server more memory.
