# Quilted by the Wedding

This is a web app for a machine quilter and her customers. It grants a rush date only when that breaks no promise to anyone else.

A customer describes a quilt top and asks for a date. Once the quilter has estimated it, they're offered the earliest date that fits her hours. They accept it, and follow the stitching. The quilter works from a day-by-day plan, and logs what she has done. If she cuts her hours, each promise that she can no longer keep is flagged for both of them, and only its customer can move it.

A customer who is still piecing can book ahead, by naming the day on which they'll drop the top off. One who has two promised quilts can swap their dates. [NOTES.md](NOTES.md) has the exact rules.

## Try it
You need Stet, and Node 22.15 or later. Start the server from this folder:

    ADMIN_EMAIL=marge@example.com ADMIN_PASSWORD=choose-one stet run --watch

It saves in the folder data/, which has to be new for this example, and it prints any mail in place of sending it.

1. Open http://127.0.0.1:8081, and sign in as the quilter with that address and password. The Workroom shows today's date, which the steps below count from.
2. Go to **Hours**, and press **Change** beside "Usual week". Enter 4 for all seven days, and press **Save hours**.
3. Open the same address in a private window, and press **Create an account**. Enter ann@example.com, the name Ann and the password a-password, and press **Join**. The server prints a code under "Your code to join". Enter that, and press **Join** again.
4. As Ann, press **Add a quilt**. Call it Rings, make it 60 by 80 inches, ask for the date five days from today, and press **Add this quilt**.
5. As the quilter, open Rings in the **Workroom**, enter 20 hours, and press **Save estimate**.
6. Ann's page now says "Your date fits". Press **Accept**, and her quilt is promised for that date. It needs all the hours from tomorrow until then.
7. Sign Ann out, and create an account for Bo, at bo@example.com. Add his quilt Stars in the same way, but ask for the date two days from today.
8. As the quilter, estimate Stars at 8 hours.

Two days would be enough for Stars, but Rings would then be late. So Bo is told that there aren't enough free hours, and is offered the date seven days from today. On 1 March, for instance, Ann is promised 6 March, and Bo asks for 3 March and is offered 8 March.

## What a quilter has to know
- **Set your time zone first,** under Studio, since it starts as UTC and says which day it is. A zone is refused if it would turn the date back so that a promised top is no longer late, even to undo a mistake. Check that top in, or try again tomorrow.
- **Log your work each day.** Until 20:00, the hours that you haven't logged today count in full. After that they count for no more than the time until midnight, rounded up to an hour, so a flag can appear in the evening.
- **Check a top in on the day that it comes.** Once its drop-off day has passed, others may take its hours, and it can lose its date. An early check-in lets it take its turn at once, which can flag a promise behind it.
- **A flagged promise holds up every rush that would make it worse,** however far off it is. If its customer won't move it, you can only add hours or return the top.
- **Dates run from tomorrow until two years ahead.**
- **A customer can do 250 things in a row.** Each new quilt, message, request, acceptance and withdrawal counts, and a swap counts twice. They're then refused until you add to the history of one of their quilts, as by estimating or replying.
- **Don't rely on mail alone.** Warnings only go out in the daytime, and mail that can't be sent for three days is given up.
- **When a partner leaves,** disable her or make her a customer. Then look under People for any quilter whom you don't know, since an invitation of hers that was already used is now an account.

## What's proved, and what's only tested
To check a change, run `stet prove --thorough` and then `stet test --thorough --scripts`, which needs Python and Chromium. A proof covers every input, and a test covers the ones that it tries.

These things are proved:
- **A new date hurts nobody.** The quilt will be on time, and no other promise is left short of hours, or shorter than it was. That covers an acceptance, a swap, a new drop-off day and a late top that keeps its date, but not an early check-in. That the workroom's "Done by" days bear this out is only tested.
- **An offer is the earliest date that fits,** from the one that was asked for. Accepting it succeeds if nothing has changed meanwhile, and a swap is granted exactly when its rules allow it. The limit of 250 can still refuse either.
- **Only a quilt's customer moves its date or its drop-off day.** A promise ends only when the quilt is finished, returned or withdrawn, or when its top is checked in too late for the date to fit.
- **A quilt is flagged exactly when there's too little time for it,** going by the hours that the quilter has entered and logged, and doing it last among the quilts that share its date. Her list of risks and her preview of a cut miss none. A promise whose top is late is on hold, and is in neither.
- **A top gets no hours until after its drop-off day,** unless it's checked in sooner. While it's late, it costs nobody else an hour.
- **Only the quilter changes hours, estimates and logged work.** No quilt is deleted or changes hands. Its history is only added to, and gets an entry at each step.
- **A customer learns nothing of another's jobs,** apart from which dates fit and whether their own promise is at risk. That can still show how busy the studio is. The proof leaves out adding a quilt, joining, signing in and passwords, how long a reply takes, and when a page is told to refresh. Nor does it cover a call that's added later, until that has its own proof.

The proofs start from what's saved, stop at the server's answers, and take Stet's store and sign-in at their word. They say nothing of a call that crashes. So these things are only tested:
- The page shows those answers, and warns the quilter before she saves a cut or checks a top in.
- What people type is saved as they typed it, each entry in a history says the right thing, and the studio's day and time are right.
- Changes take effect one at a time when people act at once, and last through a crash.
- Warnings and other mail go out when they should, and are still true when they're sent.
- The day-by-day plan agrees with the flags, and logged hours come off the estimate.
- No call at all tells one customer about another, including those that the proof leaves out.
- The quilter's other lists miss nothing, and still open after strangers have added 17,500 quilts.
- A customer's 250 things are counted correctly, and removing a partner ends the unused invitations to be a quilter.

## Putting it online
Stet's pages are experimental.

For a hosting service, run `stet release --verify --target x86_64-linux-gnu` and then `stet deploy docker`, which adds a Dockerfile and out/backup. Ship everything in out/, and give it these settings. `stet doc DEPLOY BACKUPS` has the rest.
- HOST=0.0.0.0 serves other machines, and PORT is 8080 by default. HOSTS lists the names that people call it by, separated by commas, such as notes.example.com or a router's nas.lan or nas.fritz.box. The server refuses any other, apart from an address or a local name such as localhost.
- STET_BEHIND_PROXY=https says that a proxy in front of it handles TLS. With no proxy, as on a local network, set it to `none`. Passwords and cookies then travel unencrypted.
- DATA is the folder that it saves in, which has to be on a disk that lasts. After the first start, set DATA_THERE=1, so that it won't start empty if that disk is missing. Back it up with `out/backup --from FOLDER --to NEW_FOLDER`, and never with cp.
- ADMIN_EMAIL and ADMIN_PASSWORD add the quilter. Use an address that's hers, since its mail can reset the password. If no quilter can sign in, a new address adds another.
- SMTP is the mail relay's HOST:PORT, and SMTP_LOGIN is user:password@HOST if it needs a login. MAIL_FROM is the sender's address, and SITE_URL is where a mail's links lead. Without mail, nobody can join.

Back up before you start a newer release. It opens older data, but an older release may refuse what it saves. If a partner was removed under an older release, delete any invitations of hers that are left under People.

With 3,500 promises, a screen's calls each took about 0.1 s or less, an acceptance 0.2 s and a swap 0.4 s. With 500,000 junk quilts, a search took two seconds, and the last pages in order of title could only be reached by reversing the order.

Nothing is deleted, and the largest quilt takes about 9 KB. Once the store has three quarters of the server's memory, Stet refuses any change that adds data, even the quilter's. The remedy is to give the server more memory.

## Finding your way in the code
The server is in src/, the page is in site/, and share/ has what both use. Read these files of src/ first, in this order:
1. schedule.stet has the calendar and the promises, and backlog.stet works out how short of hours a promise is.
2. fitting.stet decides which dates fit, and saved_schedule.stet reads a schedule out of the saved data.
3. booking.stet gives a quilt its date, and swaps.stet gives two quilts each other's.
4. state.stet has the saved data, rules.stet says how it may change, and access.stet says who may see it.
5. warnings.stet has the hourly check, spells.stet remembers who has been warned of a risk, and notices.stet sends the mail.

Most of the other files export what a screen calls. You can skip src/lemmas/ and privacy.stet, which have only proofs. [AGENTS.md](AGENTS.md) says what to keep in mind when you make a change.

The page uses Stet's look, data tables, dialogs, toasts, combobox and icons. It leaves out these parts:
- data_table's grid, for the working hours. A week is edited whole in a dialog, so that she sees what a cut endangers before it's saved.
- uploads, for photos of a top. This toolchain can't strip a photo's location, so each quilt gets a drawn block instead.
- data_table, for the tops to come. That's a short list like the workroom's others, and the table of promises has the same quilts.
- combobox, for picking a quilt to swap with. Most customers have one or two to choose from, so each gets a row and a button.
- relative_time, for a history. That's the record of a promise, so it gives exact times.
