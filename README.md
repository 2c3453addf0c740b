# Quilted by the Wedding

A machine quilter's customer portal, which grants a rush date only when that breaks no promise to anyone else.

A **customer** describes a quilt top and asks for a date. Once the quilter has estimated it, they're offered the earliest date that fits, accept it, and follow the stitching. The **quilter** enters her hours, works from a day-by-day plan, and logs what she has done. If she cuts her hours, she first sees which promises that would endanger. Those are then flagged for both sides, and only a customer can move their own date. [NOTES.md](NOTES.md) has the rules.

    ADMIN_EMAIL=marge@example.com ADMIN_PASSWORD=choose-one stet run --watch

Open http://127.0.0.1:8081, sign in as the quilter, and fill in Hours and Studio. Customers create their own accounts, and `stet run` prints the mail that it would send them. This needs Node 22.15 or later. To check a change, run `stet prove --thorough` and `stet test --thorough --scripts`.

## What's proved, and what's tested
These are proved for every mutation, and also checked as each change is saved:
- When a quilt gets a date, there are enough hours to finish it by then, no other promise becomes late, and one that's short of hours gets no shorter.
- Only a quilt's customer sets or moves its date, and a promise ends only when the quilt is finished or withdrawn.
- A quilt is never deleted or given to someone else, and one customer can't change another's job.
- Only the quilter changes the working hours, the estimates or the work log, or finishes a quilt.

These are proved of the functions that decide:
- The search for a date finds the first that fits, and a date on the calendar only fails to fit a new quilt if that would leave it, or a promise that it goes ahead of, short of hours. Today's hours aren't counted there.
- A promise is at risk exactly when the work that's due by its date is more than the hours until then, and the list of those at risk misses none.
- A quilt's description and history can only be read through one function, which opens them just for its customer and the quilter.

The proofs take the calendar as given. Building that from the weeks' hours, the work log and the time zone is only tested. So are these:
- That accepting a date which fits does save it.
- That the offers and flags reach the right screens, and all else on the page, the day-by-day plan and the mail.
- That changes take effect one at a time when customers accept at once, and last through a crash. The proofs rely on Stet's store for that.
- That no reply tells a customer about another's job. The tests play scenes with and without a secret, and compare every reply. A customer can still tell how busy the studio is, from the dates that fit.
- That a history has each step and is only added to, which is checked as each change is saved.

## Finding your way
- src/schedule.stet decides which dates fit and what's at risk, and src/booking.stet gives a quilt its date. Start there.
- src/state.stet has the saved data and names its rules, src/rules.stet spells them out, and src/access.stet says who may see what.
- Most other files in src/ export what the screens in site/src/ call. share/ has what both sides use.

The page uses Stet's look, data tables, dialogs, toasts, combobox and icons. It leaves out these parts:
- data_table's grid, for the working hours. A week is edited whole in a dialog, so that she sees what a cut endangers before it's saved.
- uploads, for photos of a top. This toolchain can't strip a photo's location, so each quilt gets a drawn block instead.
- relative_time, for a history. That's the record of a promise, so it gives exact times.

## Putting it online
Stet's pages are experimental.

For a hosting service, run `stet release --verify --target x86_64-linux-gnu` and then `stet deploy docker`, which adds a Dockerfile and out/backup. Ship everything in out/, and give it these settings. `stet doc DEPLOY BACKUPS` has the rest.
- HOST=0.0.0.0 serves other machines, and PORT is 8080 by default. HOSTS lists the names that people call it by, separated by commas, such as notes.example.com or a router's nas.lan or nas.fritz.box. The server refuses any other, apart from an address or a local name such as localhost.
- STET_BEHIND_PROXY=https says that a proxy in front of it handles TLS. With no proxy, as on a local network, set it to `none`. Passwords and cookies then travel unencrypted.
- DATA is the folder that it saves in, which has to be on a disk that lasts. After the first start, set DATA_THERE=1, so that it won't start empty if that disk is missing. Back it up with `out/backup --from FOLDER --to NEW_FOLDER`, and never with cp.
- ADMIN_EMAIL and ADMIN_PASSWORD add the quilter. Use an address that's hers, since its mail can reset the password. If no quilter can sign in, a new address adds another.
- SMTP is the mail relay's HOST:PORT, and SMTP_LOGIN is user:password@HOST if it needs a login. MAIL_FROM is the sender's address, and SITE_URL is where a mail's links lead. Without mail, nobody can join.
