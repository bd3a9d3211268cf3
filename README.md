# The Motion Curve Handbook

A cam designers' shared catalog of motion curves. Designers record each curve's two factors and its jerk, and a senior colleague checks them. Describe a move, by its time or by a cam's angle and speed, and the app scales every curve to it, plots those within your limits, and highlights the ones that no checked curve beats. A job can also ask for finite jerk, or limit it. You can save a job privately and choose a curve for it, and it will warn you if that curve later changes. To try a variant of a saved job, duplicate it.

    ADMIN_EMAIL=you@example.com ADMIN_PASSWORD=a-long-password stet run --watch

Open the address that it prints. It needs Node 22.15 or later, and prints any mail in place of sending it. It starts without those two settings too, but then nobody can appoint a senior.

To try it, create a second account and press **Add the standard curves**. Then sign in as the admin, and check them under **To check**. Under **People**, admins give out roles, and can demote or disable each other. Seniors can invite and disable designers. Disabling or demoting someone ends her unused invitations. Those that were sent before People began to say who each is from are left to expire, which takes a week, so delete any that you don't trust.

[NOTES.md](NOTES.md) has the rules.

## What's proved
`stet prove` shows the rules below. They're about the server and the arithmetic of a comparison. The proofs don't cover the page, so how it reads what you type and shows the answers is only tested. They also trust Stet's store, and its word for who is calling and in what role.

**Every save keeps these rules,** even one from a feature that's added later. The server also tests them as it saves (src/state.stet).
- Nobody checks a curve that she recorded, or in which she was the last to change either factor or the jerk. This goes by accounts, so a senior who joins or invites herself at a second address can get round it.
- Only a senior or an admin gives a check, and only in her own name.
- Changing either factor or the jerk removes the check. Otherwise a check ends only when the curve is retired or a senior withdraws it, so a new name or new notes keep it.
- A retired curve has no check, and has none when it's restored. A new release won't start if a saved curve is both retired and checked.
- Only its author or a senior changes a curve, and its author stays the same. No curve is deleted.
- Each change to a curve adds a line to its saved history, which says truly who did what, and when. No line is rewritten.
- Only its owner changes a saved job.
- An invitation is never put down to anyone but the person who is saving it. That each one is given its sender is only tested.
- At the moment that a curve is chosen, it's checked, within the job's limits and smooth enough for it.

**The server does these things** (src/).
- It checks a curve, withdraws a check, retires or restores exactly when NOTES.md allows that person to, and the curve hasn't changed since she saw it. That curve gets its new status, and no other curve changes. A later feature that gives a check through `State.save_curve` has to compare the curve with what the senior saw, too.
- A curve's author and the seniors may edit it, unless it's retired. Nobody else may.
- The catalog lists every curve once, with its saved name, factors, jerk and status. A curve's page has the same, and offers just the actions that its reader may take. The queue has just the curves that await a check.
- A curve can be chosen exactly when it's checked, within the job's limits and smooth enough, and the job, the factors and the jerk are as the designer saw them. It may be beaten.
- Editing a job keeps its choice. Saving, editing, duplicating or deleting a job, or changing its choice, changes no other job.
- A job's owner can duplicate it, unless its numbers or the curve that the duplicate would get have changed since she saw them. Nobody else can, and a refusal adds no job.
- A duplicate has the name that she gave it, and the job's distance, timing, limits and jerk. It has the job's curve, with today's factors, if that could be chosen today. Otherwise it's undecided.
- Nobody learns anything of a colleague's jobs by reading the catalog or her own jobs, or by trying to open, change, duplicate, delete or choose for a job, even from a refusal (src/privacy.stet). This doesn't cover other requests, or how long a reply takes.

Some of the server's work around those rules is only tested:
- That a new curve, or an allowed edit of a curve or a job, is accepted, and that an edit, a remark or a reason is saved as it was typed.
- That a curve's page is sent its true history, and the name of the senior who checked it.

**For every catalog and every job,** the comparison keeps these rules (share/).
- Peak speed, acceleration and jerk each follow their formula in NOTES.md, with the right units and cam time, and are rounded up in the fourth decimal. The arithmetic never overflows or crashes.
- Every curve that isn't retired gets a verdict.
- A curve is "Over a limit" exactly when its unrounded speed or acceleration is, and the right limit is named.
- Jerk counts if the job's jerk is "Finite" or a limit. A curve within the other limits is then "Not smooth enough" exactly when it has no jerk factor or its unrounded peak is over the jerk limit, and the right reason is given. It's never highlighted, and sets aside no curve that suits the job. Under "Any", jerk affects no verdict.
- A curve that's within the limits and smooth enough is beaten exactly when a checked curve is no worse on both unrounded peaks, is better on one and, where jerk counts, has no higher a peak jerk. It's worth considering exactly when it's checked and unbeaten.
- The curve that's named as beating another is itself worth considering, and is no higher on any peak that counts. If any checked curve is within the limits and smooth enough, some curve is worth considering.
- When a curve "will set aside" others once it's checked, those are just the ones that it would beat, of those that are unbeaten now and aren't retired. That holds whether or not jerk counts.
- A chosen curve has no warning exactly when its factors are unchanged and it's worth considering. Otherwise it has the first of these that's true: retired, over a limit, not smooth enough, new factors, unchecked, beaten. A new jerk is a new factor only where jerk counts.
- If a job's curve has no warning, or is just beaten, its duplicate keeps the curve and says the same. A duplicate never begins with any other warning, so it doesn't repeat "Factors changed".

## What's checked at run time
- Only a senior sets someone else's name, and no curve is given a name that differs from another's only in capitals, spacing or invisible characters. A save that broke either would be refused. Which characters are invisible is only tested. Look-alike letters from other alphabets are allowed, so "Cycloidal" with a Cyrillic first letter can stand beside the real one.
- No save leaves an unused invitation from someone who is disabled, or whose role couldn't send it. That every demotion ends her invitations is only tested.
- Each number and text is tested against its range as it arrives.

## What's only tested
- All that the page shows, including the names of people, the order of lists, and the shortlist's labels and percentages. Tests read back the tables, the shortlist and the download, and hold the plot's dots against its axes.
- That a visitor gets nothing but the calls for signing in, and that no export at all gives away a saved job. src/access.tests finds each export by itself.
- That a save which works leaves no warning, and that one which fails says so and keeps what was typed. src/saving.tests tries that for jobs, duplicates, curves and remarks.
- That canceling a dialog doesn't cost her what she types next (src/canceling.tests).
- That Compare keeps each field through links, Back and reloads (src/keeping.tests), and that a name's spaces are tidied before it's compared with the others.
- That nothing a colleague does moves a button in To check. src/queue.tests measures them all after each change, on a phone and on wider screens.
- That each table's search finds a row by every status, verdict and warning that it shows (src/searching.tests).
- The running server, against a plain model of a curve (src/model.tests). That has out-of-date pages, changes of role, restarts and three people acting at once. Each race runs about 200 times. Other tests lose replies, crash the server, and duplicate a job while it's being edited or deleted.
- The standard curves' factors and jerks, from each curve's acceleration, and the warning about impossible factors, against moves that are worked out a step at a time. The warning about a jerk factor below 32 is tested at that edge.
- That data from before there were jerks opens with its checks, history and choices. src/upgrade.tests starts on a store that that release wrote, which is in test/before_jerks/. It does the same with test/before_inviters/, which has an invitation with no sender, and two curves whose names differ by a soft hyphen.
- Accounts, invitations and roles. src/invitations.tests follows links through drawn orders of sending, role changes, disabling and restarts, and races one with its sender's removal.

`stet test` runs the tests, and those that draw the plot need Chromium. `--scripts` also starts the built server. slow/plant.py checks the checks: it plants each mistake in slow/mistakes.txt in a copy of the project, and fails if one gets through.

## Finding your way
- share/ has the arithmetic and the comparison, which both sides use. Start at job.stet and comparison.stet.
- src/ is the server. state.stet has what's saved and its rules, and access.stet says who may do what. Run `stet accept` after changing a saved type.
- site/ is the page, which starts in site/src/app.stet.

The page uses Stet's look, data_table, diff_view, dialog, toasts, tooltips and icons. Stet has no part for charts, so the plot is drawn by hand. It asks its questions with an AlertDialog, since after `dialog.confirm` a reload puts no typing back. It leaves out zoomable, which would magnify the axes out of sight, where tightening a limit rescales them. It has no panes or tabs, since the plot and its lists are read together, and no menus, combobox or shortcuts, since each screen has only a few buttons and each table has a search.

## Putting it online
Stet's pages are experimental, and `stet doc KNOWN.pages` lists their known bugs.

**Anyone who can reach the server and receive mail may join, and can then read the whole catalog,** with its notes, remarks and history. To require invitations, set `anyone_may_join` to `false` in share/joining.stet before you build the release. Seniors and admins then invite each person under **People**. Those who have already joined keep their accounts, unless they're disabled there.

For a hosting service, run `stet release --verify --target x86_64-linux-gnu` and then `stet deploy docker`, which adds a Dockerfile and out/backup. Ship everything in out/, and give it these settings. `stet doc DEPLOY BACKUPS` has the rest.
- HOST=0.0.0.0 serves other machines, and PORT is 8080 by default. HOSTS lists the names that people call it by, separated by commas, such as notes.example.com or a router's nas.lan or nas.fritz.box. The server refuses any other, apart from an address or a local name such as localhost.
- STET_BEHIND_PROXY=https says that a proxy in front of it handles TLS. With no proxy, as on a local network, set it to `none`. Passwords and cookies then travel unencrypted.
- DATA is the folder that it saves in, which has to be on a disk that lasts. After the first start, set DATA_THERE=1, so that it won't start empty if that disk is missing. Back it up with `out/backup --from FOLDER --to NEW_FOLDER`, and never with cp. Back up before a release that adds to what's saved, as those with jerks and with invitations' senders did, since the older one won't start once a row uses that.
- ADMIN_EMAIL and ADMIN_PASSWORD add an admin. Use an address that's yours, since its mail can reset the password. If no admin can sign in, a new address adds another.
- SMTP is the mail relay's HOST:PORT, and SMTP_LOGIN is user:password@HOST if it needs a login. MAIL_FROM is the sender's address, and SITE_URL is where a mail's links lead.
