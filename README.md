# The Motion Curve Handbook

This web app is a shared catalog of motion curves for people who design cams. A cam is a shaped wheel that moves a machine part along a chosen curve. Designers record each curve's factors for peak speed, acceleration and jerk, and a senior colleague checks them. When you describe a move, the app scales every curve to it, plots those within your limits, and highlights the ones that no checked curve beats. You can save that job privately and choose a curve for it, and the app will warn you if the curve later changes.

## Comparing curves for a job
You need Stet, and Node 22.15 or later. Start the server from this folder:

    ADMIN_EMAIL=you@example.com ADMIN_PASSWORD=a-long-password stet run --watch

When it prints `Open http://127.0.0.1:8081`, go to that address. Nobody may check her own curves, so this takes two accounts.

1. Press **Create an account**, enter `ann@example.com`, a name and a password, and press **Join**. The server prints its mail in place of sending it, so copy the code from your terminal, and press **Join** again.
2. Press **Add the standard curves**, and then **Add them**.
3. Sign out, and sign in as `you@example.com` with `a-long-password`. Open **To check**, and press **Mark as checked** on each of the 11 curves.
4. Open **Compare**. Set Distance to `40` and Timing to **By cam angle**. Then set Cam angle to `120`, Cam speed to `300`, Speed limit to `1.25`, Acceleration limit to `60` and Jerk to **Finite**.

The plot highlights five curves, and **Worth considering** lists them with their peaks:

| Curve | Label | Speed | Acceleration | Jerk |
|-|-|-|-|-|
| MCV 25 | Lowest speed | 0.8873 m/s | 55.7487 m/s² | 14,011.1910 m/s³ |
| Modified sine | In between | 1.0558 m/s | 49.7520 m/s² | 9,377.9640 m/s³ |
| 3-4-5 polynomial | In between | 1.1250 m/s | 51.9615 m/s² | 8,100.0000 m/s³ |
| Modified trapezoid | Lowest acceleration | 1.2000 m/s | 43.9929 m/s² | 8,292.5100 m/s³ |
| Cycloidal | Lowest jerk | 1.2000 m/s | 56.5488 m/s² | 5,329.5840 m/s³ |

The table below the plot says why each of the other six is set aside. To keep the job and choose a curve for it, press **Save as a job**. [NOTES.md](NOTES.md) has the rules.

## What's proved
`stet prove` shows that these hold for every input. The proofs cover the server and the arithmetic, but not the page. They trust Stet's store, and its word for who is calling and in what role.

- **Peaks** follow their formulas, are rounded up in the fourth decimal, and never overflow. A curve suits a job exactly when its unrounded peaks are within the limits and, if the job asks about jerk, it has a jerk factor.
- **A curve is worth considering** exactly when it's checked, suits the job and is beaten by no checked curve. The curve that's named as beating another is itself worth considering, and is no higher on any peak that counts.
- **Only a senior or an admin checks a curve,** in her own name and as she saw it. She can't if she recorded it, or was the last to change either factor or the jerk. That goes by accounts, so someone with a second account can get round it. Changing a factor or the jerk removes the check, and so does retiring the curve.
- **Only its author or a senior changes a curve.** No curve is deleted, and each change adds a true line to its saved history, which is never rewritten. The server lists each curve once, with its saved factors and status.
- **Only its owner changes or duplicates a saved job.** Nobody learns of a colleague's jobs by reading the catalog or her own jobs, or by trying to open, change, duplicate or delete one. That doesn't cover other requests, or how long a reply takes.
- **A curve can only be chosen while it's checked and suits the job,** and a duplicate keeps its job's curve only then. A chosen curve has no warning exactly when its factors are unchanged and it's still worth considering.

## What's only tested
Three rules aren't proved, but are checked on every save, which is refused if it breaks one. No curve is given another's name, only a senior sets someone else's name, and every unused invitation that has a sender is from someone who could still send it.

Everything else rests on tests:
- They read back what the page shows, including the plot, the labels, the searches and the download, and measure that no button in To check moves.
- They check that typing outlasts reloads, canceled dialogs and failed saves, and that an edit, a remark or a reason is saved as it was typed.
- They cover accounts, roles and invitations, and try each of the server's calls as a visitor and as a colleague.
- They hold the running server against a plain model of a curve, with restarts and several people acting at once, and open data that earlier releases saved.
- They work out the standard curves' factors afresh, and try the warnings about impossible factors and which characters in a name count as invisible.

`stet test` runs them, and some need Chromium. `--scripts` also starts the built server. slow/plant.py checks the checks, by planting each mistake in slow/mistakes.txt in a copy of the project.

## Known limits
- With Compare open in two tabs, a hidden time or jerk limit can be refused until it's retyped.
- Sorting by jerk, highest first, puts "Infinite" last. Sorting My jobs by Today mixes "Undecided" with "Still sound".
- On a saved job, a cleared limit or a changed Jerk goes with no notice if you leave without saving.
- After a reload, typing in Rename or after a toast is quoted in a notice, and isn't put back.
- One curve can have a name that draws nothing.

## Finding your way
share/ has the arithmetic and the comparison, which both sides use. src/ is the server, where state.stet has what's saved and its rules, and access.stet says who may do what. The page is in site/, and starts in site/src/app.stet. Read [AGENTS.md](AGENTS.md) before you change anything.

The page uses Stet's look, data_table, diff_view, dialog, toasts, tooltips and icons. Stet has no part for charts, so the plot is drawn by hand. It leaves out zoomable, which would magnify the axes out of sight, and panes and tabs, since the plot and its lists are read together. It has no menus, combobox or shortcuts, since each screen has only a few buttons and each table has a search.

## Putting it online
Stet's pages are experimental, and `stet doc KNOWN.pages` lists their known bugs.

**Anyone who can reach the server and receive mail may join, and can then read the whole catalog,** with its notes, remarks and history. To require invitations, set `anyone_may_join` to `false` in share/joining.stet before you build the release. Seniors and admins then invite each person under **People**. Those who have already joined keep their accounts, unless they're disabled there.

Seniors can invite and disable designers. Admins also give out roles, and any admin can demote or disable any other. Disabling or demoting someone ends her unused invitations. If **People** doesn't say who an invitation is from, it's from an older release and is left to expire, which takes a week, so delete any that you don't trust.

For a hosting service, run `stet release --verify --target x86_64-linux-gnu` and then `stet deploy docker`, which adds a Dockerfile and out/backup. Ship everything in out/, and give it these settings. `stet doc DEPLOY BACKUPS` has the rest.
- HOST=0.0.0.0 serves other machines, and PORT is 8080 by default. HOSTS lists the names that people call it by, separated by commas, such as notes.example.com or a router's nas.lan or nas.fritz.box. The server refuses any other, apart from an address or a local name such as localhost.
- STET_BEHIND_PROXY=https says that a proxy in front of it handles TLS. With no proxy, as on a local network, set it to `none`. Passwords and cookies then travel unencrypted.
- DATA is the folder that it saves in, which has to be on a disk that lasts. After the first start, set DATA_THERE=1, so that it won't start empty if that disk is missing. Back it up with `out/backup --from FOLDER --to NEW_FOLDER`, and never with cp. Back up before a release that adds to what's saved, as those with jerks and with invitations' senders did, since the older one won't start once a row uses that.
- ADMIN_EMAIL and ADMIN_PASSWORD add an admin, without whom nobody can appoint a senior. Use an address that's yours, since its mail can reset the password. If no admin can sign in, a new address adds another.
- SMTP is the mail relay's HOST:PORT, and SMTP_LOGIN is user:password@HOST if it needs a login. MAIL_FROM is the sender's address, and SITE_URL is where a mail's links lead.
