# Reviews

## 2027-01-08, at 5c608c2

### Bugs
1. **An invisible character gives two curves the same name.**
   - Input: Ann has added the standard curves, and Sue has checked them. Ann edits MCV 25, and
     names it "Modified sine" followed by a zero-width space (U+200B). Or she records "Cycloidal"
     with a soft hyphen (U+00AD) after "Cyc". Text that's pasted from a web page or a PDF can have
     either. The server also takes U+2060 and U+FE0F.
   - Right answer: "The catalog already has a curve with that name.", as for a doubled or a no-break
     space. NOTES.md says that no two curves share a name, and nobody can see a difference in these.
   - What it did: it saved both, and the renamed curve kept its check. Pusher (40 mm in 120° at
     300 rpm, 1.25 m/s, 60 m/s², "Finite") then had two curves called "Modified sine" on its
     shortlist, one at 0.8873 m/s and 55.7487 m/s², and one at 1.0558 m/s and 49.7520 m/s². Having
     chosen the first, it said "You chose Modified sine", with no warning.

### For the owner to decide
These keep to NOTES.md, but could hurt a user. I saw each one.
- **A senior can check her own numbers from a second account.** Sue joined again, also as "sue",
  recorded factors of 1, 0 and 0, and checked them from her first account. That curve was then the
  only one worth considering for Pusher. The jerk ticket settled this as built.
- **Anyone may join under a colleague's name, and nothing that she records can be deleted.** That
  was settled too. With about 1,200 curves awaiting a check, To check took 7 s to open.
- **A checked curve can be renamed with no new check, and no warning to the jobs that chose it.**
  That was settled too, but it lets bug 1 reach a shortlist with no senior seeing it. So would a
  look-alike letter, since "Cycloidal" with a Cyrillic С is accepted beside the real one.
- **A duplicate drops "Factors changed", and loses a curve that can't be chosen today.** After
  Modified sine's acceleration factor went from 5.528 to 6.5 and was checked again, Pusher said
  "Factors changed" and its duplicate "Still sound". The dialog says so first, in both cases. These
  are the two open questions in NOTES.md.
- **An author can restore a curve that a senior retired.** It comes back unchecked.
- **Some unsaved changes to a saved job go with no notice.** Clear its speed limit, set its jerk to
  "Any", go to My jobs and open it again: both are as they were saved. A typed number is quoted.
- **Sorting by peak jerk, highest first, puts "Infinite" last,** below the smoothest curve.

### What I tried, and found right
- The built server in Chromium, with 40 random jobs against 80 curves that had many ties. Limits
  were at a peak or 0.0001 below it. The download's peaks and verdicts, and the shortlist, matched
  exact arithmetic that I did separately. So did the count of highlighted dots.
- The largest and smallest jobs, a 360 px window, typing before the script has come, numbers with
  commas or too many decimals, a German browser, and HTML or a formula as a curve's name.
- Duplicating twice, offline, with a late reply, across a reload, and while another tab edits or
  deletes the job. Also Discard, Back and reloads on the job and curve forms, and clashing edits.
- Reading, duplicating and deleting Ann's job as a senior, an admin and a visitor. Inviting a
  member's address, and joining at an invited one.
- One duplicate sent eight times at once, and 100 races of two checks with a change of factor.
- Killing the server during saves, which lost none of the 795 that it had confirmed, and a store
  that was cut short, on which it refused to start.
- About 2,300 curves, 800 jobs and 100 edits of full-length notes. Apart from To check, each screen
  that I timed opened in 2 s or less.

## 2027-01-08, at 90eb431
This looked where the review above didn't. The code is the same, so its bug and its points stand.

### Bugs
1. **With two tabs open, Compare refuses a good number that it kept.**
   - Input: on Compare, with its time of 0.2 s, Ann picks "By cam angle" and types 120 and 300. She
     opens the Catalog in a second tab. In the first, she picks "By time" and types 0.7. In the
     second, she goes to Compare, reloads, and picks "By time".
   - Right answer: the comparison for 50 mm in 0.2 s, as she gets if she leaves the first tab alone.
     NOTES.md says that Compare keeps even a hidden field through a reload, and that each tab has
     its own job.
   - What it did: Time showed 0.2, but the results were faded under "Finish describing the job to
     compare curves." Save as a job said of that 0.2, "Enter a plain number such as 1.5000, with at
     most 4 decimal places." Another reload and a new tab were faded too, until she retyped 0.2.
     A hidden jerk limit of 500 went the same way, once the first tab had changed its own to 700.
2. **Searching a table for a warning that it shows finds nothing.**
   - Input: Ann's My jobs has rows that say "Factors changed", "No longer checked", "Still sound"
     and "Undecided". She searches it for each of those. Then, on Pusher (40 mm in 120° at 300 rpm,
     1.25 m/s, 60 m/s², "Finite"), she searches "Every curve in this job" for "Not smooth enough".
   - Right answer: the rows that show those words. The searches go by those columns, since "Over a
     limit" and "Worth considering" find their curves, and "changed" finds its job.
   - What it did: all five found nothing, so she could conclude that no job has lost its check.
     "unchecked", which My jobs never shows, found that job. "Not smooth" found the three curves.

### For the owner to decide
I saw each of these. None breaks NOTES.md.
- **A disabled admin can get back in through an invitation that she sent earlier.** Cy invited her
  second address as an admin, and was then disabled. The link still worked, and made her an admin
  again. It lasts a week, and People lists the invitation but not who sent it.
- **To check moves under the pointer when another senior checks a curve.** The next curve's button
  takes the place of the one that Sue was about to press. A press within 0.6 s was stopped in six
  tries out of seven, but one after 0.8 s or 1 s checked that next curve. A toast names it.
- **Sorting My jobs by Today mixes "Undecided" with "Still sound".**
- **Over plain HTTP on a local network, six windows in view at once hold up a save.** It took 13 s
  with six, and under 1 s with five. Ten tabs in one window were fine.

### What I tried, and found right
All of it was on the built server, with the page in Chromium.
- A shared computer: signing out with four tabs open, Back afterwards, and a colleague signing in
  once a session had ended or its cookie had gone. Nobody saw another's job.
- A session that ends while a job is being named, a 70 s outage with a job open, typing during a
  slow save, and a double click or a second Enter on Mark as checked.
- Coming back to a half-edited curve that a colleague has since changed, clashing edits of a jerk,
  a check that goes while its withdrawal is being typed, and the history's view of changed notes.
- Accounts: a senior who reinvites or deletes an invited admin, a link used twice, a reset for a
  disabled member, a new password's effect on other sessions, two admins demoting each other at
  once, and an ADMIN_EMAIL that a designer already has.
- Names that are only Unicode spaces, names in other scripts, nonsense in the catalog's address,
  plots with most or all curves over a limit, and a shortlist of 401 curves.
- A release with `anyone_may_join` set to `false`, on data from an open one, from an invitation
  through to signing in. Also DATA_THERE with no store, and a second server on the same folder.

I couldn't try `stet deploy docker` or out/backup, since this copy of Stet lacks its extra tools.
