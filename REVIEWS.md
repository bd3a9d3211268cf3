# Reviews

## 2027-01-08, at 5c608c2

### Bugs
1. **An invisible character gives two curves the same name.**
   - Input: Ann has added the standard curves, and Sue has checked them. Ann edits MCV 25, and
     names it "Modified sine" followed by a zero-width space (U+200B). Or she records "Cycloidal"
     with a soft hyphen (U+00AD) after "Cyc". Text that's pasted from a web page or a PDF can have
     either. The server also takes U+2060 and U+FE0F.
   - Right answer: "The catalog already has a curve with that name.", as for a doubled or a no-break
     space. NOTES.md says that no two curves share a name, and nobody can see a difference in these.
   - What it did: it saved both, and the renamed curve kept its check. Pusher (40 mm in 120° at
     300 rpm, 1.25 m/s, 60 m/s², "Finite") then had two curves called "Modified sine" on its
     shortlist, one at 0.8873 m/s and 55.7487 m/s², and one at 1.0558 m/s and 49.7520 m/s². Having
     chosen the first, it said "You chose Modified sine", with no warning.

### For the owner to decide
These keep to NOTES.md, but could hurt a user. I saw each one.
- **A senior can check her own numbers from a second account.** Sue joined again, also as "sue",
  recorded factors of 1, 0 and 0, and checked them from her first account. That curve was then the
  only one worth considering for Pusher. The jerk ticket settled this as built.
- **Anyone may join under a colleague's name, and nothing that she records can be deleted.** That
  was settled too. With about 1,200 curves awaiting a check, To check took 7 s to open.
- **A checked curve can be renamed with no new check, and no warning to the jobs that chose it.**
  That was settled too, but it lets bug 1 reach a shortlist with no senior seeing it. So would a
  look-alike letter, since "Cycloidal" with a Cyrillic С is accepted beside the real one.
- **A duplicate drops "Factors changed", and loses a curve that can't be chosen today.** After
  Modified sine's acceleration factor went from 5.528 to 6.5 and was checked again, Pusher said
  "Factors changed" and its duplicate "Still sound". The dialog says so first, in both cases. These
  are the two open questions in NOTES.md.
- **An author can restore a curve that a senior retired.** It comes back unchecked.
- **Some unsaved changes to a saved job go with no notice.** Clear its speed limit, set its jerk to
  "Any", go to My jobs and open it again: both are as they were saved. A typed number is quoted.
- **Sorting by peak jerk, highest first, puts "Infinite" last,** below the smoothest curve.

### What I tried, and found right
- The built server in Chromium, with 40 random jobs against 80 curves that had many ties. Limits
  were at a peak or 0.0001 below it. The download's peaks and verdicts, and the shortlist, matched
  exact arithmetic that I did separately. So did the count of highlighted dots.
- The largest and smallest jobs, a 360 px window, typing before the script has come, numbers with
  commas or too many decimals, a German browser, and HTML or a formula as a curve's name.
- Duplicating twice, offline, with a late reply, across a reload, and while another tab edits or
  deletes the job. Also Discard, Back and reloads on the job and curve forms, and clashing edits.
- Reading, duplicating and deleting Ann's job as a senior, an admin and a visitor. Inviting a
  member's address, and joining at an invited one.
- One duplicate sent eight times at once, and 100 races of two checks with a change of factor.
- Killing the server during saves, which lost none of the 795 that it had confirmed, and a store
  that was cut short, on which it refused to start.
- About 2,300 curves, 800 jobs and 100 edits of full-length notes. Apart from To check, each screen
  that I timed opened in 2 s or less.
