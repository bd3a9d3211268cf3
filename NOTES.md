# Notes

## Open questions
There are none.

## Rules that must always hold
Who may see and do what:
- A visitor sees nothing but the forms for signing in.
- A designer reads the whole catalog, records curves, remarks on any, and changes only her own.
- A senior also checks curves, withdraws checks, corrects or retires anyone's curve, and invites or
  disables designers. An admin is a senior who also gives out roles.
- No invitation can be accepted once its sender has been disabled or demoted. Her unused ones end
  then, as if deleted, and enabling or promoting her doesn't bring them back. Whoever has already
  accepted is untouched.
- A saved job is seen, changed and duplicated only by its owner. Nobody else, not even an admin, can
  tell whether it exists.

Curves and checks:
- Only a senior gives a check, in her own name, and only to the entry as she saw it.
- Nobody checks her own entry, or one in which she was the last to change either factor or the
  jerk. Any other senior may, even the one who gave the old check, or whose number a colleague has
  changed back to what she had set.
- Changing either factor or the jerk, even from "Not stated", removes the check. A new name or new
  notes keep it, and give no warning to a job that chose the curve.
- Nobody records a curve in another's name, and a curve's author never changes.
- Nothing that a colleague does puts another curve's check button where a senior was about to press.
- No two curves are given names that differ only in capitals, spacing or invisible characters, even
  if one is retired. So "MCV25" and "MCV 25" are the same name.
- No curve is ever deleted. Each change to one goes in its history, which is never rewritten.

Comparing:
- Peak speed is the speed factor times distance over time. Peak acceleration is its factor times
  distance over time squared, and peak jerk is its factor times distance over time cubed.
- Jerk counts in a job whose jerk is "Finite" or a limit. Under "Any" it affects no verdict.
- A curve is set aside as beaten only if another checked curve is no worse on both peaks, is better
  on one and, where jerk counts, has a jerk factor that's no higher. So two curves with the same
  factors both stay, and lower jerk alone beats nothing. This goes by the exact values, and not by
  the rounded ones that are shown.
- Where jerk counts, a curve isn't smooth enough if it has no jerk factor or is over the jerk limit.
  It then sets no other aside in that job.
- No curve is highlighted or can be chosen if it's unchecked, isn't smooth enough, or is over a
  limit by however little. An unchecked curve is still plotted. A beaten one stays in sight, and can
  be chosen.
- Setting curves aside never costs a designer her best option: whatever is set aside as beaten, a
  highlighted curve is at least as good on every count that the job asks about.

Saving:
- A designer is never told that her work may be unsaved once the page knows that it was saved.
- A save that fails says so, and loses nothing that she typed.
- Duplicating changes no job that's already saved, and afterwards neither job affects the other.

## Other rules
People:
- Someone who joins by herself is a designer, under any name that she likes.
- An invitation is from whoever last sent it or changed its role, and People says who that is. One
  from before senders were saved is from nobody, until it's sent again or its role is changed.
- A check stands if its senior is later demoted or disabled.

Curves:
- A factor has up to four decimals and is at most 1,000. A speed factor is at least 1, since no
  peak is below the average. An acceleration factor may be 0.
- A curve's jerk is "Not stated" at first, "Infinite" if its acceleration jumps, counting a dwell at
  each end, or else a jerk factor from 0 to 1,000. It's shown wherever the two factors are.
- Factors that no move from rest to rest could have, even by overshooting, get a warning, but are
  accepted. So is a jerk factor below 32, which no move between dwells has.
- A name is saved with one space between its words, and keeps any invisible characters. A look-alike
  letter from another alphabet makes a new name. Two old curves whose names now count as the same
  both stay, with their checks, and either can be edited under its name or be given a free one.
- Whoever adds the standard curves is their author. They come with their jerks, but a curve that's
  already there is left as it is.
- A retired curve keeps its page and its history, but is in no comparison and beats nothing. It
  loses its check, so once restored it needs a new one.
- A curve that was saved before there were jerks is "Not stated", as is each line of its history
  from then. A job that was saved or kept then is "Any".

Jobs:
- A job moves up to 10,000 mm. Its time is up to an hour, or else that of a cam turning through 1°
  to 360° at up to 20,000 rpm.
- The speed and acceleration limits may be left blank. A job's jerk is "Any" at first, "Finite", or
  a limit above 0 with up to four decimals. No limit is above about 922 trillion. A peak jerk can be
  higher, and is then shown exactly.
- A peak that's exactly at a limit is within it. A curve that's over the speed or acceleration limit
  is "Over a limit", even if it isn't smooth enough either. One that's over just the jerk limit is
  "Not smooth enough".
- A job keeps its chosen curve whatever happens later, and warns if that curve is retired, goes over
  a limit, isn't smooth enough, has new factors, loses its check or is beaten. Only the first of
  those is given. A new jerk is a new factor only where jerk counts.
- A duplicate has its job's distance, timing, limits and jerk, opens at once and is first in My
  jobs. It's offered the job's name with " (copy)", or without if that's over 80 characters, since
  two jobs may share a name. It has the job's curve, with today's factors and no "Factors changed",
  if that could be chosen today, and is otherwise undecided. The dialog says first if it will be
  undecided, or if the factors have changed.
- Duplicate is disabled while the page has unsaved changes, even just to the name. It adds nothing,
  and says why, if the job has been deleted, or if its numbers or the curve that the duplicate would
  get have changed since the dialog opened. After such a change she can press Save again.

What the page shows:
- Peaks are shown rounded up to four decimals, so none looks gentler than it is, and factors keep
  their four. A job's numbers have no padding zeros, though what's typed stays as typed until it's
  saved, and the question about two tabs' clashing changes quotes every decimal.
- The plot speaks of its blue shade only when it has one. A curve that's at a limit casts none.
  Where jerk counts there's no shade or staircase, and a curve that isn't smooth enough is a cross.
- The shortlist names each count on which a curve is the lowest there, or says "Lowest on both"
  where jerk doesn't count. A curve is "In between" only if it's neither the lowest nor the highest
  on any, so where jerk counts, some have no label.
- A curve's page and To check say how it stands where jerk doesn't count, and if it has a jerk
  factor, where jerk counts.
- To check opens with just what awaits a check, and with those that she may check first. While it's
  open, a curve that a colleague checks or retires keeps its place, says so and has no button, and
  one that arrives goes last. Her own check removes its card. The count in the menu stays current.
- A card in To check keeps its height until the list is opened again or the window's width changes.
  If its text grows meanwhile, that scrolls. Its warnings are above its notes.
- Every table's search finds a row by any status, verdict or warning that it shows, and by "Chosen".

Typing:
- Compare keeps what's typed, even in a hidden field, through a look at another screen, a save or a
  reload. Each tab has its own job, and a new tab begins with the latest. Signing out erases them.
- What's typed in a saved job or a remark is put back by a reload or Back, unsaved and with no
  notice, even after a dialog has been canceled.
- Typing that can't be put back in its form is quoted in a notice. That stays until it's dismissed,
  or until she saves a form that has all of those words. If a reload interrupted its save, it goes
  once the server is seen to have just what she sent. The page can't learn that of an invitation,
  so it asks her to check.
