# Notes

## Open questions
1. **Should a stranger be able to join?** Today anyone may, under any name, even a colleague's. She
   can then add curves and remarks without limit, and none can be deleted. Every comparison loads
   the whole catalog, which 3,000 curves with full notes bring to 50 MB. The alternative is to
   require invitations, as README.md describes.
2. **Is it enough that "her own entry" goes by accounts?** Today a senior can record a curve from a
   second account and check it from her first. The alternative is for only admins to let people in.
3. **Should a new name remove the check?** Today the author of a checked "Cubic" can rename it
   "Cycloidal". It stays checked, and a job that chose it says "You chose Cycloidal" with no warning.
   Only its history tells. The brief names only the factors.
4. **May a senior check a number that she once gave?** Today she may, if a colleague has changed it
   and changed it back. The alternative is to bar everyone who has ever set that curve's factors,
   which could leave a small team with nobody to check it.

## Rules that must always hold
Who may see and do what:
- A visitor sees nothing but the forms for signing in.
- A designer reads the whole catalog, records curves, remarks on any, and changes only her own.
- A senior also checks curves, withdraws checks, corrects or retires anyone's curve, and invites or
  disables designers.
- An admin is a senior who also gives out roles.
- A saved job is seen and changed only by its owner. Not even an admin sees it.

Checks:
- Nobody checks her own entry, or one in which she was the last to change either factor. Any other
  senior is "someone else", including the one who gave the old check.
- Only a senior gives a check, in her own name, and only to the entry as she saw it.
- Changing either factor removes the check. A new name or new notes keep it.
- Nobody records a curve in another's name, and a curve's author never changes.
- No curve is ever deleted. Each change to one goes in its history, which is never rewritten.

Comparing:
- Peak speed is the speed factor times distance over time. Peak acceleration is the acceleration
  factor times distance over time squared.
- A curve is set aside as beaten only if another checked curve is no worse on both peaks and better
  on one. So an unchecked curve beats nothing, and two curves with the same factors both stay.
- "Beaten" goes by the two peaks alone. A beaten curve stays in sight and can be chosen.
- An unchecked curve is plotted, but never highlighted or chosen.
- No curve that's over a limit, by however little, is highlighted or can be chosen.
- Setting curves aside never costs a designer her best option: whatever is set aside, a highlighted
  curve is at least as good.

Saving:
- A designer is never told that her work may be unsaved once the page knows that it was saved.
- A save that fails says so, and loses nothing that she typed.

## Other rules
- Anyone who can reach the server and receive mail may join, as a designer.
- A factor has up to four decimals and is at most 1,000. A speed factor is at least 1, since no
  peak is below the average. An acceleration factor may be 0.
- A factor counts as set by whoever last changed it, even back to a number that a colleague once gave.
- Factors that no move from rest to rest could have, even by overshooting, get a warning, but are
  accepted.
- Whoever adds the standard curves is their author, so someone else has to check them.
- No two curves share a name, whatever its capitals, even if one is retired. A name is saved with one
  space between its words.
- A job moves up to 10,000 mm. Its time is up to an hour, or else that of a cam turning through 1°
  to 360° at up to 20,000 rpm.
- A peak that's exactly at a limit is within it. Either limit may be left blank.
- Peaks are shown rounded up to four decimals, so none looks gentler than it is. Which curve beats
  which goes by the exact values.
- A job's numbers are shown without padding zeros, though what's typed stays as typed until it's
  saved. Peaks and factors keep their four decimals. Stet's own question, when two tabs have changed
  the same number, quotes it with every decimal.
- The plot speaks of its blue shade only when it has one. A curve that's at a limit casts none.
- Compare keeps what's typed, in both timings, through a look at another screen, a save or a reload.
  Each tab has its own job, and a new tab begins with the latest. Signing out erases them.
- Typing that can't be put back in its form is quoted in a notice. That stays until it's dismissed,
  or until she saves a form that has all of those words. If a reload interrupted its save, it goes
  once the server is seen to have just what she sent. The page can't learn that of an invitation,
  so it asks her to check.
- A retired curve keeps its page and its history, but is in no comparison and beats nothing. It
  loses its check, so once restored it needs a new one.
- A check stands if its senior is later demoted or disabled.
- A job keeps its chosen curve whatever happens later, and warns if that curve is retired, goes over
  a limit, has new factors, loses its check or is beaten.
