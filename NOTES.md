# Notes

## Open questions
1. **Should smoothness count?** The brief compares two peaks and nothing else, so the cycloidal and
   modified sine curves are beaten by the simple harmonic, though designers pick them for their
   finite jerk. For now a beaten curve is set aside but stays in sight, and can still be chosen.
2. **Who is "someone else"?** We take it to be any senior but the entry's author and whoever set
   either factor as it now stands. So the senior who gave the old check may renew it.
3. **Is an unchecked curve worth considering?** If nothing beats it, it's plotted and listed as
   awaiting a check. It isn't highlighted, and can't be chosen.
4. **Should a new name remove the check?** The brief names only the factors, so it doesn't. The
   curve's history shows the old name.
5. **May anyone join?** For now anyone who can reach the server and receive mail joins as a
   designer, and can then read the whole catalog. share/joining.stet turns that off.

## Rules that must always hold
Who may see and do what:
- A visitor sees nothing but the forms for signing in.
- A designer reads the whole catalog, records curves, remarks on any, and changes only her own.
- A senior also checks curves, withdraws checks, corrects or retires anyone's curve, and invites or
  disables designers.
- An admin is a senior who also gives out roles.
- A saved job is seen and changed only by its owner. Not even an admin sees it.

Checks:
- Nobody checks her own entry, or one in which either factor is a number that she set.
- Only a senior gives a check, in her own name, and only to the entry as she saw it.
- Changing either factor removes the check.
- Nobody records a curve in another's name, and a curve's author never changes.
- No curve is ever deleted. Each change to one goes in its history, which is never rewritten.

Comparing:
- Peak speed is the speed factor times distance over time. Peak acceleration is the acceleration
  factor times distance over time squared.
- A curve is set aside as beaten only if another checked curve is no worse on both peaks and better
  on one. So an unchecked curve beats nothing, and two curves with the same factors both stay.
- No curve that's over a limit, by however little, is highlighted or can be chosen.
- Setting curves aside never costs a designer her best option: whatever is set aside, a highlighted
  curve is at least as good.

## Other rules
- A factor has up to four decimals and is at most 1,000. A speed factor is at least 1, since no
  peak is below the average. An acceleration factor may be 0.
- Factors that no move from rest to rest could have get a warning, but are accepted.
- Whoever adds the standard curves is their author, so someone else has to check them.
- No two curves share a name, whatever its capitals, even if one is retired.
- A job moves up to 10,000 mm. Its time is up to an hour, or else that of a cam turning through 1°
  to 360° at up to 20,000 rpm.
- A peak that's exactly at a limit is within it. Either limit may be left blank.
- Peaks are shown rounded up to four decimals, so none looks gentler than it is. Which curve beats
  which goes by the exact values.
- A retired curve keeps its page and its history, but is in no comparison and beats nothing. It
  loses its check, so once restored it needs a new one.
- A check stands if its senior is later demoted or disabled.
- A job keeps its chosen curve whatever happens later, and warns if that curve is retired, goes over
  a limit, has new factors, loses its check or is beaten.
