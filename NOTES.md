# Notes

## Open questions
- **Does a damaged copy lack samples if its head disagrees with the whole one?** It's taken to, even
  if only its time was corrected, so the stretches there read "missing samples". The seam needs
  review either way. Rule 3's last sentence is read as being about copies whose heads agree.

## Rules that must always hold
1. Every burst belongs to exactly one pass or is listed as unassigned.
2. A short overlap at a restart never counts as a new layer.
3. A stretch with missing samples is never reported as within limits, whether they're missing from a
   burst of its own pass or from an unassigned burst of its seam. A damaged copy of a burst that was
   also read whole lacks nothing.
4. A stretch that's too hot or too cold, however slightly, is never reported as within limits.
5. Every part of a seam that a pass left unwelded is listed as a gap.
6. Damage to a recording is never taken for good data, or passed over in silence. README.md's limits
   have the one exception.
7. A run writes all of its reports or none, and never overwrites a file.
8. A burst that lies on a higher pass by more than `--overlap` never fills a gap beneath it.
9. Steady welding reads its own heat input, however its restarts overlap.
10. A stretch crossed with the arc out is never within limits.

## Other rules
- A burst that's no longer than the restart overlap never makes a layer. It joins the pass of the
  longer burst nearest in time, among those with an end within that distance, or else is unassigned.
  Another machine's burst is timed at its nearer end, since it may be burning further along.
- Such a short burst never skips a pass. If a burst runs across its place with no end that near, the
  short one can't be in a lower pass if it came later, or in a higher one if it came first.
- A burst that lies on top of a higher pass has no part in where the others go. So its stutters
  don't join it, and a second repair at the same place is unassigned too.
- When two machines weld the same length at once, the first to pass its middle is underneath,
  however short that length is. Where samples are missing or lost, the torch is taken to have moved
  steadily, for as long as its head says.
- Bursts with the same machine and number are copies. Of a seam's, the one with the most samples is
  used, or the first given if that's a tie. The rest are unassigned, and need review only if they
  disagree with it, as a different time does. If that one is off the seam, no other takes its place.
- If a burst's copies name different seams in the limits, it's used for none, and each of them needs
  review. A copy with no seam, or an unlisted one, doesn't count for this.
- A burst may run past its seam's end by as much as the restart overlap. Beyond that it's unassigned.
- A burst with no seam, or one that isn't in the limits, is listed in the summary alone. It makes the
  exit code 1, as any damage does, but holds up no seam.
- A pass in the limits that nobody welded is one long gap. A pass beyond them has no limits, and
  needs review. A gap is listed however short it is.
- Limits are inclusive. A sample's energy is spread evenly along the torch's travel, to the
  microjoule. A pause exactly between two stretches counts for the one nearer the seam's start.
- A missing sample spoils every stretch that touches the length between the known distances around it.
  Samples also count as missing if they stop short of where the arc went out.
- The arc being out counts only for the burst's own pass, even where a restart welds over it.
- A spot of a pass with no length has no heat input, and needs review as "no travel".
- A heat input outside its limits is printed rounded away from them.
