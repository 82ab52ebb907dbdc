# Notes

## Open questions
- **Does a torch that was already burning "refill" a repair that it reaches later?** It counts as the
  refill only if it goes no higher than a pass where the repair cut a longer burst. Like any refill,
  it then can't take in a short burst that's earlier than the repair, even its own false start, and
  the seam may need review. Otherwise it can, so gouging the root doesn't move the cap's false start.

## Rules that must always hold
1. Every burst belongs to exactly one pass or is listed as unassigned.
2. A short overlap at a restart never counts as a new layer.
3. A stretch with missing samples is never reported as within limits, whether they're missing from a
   burst of its own pass or from an unassigned burst of its seam, even a tack. A damaged copy of a
   burst that was also read whole lacks nothing, if their heads agree. Nor does a burst that's
   "removed by a repair", or a length that was all removed from a burst in a pass.
4. A stretch that's too hot or too cold, however slightly, is never reported as within limits.
5. Every part of a seam that a pass left unwelded is listed as a gap.
6. Damage to a recording is never taken for good data, or passed over in silence. README.md's limits
   have the one exception.
7. A run writes all of its reports or none, and never overwrites a file.
8. A burst that lies on what's left of a higher pass by more than `--overlap` never fills a gap
   beneath it.
9. Steady welding reads its own heat input, however its restarts overlap.
10. A stretch crossed with the arc out is never within limits, unless that travel was removed.
11. Removed weld never counts for its seam: in every pass that the limits call for, it's a gap until
    it's welded again.
12. A repair takes nothing outside its length, below its pass, or from a later burst, such as one
    that hadn't yet reached it.
13. With no repairs, `--repairs` changes no answer.
14. A tack never makes a layer or fills a gap.
15. Without `--tack`, no burst is taken for a tack.
16. No file that's named in an option is silently ignored.
17. A short burst that lies wholly on a pass's long bursts never counts for a pass beneath.

## Other rules
- A burst that's no longer than the restart overlap never makes a layer. It joins the pass of the
  longer burst nearest in time, among those with an end within that distance, or else is unassigned.
  Another machine's burst is timed at its nearer end, since it may be burning further along.
- But if it could join a longer burst of its own machine that's no more than five minutes from it,
  before or after, it joins the nearest of those, and none of another machine's.
- Such a short burst never skips a pass. If a burst runs across its place with no end that near, the
  short one can't be in a lower pass if it came later, or in a higher one if it came first.
- Nor can it be in a lower pass than one whose longer bursts, alone or together, covered all of it
  when it was struck. That comes before its own machine. A torch that was still burning covers what it
  had reached by then, up to that very millisecond, and removed weld covers nothing. A burst with no
  length is covered if its one point is.
- A burst that lies on top of a higher pass has no part in where the others go. So its stutters
  don't join it, and a second bead at the same place is unassigned too.
- When two machines weld the same length at once, the first to pass its middle is underneath,
  however short that length is. Where samples are missing or lost, the torch is taken to have moved
  steadily, for as long as its head says.
- Bursts with the same machine and number are copies. Of a seam's, the one with the most samples is
  used, or the first given if that's a tie. The rest are unassigned, and need review only if they
  disagree with it, as a different time does. If that one is off the seam, no other takes its place.
- If a burst's copies name different seams in the limits, it's used for none, and each of them needs
  review. A copy with no seam, or an unlisted one, doesn't count for this.
- A burst may run past its seam's end by as much as the restart overlap. Beyond that it's unassigned.
- A burst with no seam, or one that isn't in the limits, is listed in the summary alone. It makes the
  exit code 1, as any damage does, but holds up no seam.
- A pass in the limits that nobody welded is one long gap. A pass beyond them has no limits, and
  needs review. A gap is listed however short it is.
- Limits are inclusive. A sample's energy is spread evenly along the torch's travel, to the
  microjoule. A pause exactly between two stretches counts for the one nearer the seam's start.
- A missing sample spoils every stretch that touches the length between the known distances around it.
  Samples also count as missing if they stop short of where the arc went out.
- The arc being out counts only for the burst's own pass, even where a restart welds over it.
- A spot of a pass with no length has no heat input, and needs review as "no travel".
- A heat input outside its limits is printed rounded away from them.

## Other rules for repairs
- A burst is later than a repair if it was struck, or first reached the repair's length, at that very
  time or afterwards. Where samples are missing, the torch moves steadily. Any other is earlier, even
  if it was still burning. One that never touches the length goes by when it was struck.
- Neither a repair nor its refill moves an earlier burst. If that burst was still burning, and crossed
  the refill, it lies on it only where its own weld wasn't removed.
- The refill is the longer bursts on a repair's length, until each pass that it took from has been
  welded again beneath them, or all of them if it cut no longer burst. Any other may take in an
  earlier false start, as with no repair. The open question has the rule for one that was burning.
- Later bursts are stacked on what's left. A short one can't join a burst by an end that was removed,
  but the edge of a repair is an end that it can join.
- A partly removed burst is still long or short as it was recorded, and is timed as recorded.
- A burst with nothing left is unassigned as "removed by a repair", and needs no review. So is an
  earlier one that was a tack, was too short or lay on a higher pass, if repairs from pass 1 took all
  of it.
- A pass beyond the limits disappears once nothing is left of it, or of any above it.
- A sample across a repair's edge keeps the share of its energy that lies outside, to the microjoule.
  A pause exactly on the edge is removed.
- A missing sample stops counting only if all of the length between the known distances around it was
  removed from its burst, by one repair or several. Otherwise it spoils the new weld there too.
- A repair has "nothing to remove" if it takes no length that earlier rows had left, and no burst that
  has no length. Part of a burst that's a tack, is too short or lies on a higher pass counts, from
  pass 1.
- A repair's time ends in `Z`, with at most three decimals. A time with an offset is refused.

## Other rules for tacks
- A tack is no longer than `--tack`, and was struck before every longer burst of its seam, of which
  there has to be one. A burst that was struck at the very same time as the first isn't a tack.
- Copies that aren't used, and bursts that run off the seam or name two seams, keep those reasons.
  They count neither as tacks nor as the longer burst.
- Tacks go by the bursts as they were recorded, whatever was repaired. A longer burst ends the tacking
  even if it was later removed, so a seam that's gouged out and tacked again gets no new tacks. If a
  refill is its seam's first longer burst, all of the bursts before it are tacks.
- A tack has no pass. It joins none, however short it is, and the arc being out in it counts for none.
