# Notes

## Rules that must always hold
1. Every burst belongs to exactly one pass or is listed as unassigned.
2. A short overlap at a restart never counts as a new layer.
3. A stretch with missing samples is never reported as within limits, whether they're missing from a
   burst of its own pass or from an unassigned burst of its seam, even a tack. Samples don't count
   as missing from a burst that's "removed by a repair", from a length that was all removed from a
   burst in a pass, or from a damaged copy of a burst that was also read whole, if their heads
   agree.
4. A stretch is never reported as within limits if it's too hot or too cold, however slightly, or if
   it was crossed with the arc out and that travel wasn't removed.
5. Every part of a seam that a pass left unwelded is listed as a gap. Removed weld never counts for
   its seam, so in every pass that the limits call for, it's a gap until it's welded again.
6. A burst never counts for a pass beneath one that it lies on, if it lies on more than `--overlap`
   of what's left of that pass, or is short and lies wholly on its long bursts.
7. Steady welding reads its own heat input, however its restarts overlap.
8. A repair takes nothing outside its length, below its pass, or from a later burst, such as one
   that hadn't yet reached it.
9. A tack never makes a layer or fills a gap.
10. Neither damage to a recording nor a file that's named in an option is passed over in silence.
    Damage is never taken for good data, except for the one kind of cut in README.md's limits.
11. A run writes all of its reports or none, and never overwrites a file.

## Other rules

### Copies, and bursts that aren't on a seam
- Of a seam's copies of a burst, the one with the most samples is used, or the first given if that's
  a tie. The rest are unassigned, and need review only if they disagree with it, as a different time
  does. If that one is off the seam, no other takes its place.
- If a burst's copies name different seams in the limits, it's used for none, and each of them needs
  review. A copy with no seam, or an unlisted one, doesn't count for this.
- A burst may run past its seam's end by as much as `--overlap`. Beyond that it's unassigned.

### Layers
- When two machines weld the same length at once, the first to pass its middle is underneath,
  however short that length is.
- Where samples are missing or lost, a torch is taken to have moved steadily, for as long as its
  head says. That goes for when it reached a repair too.
- A short burst can join a long one that has an end within `--overlap` of it. Another machine's
  burst is timed at its nearer end, since it may be burning further along. The five minutes for its
  own machine's bursts count both before and after it.
- A short burst never skips a pass, even to join its own machine's work. If a long burst runs across
  its place with no end that near, it can't be in a lower pass if it came later, or in a higher one
  if it came first.
- Long bursts cover a short one alone or together, as they were when it was struck. A torch that was
  still burning covers what it had reached, up to that very millisecond, and removed weld covers
  nothing. A burst with no length is covered if its one point is.
- A burst that lies on top of a higher pass has no part in where the others go. So its stutters
  don't join it, and a second bead at the same place is unassigned too.

### Gaps and heat input
- A gap is listed however short it is. A pass in the limits that nobody welded is one long gap, and
  a pass beyond them has no limits, and needs review.
- Limits are inclusive, and a heat input outside them is printed rounded away from them.
- A sample's energy is spread evenly along the torch's travel, to the microjoule, so one across a
  repair's edge keeps the share that lies outside. A pause exactly on that edge is removed, and one
  exactly between two stretches counts for the one nearer the seam's start.
- A missing sample spoils a refill too, unless one or more repairs took all of the length between
  the known distances around it.
- The arc being out counts only for the burst's own pass, even where a restart welds over it. In a
  tack, it counts for none.
- A spot of a pass with no length has no heat input, and needs review as "no travel".

### Repairs
- A repair's time ends in `Z`, with at most three decimals. A time with an offset is refused.
- A burst is later than a repair if it was struck, or first reached the repair's length, at that
  very time or afterwards. One that never touches the length goes by when it was struck.
- Neither a repair nor its refill moves an earlier burst. If that burst was still burning, and
  crossed the refill, it lies on it only where its own weld wasn't removed.
- A later long burst on a repair's length is its refill if it goes no higher than a pass where the
  repair cut a long burst. One that was struck at the repair's time or afterwards is the refill in
  any pass, until each of those has been welded again, or always if the repair cut no long burst.
- A refill takes in no short burst that's earlier than the repair, even its own false start, so the
  seam may need review. Any other burst may, so gouging the root ahead of the cap's burning torch
  doesn't move the cap's false start.
- A later short burst can't join a long one by an end that was removed, but the edge of a repair is
  an end that it can join.
- A partly removed burst is still long or short as it was recorded, and is timed as recorded.
- A repair has "nothing to remove" if it takes no length that earlier rows had left, and no burst
  that has no length. Part of a burst that's a tack, is too short or lies on a higher pass counts,
  from pass 1.

### Tacks
- A burst that was struck at the very same time as its seam's first longer burst isn't a tack.
- Copies that aren't used, and bursts that run off the seam or name two seams, count neither as
  tacks nor as the longer burst.
- Tacks go by the bursts as they were recorded, whatever was repaired. So a longer burst ends the
  tacking even if it was later removed, and if a refill is its seam's first longer burst, all of the
  bursts before it are tacks.
