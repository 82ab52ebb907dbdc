# Notes

## Open questions
- **Is heat input the arc's whole energy?** It's taken as volts × amps × time ÷ length, with no
  factor for the process's thermal efficiency. Limits that assume one must be divided by it first.
- **Should a restart's overlap count twice?** Both bursts' energy goes into the same length of
  seam, so a restart raises its stretch's heat input.
- **How short is a short overlap, and how long is a stretch?** The department says, in its limits.
- **Are there tack welds, or beads side by side in one layer?** A recording can't show either. Every
  bead counts as a layer, and so does a tack that's longer than the restart overlap.
- **Do the machines' clocks agree?** They're trusted to say which of two bursts lies on top.

## Rules that must always hold
1. Every burst belongs to exactly one pass or is listed as unassigned.
2. A short overlap at a restart never counts as a new layer.
3. A stretch with missing samples is never reported as within limits.
4. A stretch that's too hot or too cold, however slightly, is never reported as within limits.
5. Every part of a seam that a pass left unwelded is listed as a gap.
6. Damage to a recording is never taken for good data, or passed over in silence.
7. A run writes all of its reports or none, and never overwrites a file.
