# Reviews

## 2027-01-08, at 841fb35

Every case was run through the built program, on recordings written from FORMAT.md. Unless a case
says otherwise, the seam is 400 mm with two passes of 0.8 to 1.2 kJ/mm, and bursts are machine 1's,
at 5 mm/s and 1.000 kJ/mm. Times are when the arc was struck.

### What was tried
- 6,000 drawn sound seams, with restarts, stutters, tacks and refilled repairs. All were complete.
- 6,000 drawn jumbles of bursts, some burning at once. Each burst was listed, the files' order
  changed nothing, and no repair, refill or tack moved another burst.
- 4,000 recordings with bytes flipped, cut, repeated or blanked. All were reported or refused.
- The edges of the limits, `--overlap` and `--tack`, odd CSV, extreme times and counts, a file given
  twice, joined files, links, pipes and odd `--out` folders. Nothing panicked.
- A 1.3 GB recording (3 s), 50,000 seams (6 s), and 14,000 bursts under one seam number (1 s).

### Bugs, worst first

**1. Short bursts on top of the cap hide a gap in the root.** The seam is 1000 mm, and the cap's
welder follows the root's.

| Machine | From, to (mm) | Time (s) | What it is |
|-|-|-|-|
| 1 | 0, 100 | 0 | root |
| 1 | 135, 1000 | 25 | root, leaving 35 mm unwelded |
| 2 | 0, 120 | 40 | cap |
| 2 | 115, 1000 | 66 | cap, which ends at 243 s |
| 1 | 100, 118 | 3600 | a touch-up on the cap, an hour later |
| 1 | 117, 135 | 3607 | the same |

- *Right:* NEEDS REVIEW, with "pass 1, 100.0 to 135.0 mm: gap", by rule 5 of NOTES.md. The cap had
  covered all of that length for an hour, so the touch-ups can't be root. The gap is listed if they
  are left out, or are welded as one burst.
- *Did:* put both touch-ups in pass 1, printed "complete and within limits", and exited with 0.
- One short burst does it at a seam's end: root 15 to 1000 at 0 s, machine 2's cap 0 to 1000 at 60 s,
  and then 0 to 15 at 220 s.
- NOTES.md's finer rules for short bursts allow this answer, and so do the claims. It's listed as a
  bug because it breaks rule 5, and does the harm of the buried gap that the owner called a fault in
  "Five ways that bad weld reads as sound".

**2. If `--repairs` or `--limits` is given twice, the first file is dropped without a word.** Let
a.csv have the row `101,105,165,2,2027-01-08T14:00:00Z`, and b.csv only the header.

    weldpass --limits examples/limits.csv --repairs a.csv --repairs b.csv --out out examples/*.wld

- *Right:* exit with 2 and name the option, or use both logs and list "pass 2, 105.0 to 165.0 mm:
  gap", as a.csv alone does. Removed weld never counts for its seam (rule 11), and someone with a
  log for each shift could well give both.
- *Did:* printed "Seam 101: complete and within limits". With only sound recordings it exits with 0,
  even if the first log doesn't exist. Likewise, a seam that's only in the first of two `--limits`
  files, and has no bursts, is never mentioned.

### For the owner to decide
Most of these follow a ticket, README.md or NOTES.md, but each could hurt a user.

Bad weld can read "complete and within limits":
- **A hot root can be taken for tacks.** With `--tack 50`, 0 to 50 mm at 3.000 kJ/mm, welded over
  from 0 by two sound passes, exits with 0. So does a whole extra root of such 50 mm bursts. Should
  tacks have a limit on their heat, or on how much of a seam they cover?
- **A slow clock swaps passes.** With limits of 0.8 to 1.2 and 1.3 to 1.8, a root of 1.500 under
  machine 2's cap of 1.000 has eight findings. With that clock ten minutes slow, it exits with 0.
- **A jump is no gap.** A burst that skips 15 mm in one sample exits with 0.
- **Hot and cold weld cancel out.** 0 to 50 mm at 1.800 and 50 to 100 mm at 0.200 are one stretch,
  within limits.
- **A burst with no seam holds up none.** One of 3.000 kJ/mm, laid between a seam's two passes by the
  same machine, leaves the seam's file saying complete. Only the summary and the exit code tell.
- **The log is trusted.** A row that claims a 2.000 kJ/mm pass was removed clears it, once there's a
  sound burst over it.

A stretch gets the wrong result, though its seam needs review:
- **A cut in a file with no closing** gave a root of 2.000 the next burst's samples. All four of its
  stretches read 1.000, "within limits".
- **A root that runs 25 mm past the end** is unassigned, and the cap is judged by the root's limits.

Sound weld can't be cleared:
- **A burst that ran off the seam can't be repaired.** With a cap of 0 to 425 mm, all gouged out,
  logged and welded again, the seam has "1 burst couldn't be placed" and "nothing to remove". "Logging
  a repair" in README.md doesn't warn of this.
- **A short refill goes to the next pass, if that follows soon.** Root at 0 s, 0 to 15 mm removed at
  3600 s and refilled at 3900 s, cap at 4200 s: "pass 1, 0.0 to 15.0 mm: gap". README.md asks for a
  longer refill only if several passes were removed.
- **Late tacks are layers.** With `--tack 50`, a 40 mm tack ahead of a half-welded root gives seven
  false findings. Tacking again after the whole root was gouged out gives seven too.
- **A seam that's shorter than `--tack` can lose its passes.** On 45 mm with `--tack 50`, passes of
  45, 45 and 52 mm are two tacks and a root. One `--tack` serves all of a run's seams.
- **One missing sample in a tack** spoils that stretch in every pass. This is NOTES.md's open
  question. An undamaged burst with no samples and no travel also reads "missing samples".

And one more:
- **An empty `--out` folder is replaced, and loses its group.** A team's folder of mode 2770 came back
  as 0750, with the runner's own group, so the team couldn't read the reports.
