# Reviews

## 2027-01-08, at 841fb35

Every case was run through the built program, on recordings written from FORMAT.md. Unless a case
says otherwise, the seam is 400 mm with two passes of 0.8 to 1.2 kJ/mm, and bursts are machine 1's,
at 5 mm/s and 1.000 kJ/mm. Times are when the arc was struck.

### What was tried
- 6,000 drawn sound seams, with restarts, stutters, tacks and refilled repairs. All were complete.
- 6,000 drawn jumbles of bursts, some burning at once. Each burst was listed, the files' order
  changed nothing, and no repair, refill or tack moved another burst.
- 4,000 recordings with bytes flipped, cut, repeated or blanked. All were reported or refused.
- The edges of the limits, `--overlap` and `--tack`, odd CSV, extreme times and counts, a file given
  twice, joined files, links, pipes and odd `--out` folders. Nothing panicked.
- A 1.3 GB recording (3 s), 50,000 seams (6 s), and 14,000 bursts under one seam number (1 s).

### Bugs, worst first

**1. Short bursts on top of the cap hide a gap in the root.** The seam is 1000 mm, and the cap's
welder follows the root's.

| Machine | From, to (mm) | Time (s) | What it is |
|-|-|-|-|
| 1 | 0, 100 | 0 | root |
| 1 | 135, 1000 | 25 | root, leaving 35 mm unwelded |
| 2 | 0, 120 | 40 | cap |
| 2 | 115, 1000 | 66 | cap, which ends at 243 s |
| 1 | 100, 118 | 3600 | a touch-up on the cap, an hour later |
| 1 | 117, 135 | 3607 | the same |

- *Right:* NEEDS REVIEW, with "pass 1, 100.0 to 135.0 mm: gap", by rule 5 of NOTES.md. The cap had
  covered all of that length for an hour, so the touch-ups can't be root. The gap is listed if they
  are left out, or are welded as one burst.
- *Did:* put both touch-ups in pass 1, printed "complete and within limits", and exited with 0.
- One short burst does it at a seam's end: root 15 to 1000 at 0 s, machine 2's cap 0 to 1000 at 60 s,
  and then 0 to 15 at 220 s.
- NOTES.md's finer rules for short bursts allow this answer, and so do the claims. It's listed as a
  bug because it breaks rule 5, and does the harm of the buried gap that the owner called a fault in
  "Five ways that bad weld reads as sound".

**2. If `--repairs` or `--limits` is given twice, the first file is dropped without a word.** Let
a.csv have the row `101,105,165,2,2027-01-08T14:00:00Z`, and b.csv only the header.

    weldpass --limits examples/limits.csv --repairs a.csv --repairs b.csv --out out examples/*.wld

- *Right:* exit with 2 and name the option, or use both logs and list "pass 2, 105.0 to 165.0 mm:
  gap", as a.csv alone does. Removed weld never counts for its seam (rule 11), and someone with a
  log for each shift could well give both.
- *Did:* printed "Seam 101: complete and within limits". With only sound recordings it exits with 0,
  even if the first log doesn't exist. Likewise, a seam that's only in the first of two `--limits`
  files, and has no bursts, is never mentioned.

### For the owner to decide
Most of these follow a ticket, README.md or NOTES.md, but each could hurt a user.

Bad weld can read "complete and within limits":
- **A hot root can be taken for tacks.** With `--tack 50`, 0 to 50 mm at 3.000 kJ/mm, welded over
  from 0 by two sound passes, exits with 0. So does a whole extra root of such 50 mm bursts. Should
  tacks have a limit on their heat, or on how much of a seam they cover?
- **A slow clock swaps passes.** With limits of 0.8 to 1.2 and 1.3 to 1.8, a root of 1.500 under
  machine 2's cap of 1.000 has eight findings. With that clock ten minutes slow, it exits with 0.
- **A jump is no gap.** A burst that skips 15 mm in one sample exits with 0.
- **Hot and cold weld cancel out.** 0 to 50 mm at 1.800 and 50 to 100 mm at 0.200 are one stretch,
  within limits.
- **A burst with no seam holds up none.** One of 3.000 kJ/mm, laid between a seam's two passes by the
  same machine, leaves the seam's file saying complete. Only the summary and the exit code tell.
- **The log is trusted.** A row that claims a 2.000 kJ/mm pass was removed clears it, once there's a
  sound burst over it.

A stretch gets the wrong result, though its seam needs review:
- **A cut in a file with no closing** gave a root of 2.000 the next burst's samples. All four of its
  stretches read 1.000, "within limits".
- **A root that runs 25 mm past the end** is unassigned, and the cap is judged by the root's limits.

Sound weld can't be cleared:
- **A burst that ran off the seam can't be repaired.** With a cap of 0 to 425 mm, all gouged out,
  logged and welded again, the seam has "1 burst couldn't be placed" and "nothing to remove". "Logging
  a repair" in README.md doesn't warn of this.
- **A short refill goes to the next pass, if that follows soon.** Root at 0 s, 0 to 15 mm removed at
  3600 s and refilled at 3900 s, cap at 4200 s: "pass 1, 0.0 to 15.0 mm: gap". README.md asks for a
  longer refill only if several passes were removed.
- **Late tacks are layers.** With `--tack 50`, a 40 mm tack ahead of a half-welded root gives seven
  false findings. Tacking again after the whole root was gouged out gives seven too.
- **A seam that's shorter than `--tack` can lose its passes.** On 45 mm with `--tack 50`, passes of
  45, 45 and 52 mm are two tacks and a root. One `--tack` serves all of a run's seams.
- **One missing sample in a tack** spoils that stretch in every pass. This is NOTES.md's open
  question. An undamaged burst with no samples and no travel also reads "missing samples".

And one more:
- **An empty `--out` folder is replaced, and loses its group.** A team's folder of mode 2770 came back
  as 0750, with the runner's own group, so the team couldn't read the reports.

## 2027-01-08, a second look, at ddd4cfc

The code is the same as above, and so are the defaults for each case. What's listed above isn't
repeated.

### What was tried
- 3,000 drawn sound seams with up to six machines at work at once, in either direction and any order,
  with no short bursts. All were complete.
- 3,000 more, with repairs made while welding went on. All were complete but 48, each of which had a
  repair ahead of a burning torch (see below).
- 3,000 sound seams welded by a line of welders who stutter at restarts. See bug 1.
- Long seams with several torches at once, and samples as fast as every millisecond. See bug 2.
- Four runs at once into one `--out`, runs killed while saving and then run again, and a full standard
  output. The folder was always whole or absent.
- Empty option values, `-` as a file, a name that isn't UTF-8, odd times and repeated columns in the
  log, and the latest time that a head can have. Nothing panicked.

### Bugs, worst first

**1. A stutter at the root's restart counts as the cap, and hides a gap or a hot root.** The cap's
welder follows the root's, and has to stop where the root stops.

| Machine | From, to (mm) | Time (s) | What it is |
|-|-|-|-|
| 1 | 0, 200 | 0 | root, which ends at 40 s |
| 2 | 0, 190 | 34 | cap, which ends at 72 s |
| 1 | 190, 205 | 55 | the root's false start, before the cap gets there |
| 1 | 190, 400 | 85 | root, welded over all of that false start |
| 2 | 205, 400 | 120 | cap, leaving 15 mm unwelded |

- *Right:* NEEDS REVIEW, with "pass 2, 190.0 to 205.0 mm: gap". SPEC.md says that a short overlap at a
  restart never counts as a new layer, and README.md that a false start and its restart share a pass.
  The false start lies under the root, so it can't be cap. The gap is listed if the cap's two bursts
  are an hour later.
- *Did:* put the false start in pass 2, printed "complete and within limits", and exited with 0.
- **It hides a hot root too**, against rule 4 of NOTES.md. Make the false start 180 to 200 mm at 3.000
  kJ/mm, and the cap 0 to 190 and 185 to 400 mm at 1.400, with limits of 1.2 to 1.8. That exits with 0.
  With the cap an hour later, it reads "pass 1, 100.0 to 200.0 mm: too hot at 1.308 kJ/mm".
- **It fails sound weld.** Make the root 0 to 200, 195 to 212 and 210 to 400 mm, and the cap 0 to 190
  and 185 to 400 mm, at the table's times. That reads "pass 1, 200.0 to 210.0 mm: gap". Of the 3,000
  drawn lines of welders, who stuttered at 3 restarts in 10, 277 had a false gap.
- NOTES.md's rule of the nearest in time allows these answers, and so do the claims. It's the reverse
  of the first review's bug 1: here a short burst counts for a pass *above* its own, which README.md
  doesn't warn of.

**2. A line of welders with one long burst takes minutes.** The seam is 20,000 mm with four passes,
sampled every millisecond, which is 601 bursts and 141 MB.

| Machine | Its pass | First struck (s) |
|-|-|-|
| 1 | 200 bursts, one every 25 s: 0 to 100 mm, 95 to 200 mm, 195 to 300 mm, and so on | 0 |
| 2 | one burst of the whole seam, at 4 mm/s | 120 |
| 3 | as machine 1 | 240 |
| 4 | as machine 1 | 360 |

- *Right:* "complete and within limits" in a second or so. The same bursts take 0.3 s if the passes
  begin two hours apart. README.md gives 3 s for 380 MB, and this is none of its slow cases.
- *Did:* gave that answer after 133 s. With samples every 10 ms (14 MB) it took 13 s, and with samples
  every 100 ms, 1.4 s.

### For the owner to decide
Each of these follows a ticket, README.md or NOTES.md, or isn't ruled out by them.

Bad weld can read "complete and within limits":
- **A repair ahead of a burning torch takes weld that wasn't there yet.** On 2000 mm, the cap is one
  burst struck at 600 s. The root's 1500 to 1560 mm is gouged out at 700 s and refilled at 800 s, and
  the cap crosses it at 900 s. That reads "pass 2, 1500.0 to 1560.0 mm: gap", though the cap is there.
  If the cap ran at 3.000 kJ/mm along that length, it isn't mentioned, and one more bead over the
  supposed gap exits with 0. Should a repair go by when the torch passed, and not when it was struck?
- **Almost no current isn't "arc out".** With 115 to 130 mm crossed at 0.1 A, the stretch reads 0.850
  and the run exits with 0. A sensor that's a little off zero would never show the arc out.
- **One welder's crater fill can close the next pass's gap.** Root 0 to 400 mm at 0 s, 385 to 400 mm at
  110 s, and a cap of only 0 to 385 mm at 118 s exits with 0.
- **A row that's joined to the log's header is dropped without a word.** If the header is
  `seam,from_mm,to_mm,pass,time,note` with no line ending, and the first row is added by `>>`, its
  cells are taken for more columns. The gouged seam reads complete. Without `note`, it's refused.

Sound weld needs review:
- **A cap's burst over the root's stutters goes in the root.** With a root of 0 to 100, 100 to 118, 116
  to 134 and 132 to 400 mm, and then a cap of 0 to 90, 85 to 150 and 145 to 400 mm, it reads "pass 2,
  90.0 to 145.0 mm: gap".
- **A cap's false start goes to the root if its welder then waits.** Root 0 to 400 mm at 0 s, 0 to 15 mm
  at 90 s, and cap 10 to 400 mm at 150 s reads "pass 2, 0.0 to 10.0 mm: gap".
- **Repairing a restart that overlapped too far doesn't clear it.** A root of 0 to 200 and 175 to 400 mm
  puts its second half in pass 2, and the cap in pass 3. With 170 to 205 mm gouged out from pass 1 and
  refilled twice, there are still seven findings.
- **A stray strike on the cap isn't cleared by gouging the cap.** One at 250 to 260 mm still "couldn't be
  placed" after 240 to 270 mm is removed from pass 2 and refilled. The log has to say pass 1.
- **A last sample 0.1 mm short of where the arc went out** makes its stretch read "missing samples". If
  machines don't record a last part of an interval, most bursts will end so.
- **Steady weld at exactly its limit can fail if samples are fast.** At 1.200 kJ/mm, sampled every
  10 ms, the first stretch reads "too hot at 1.201 kJ/mm", since distances are in tenths of a mm.
