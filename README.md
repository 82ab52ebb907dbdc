# Weld Pass Assembler

`weldpass` groups the arc bursts in welding machines' recordings into layered passes, and checks the
heat put into each stretch of a seam against the department's limits.

## Running it

    stet build -o tmp/weldpass
    tmp/weldpass --limits examples/limits.csv --out tmp/reports examples/*.wld

That prints:

    Seam 101: complete and within limits
    Seam 102: NEEDS REVIEW
      pass 1, 100.0 to 115.0 mm: gap
      pass 2, 0.0 to 100.0 mm: missing samples
      pass 2, 200.0 to 300.0 mm: too hot at 2.000 kJ/mm

    Unassigned bursts of no listed seam
      machine 2 burst 30 (seam 0, 0.0 to 30.0 mm, 2027-01-08T08:00:30.000Z): no seam number was entered

    Bursts: 7 in passes, 1 unassigned

The `--out` folder has to be new or empty. It gets that summary as `summary.txt`, and a file such as
`seam-102.txt` for each seam in the limits, with every pass's bursts and every stretch's heat input.

| Option | Default | Meaning |
|-|-|-|
| `--overlap MM` | 20 | The longest overlap that's a restart and not a new layer |
| `--stretch MM` | 100 | The longest stretch that heat input is averaged over |

The exit code is 0 if all is well, 1 if something needs review, 2 if the input can't be used, and 3
if the output can't be written.

## Its input

[FORMAT.md](FORMAT.md) describes the recordings. Give all those of a seam in one run, in any order.
They're held in memory: 380 MB of them took 3 seconds and 1.2 GB.

The limits are CSV, with a row for each pass that a seam should have, in order from the root:

    seam,length_mm,pass,min_kj_mm,max_kj_mm
    101,400,1,0.8,1.2
    101,400,2,1.2,1.8

## How it decides

Bursts stack up in the order that they were laid. Each goes in the pass just above the highest one
that it overlaps by more than `--overlap` in one place, or else in the root. Direction and machine
don't matter.

Each unbroken length of a pass is cut into the fewest equal stretches that `--stretch` allows. A
stretch's heat input is all the energy that the pass put there (volts × amps × time), divided by its
length. [NOTES.md](NOTES.md) has the finer rules, and the questions for the department.

## What's proved, and what's tested

These are proved for all bursts, once they've been read:
- Every burst is in exactly one pass of its own seam, or is unassigned.
- Every pass above the root has a burst that overlaps the pass below by more than `--overlap`. Bursts
  that each carry the weld on, overlapping by no more than that, never make a second pass.
- A stretch that touches the length between the known distances around a missing sample of its pass
  is judged as missing samples, and never as within limits.
- A stretch is within limits exactly when its calculated energy, divided by its length, is within
  those of its own pass.
- A pass's gaps are exactly the parts of the seam that its bursts don't cover. All the rest is in
  stretches no longer than `--stretch`.
- A seam has no findings exactly when it has no gaps, every stretch is within limits, its only
  unassigned bursts are copies, and no damage was found that could hide a burst.

These are only tested: reading recordings and limits, passing on the options, noticing damage, which
bursts are set aside, the order that the rest stack in and so which pass each gets, adding up a
stretch's energy (against a plain model), the reports' text, and saving all of the reports or none
despite a crash or a failing disk.
