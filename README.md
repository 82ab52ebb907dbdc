# Weld Pass Assembler

`weldpass` is a command for a shipyard's welding department. It reads the files that welding
machines record, works out how each seam was built up, and tells you where weld is missing, or was
laid too hot or too cold.

## The words that it uses

- A **seam** is a numbered joint between two plates. Places on it are millimetres from its start.
- A **burst** is one burn of the arc, from where it's struck to where it goes out. Its machine
  records a **sample** of the voltage, the current and the place many times along the way. The metal
  that it leaves is its **bead**.
- A **pass** is one layer of weld along the seam. It may take many bursts, from several machines.
- The **root** is the first pass, at the bottom, and the **cap** is the last, on top.
- A **restart** is a burst that carries a pass on. It usually overlaps the one before by a little,
  and by default may do so by 20 mm. A burst that's longer than that allowed overlap is **long**,
  and any other is **short**.
- A **stutter** is a short burst at the start or the end of a long one. It may be a **false start**,
  where the arc went out at once, or a **crater fill**, which fills the hollow where a burst ended.
- A **tack** is a small weld that holds the plates together before the root is welded.
- **Heat input** is the arc's energy for each length of weld, in kJ/mm.
- A **stretch** is a length of one pass that heat input is averaged over. By default it's at most
  100 mm.
- A **gap** is a length of the seam that a pass doesn't cover.
- Bursts with the same machine and number are **copies**, as when a recording is exported twice.
- A burst that's in no pass is **unassigned**, and is listed with the reason.

## Running it

From the top of this project, build the command, and run it on the example's limits and recordings:

    stet build -o tmp/weldpass
    tmp/weldpass --limits examples/limits.csv --out tmp/reports examples/*.wld

The second command prints this summary, and exits with 1, since seam 102 needs review:

    Seam 101: complete and within limits
    Seam 102: NEEDS REVIEW
      pass 1, 100.0 to 115.0 mm: gap
      pass 2, 0.0 to 100.0 mm: missing samples
      pass 2, 200.0 to 300.0 mm: too hot at 2.000 kJ/mm

    Unassigned bursts of no listed seam
      machine 2 burst 30 (seam 0, 0.0 to 30.0 mm, 2027-01-08T08:00:30.000Z): no seam number was entered

    Bursts: 7 in passes, 1 unassigned

The `--out` folder gets that summary as `summary.txt`, and a file such as `seam-102.txt` for each
seam in the limits, with every pass's bursts and every stretch's heat input. The folder has to be
new or empty, and can't be `.` or a link, so remove tmp/reports before you run the example again.

The other options can be left out.

| Option | Default | Meaning |
|-|-|-|
| `--repairs FILE` | none | The log of lengths that were gouged out |
| `--overlap MM` | 20 | The longest overlap that's a restart and not a new layer |
| `--stretch MM` | 100 | The longest stretch that heat input is averaged over |
| `--tack MM` | none | The longest tack, to set tack welds aside |

The exit code is 0 if all is well, 1 if something needs review, 2 if the input can't be used, and 3
if the output can't be written. An option that's given twice is refused with 2, even if its values
agree, so put all of the limits in one file, and all of the repairs in another.

## Its input

[FORMAT.md](FORMAT.md) describes the recordings. Give all those of a seam in one run, in any order.

The limits are CSV, with a row for each pass that a seam should have, in order from the root:

    seam,length_mm,pass,min_kj_mm,max_kj_mm
    101,400,1,0.8,1.2
    101,400,2,1.2,1.8

## Logging a repair

When a length is gouged out, add a row to a CSV file, and give that as `--repairs`, along with all
of the seam's recordings, old and new:

    seam,from_mm,to_mm,pass,time
    101,105,165,2,2027-01-08T14:00:00Z

This says that 105 to 165 mm, ends included, was removed from pass 2 and every higher pass at that
time. Distances have at most one decimal. The time is in UTC, with optional milliseconds. By the
machines' clocks, it has to be after the old weld's torch reached that length, and no later than the
new weld's did. Rows take effect in order of time, ties in the file's order, and a place may be
repaired again.

Welding may go on meanwhile. A burst that's already burning, but has yet to reach the length, is a
*later* burst, like one that's struck afterwards, and loses nothing. **A torch that had reached any
of the length, ends included, loses all of it,** even the part that it welded after the repair.

The length is then a gap in each of those passes until it's welded again. The new weld, or *refill*,
may run onto what's left by up to `--overlap` at each end. Refill each pass with a long burst, since
where a short one lies can't show its pass.

A burst with nothing left is unassigned as "removed by a repair", and needs no review. A repair that
takes no weld is listed as "nothing to remove", and does need review, since its time or place is
probably wrong.

Nothing in the recordings shows that weld was really gouged out, so check the log with care.

## Setting tacks aside

If the plates were tacked together before the root was welded, give the length of the longest tack,
as in `--tack 50`. A burst is then a tack if it's no longer than that, and was struck before the
first burst of its seam that's longer. A seam with no longer burst has no tacks.

A tack is in no pass, has no part in where other bursts go, and its energy and bead count for no
stretch. The seam's report lists it as unassigned, as "a tack weld", and it needs no review. But if
it lacks samples, the stretches there read "missing samples", as for other unassigned bursts. One
that's all ground out, and logged as a repair from pass 1, reads "removed by a repair".

**If a root's first burst is no longer than `--tack`, it's taken for a tack, which may leave a
gap.** So keep `--tack` as small as the tacks allow. If that's so of all of a root's bursts, they're
all taken for tacks, and the next pass with a longer burst is taken for the root.

## How it decides

Long bursts stack up in the order that they were laid. Each goes in the pass just above the highest
one that it overlaps by more than `--overlap` in one place, or else in the root. Its direction and
its machine don't matter.

A short burst has no part in the stacking. It joins the pass of a long burst that stops or starts
nearby. If there are several, it joins the nearest in time, but its own machine's come first if
they're within five minutes of it. It never joins a pass beneath one whose long bursts already
covered all of it. If it has nothing to join, it's a *stray*, and is unassigned.

Short bursts are still weld, so they may make up part of what a later burst lies on. If that one
lies on a higher pass than its own, for an unbroken length of more than `--overlap`, it's unassigned
as "lies on top of a higher pass". A false start and its restart still share a pass.

Bursts that are earlier than a repair stay in the passes where they were laid, and later ones are
stacked on what's left. Gaps and heat input are those of what's left, together with the new weld.

Each unbroken length of a pass is cut into the fewest equal stretches that `--stretch` allows. A
stretch's heat input is all the energy that the pass put there (volts × amps × time), divided by the
length of bead in it. For that, each burst counts the part of the stretch that it covers, once,
however it weaves.

A stretch reads "arc out", with no figure, and needs review, if its pass's torch crossed some length
of it during a sample of 0 A or 0 V. If samples are missing there too, it reads "missing samples"
instead. A sample of 0 A or 0 V without travel changes nothing.

[NOTES.md](NOTES.md) has the rules that must always hold, and the finer ones.

## How long it takes

The recordings are held in memory. A run on 380 MB of them took 3 seconds and 1.2 GB. Three unusual
kinds of seam take longer than their size suggests.

- A seam is assembled again without any bursts that lie on a higher pass. That's slow only if
  hundreds are found one at a time, because the weld runs on from each to the next. A seam with 300
  took a second, and the time grows with their cube.
- The time also grows with the cube of the repairs at one place. A seam with 300 took 0.2 seconds.
- A burst's samples are gone through once for each piece that's left of it. A seam with 3,000
  repairs across two bursts of 300,000 samples took 13 seconds.

## Its limits

### Bad weld can read as sound

A seam may be called "complete and within limits" in any of these cases.

- **The log of repairs is trusted.** A row that says more was removed than really was can clear a
  seam that still has bad weld in it.
- **A gouge that's wider at the top needs a row for each pass.** With only the root's row, the rest
  of the hole in the cap goes unseen. With only the widest length, sound root is listed as gaps.
- **Unknown columns, such as `efficiency`, are ignored.** Heat input is the arc's whole energy, so
  limits that assume an efficiency must be divided by it first. If a log's header ends with an
  unknown column and no line ending, a row that's appended to it is taken for more columns, and is
  dropped.
- **A burst's seam number can't be corrected.** A burst with the wrong number counts for that seam,
  and a corrected copy beside it makes it count for neither. One with no seam, or an unlisted one,
  holds up no seam, however hot it was. Only the summary and the exit code tell of it.
- **A burst that lies wholly in a gap of the root goes in the root,** even if it was part of the
  cap. The gap is then listed for the cap, and one more bead there clears it.
- **A hot root can be taken for tacks,** since nothing limits their heat or how much they cover.
- **Clocks and distances are trusted.** A slow clock can swap two passes without warning. A jump in
  one sample is no gap, and is only averaged into its stretch.
- **Hot and cold weld cancel out** if they're in the same stretch.
- **Almost no current isn't "arc out".** A sensor that reads 0.1 A for zero never shows the arc out.
- **Near a restart or a seam's end, a short burst may count for the wrong pass.** That can hide a
  gap or bad heat input, or give sound weld a gap. Where it could be in either of two passes, its
  machine and its time decide. So check a seam's short bursts in these cases:
  - It's only partly on the cap, or on the cap's own short bursts. It can count for the root.
  - One machine welds both passes. The root's crater fill can count for the cap if that follows
    soon, and the cap's false start for the root if its welder then waits.
  - Its machine has no long burst there within five minutes. The root's false start can count for a
    cap that stops nearby.
  - Its machine has just welded another pass there. A false start for the cap can count for the root
    that the same machine laid, though another machine then welds the cap.

### A stretch can get the wrong result, though its seam needs review

- If a file has other damage too, a cut that gives a burst the next one's samples may go unseen, and
  that burst's stretches may then read "within limits".
- An unassigned or lost burst keeps no layer, so the passes above it may be numbered too low, and
  judged by the wrong limits. That happens to the cap if the root runs too far past the seam's end.
  If a burst may be lost, every seam needs review.
- An unassigned burst's energy counts for no pass, and its missing samples count for every pass
  there, which hides those stretches' figures. One missing sample in a tack is enough.

### Sound weld can need review

- The options' defaults are guesses. A seam that's no longer than `--overlap` needs a smaller one.
- Every bead is a layer, even one beside another. So is a long tack, unless `--tack` sets it aside,
  which it can't do once the root has been begun, even if that's then gouged out.
- One `--tack` serves all of a run's seams, so a seam that's shorter than it can lose its passes.
- The middle of a long chain of short bursts is unassigned, since each has to be near a long one.
- A burst of the cap that lies mostly over the root's stutters can go in the root, and leave a gap.
- A short refill can count for the next pass, if that follows soon.
- No repair takes a burst that ran off the seam. A stray strike on the cap is only cleared by a
  repair from pass 1.
- A restart that overlapped too far starts a new pass, and repairing the overlap doesn't undo that.
- A burst lacks samples if it has none, or if its last is even 0.1 mm short of where the arc went
  out. So does a damaged copy whose head disagrees with the whole one, even only in its time.
- Steady weld at exactly its limit can fail if samples are fast, since distances are in tenths of a
  millimetre.

### Saving

An empty `--out` folder is replaced by a new one, so it loses its group and its permissions. To
share the reports, name a new folder inside the shared one.

## What's proved, and what's tested

A rule that's proved holds for every input, and one that's tested is only known to hold for the
inputs that were tried. `stet prove` checks the proofs, and `stet test --scripts` runs the tests.

### What's proved

These rules are proved for any bursts, limits, repairs and options, once they've been read.

**Every burst is accounted for.**
- Each is in exactly one pass of its own seam, or is unassigned for a true reason.
- No two copies of a burst are both used, even for different seams. A copy is dismissed as a
  duplicate only if it adds nothing to another.
- A burst is listed as a tack exactly when it's one, as described above, and wasn't all ground out.
  Without `--tack`, none is. A tack is in no pass, so it never makes a layer or fills a gap.

**Layers follow the rules.** These leave out tacks, and weld that was gouged out before a burst came
to it.
- A long burst that's in a pass is just above the highest pass whose long bursts it overlaps by more
  than `--overlap` in one place, or else in the root. So a short overlap never makes a layer.
- No burst is in a pass below one that it lies on for an unbroken length of more than `--overlap`,
  counting that pass's short bursts too.
- A burst is unassigned as "lies on top of a higher pass" only if it would have broken that rule,
  though perhaps only while other such bursts were still counted.
- A short burst joins a pass by the rules above and in NOTES.md, so it joins none of another
  machine's long bursts if it could join one of its own within five minutes.
- If what was left of a pass's long bursts covered all of a short one when that was struck, it's
  never in a lower pass. How far a torch that was still burning had got is only tested.
- If a long burst runs across a short one's place, the short one is never in a lower pass if it came
  after that ended, or in a higher one if it ended before that began. This doesn't hold if the long
  one refills a later repair, or has an end within `--overlap` of it.
- If no two of a seam's bursts burned at once, they're stacked in order of time.

**Gaps are what's unwelded or removed.**
- A burst covers the length between the furthest places that its recording shows, and no more. A
  pass's gaps are exactly the parts of the seam where nothing is left of its bursts.
- Removed weld is a gap in every pass that the limits call for, unless a later burst of that pass
  covers it. A repair takes nothing outside its length, below its pass, or from a later burst, such
  as one that hadn't yet reached it. When a torch reached it is only tested.
- A burst is "removed by a repair" exactly when repairs took all of it, and a repair has "nothing to
  remove" exactly when it takes no weld that earlier ones left. But only a repair from pass 1 takes
  a tack, or a burst that was too short or lay on a higher pass. None takes a copy that isn't used,
  or a burst that runs off the seam or names two seams.
- The only passes that disappear are the empty ones at the top, beyond the limits.

**Heat input is measured exactly.** These rules are about the weld that repairs have left.
- All of it is measured, in the fewest stretches that `--stretch` allows.
- A stretch reads "missing samples" exactly when it touches the length between the known distances
  around a missing sample. The sample may be its own pass's, unless all of that length was removed,
  or an unassigned burst's of its seam, unless that burst is a duplicate or was removed.
- Otherwise it reads "arc out" exactly when its pass's torch crossed some length of it at
  0 A or 0 V.
- Otherwise it's "within limits" exactly when its energy, divided by its length of bead, is within
  its own pass's limits.
- That energy is the volts × amps × time that the pass put there. If none of a pass's stretches
  lacks samples, they add up to all of its energy, to the microjoule.

**The reports say what was found.**
- A pass's table is made from a row for each stretch, which ends with that stretch's result.
- A seam is called "complete and within limits", in its report and in the summary, exactly when it
  has no gaps, every stretch is within limits, its only unassigned bursts are duplicates, tacks or
  were removed, each repair took some weld, and no damage was found that could hide a burst.
- A run that reaches its end exits with 0 if that's so of every seam, every burst has a listed seam
  and no damage was found, and otherwise with 1.
- A seam's report ends with a line for each of its unassigned bursts.
- No file is written but by saving the folder of reports.

**A recording's counts are checked.**
- If a recording's only damage is that it has fewer bursts than its closing counts, none of them
  keeps its samples. Otherwise each has all the samples that its head counts, or is listed as
  damaged.
- If no damage is listed, the bursts account for the file's whole size and match its closing's
  count.

### What's only tested

- The recordings, limits, repairs and options are read correctly. Missing samples are told from the
  others, the checksums show damage, a sound recording isn't taken for a damaged one, and an option
  that's given twice is refused.
- The bursts and the damage of several files are all gathered, and the repairs are put in order.
- Bursts that burned at once, as when one welder follows another, are stacked in the right order.
- The times that the rules for layers and repairs go by are right. Those are when a burst ended or
  reached a place, and how long the pause is between a short burst and another.
- A line of welders takes about as long to check as welders who take turns.
- Neither a repair nor its refill moves an earlier burst, and a log with only its header changes
  nothing. Passes, gaps and bead agree with a model that does each job in turn.
- If tacks lack no samples, the passes are just as if those had never been recorded, even when
  bursts burned at once.
- Steady welding reads its own heat input, however its bursts overlap or were cut.
- A burst isn't said to lie on a higher pass only because of an earlier one that does.
- The right one of two copies is used, a further copy changes no pass, and a length's stretches are
  equal.
- The rest of the reports is right. That covers their figures, whether a stretch is called too hot
  or too cold, the lists of gaps, other findings and repairs, and the layout. Every pass and burst
  appears once in them, and each text goes to its own file.
- All of the reports are saved or none, despite a crash or a failing disk, and nothing is
  overwritten.
- The program doesn't crash. The proofs are about runs that finish, and an index or a sum that the
  compiler can't prove safe is checked as it runs.

## Finding your way in the code

In src/, main.stet reads the input, inspection.stet checks each seam, and report.stet puts the
result into words. A seam's bursts go through these modules in turn.

1. screening.stet sets aside copies and bursts that aren't on the seam, and tacks.stet finds the
   tacks.
2. weld_order.stet puts the rest in the order that they were laid.
3. assembly.stet builds the passes, with stacking.stet, refill.stet, short_bursts.stet and
   too_low.stet.
4. removed_bursts.stet, remaining_weld.stet and idle_repairs.stet work out what the repairs did.
5. heat.stet measures what's left.

layer_rules.stet and arc_energy.stet state the rules that the code is proved against. They repeat it
on purpose, so that one slip can't change both.
