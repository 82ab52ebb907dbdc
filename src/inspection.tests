import ./fixtures { weld }
import ./heat { Verdict }
import ./passes { Reason }

// Seam 7 is 100 mm long, and has a root of about 1 kJ/mm and a cap of about 1.5.
fn inspected(bursts: [Burst]) -> Inspection {
  allowed = SeamLimits {
    length: 1000,
    bands: [Band { min: 0.8, max: 1.2 }, Band { min: 1.3, max: 1.7 }],
  }

  inspect(bursts, Map.of_pairs([(u32(7), allowed)]), Settings {
    restart_overlap: 200,
    stretch_length: 500,
  })
}

fn verdicts(bursts: [Burst]) -> List<List<Verdict>> {
  inspected(bursts).seams[0].passes
    .map(pass => pass.stretches.map(stretch => stretch.verdict(pass.band)))
}

test "each pass is held to its own limits, and an extra pass has none" {
  expect verdicts([weld(0, 100, 60, amps: 300), weld(0, 100)])
    == [[:within, :within], [:within, :within]]
  expect verdicts([weld(0, 100, amps: 300), weld(0, 100, 60), weld(0, 50, 120)])
    == [[:too_hot, :too_hot], [:too_cold, :too_cold], [:no_limits]]
}

test "a pass that nobody welded is one long gap" {
  expect inspected([weld(0, 60)]).seams[0].passes.map(pass => pass.gaps)
    == [[Span.between(600, 1000)], [Span.between(0, 1000)]]
}

test "a root that lost its samples is still the root" {
  expect verdicts([Burst(weld(0, 100).head, []), weld(0, 100, 60, amps: 300)])
    == [[:missing_samples, :missing_samples], [:within, :within]]
}

test "the missing samples of an unassigned burst count for every pass" {
  sound = [weld(0, 100), weld(0, 100, 60, amps: 300)]
  (burst, reason) = each(
    (Burst(weld(60, 70, 120).head, []), Reason.stray),
    (weld(60, 130, 120, missing: [5]), Reason.off_seam),
    (weld(0, 100, missing: [70]), Reason.conflicting),
  )

  expect inspected(sound + [burst]).seams[0].unassigned == [Unassigned { burst, reason }]
  expect verdicts(sound + [burst]) == [[:within, :missing_samples], [:within, :missing_samples]]
}

test "a damaged copy of a whole burst, or an unassigned burst with all its samples, spoils nothing" {
  other = each(Burst(weld(0, 100).head, []), weld(60, 70, 120))
  expect verdicts([weld(0, 100), other]) == [[:within, :within], []]
}

test "a welder who follows another lays the second pass" {
  expect verdicts([weld(0, 50), weld(0, 100, 8, amps: 300, machine: 2), weld(50, 100, 12)])
    == [[:within, :within], [:within, :within]]
}

test "a burst may run off the end of the seam by as much as a restart overlaps" {
  expect inspected([weld(0, 120)]).seams[0].unassigned.is_empty()
  expect inspected([weld(0, 121)]).seams[0].unassigned[0].reason == :off_seam
}

test "bursts with no seam or an unknown one are unassigned" {
  expect inspected([weld(0, 50, seam: 0), weld(0, 50, seam: 8)]).seamless.map(entry => entry.reason)
    == [:no_seam, :unknown_seam]
}

type Point = Int where 0 <= it <= 130

test "neither the order of the recordings nor a second copy changes a pass" (
  ends: List<(Point, Point, Point)>,
) {
  bursts = List.filled_by(ends.size, i => {
    weld(ends[i].0, ends[i].1, i / 2 * 30, machine: u16(i % 2), missing: [ends[i].2])
  })

  expect inspected(bursts.reversed() + bursts).seams[0].passes == inspected(bursts).seams[0].passes
}

test "a short burst on the cap doesn't fill a gap in the root" {
  touch_up = weld(43, 57, 900)
  seam = inspected([weld(0, 45), weld(55, 100, 15), weld(0, 100, 300), touch_up]).seams[0]
  expect seam.passes.map(pass => pass.gaps) == [[Span.between(450, 550)], []]
  expect seam.unassigned == [Unassigned { burst: touch_up, reason: :stray }]
}

test "a tack under the root doesn't fill a gap in the cap" {
  tack = weld(43, 57)
  seam = inspected([tack, weld(0, 100, 60), weld(0, 45, 300), weld(55, 100, 315)]).seams[0]
  expect seam.passes.map(pass => pass.gaps) == [[], [Span.between(450, 550)]]
  expect seam.unassigned == [Unassigned { burst: tack, reason: :stray }]
}

test "a short burst between two passes fills a gap in either" {
  (whole, halves) = each(
    (weld(0, 100, 300), [weld(0, 45), weld(55, 100, 15)]),
    (weld(0, 100), [weld(0, 45, 300), weld(55, 100, 315)]),
  )

  seam = inspected([whole, halves[0], halves[1], weld(43, 57, 150)]).seams[0]
  expect seam.passes.map(pass => pass.gaps) == [[], []]
}

test "a damaged copy of a burst that's off the seam spoils nothing" {
  whole = weld(0, 130, 60)
  bursts = [weld(0, 100), whole, Burst(whole.head, [])]
  expect verdicts(bursts) == [[:within, :within], []]
  expect inspected(bursts).seams[0].unassigned.map(entry => entry.reason) == [:off_seam, :duplicate]
}

// Bursts with the same `minute` are copies of each other, which may disagree.
data Export { from: Point, to: Point, minute: Minute, is_copy_damaged: Bool }
type Minute = Int where 0 <= it <= 5

test "a further copy of any burst, whole or damaged, only adds a duplicate" (
  exports: List<Export>,
) {
  bursts = exports.map(export => weld(export.from, export.to, export.minute * 60))
  copies = List.filled_by(bursts.size, i => {
    if exports[i].is_copy_damaged { Burst(bursts[i].head, []) } else { bursts[i] }
  })

  (alone, copied) = (inspected(bursts).seams[0], inspected(bursts + copies).seams[0])
  expect copied.passes == alone.passes
  expect copied.unassigned.filter(entry => entry.reason != :duplicate)
    == alone.unassigned.filter(entry => entry.reason != :duplicate)
}
