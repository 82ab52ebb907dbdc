import ./fixtures { gouge, weld }
import ./limits { SeamLimits }
import ./unassigned { Reason }

const settings = Settings { restart_overlap: 200, stretch_length: 500 }

fn inspected(bursts: [Burst], pass_count: Size = 1, repairs: [Repair] = []) -> Inspection {
  allowed = SeamLimits { length: 1500, bands: List.filled(pass_count, Band { min: 0.8, max: 1.2 }) }
  inspection.inspect(bursts, Map.of_pairs([(u32(7), allowed)]), settings, repairs)
}

test "a seam's report has its findings, its passes and its unassigned bursts" {
  bursts = [
    weld(0, 100, missing: [70]),
    weld(140, 110, 60, amps: 300, machine: 2),
    weld(45, 50, 120),
  ]
  expect seam_report(inspected(bursts, 2).seams[0], [], settings) == """
    Seam 7: NEEDS REVIEW
      pass 1, 100.0 to 110.0 mm: gap
      pass 1, 140.0 to 150.0 mm: gap
      pass 1, 50.0 to 100.0 mm: missing samples
      pass 1, 110.0 to 140.0 mm: too hot at 1.500 kJ/mm
      pass 2, 0.0 to 150.0 mm: gap
      1 burst couldn't be placed in a pass

    Length 150.0 mm, restart overlaps up to 20.0 mm, stretches up to 50.0 mm

    Pass 1 (limits 0.800 to 1.200 kJ/mm)
    machine  burst  from mm  to mm  started
          1      0      0.0  100.0  2027-01-08T08:00:00.000Z
          2     60    140.0  110.0  2027-01-08T08:01:00.000Z

    from mm  to mm  kJ/mm  result
        0.0   50.0  1.000  within limits
       50.0  100.0      ?  missing samples
      110.0  140.0  1.500  too hot

    Pass 2 (limits 0.800 to 1.200 kJ/mm)
    No bursts.

    Unassigned bursts
      machine 1 burst 120 (seam 7, 45.0 to 50.0 mm, 2027-01-08T08:02:00.000Z): too short to be a layer, and not at a restart

    """
}

test "a heat input that's barely outside the limits isn't printed as on them" {
  span = Span.between(0, 500)
  expect heat_text(Stretch { span, bead: 500, energy: i128(60_000_000_001) }, :too_hot) == "1.201"
  expect heat_text(Stretch { span, bead: 500, energy: i128(39_999_999_999) }, :too_cold) == "0.799"
}

test "a duplicate is harmless, but a burst with no seam isn't" {
  expect is_all_clear(inspected([weld(0, 150), weld(0, 150)]), [])
  expect not is_all_clear(inspected([weld(0, 150), weld(0, 150, seam: 0)]), [])
}

test "no seam is cleared while bursts may have been lost" {
  (damage, words) = each(
    (Damage.unreadable(5, 68), "68 bytes at offset 5 can't be read"),
    (Damage.no_closing, "the end of the recording is missing"),
    (Damage.wrong_count(2, 1), "it should hold 2 bursts, but has 1"),
  )

  expect summary(inspected([weld(0, 150)]), [DamagedFile { name: "a.wld", damage }]) == """
    Seam 7: NEEDS REVIEW
      a damaged recording may have held more bursts of this seam

    Damaged recordings
      a.wld: {words}

    Bursts: 1 in passes, 0 unassigned

    """
}

type Point = Int where 0 <= it <= 180

test "one missing sample is enough for review, wherever its burst goes" (
  from: Point,
  to: Point,
  place: Point,
) {
  // The burst adds little heat, and may be a stutter, a second pass, a stray or off the seam.
  flawed = weld(from, to, 90, amps: 1, missing: [place % max((to - from).abs(), 1)])
  result = inspected([weld(0, 150), flawed])
  expect not is_all_clear(result, [])
  expect seam_report(result.seams[0], [], settings).starts_with("Seam 7: NEEDS REVIEW\n")
}

test "an unassigned burst's missing samples show in the stretches under it" {
  bursts = [weld(0, 150), Burst(weld(60, 70, 90).head, [])]
  expect seam_report(inspected(bursts).seams[0], [], settings).contains("""
    from mm  to mm  kJ/mm  result
        0.0   50.0  1.000  within limits
       50.0  100.0      ?  missing samples
      100.0  150.0  1.000  within limits
    """)
}

// At the fixtures' voltage and speed, each amp is 5 J/mm.
type Amps = Int where 100 <= it <= 340

test "each row has its stretch's own heat input, and the result by its pass's limits" (
  currents: List<[Amps; 3]>,
) {
  bands = [Band { min: 0.8, max: 1.2 }, Band { min: 1.1, max: 1.5 }]
  var bursts = List<Burst>(), expected = List<Text>()
  for layer, pass in currents {
    for at, amps in pass {
      bursts.push(weld(at * 50, at * 50 + 50, bursts.size * 60, amps: amps))
      words = match bands.get(layer) {
        none => "no limits"
        some(band) if amps * 5 < band.min.units => "too cold"
        some(band) if amps * 5 > band.max.units => "too hot"
        else => "within limits"
      }

      heat = "{amps / 200}.{(amps * 5 % 1000).zero_pad(3)}"
      expected.push(
        "{"{at * 50}.0".pad_start(7)}  {"{at * 50 + 50}.0".pad_start(5)}  {heat}  {words}"
      )
    }
  }

  allowed = Map.of_pairs([(u32(7), SeamLimits { length: 1500, bands })])
  text = seam_report(inspection.inspect(bursts, allowed, settings).seams[0], [], settings)
  tables = text.split_text("\n\n").filter(part => part.starts_with("from mm"))
  expect tables.flat_map(rows => rows.lines()[1..].map(row => Text(row))) == expected
}

test "an unassigned burst is listed with its reason, whichever that is" {
  entry = Unassigned { burst: weld(10, 50), reason: each(Reason.all) }
  seam = Seam { ..inspected([]).seams[0], unassigned: [entry] }
  name = "machine 1 burst 0 (seam 7, 10.0 to 50.0 mm, 2027-01-08T08:00:00.000Z)"
  expect seam_report(seam, [], settings)
    .ends_with("\nUnassigned bursts\n  {name}: {entry.reason.description}\n")
}

// Bursts with the same `minute` are copies. Seams 1 and 2 are in the limits, and 0 and 3 aren't.
data Export { from: Point, to: Point, minute: Minute, seam: SeamNumber }
type Minute = Int where 0 <= it <= 7
type SeamNumber = u32 where it <= 3

test "every burst is listed once, in its seam's report or else in the summary" (
  exports: List<Export>,
) {
  bursts =
    exports.map(export => weld(export.from, export.to, export.minute * 60, seam: export.seam))
  allowed = Map.of([u32(1), 2], number => (number, SeamLimits { length: 1500, bands: [] }))
  result = inspection.inspect(bursts, allowed, settings)
  for minute in 0..8 {
    time = "T08:0{minute}:00"
    copies = exports.filter(export => export.minute == minute)
    expect summary(result, []).count(time) == copies.count(export => not allowed.has(export.seam))
    for seam in result.seams {
      expect seam_report(seam, [], settings).count(time)
        == copies.count(export => export.seam == seam.number)
    }
  }
}

test "a repair with nothing to remove needs review, and comes before the unplaced bursts" {
  repairs = [gouge(200, 260, 1, 900)]
  expect not is_all_clear(inspected([weld(0, 150)], 1, repairs), [])
  expect outcome(inspected([weld(0, 140), weld(60, 70, 90)], 1, repairs).seams[0], []) == """
    Seam 7: NEEDS REVIEW
      pass 1, 140.0 to 150.0 mm: gap
      repair, 200.0 to 260.0 mm: nothing to remove
      1 burst couldn't be placed in a pass

    """
}
