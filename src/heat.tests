import ./burst { Burst, Head, Sample }
import ./fixtures { gouge, weld }
import ./limits { HeatInput }
import ./repair { Repair }

fn pass_of(bursts: [Burst], repairs: [Repair] = []) -> Remains { Remains(bursts, 0, repairs) }

// The heat input in J/mm of each stretch, where none is over 50 mm.
fn heat_inputs(bursts: [Burst], repairs: [Repair] = []) -> List<Int?> {
  measure(pass_of(bursts, repairs), 500, Coverage())
    .map(stretch => stretch.heat_input(:half_even).map(heat => Int(heat)))
}

test "25 V and 200 A at 5 mm/s is 1 kJ/mm, in either direction" {
  expect heat_inputs([weld(0, 110)]) == [1000, 1000, 1000]
  expect heat_inputs([weld(100, 50, amps: 300), weld(50, 0)]) == [1000, 1500]
}

test "a run is cut into equal stretches, with no sliver at its end" {
  expect divide(Span.between(0, 1001), 500).map(part => part.length()) == [333, 334, 334]
  expect divide(Span.between(0, 1000), 500).map(part => part.length()) == [500, 500]
}

test "a restart's overlap is averaged in by its length, and a pause adds heat" {
  expect heat_inputs([weld(0, 80), weld(70, 100)]) == [1000, 1000]
  expect heat_inputs([weld(0, 80), weld(70, 100, amps: 300)]) == [1000, 1250]
  expect heat_inputs([weld(0, 100), weld(50, 50)]) == [1020, 1000]
}

test "a burst that weaves lays its length of bead only once" {
  (out, back, on) = (weld(0, 30), weld(30, 20), weld(20, 50))
  samples = out.samples.value[..] + back.samples.value + on.samples.value
  expect heat_inputs([Burst(weld(0, 50).head, samples)]) == [1400]
}

test "a missing sample spoils only the stretches that it may belong to" {
  expect heat_inputs([weld(0, 150, missing: [70])]) == [1000, none, 1000]
  expect heat_inputs([weld(0, 150, missing: [49])]) == [none, none, 1000]
  expect heat_inputs([weld(0, 150, missing: [0, 149])]) == [none, 1000, none]
}

test "a restart doesn't make up for the samples that are missing under it" {
  expect heat_inputs([weld(0, 80, missing: [79]), weld(70, 100)]) == [1000, none]
}

test "samples that stop short of where the arc went out are missing" {
  whole = weld(0, 150)
  expect heat_inputs([Burst(whole.head, whole.samples[..70])]) == [1000, none, none]
  expect heat_inputs([whole, Burst(weld(150, 150).head, [])]) == [1000, 1000, none]
}

test "limits are inclusive, and a microjoule beyond them is outside" {
  (energy, verdict) = each(
    (49_999_999_999, Verdict.too_cold),
    (50_000_000_000, Verdict.within),
    (100_000_000_000, Verdict.within),
    (100_000_000_001, Verdict.too_hot),
  )

  expect Stretch { span: Span.between(0, 500), bead: 500, energy: i128(energy) }.verdict(Band {
    min: 1,
    max: 2,
  }) == verdict
}

test "a spot with no length has no heat input, and isn't within limits" {
  expect heat_inputs([weld(5, 5)]) == [none]
  expect measure(pass_of([weld(5, 5)]), 500, Coverage())[0].verdict(Band { min: 0, max: 9 })
    == :no_travel
}

// Each stretch's verdict in a pass that has no limits, where none is over 50 mm.
fn verdicts(bursts: [Burst]) -> List<Verdict> {
  measure(pass_of(bursts), 500, Coverage()).map(stretch => stretch.verdict(none))
}

test "the arc is out only in the stretches that the torch crossed, and they have no heat input" {
  burst =
    each(weld(0, 150, arc_out: [50]), weld(0, 150, arc_out: [99]), weld(150, 0, arc_out: [50]))
  expect verdicts([burst]) == [:no_limits, :arc_out, :no_limits]
  expect heat_inputs([burst]) == [1000, none, 1000]
}

test "a sample of 0 A or 0 V puts the arc out if the torch moved, and otherwise changes nothing" {
  (centivolts, deciamps) = each((u16(0), u16(2000)), (u16(2500), u16(0)))
  whole = weld(0, 50)
  (distance, verdict, heat) =
    each<(Int, Verdict, Int?)>((200, :no_limits, 1000), (201, :arc_out, none))
  var samples = copy whole.samples.value
  samples.insert(20, Sample { centivolts, deciamps, distance })
  expect verdicts([Burst(whole.head, samples)]) == [verdict]
  expect heat_inputs([Burst(whole.head, samples)]) == [heat]
}

test "missing samples come before the arc being out, and a restart doesn't make up for either" {
  expect verdicts([weld(0, 50, missing: [10], arc_out: [30])]) == [:missing_samples]
  expect verdicts([weld(0, 40, arc_out: [39]), weld(30, 50)]) == [:arc_out]
}

test "removed weld adds neither energy nor bead" {
  bursts = [weld(0, 100, amps: 400), weld(30, 50, 200)]
  expect heat_inputs(bursts, [gouge(30, 50, 1, 100)]) == [1600, 2000]
}

test "a sample across a repair's edge keeps the share of its energy that lies outside" {
  // One sample of 1000 J covers 10 mm.
  head = Head { ..weld(0, 10).head, sample_count: 1 }
  burst = Burst(head, [Sample { centivolts: 2500, deciamps: 2000, distance: 100 }])
  stretches = measure(pass_of([burst], [gouge(2, 7, 1, 100)]), 500, Coverage())
  expect stretches.map(stretch => stretch.energy) == [i128(200_000_000), i128(300_000_000)]
}

test "a pause is removed if it's on a repair's edge, and not if it's beyond it" {
  (distance, heat) = each((490, 1020), (500, 1000))
  var samples = copy weld(0, 100).samples.value
  samples.insert(distance / 10, Sample { centivolts: 2500, deciamps: 2000, distance })
  expect heat_inputs([Burst(weld(0, 100).head, samples)], [gouge(50, 100, 1, 100)]) == [heat]
}

test "a missing sample counts in full, unless all of the length around it was removed" {
  bursts = [weld(0, 150, missing: [49, 50]), weld(49, 100, 200)]
  expect heat_inputs(bursts, [gouge(49, 100, 1, 100)]) == [1000, 1000, 1000]
  expect heat_inputs(bursts, [gouge(49, 50, 1, 100), gouge(50, 100, 1, 150)]) == [1000, 1000, 1000]
  expect heat_inputs(bursts, [gouge(50, 100, 1, 100)]) == [none, none, 1000]
}

test "travel with the arc out counts only where it's left" {
  bursts = [weld(0, 100, arc_out: [49, 50]), weld(49, 100, 200)]
  expect heat_inputs(bursts, [gouge(49, 100, 1, 100)]) == [1000, 1000]
  expect heat_inputs(bursts, [gouge(50, 100, 1, 100)]) == [none, 1000]
}

type Point = Int where 0 <= it <= 60
type Longest = Int where 1 <= it <= 20
data Wander { from: Point, steps: List<(u16, u16, Point)> } where steps.size > 0

// Hands out each sample's energy a tenth of a millimetre at a time, in floating point.
fn plain_energies(wanders: [Wander], spans: [Span]) -> List<F64> {
  var energies = List.filled(spans.size, 0.0)
  for wander in wanders {
    var from = wander.from
    for (volts, amps, to) in wander.steps {
      energy = F64(volts) * F64(amps) * 200.0
      if from == to {
        energies[
          spans.find_where(span => span.low <= to <= span.high) else panic("unmeasured")
        ] += energy
      }

      for spot in min(from, to)..max(from, to) {
        at = spans.find_where(span => span.low <= spot < span.high) else panic("unmeasured")
        energies[at] += energy / F64((to - from).abs())
      }

      from = to
    }
  }

  energies
}

test "all the energy lands where the torch was, however it wanders" (
  wanders: List<Wander>,
  longest: Longest,
) {
  bursts = wanders.map(wander => {
    head = Head { ..weld(0, 1).head, from: wander.from, to: wander.steps[wander.steps.size - 1].2 }
    Burst(head, wander.steps.map(((centivolts, deciamps, distance)) => some(Sample {
      centivolts,
      deciamps,
      distance,
    })))
  })

  stretches = measure(pass_of(bursts), longest, Coverage())
  energies = stretches.map(stretch => Int(stretch.energy else panic("no sample is missing")))
  expect energies.sum()
    == wanders.sum(wander => wander.steps.sum(step => Int(step.0) * step.1 * 200))

  // Each sample's share is a whole number of microjoules.
  rounding = F64(wanders.sum(wander => wander.steps.size))
  for i, expected in plain_energies(wanders, stretches.map(stretch => stretch.span)) {
    expect (F64(energies[i]) - expected).abs() <= rounding
  }
}

// A burst that moves the same way all along, by one of `steps` in each sample. They're in tenths of
// a millimetre.
data Steady { from: Start, steps: List<Step>, is_reversed: Bool } where 0 < steps.size <= 10
type Start = Int where 100 <= it <= 160
type Step = Int where 1 <= it <= 10
type Heat = Int where 1 <= it <= 3000

const one_joule_per_mm: HeatInput = 0.001

// At 2.5 V for 200 ms, each 0.2 A puts 1 J/mm into a tenth of a millimetre.
fn steady_burst(steady: Steady, heat: Heat) -> Burst {
  var samples = List<Sample?>(), distance: Distance = steady.from
  for step in steady.steps {
    distance += if steady.is_reversed { -step } else { step }
    samples.push(Sample { centivolts: 250, deciamps: u16(heat * step * 2), distance })
  }

  Burst(Head { ..weld(0, 1).head, from: steady.from, to: distance }, samples)
}

test "steady welding reads its own heat input, however its bursts overlap or were cut" (
  steadies: List<Steady>,
  cuts: List<(Start, Step)>,
  heat: Heat,
  longest: Longest,
) {
  bursts = steadies.map(steady => steady_burst(steady, heat))
  repairs = cuts.map(((low, length)) => Repair { ..gouge(0, 1, 1, 100), low, high: low + length })
  exactly = one_joule_per_mm * heat
  for stretch in measure(pass_of(bursts, repairs), longest, Coverage()) {
    expect stretch.heat_input(:half_even) == i128(heat)
    expect stretch.verdict(Band { min: exactly, max: exactly }) == :within
  }
}
