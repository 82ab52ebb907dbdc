// Bursts that turn out to be too low. The other rules are tested beside their own modules.
import ./fixtures { weld }
import ./layer_fixtures { Holed, Work, layers, layers_of, overlap, worked_over }
import ./span { Span }

// The longest unbroken length of `burst`, in millimetres, that `pass` had welded before it began.
fn already_welded(burst: Burst, pass: [Burst]) -> Int {
  earlier = pass.filter(other => other.head.started < burst.head.started)
  var longest = 0, unbroken = 0
  for spot in burst.span.low..burst.span.high by 10 {
    is_welded = earlier.any(other => other.span.low <= spot < other.span.high)
    unbroken = if is_welded { unbroken + 1 } else { 0 }
    longest = max(longest, unbroken)
  }

  longest
}

test "no burst is in a pass below weld that it lies on, however short the bursts that laid it" (
  root: Holed,
  cap: Holed,
  further: List<Work>,
) {
  passes = assemble(worked_over(root, cap, further), overlap).passes
  for layer, pass in passes {
    for higher in passes[layer + 1..] {
      expect pass.bursts.all(burst => already_welded(burst, higher.bursts) <= 20)
    }
  }
}

// The slow way, which takes out only the first burst that's too low before it starts again.
fn assembled_slowly(bursts: [Burst]) -> Assembly {
  assembly = arrange(bursts, overlap, [])
  passes = assembly.passes
  for burst in bursts {
    layer = passes.find_where(pass => pass.bursts.has(burst)) else continue
    if passes[layer + 1..].any(higher => already_welded(burst, higher.bursts) > 20) {
      return assembled_slowly(bursts.filter(other => other != burst))
    }
  }

  assembly
}

// Each pass's bursts by their numbers, which keeps a failure short enough to read.
fn numbers_in(assembly: Assembly) -> List<List<u32>> {
  assembly.passes.map(pass => pass.bursts.map(burst => burst.head.number))
}

test "a burst is only taken out if it would be too low, and the rest go as if it weren't there" (
  root: Holed,
  cap: Holed,
  further: List<Work>,
) {
  bursts = worked_over(root, cap, further)
  expect numbers_in(assemble(bursts, overlap)) == numbers_in(assembled_slowly(bursts))
}

test "a burst isn't too low because of the stutter of one that's taken out" {
  // If the cap reaches 100 mm, the stutter lies wholly on it, and so can't join the last burst.
  (stop, expected) = each<(Int, List<List<Int>>)>(
    (90, [[0, 1, 8, 9], [2, 3], [4], [5, 6]]),
    (100, [[0, 1], [2, 3], [4], [5, 6, 8]]),
  )

  welded = [(0, 100), (105, 300), (0, stop), (105, 300), (96, 126), (95, 117), (108, 128)]
  expect layers(welded[..] + [(107, 128), (85, 96), (85, 106)]) == expected
}

test "beads that are too low at several places are all taken out" {
  root = [(0, 110), (135, 410), (435, 600)]
  cap = [(0, 115), (112, 130), (128, 415), (412, 430), (428, 600)]
  expect layers(root[..] + cap + [(105, 140), (405, 440)]) == [[0, 1, 2], [3, 4, 5, 6, 7]]
}

test "a bead in the root may lie on the cap's stutter by the allowed overlap, and no further" {
  welded = [(0, 110), (135, 300), (0, 115), (112, 130)]
  expect layers(welded[..] + [(110, 140)]) == [[0, 1, 4], [2, 3]]
  expect layers(welded[..] + [(109, 140)]) == [[0, 1], [2, 3]]
}

test "a bead that came before the cap's stutter is beneath it" {
  long = [weld(0, 110), weld(135, 300, 60), weld(0, 115, 300), weld(105, 140, 400)]
  expect layers_of(long[..] + [weld(112, 130, 900), weld(128, 300, 910)]) == [[0, 1, 3], [2, 4, 5]]
}

test "neither its own stutter nor a second bead fills the gap under a bead that's too low" {
  welded = [weld(0, 110), weld(135, 300, 60), weld(0, 115, 300), weld(112, 130, 330)]
  further = each(weld(120, 138, 910), weld(105, 140, 910))
  assembly = assemble(welded[..] + [weld(128, 300, 340), weld(105, 140, 900), further], overlap)
  expect assembly.passes[0].coverage.gaps(3000) == [Span.between(1100, 1350)]
}

test "a false start and its restart share a pass, however far they overlap" {
  expect layers([(0, 300), (0, 115), (112, 130), (105, 300)]) == [[0], [1, 2, 3]]
}
