import ./layer_fixtures { Back, layers }

test "whole passes stack up, in either direction" {
  expect layers([(0, 300), (300, 0), (0, 300)]) == [[0], [1], [2]]
  expect layers([]) == []
}

test "a restart stays in its pass up to the allowed overlap, and no further" {
  expect layers([(0, 150), (130, 300)]) == [[0, 1]]
  expect layers([(0, 150), (129, 300)]) == [[0], [1]]
  expect layers([(0, 300), (0, 150), (130, 300)]) == [[0], [1, 2]]
}

test "a burst that closes a gap may overlap at both ends" {
  expect layers([(0, 100), (200, 300), (80, 220)]) == [[0, 1, 2]]
}

test "back-step welding is one pass" {
  expect layers([(100, 0), (200, 95), (300, 195)]) == [[0, 1, 2]]
}

test "a seam that's filled a block at a time has one root" {
  expect layers([(0, 150), (0, 150), (140, 300), (140, 300)]) == [[0, 2], [1, 3]]
}

test "a restart in the second pass stays there, though a third has been begun" {
  restart = each((130, 300), (300, 130))
  expect layers([(0, 300), (0, 150), (0, 150), restart]) == [[0], [1, 3], [2]]
}

test "a bead across a joint in the pass below is on top of it" {
  expect layers([(0, 150), (150, 300), (135, 165)]) == [[0, 1], [2]]
}

data Leg { advance: Advance, back: Back }
type Advance = Int where 21 <= it <= 80
data Plan { legs: List<Leg>, is_reversed: Bool }

test "passes come back as the welder made them, however they were restarted" (plans: List<Plan>) {
  var ends = List<(Int, Int)>(), expected = List<List<Int>>()
  for plan in plans {
    var reached = 0, members = List<Int>()
    while reached < 300 {
      leg = plan.legs.get(members.size) else Leg { advance: 80, back: 20 }
      from = max(reached - leg.back, 0)
      reached = if reached + leg.advance >= 280 { 300 } else { reached + leg.advance }
      members.push(ends.size)
      ends.push(if plan.is_reversed { (300 - from, 300 - reached) } else { (from, reached) })
    }

    expected.push(members)
  }

  expect layers(ends) == expected
}
