// Made-up seams for the tests of layers, and a short way to say how they were assembled.
import ./assembly { assemble }
import ./burst { Burst }
import ./fixtures { weld }
import ./repair { Repair }

pub const overlap = 200  // 20 mm

// Each pass's bursts, by their place in `bursts`.
pub fn layers_of(bursts: [Burst], repairs: [Repair] = []) -> List<List<Int>> {
  assemble(bursts, overlap, repairs).passes
    .map(pass => pass.bursts.filter_map(burst => bursts.find(burst)).sorted())
}

// The same, for bursts that run between these millimetres, five minutes apart.
pub fn layers(ends: [(Int, Int)]) -> List<List<Int>> {
  layers_of(List.filled_by(ends.size, i => weld(ends[i].0, ends[i].1, second: i * 300)))
}

// A pass that stops at `stop` and restarts `hole` mm further on. In between it may have a stutter,
// which is `stutter` mm long and begins 2 mm back.
pub data Holed { stop: Stop, hole: HoleLength, stutter: Back? }
pub type Back = Int where 0 <= it <= 20
pub type Stop = Int where 100 <= it <= 115
pub type HoleLength = Int where 5 <= it <= 30

// A bead of a few centimetres near the holes, or a whole pass with one.
pub type Work = bead(from: BeadStart, length: BeadLength) | pass(Holed)
pub type BeadStart = Int where 85 <= it <= 125
pub type BeadLength = Int where 10 <= it <= 50

// One machine lays a root and a cap, and then does the further work. A pass's bursts are 40 seconds
// apart, and each job has 10 minutes.
pub fn worked_over(root: Holed, cap: Holed, further: [Work]) -> List<Burst> {
  var bursts = List<Burst>()
  for at, work in [Work.pass(root), :pass(cap)][..] + further {
    match work {
      :bead(from, length) => bursts.push(weld(from, from + length, at * 600))
      :pass(holed) => {
        bursts.push(weld(0, holed.stop, at * 600))
        if holed.stutter is some(length) {
          bursts.push(weld(holed.stop - 2, holed.stop - 2 + length, at * 600 + 40))
        }

        bursts.push(weld(holed.stop + holed.hole, 300, at * 600 + 80))
      }
    }
  }

  bursts
}

pub type RepairedPass = Int where 1 <= it <= 3
