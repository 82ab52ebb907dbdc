// The bursts that are in no pass, and why.
import ./burst { Burst }

// Why a burst is in no pass. An expected one needs no review. `can_spoil` is whether its missing
// samples count for the stretches there.
pub table Reason | is_expected: Bool | can_spoil: Bool | description: Str {
  stray          | false             | true            | "too short to be a layer, and not at a restart"
  too_low        | false             | true            | "lies on top of a higher pass"
  no_seam        | false             | true            | "no seam number was entered"
  unknown_seam   | false             | true            | "its seam isn't in the limits"
  off_seam       | false             | true            | "runs past the end of the seam"
  two_seams      | false             | true            | "a copy of it names another seam"
  duplicate      | true              | false           | "a copy of another burst"
  conflicting    | false             | true            | "differs from another copy of the same burst"
  removed        | true              | false           | "removed by a repair"
  tack           | true              | true            | "a tack weld"
}

pub data Unassigned { burst: Burst, reason: Reason }

// A loose burst is weld on its seam that belongs to no pass. Repairs can take it, but not one that
// was screened out, such as a copy.
pub spec fn Unassigned.is_loose(self) -> Bool { @reason is :stray | :too_low | :tack }

// A loose burst may lie at any depth, so for repairs it counts as being in the lowest layer.
pub const loose_layer = 0
