// Tells the tacks that hold the plates together from the bursts that weld the seam.
import ./burst { Burst }
import ./span { Distance }

// Whether `burst` is no longer than `longest`, and was struck before the first of `bursts` that is
// longer. With no `longest`, or no such burst, there are no tacks.
pub spec fn is_tack(burst: Burst, bursts: [Burst], longest: Distance?) -> Bool {
  opaque

  limit = longest else return false
  burst.span.high - burst.span.low <= limit
    and (any other in bursts { other.span.high - other.span.low > limit })
    and every other in bursts {
      if other.span.high - other.span.low > limit { burst.head.started < other.head.started }
    }
}

pub data Separated { tacks: List<Burst> = [], others: List<Burst> }

// Takes one seam's bursts, and keeps their order.
pub fn separate(bursts: [Burst], longest: Distance?) -> Separated {
  claim result.tacks == bursts.filter(burst => is_tack(burst, bursts, longest))
  claim result.others == bursts.filter(burst => not is_tack(burst, bursts, longest))
  claim every burst: Burst {
    result.tacks.count_of(burst) + result.others.count_of(burst) == bursts.count_of(burst)
  }

  limit = longest else return Separated { others: bursts }
  longer = bursts.filter(burst => burst.span.length() > limit)
  first = longer.min_by(burst => burst.head.started) else return Separated { others: bursts }

  // No longer burst was struck before the first, so only the times need comparing.
  prove every burst in bursts {
    is_tack(burst, bursts, longest) == (burst.head.started < first.head.started)
  }

  Separated {
    tacks: bursts.filter(burst => burst.head.started < first.head.started),
    others: bursts.filter(burst => burst.head.started >= first.head.started),
  }
}
