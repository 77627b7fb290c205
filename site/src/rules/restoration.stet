// A passing verdict. Filling in a cap and hanging one each take a Restoration, and only `judge`
// makes one, so no handler can go around it.
import ./arrangement { Arrangement, records }
import ./bench { Bench }
import ./cap { Cap }

pub type Restoration {
  bench: Bench,
  pub readonly arrangement: Arrangement,
  pub readonly cap: Frozen<Cap>,
}
  claim @bench.implied_cap() == @cap.value and records(@arrangement, @bench)

// The verdict waits while the copies are off.
pub fn judge(bench: Bench) -> Restoration? {
  claim never panics
  claim terminates
  claim if result is some(passed) {
    bench.has_copies and identical(passed.bench, bench)
  } else {
    not bench.has_copies or bench.implied_cap() is none
  }

  if not bench.has_copies { return none }
  cap = try bench.implied_cap()
  Restoration { bench, arrangement: Arrangement(bench), cap: Frozen.of(cap) }
}
