// A passing verdict. Filling in a cap and hanging one each take a Restoration, and only `judge`
// makes one, so no handler can go around it.
import ./bench { Bench }
import ./cap { Cap }
import ./trophy { Trophy, records }

pub type Restoration { bench: Bench, pub readonly trophy: Trophy, pub readonly cap: Frozen<Cap> }
  claim @bench.restoration() == @cap.value and records(@trophy, @bench)

pub fn judge(bench: Bench) -> Restoration? {
  claim never panics
  claim terminates
  claim if result is some(passed) {
    identical(passed.bench, bench)
  } else {
    bench.restoration() is none
  }

  cap = try bench.restoration()
  Restoration { bench, trophy: Trophy(bench), cap: Frozen.of(cap) }
}
