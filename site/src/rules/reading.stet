// How near the copies are to making a cap, for the gauges.
import ./band { Band }
import ./grid { Count, full_turn, repeat_width, ring_count }
import ./shard { Shard }

// The area of the turntable that has each kind of cover.
pub data Reading { gap: Int = 0, single: Int = 0, agreed: Int = 0, clash: Int = 0 }

pub fn bands_of(shards: [Shard], count: Count) -> List<Band> {
  claim result.size == ring_count
  claim every ring, band in result { band == Band(shards, ring, repeat_width(count)) }

  List.filled_by(ring_count, ring => Band(shards, ring, repeat_width(count)))
}

// With no copies, a band goes all the way round.
pub fn bands_alone(shards: [Shard]) -> List<Band> {
  claim result.size == ring_count
  claim every ring, band in result { band == Band(shards, ring, full_turn) }

  List.filled_by(ring_count, ring => Band(shards, ring, full_turn))
}

pub fn Reading.new(bands: [Band]) -> Reading {
  var reading = Reading {}
  for ring, band in bands {
    // A cell's area grows with its ring's diameter.
    area = (2.0 * grid.radius_of(ring)).to_int_clamped()
    for cell in 0..band.first.size {
      match band.cover(cell) {
        :gap => reading.gap += area
        :single => reading.single += area
        :agreed => reading.agreed += area
        :clash => reading.clash += area
      }
    }
  }

  reading
}

pub fn Reading.percent_covered(self) -> Int { percent(@single + @agreed + @clash, @gap) else 0 }

// This is none if no copies overlap.
pub fn Reading.percent_agreed(self) -> Int? { percent(@agreed, @clash) }

fn percent(good: Size, bad: Size) -> Int? {
  // A gauge never rounds a flaw away.
  claim (result == 100) == (good > 0 and bad == 0)

  if good + bad == 0 { none } else { 100 * good / (good + bad) }
}
