// One ring of the turntable, with every copy of every shard laid on it. Each repeat of the ring
// gets the same copies, so a band holds just one.
import ./grid { Ring }
import ./shard { Arc, Shard }
import ./spot { Spot, nothing }

pub type Cover = gap | single | agreed | clash

// `first` is the first spot that landed on each cell. `second` is one that differs from it if any
// does, or else an equal one, or else nothing. These are two lists of numbers, and not one of
// records, because they're rebuilt in every frame of a drag.
pub type Band { pub readonly first: List<Spot>, pub readonly second: List<Spot> }
  claim @first.size == @second.size

pub fn Band.cover(self, cell: Int) -> Cover {
  if @first[cell] == nothing { return :gap }
  if @second[cell] == nothing { return :single }
  if @second[cell] == @first[cell] { :agreed } else { :clash }
}

// Whether the arc puts this spot on this cell of a repeat that's `width` wide.
pub spec fn puts(arc: Arc, width: Int, cell: Int, spot: Spot) -> Bool {
  any i in 0..arc.spots.size { (arc.start + i) % width == cell and arc.spots[i] == spot }
}

// Whether the band has taken this spot into account, by showing it or by reporting a clash.
pub spec fn heeds(band: Band, cell: Int, spot: Spot) -> Bool {
  spot == nothing or band.first[cell] == spot or band.cover(cell) == :clash
}

pub fn Band.new(shards: [Shard], ring: Ring, width: Int) -> Band {
  require width > 0
  claim result.first.size == width

  // Nothing is made up.
  claim every cell, spot in result.first {
    spot == nothing or any shard in shards { puts(shard.arcs[ring], width, cell, spot) }
  }

  claim every cell, spot in result.second {
    spot == nothing or any shard in shards { puts(shard.arcs[ring], width, cell, spot) }
  }

  // Nothing is overlooked.
  claim every shard in shards {
    every i, spot in shard.arcs[ring].spots {
      heeds(result, (shard.arcs[ring].start + i) % width, spot)
    }
  }

  var band = Band { first: List.filled(width, nothing), second: List.filled(width, nothing) }
  for shard in shards { band.lay(shard.arcs[ring]) }
  band
}

fn Band.lay(edit self, arc: Arc) {
  require @first.size > 0
  claim @first.size == old @first.size
  claim every cell, spot in @first {
    spot == (old @first)[cell] or puts(arc, @first.size, cell, spot)
  }

  claim every cell, spot in @second {
    spot == (old @second)[cell] or puts(arc, @first.size, cell, spot)
  }

  claim every i, spot in arc.spots { heeds(self, (arc.start + i) % @first.size, spot) }
  claim keeps(old self, self)

  width = @first.size
  for at, spot in arc.spots {
    if spot == nothing { continue }
    cell = (arc.start + at) % width
    match @cover(cell) {
      :gap => @first[cell] = spot
      :single | :agreed => @second[cell] = spot
      :clash => {}
    }
  }
}

// A later copy never replaces a cell's first spot, or hides a clash.
spec fn keeps(before: Band, after: Band) -> Bool {
  every cell, spot in before.first {
    (spot == nothing or after.first[cell] == spot)
      and (before.cover(cell) != :clash or after.cover(cell) == :clash)
  }
}
