// Plays a bench at random, beside a slow account that's written from the rules and compares shards
// place by place.
import json
import random
import ../testing/samples { at_leads }
import ./bench { Bench, Index }
import ./catalog { Model }
import ./draft { Draft }
import ./find { Find }
import ./grid { full_turn, ring_count, wrapped }
import ./point { Point }
import ./room { desk }
import ./shard { Shard }
import ./spot { nothing }

const all: List<Index> = [0, 1, 2]

// Shards with the same label are one piece.
data Account {
  shards: List<Shard>,
  turns: List<Int>,
  is_pinned: List<Bool> = [true, true, true],
  labels: List<Int> = [0, 1, 2],
}

// Whether two shards overlap, and whether they clash, with the first swung by `step`.
fn Account.meeting(self, a: Index, b: Index, step: Int = 0) -> (Bool, Bool) {
  var overlaps = false
  for ring in 0..ring_count {
    arc = @shards[a].arcs[ring]
    for i, spot in arc.spots {
      other = @shards[b].spot_at(ring, wrapped(arc.start + i + @turns[a] + step - @turns[b]))
      if other != nothing and other != spot { return (true, true) }
      overlaps = overlaps or other != nothing
    }
  }

  (overlaps, false)
}

fn Account.piece(self, index: Index) -> List<Index> {
  all.filter(other => @labels[other] == @labels[index])
}

// The shards outside a piece that one of its own would fit, if it were swung by `step`.
fn Account.fitted(self, index: Index, step: Int = 0) -> List<Index> {
  all.filter(
    b => not @piece(index).has(b) and @piece(index).any(a => {
      @is_pinned[a]
        and @is_pinned[b]
        and @meeting(a, b, step: step) == (true, false)
        and [-1, 1].all(side => @meeting(a, b, step: step + side).1)
    })
  )
}

fn Account.swing(edit self, index: Index, step: Int) {
  reach = List.filled_by(35, at => at - 17).sorted_by(miss => miss.abs())
  miss = reach.first_where(it => not @fitted(index, step: step + it).is_empty()) else 0
  for member in @piece(index) { @turns[member] = wrapped(@turns[member] + step + miss) }
}

// Returns whether it could.
fn Account.solder(edit self, index: Index) -> Bool {
  fitted = @fitted(index)
  joined = @piece(index) + fitted.flat_map(other => @piece(other))
  if fitted.is_empty() or joined.any(a => joined.any(b => @meeting(a, b).1)) { return false }
  label = copy @labels[index]
  for member in joined { @labels[member] = label }
  true
}

test "with the copies off, any run of moves does what the rules say, and survives saving" {
  set_time_limit(4m)
  find = Find { model: each(Model.desert_star, Model.basket, Model.cyclone, Model.daisy) }
  var rng = random.new(find.seed())
  var bench = at_leads(find, -300, 600)
  var account = Account { shards: find.shards(), turns: [wrapped(-200), 100, 700] }
  var sizes = Set<Int>()
  for _ in 0..120 {
    index = all[rng.below(3)]
    bench.in_hand = index
    match rng.below(12) {
      0..=5 if account.is_pinned[index] => {
        // These are at or near the true fits, and the Monaco Wire's false ones.
        lead = [0, 0, 0, 180, -180, 360][rng.below(6)] + rng.between(-20, 20)
        turn = wrapped(account.turns[(index + 1 + rng.below(2)) % 3] + lead)
        bench.swing(index, turn)
        account.swing(index, turn - account.turns[index])
      }
      0..=5 => {
        bench.slide(index, Point {}, desk)
        account.is_pinned[index] = true
      }
      6..=9 => {
        expect bench.can_solder() == account.solder(index)
        bench.solder()
      }
      10 => {
        bench.unsolder()
        account.labels = [0, 1, 2]
      }
      else => {
        bench.send_home(index, desk)
        account.is_pinned[index] = account.piece(index).size > 1
      }
    }

    expect bench.placements.map(it => Int(it.pose.turn)) == account.turns
    expect bench.placements.map(it => it.pose.is_pinned()) == account.is_pinned
    expect bench.soldered == all.filter(member => account.piece(member).size > 1)
    if not sizes.has(bench.soldered.size) {
      expect json.decode<Draft>(json.encode(Draft(bench, desk))).laid_out() == bench
      sizes.add(bench.soldered.size)
    }
  }

  // The run has made a pair, and a piece of three.
  expect sizes.size == 3
}
