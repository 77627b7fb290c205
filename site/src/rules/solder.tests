import ../testing/samples { at_leads, leads, soldered_by, star }
import ./bench { Bench }
import ./find { Find }
import ./grid { point_at }
import ./grip { grab }
import ./point { Point }
import ./pose { Pose }
import ./room { desk }

const wire = Find { model: :basket }

test "solder joins the shard in hand to each one that it fits, and moves nothing" {
  var bench = at_leads(star, 0, 0)
  bench.has_copies = each(false, true)
  expect soldered_by(bench, 1).soldered == [0, 1, 2]
    and soldered_by(bench, 1).placements == bench.placements
  expect soldered_by(at_leads(star, 0, 630), 1).soldered == [0, 1]
  expect soldered_by(at_leads(star, 0, 630), 2).soldered == []
}

test "a fit between two other shards is left alone, until one of them is in the piece" {
  bench = at_leads(wire, 0, 180)
  expect not have_fit(bench.placements, 0, 2)
  pair = soldered_by(bench, 0)
  expect pair.soldered == [0, 1]
  expect soldered_by(pair, each(0, 1, 2)).soldered == [0, 1, 2]
  expect not soldered_by(pair, 0).can_solder()
}

test "a loose shard can't be soldered, however near the pin it is" {
  var bench = at_leads(star, 0, 630)
  bench.set_pose(each(0, 1), Pose { center: Point { x: 0.001 }, turn: 100 })
  expect not bench.can_solder()
}

test "a false fit can be soldered, but not a shard that would clash with part of the piece" {
  var bench = soldered_by(at_leads(wire, -630, 180), 2)
  expect bench.soldered == [1, 2]
  bench.swing(0, 100 + 365)
  bench.in_hand = each(0, 1, 2)
  expect leads(bench) == (360, 180) and not bench.can_solder()
  bench.swing(0, 100 + 5)
  expect leads(bench) == (0, 180) and bench.can_solder()
}

test "a piece catches where one of its shards would, and never on itself" {
  var bench = soldered_by(at_leads(star, 0, 630), 0)
  (bench.count, bench.has_copies) = (5, each(false, true))
  index: Index = each(0, 1)
  bench.swing(index, 105)
  expect leads(bench) == (0, 625)
  bench.swing(index, 730 - 512)
  expect leads(bench) == (0, if bench.has_copies { 504 } else { 512 })
  bench.swing(index, 730 - 17)
  expect leads(bench) == (0, 0) and bench.placements[2].pose.turn == 730
}

test "a piece that's pulled only swings, and all of it goes back if that's canceled" {
  start = soldered_by(at_leads(star, 0, 630), 0)
  var bench = copy start
  held = bench.placements[0].pose.place(bench.placements[0].outline.middle)
  var grip = grab(edit bench, held) else panic("a shard is there")
  far = held.rotated(point_at(1.0, -300)) * 3.0
  grip.drag(edit bench, far, desk)
  expect grip.strains_solder(bench, far) and not grip.strains_solder(bench, held)
  expect bench.pinned_count() == 3 and leads(bench) == (0, 930)
  grip.cancel(edit bench)
  expect bench == start
}

test "a soldered shard can't be slid or put back until it's unsoldered" {
  start = soldered_by(at_leads(star, 0, 630), 0)
  var bench = copy start
  bench.slide(0, Point { x: 90.0 }, desk)
  bench.send_home(1, desk)
  expect bench == start
  bench.unsolder()
  expect bench.placements == start.placements
  bench.nudge(Point { x: 1.0 }, desk)
  bench.send_home(2, desk)
  expect leads(bench).0 == 21 and bench.pinned_count() == 2
}
