import ../testing/samples { solved, star }
import ./catalog { Model }
import ./grid { rim_radius }
import ./grip { grab }
import ./room { desk }

fn middle_of(bench: Bench, index: Index) -> Point {
  placement = bench.placements[index]
  placement.pose.place(placement.outline.middle)
}

test "a find starts at a wrong count, with each shard loose and in reach" {
  set_time_limit(2m)
  room = each(desk, Room(390.0, 520.0))
  for model in Model.all {
    bench = Bench(Find { model }, room)
    expect bench.count != bench.find.story().count
    for index in 0..3 {
      middle = middle_of(bench, index)
      expect bench.placements[index].pose.center.length() > 2.0 * pin_reach
      expect bench.shard_at(middle) == index and room.within_reach(middle) == middle
    }
  }
}

test "in any room, a No. 1's spare shards start clear of the turntable and each other" {
  set_time_limit(2m)
  var bench = Bench(Find { model: Model.all[each(0..9)] }, desk), last = desk
  for (width, height) in [
    (730.0, 910.0), (390.0, 480.0), (320.0, 900.0), (900.0, 910.0), (800.0, 220.0),
  ] {
    room = Room(width, height)
    bench.move_room(last, room)
    last = room
    for index, side in [-1.0, 0.0, 1.0] {
      if index == 1 { continue }
      placement = bench.placements[index]
      for corner in placement.outline.corners.map(it => placement.pose.place(it)) {
        expect corner.length() > rim_radius + 30.0 and corner.x * side > 0.0
        expect room.low.x < corner.x < room.high.x and corner.y < room.high.y
      }
    }
  }
}

test "a shard drops onto the pin only when its center is near" {
  var bench = Bench(star, desk)
  bench.slide(0, Point { x: 10.0, y: 10.0 }, desk)
  expect bench.pinned_count() == 0
  bench.slide(0, Point { x: 9.0, y: 9.0 }, desk)
  expect bench.pinned_count() == 1
}

test "a shard can't be pushed off the bench" {
  var bench = Bench(star, desk)
  bench.slide(0, Point { x: -5000.0, y: 5000.0 }, desk)
  expect (middle_of(bench, 0) - Point { x: -480.0, y: 255.0 }).length() < 0.001
}

test "a key slides a loose shard, swings a pinned one, and can't pull it off the pin" {
  var bench = Bench(star, desk)
  bench.set_pose(1, Pose { center: Point { x: 16.0, y: -16.0 }, turn: 10 })
  var poses = List<Pose>()
  for (x, y) in [(0.0, 1.0), (-1.0, 0.0), (-1.0, 0.0), (0.0, 1.0), (1.0, 0.0)] {
    bench.nudge(Point { x, y }, desk)
    poses.push(bench.placements[1].pose)
  }

  expect poses.map(pose => pose.center.length()) == [16.0, 0.0, 0.0, 0.0, 0.0]
  expect poses.map(pose => Int(pose.turn)) == [10, 10, 2509, 2509, 10]
}

test "a shard that's put back lies where it started" {
  start = Bench(star, desk)
  index: Index = each(0, 1, 2)
  var bench = copy start
  bench.slide(index, Point {}, desk)
  bench.send_home(index, desk)
  expect bench.placements[index].pose == start.placements[index].pose
}

test "in a new room, a shard at home goes home, one in reach stays, and one outside is pulled in" {
  phone = Room(730.0, 910.0)
  var bench = Bench(star, desk)
  bench.slide(1, Point { x: 40.0 }, desk)
  bench.slide(2, bench.placements[2].pose.center + Point { y: -60.0 }, desk)
  bench.move_room(desk, phone)
  expect bench.placements[0].pose == Bench(star, phone).placements[0].pose
  expect bench.placements[1].pose.center == Point { x: 40.0 }
  expect (middle_of(bench, 2) - Point { x: 325.0 }).length() < 0.001
}

test "two shards that make a whole cap don't pass while the third is set aside" {
  var bench = solved(Find { model: :daisy })
  cap = bench.implied_cap() else panic("it's solved")
  bench.placements[2].pose.center = Point { x: 900.0 }
  expect restore(bench.as_placed(), 6) == cap and bench.implied_cap() is none
}

test "a pinned shard swings, comes off when it's pulled away, and goes back if that's canceled" {
  var bench = Bench(star, desk)
  bench.slide(0, Point {}, desk)
  before = bench.placements[0].pose
  held = middle_of(bench, 0)
  quarter_on = Point { x: -held.y, y: held.x }
  var grip = grab(edit bench, held) else panic("a shard is there")

  grip.drag(edit bench, quarter_on * 0.5, desk)
  expect bench.placements[0].pose == Pose { turn: wrapped(before.turn + 630) }
  grip.drag(edit bench, Point { x: 400.0 }, desk)
  expect (middle_of(bench, 0) - Point { x: 400.0 }).length() < 1.0
  grip.cancel(edit bench)
  expect bench.placements[0].pose == before
}

test "a swinging shard catches only when it's near a match, in any repeat" {
  var bench = solved(star)
  bench.swing(0, 1008 + 17)
  expect bench.placements[0].pose.turn == 1008
    and bench.is_locked(0)
    and bench.implied_cap() is not none
  bench.swing(0, 1008 - 18)
  expect bench.placements[0].pose.turn == 990
    and not bench.is_locked(0)
    and bench.implied_cap() is none
}

test "a shard catches on the others as they lie, and not on where it came from" {
  var bench = solved(star)
  for index in 1..3 { bench.placements[index].pose.turn = 100 }
  bench.swing(0, 5)
  expect bench.placements[0].pose.turn == 5
  bench.swing(0, 95)
  expect bench.placements[0].pose.turn == 100
}

test "a find can be finished by a hand that's two degrees out" {
  set_time_limit(2m)
  find = Find.numbered(Model.all[each(0..9)], each(1..13))
  var bench = Bench(find, desk)
  bench.count = find.story().count
  for index in 0..3 { bench.slide(index, Point { x: 6.0, y: 6.0 }, desk) }
  for index in [0, 2, 0] {
    bench.swing(index, wrapped(bench.placements[1].pose.turn + 14))
  }

  expect bench.implied_cap() is not none
}

test "with the copies off, a shard catches on a fit within reach, and not on a copy" {
  var bench = solved(star)
  (bench.count, bench.has_copies) = (each(5, 7), false)
  (turn, caught) = each((17, 0), (-17, 0), (18, 18), (-18, -18), (-500, -500), (1010, 1010))
  bench.swing(0, wrapped(turn))
  expect bench.placements[0].pose.turn == wrapped(caught) and bench.is_locked(0) == (caught == 0)
}

test "with the copies off, the nearer of two fits wins, whichever shard it's on" {
  var bench = solved(star)
  bench.has_copies = false
  bench.set_pose(2, Pose { turn: 10 })
  (turn, caught) = each((-3, 0), (4, 0), (6, 10), (20, 10))
  bench.swing(1, wrapped(turn))
  expect bench.placements[1].pose.turn == caught
}
