import ../rules/spot { pack }
import ../testing/samples { pixel_of, plain }

const red = pack(:cherry, 0.0, 0.0, 0.0)
const black = pack(:black, 0.0, 0.0, 0.0)
const blue = pack(:navy, 0.0, 0.0, 0.0)

fn at_tick(ghosts: Ghosts, tick: Int) -> List<Int> {
  point = grid.point_at(200.0, tick)
  pixel_of(ghosts.picture, point.x, point.y)
}

test "each copy is drawn with sharp edges, more solidly where two agree, and not in the gaps" {
  ghosts = Ghosts([plain(0, 200, red), plain(100, 200, red)], 5, 1.0)
  for start in [0, 504, 1008, 1512, 2016] {
    opacities = [-3, 3, 97, 103, 197, 203, 297, 303].map(tick => at_tick(ghosts, start + tick)[3])
    expect opacities == [0, 178, 178, 193, 193, 178, 178, 0]
  }
}

test "copies that clash are mixed, and smeared past their edges" {
  agreeing = Ghosts([plain(0, 200, red), plain(0, 200, red)], 5, 1.0)
  clashing = Ghosts([plain(0, 200, red), plain(0, 200, blue)], 5, 1.0)
  without_blue = Ghosts([plain(0, 200, red), plain(0, 200, black)], 5, 1.0)
  without_red = Ghosts([plain(0, 200, black), plain(0, 200, blue)], 5, 1.0)
  expect at_tick(clashing, 100)[2] > at_tick(without_blue, 100)[2] + 25
  expect at_tick(clashing, 100)[0] > at_tick(without_red, 100)[0] + 25
  for tick in [-4, 204] {
    expect at_tick(clashing, tick)[3] > 0 and at_tick(agreeing, tick)[3] == 0
  }
}

test "with no shards there's no picture" {
  expect Ghosts([], 5, 0.25).picture.bytes.all(byte => byte == 0)
}

test "alone, shards are smeared solidly just where they overlap and clash, and have no copies" {
  agreeing = smears_of([plain(2420, 200, red), plain(0, 200, red)], 1.0)
  expect agreeing.picture.bytes.all(byte => byte == 0)
  clashing = smears_of([plain(2420, 200, red), plain(0, 200, blue)], 1.0)
  opacities = [-50, -3, 3, 97, 103, 150, 554, 1310].map(tick => at_tick(clashing, tick)[3])
  expect opacities == [0, 0, 255, 255, 0, 0, 0, 0]
  expect (agreeing.reading.percent_agreed(), clashing.reading.percent_agreed()) == (100, 0)
  expect clashing.reading.percent_covered() == 11
}
