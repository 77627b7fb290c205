import ../testing/samples { plain }

test "the gauges count what's covered, and how much of the overlap agrees" {
  // Of 504 ticks, 378 are covered. 30 agree and 90 clash.
  reading = Reading(bands_of([plain(0, 200, 1), plain(170, 130, 1), plain(210, 168, 2)], 5))
  expect reading.percent_covered() == 75 and reading.percent_agreed() == 25
}

test "cover is measured by area" {
  // (136² - 16²) / (256² - 16²) is 27.9%.
  reading = Reading(bands_of([plain(0, 504, 1, rings: 120)], 5))
  expect reading.percent_covered() == 27 and reading.percent_agreed() is none
}
