import ./spot { clockwise_of, finish_of, outward_of }

test "a spoke comes once in each repeat, and its sides face away from it" {
  spoke = Stamp { span: (50.0, 200.0), width: (0.2, 0.2), face: :coated(:brass) }
  cap = press(Design { zones: [Zone { to: 256.0, slope: (0.0, 0.0) }], stamps: [spoke] }, 4)

  // Each spoke reaches 63 ticks to either side of its middle.
  expect finish_of(cap.spot_at(100, each(0, 62, 630, 1260, 1890, 2458))) == :brass
  expect finish_of(cap.spot_at(100, each(64, 315, 2456))) == :chrome
  expect clockwise_of(cap.spot_at(100, 58)) > 0.5 and clockwise_of(cap.spot_at(100, 2462)) < -0.5
  expect outward_of(cap.spot_at(182, 0)) > 0.5 and outward_of(cap.spot_at(35, 0)) < -0.5
}
