// Worked cases of a dozen pairs from a bumped camera. The turns about z fit several mounts, and the
// search has to find the right one. Lengths are in millimeters.

import handeye { MotionPair, solve }
import random
import vectors { Vec3 }
import extra/space { Pose }
import ./cell { bracket, bracket_at, disagreements, indexes, limited, move }
import ./rig { is_close, x_axis, y_axis, z_axis }

fn moves(axis: Vec3<F64>, turns: [F64], mount: Pose<F64> = bracket) -> List<MotionPair> {
  turns.map(degrees => move(axis, degrees, mount))
}

const four_bumped = moves(x_axis, [90.0, 120.0])
  + moves(y_axis, [45.0])
  + moves(z_axis, [45.0, 45.0, 90.0, 120.0, 120.0])
  + moves(x_axis, [90.0, 120.0], bracket_at(60.0, -20.0, 150.0))
  + moves(y_axis, [90.0, 120.0], bracket_at(60.0, -20.0, 150.0))

const three_bumped = moves(x_axis, [45.0], bracket_at(65.0, -25.0, 160.0))
  + moves(y_axis, [90.0, 90.0], bracket_at(65.0, -25.0, 160.0))
  + moves(x_axis, [45.0])
  + moves(y_axis, [45.0, 120.0])
  + moves(z_axis, [45.0, 45.0, 90.0, 120.0, 120.0, 120.0])

test "a mount that keeps eight pairs beats two that keep seven" {
  calibration = solve(four_bumped, limited)
  expect is_close(calibration.mount(), bracket)
  expect disagreements(calibration)
    == [(8, 0.0, 57.0088), (9, 0.0, 69.8212), (10, 0.0, 56.5685), (11, 0.0, 69.282)]
}

test "a mount that keeps nine pairs beats one that keeps seven" {
  calibration = solve(three_bumped, limited)
  expect is_close(calibration.mount(), bracket)
  expect disagreements(calibration) == [(0, 0.0, 38.2683), (1, 0.0, 71.0634), (2, 0.0, 71.0634)]
}

test "the bumped pairs are set aside in any order" (seed: u32) {
  set_time_limit(120s)
  var rng = random.new(seed), order = indexes(12)
  rng.shuffle(edit order)
  cases: List<(List<MotionPair>, List<Int>)> = [
    (four_bumped, [8, 9, 10, 11]),
    (three_bumped, [0, 1, 2]),
  ]
  for (pairs, wrong) in cases {
    calibration = solve(order.map(index => pairs[index]), limited)
    expect is_close(calibration.mount(), bracket)
    expect calibration.rejected.map(each => order[each.index]).sorted() == wrong
  }
}
