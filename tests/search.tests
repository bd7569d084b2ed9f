// Worked cases in which turns about z fit several mounts, and the search has to find the right one.
// Lengths are in millimeters.

import handeye { MotionPair, solve }
import random
import vectors { Vec3 }
import extra/space { Pose }
import ./cell { bracket, bracket_at, disagreements, indexes, limited, move, raised }
import ./rig { is_close, trusting, x_axis, y_axis, z_axis }

fn moves(axis: Vec3<F64>, turns: [F64], mount: Pose<F64> = bracket) -> List<MotionPair> {
  turns.map(degrees => move(axis, degrees, mount))
}

const four_bumped = moves(x_axis, [90.0, 120.0])
  + moves(y_axis, [45.0])
  + moves(z_axis, [45.0, 45.0, 90.0, 120.0, 120.0])
  + moves(x_axis, [90.0, 120.0], bracket_at(60.0, -20.0, 150.0))
  + moves(y_axis, [90.0, 120.0], bracket_at(60.0, -20.0, 150.0))

const three_bumped = moves(x_axis, [45.0], bracket_at(65.0, -25.0, 160.0))
  + moves(y_axis, [90.0, 90.0], bracket_at(65.0, -25.0, 160.0))
  + moves(x_axis, [45.0])
  + moves(y_axis, [45.0, 120.0])
  + moves(z_axis, [45.0, 45.0, 90.0, 120.0, 120.0, 120.0])

test "a mount that keeps eight pairs beats two that keep seven" {
  calibration = solve(four_bumped, limited)
  expect is_close(calibration.mount(), bracket)
  expect disagreements(calibration)
    == [(8, 0.0, 57.0088), (9, 0.0, 69.8212), (10, 0.0, 56.5685), (11, 0.0, 69.282)]
}

test "a mount that keeps nine pairs beats one that keeps seven" {
  calibration = solve(three_bumped, limited)
  expect is_close(calibration.mount(), bracket)
  expect disagreements(calibration) == [(0, 0.0, 38.2683), (1, 0.0, 71.0634), (2, 0.0, 71.0634)]
}

test "the bumped pairs are set aside in any order" (seed: u32) {
  set_time_limit(120s)
  var rng = random.new(seed), order = indexes(12)
  rng.shuffle(edit order)
  cases: List<(List<MotionPair>, List<Int>)> = [
    (four_bumped, [8, 9, 10, 11]),
    (three_bumped, [0, 1, 2]),
  ]
  for (pairs, wrong) in cases {
    calibration = solve(order.map(index => pairs[index]), limited)
    expect is_close(calibration.mount(), bracket)
    expect calibration.rejected.map(each => order[each.index]).sorted() == wrong
  }
}

// A thousand turns about z, with three good tilts and then a wrong one at `place`.
fn four_tilts_at(place: Int) -> List<MotionPair> {
  common = List.filled(1_000, move(z_axis, 40.0))
  tilts = moves(x_axis, [30.0, 60.0]) + [move(y_axis, 30.0), move(y_axis, 60.0, raised)]
  common[..place] + tilts + common[place..]
}

test "three good tilts beat a wrong one, wherever they stand in a long list" {
  set_time_limit(120s)
  place = each(0, 12, 44, 500, 1_000)
  calibration = solve(four_tilts_at(place), limited)
  expect is_close(calibration.mount(), bracket, 1e-6)
  expect disagreements(calibration) == [(place + 3, 0.0, 80.0)]
}

test "one trusted tilt overrules 71 that nearly agree with it, however long the list" {
  set_time_limit(120s)
  common = each(7_000, 10_000)
  pairs = List.filled(common, move(z_axis, 40.0))
    + [move(x_axis, 20.0)]
    + List.filled_by(71, i => move(y_axis, 20.0 + F64(i), bracket_at(60.0, -25.0, 130.0)))
  calibration = solve(trusting(pairs, [common]), limited)
  expect is_close(calibration.mount(), bracket, 1e-6)
  expect calibration.kept == indexes(common + 1)
  expect disagreements(calibration).size == 71
}

test "a trusted turn about z leads to the one good tilt among hundreds" {
  set_time_limit(120s)
  (common, wrong) = each((200, 180), (1_000, 900))
  pairs = [move(z_axis, 120.0)]
    + List.filled(common, move(z_axis, 10.0))
    + [move(x_axis, 30.0)]
    + List.filled(wrong, move(y_axis, 60.0, bracket_at(80.0, -25.0, 190.0)))
  calibration = solve(trusting(pairs, [0]), limited)
  expect is_close(calibration.mount(), bracket, 1e-6)
  expect disagreements(calibration) == List.filled_by(wrong, i => (common + 2 + i, 0.0, 82.4621))
}
