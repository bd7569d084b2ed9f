// Worked cases of long lists, in which nearly all of the pairs turn about z and a few tilts decide
// the mount. Lengths are in millimeters.

import handeye { MotionPair, solve }
import ./cell {
  bracket, bracket_at, disagreements, indexes, limited, move, raised, remounted, spun, twelve,
}
import ./rig { is_close, trusting, x_axis, y_axis, z_axis }

test "a wrong pair is found in a long run about one axis, with one turn about another" {
  var pairs = List.filled_by(each(2_000, 3_000), i => move(z_axis, 30.0 + F64(i % 60)))
  pairs[1_000] = move(x_axis, 40.0)
  pairs[7] = spun(pairs[7], 20.0)
  calibration = solve(pairs, limited)
  expect calibration.rejected.map(each => each.index) == [7]
  expect is_close(calibration.mount(), bracket, 1e-6)
}

// A thousand turns about z, with three good tilts and then a wrong one at `place`.
fn four_tilts_at(place: Int) -> List<MotionPair> {
  common = List.filled(1_000, move(z_axis, 40.0))
  tilts = [move(x_axis, 30.0), move(x_axis, 60.0), move(y_axis, 30.0), move(y_axis, 60.0, raised)]
  common[..place] + tilts + common[place..]
}

test "three good tilts beat a wrong one, wherever they stand in a long list" {
  set_time_limit(120s)
  place = each(0, 12, 44, 500, 1_000)
  calibration = solve(four_tilts_at(place), limited)
  expect is_close(calibration.mount(), bracket, 1e-6)
  expect disagreements(calibration) == [(place + 3, 0.0, 80.0)]
}

test "one trusted pair tells two mounts apart in a long list" {
  pairs = List.filled(1_000, move(z_axis, 40.0)) + remounted(twelve, raised, [9, 10, 11])[8..]
  calibration = solve(trusting(pairs, [1_000]), limited)
  expect is_close(calibration.mount(), bracket, 1e-6)
  expect calibration.rejected.map(each => each.index) == [1_001, 1_002, 1_003]
}

test "one trusted pair tells two mounts apart, among many that don't" {
  (tilts, wrong) = (remounted(twelve, raised, [9, 10, 11])[8..], each(1, 60))
  pairs =
    List.filled(2_000, move(z_axis, 40.0)) + tilts[..1] + List.filled(wrong, tilts[1]) + tilts[2..]
  calibration = solve(trusting(pairs, indexes(2_001)), limited)
  expect is_close(calibration.mount(), bracket, 1e-6)
  expect calibration.kept == indexes(2_001)
}

// One move that's repeated also fits the mount that it carries the camera to.
test "a trusted turn about the common axis tells two mounts apart" {
  common = move(z_axis, 40.0)
  tilts = remounted(twelve, common.flange.times(bracket), [9, 10, 11])[8..]
  pairs = List.filled(each(1_000, 2_000), common) + [move(z_axis, 90.0)] + tilts
  calibration = solve(trusting(pairs, [pairs.size - 5]), limited)
  expect is_close(calibration.mount(), bracket, 1e-6)
  expect calibration.kept == indexes(pairs.size - 3)
}

test "one trusted tilt overrules 71 that nearly agree with it, however long the list" {
  set_time_limit(120s)
  common = each(7_000, 10_000)
  pairs = List.filled(common, move(z_axis, 40.0))
    + [move(x_axis, 20.0)]
    + List.filled_by(71, i => move(y_axis, 20.0 + F64(i), bracket_at(60.0, -25.0, 130.0)))
  calibration = solve(trusting(pairs, [common]), limited)
  expect is_close(calibration.mount(), bracket, 1e-6)
  expect calibration.kept == indexes(common + 1)
  expect disagreements(calibration).size == 71
}

test "a trusted turn about z leads to the one good tilt among hundreds" {
  set_time_limit(120s)
  (common, wrong) = each((200, 180), (1_000, 900))
  pairs = [move(z_axis, 120.0)]
    + List.filled(common, move(z_axis, 10.0))
    + [move(x_axis, 30.0)]
    + List.filled(wrong, move(y_axis, 60.0, bracket_at(80.0, -25.0, 190.0)))
  calibration = solve(trusting(pairs, [0]), limited)
  expect is_close(calibration.mount(), bracket, 1e-6)
  expect disagreements(calibration) == List.filled_by(wrong, i => (common + 2 + i, 0.0, 82.4621))
}
