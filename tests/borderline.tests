// Worked cases of a pair that's just inside the limits. Lengths are in millimeters.

import handeye { MotionPair, solve }
import vectors { vec3 }
import ./cell {
  bracket, disagree, disagreements, indexes, limited, move, other_mount, reasons, remounted, twelve,
}
import ./rig { is_close, trusting, turn, x_axis, y_axis, z_axis }

// The twelve, of which pair 7 misses the bracket by 0.5° and this distance.
fn off_by(distance: F64) -> List<MotionPair> {
  var pairs = copy twelve
  pairs[7].camera = pairs[7].camera.times(turn(y_axis, 0.5))
  pairs[7].camera.at.z -= distance
  pairs
}

const too_near =
  "7: it's too near the limits to keep, and misses the mount by 0.50° and a distance of 4.9"

test "a pair that agrees only while it's left out is set aside as borderline" {
  marks = each([], indexes(12).filter(index => index != 7))
  calibration = solve(trusting(off_by(4.9), marks), limited)
  expect is_close(calibration.mount(), bracket)
  expect reasons(calibration) == [too_near]
  expect calibration.rejected[0].reason is :borderline(residual)
    and calibration.residuals[7] == residual
}

test "a trusted pair is never set aside as borderline" {
  expect disagree(trusting(off_by(4.9), [7]))
}

test "a borderline pair is set aside wherever it stands, among pairs that aren't usable" {
  pairs = off_by(4.9)
  others = [move(x_axis, 2.0)] + pairs[..7] + [move(y_axis, F64.nan())] + pairs[8..]
  place = each(0..=13)
  calibration = solve(others[..place] + [pairs[7]] + others[place..], limited)
  expect is_close(calibration.mount(), bracket) and calibration.kept.size == 11
  expect calibration.rejected.filter(each => each.reason is :borderline(_)).map(each => each.index)
    == [place]
}

test "a pair that's a little closer is kept, and one that's a little farther disagrees" {
  closer = solve(off_by(4.8), limited)
  expect closer.kept == indexes(12)
  expect (closer.offset - vec3(60.0358, -24.985, 110.0418)).max_abs_component() < 1e-4

  farther = solve(off_by(5.1), limited)
  expect is_close(farther.mount(), bracket)
  expect disagreements(farther) == [(7, 0.5, 5.1)]
}

test "a borderline pair counts toward the half as usable, and not as kept" {
  calibration = solve(remounted(off_by(4.9), other_mount, indexes(4)), limited)
  expect is_close(calibration.mount(), bracket)
  expect calibration.kept == [4, 5, 6, 8, 9, 10, 11]
  expect calibration.rejected[..4].all(each => each.reason is :disagrees(_))
  expect reasons(calibration)[4] == too_near

  expect disagree(remounted(off_by(4.9), other_mount, indexes(5)))
}
