// Worked cases of a pair that's just inside the limits. Lengths are in millimeters.

import handeye { Calibration, MotionPair, Refusal, Rejection, solve }
import vectors { vec3 }
import extra/space { Pose }
import ./cell {
  bracket, bracket_at, disagree, disagreements, indexes, limited, move, other_mount, reasons,
  remounted, stalled, twelve,
}
import ./rig { is_close, trusting, turn, with_limits, with_scaled_quaternion, x_axis, y_axis }

// The twelve, of which pair 7 misses the bracket by 0.5° and this distance.
fn off_by(distance: F64) -> List<MotionPair> {
  var pairs = copy twelve
  pairs[7].camera = pairs[7].camera.times(turn(y_axis, 0.5))
  pairs[7].camera.at.z -= distance
  pairs
}

const too_near =
  "7: it's too near the limits to keep, and misses the mount by 0.50° and a distance of 4.9"

test "a pair that agrees only while it's left out is set aside as borderline" {
  marks = each([], indexes(12).filter(index => index != 7))
  calibration = solve(trusting(off_by(4.9), marks), limited)
  expect is_close(calibration.mount(), bracket)
  expect reasons(calibration) == [too_near]
  expect calibration.rejected[0].reason is :borderline(residual)
    and calibration.residuals[7] == residual
}

test "a trusted pair is never set aside as borderline" {
  expect disagree(trusting(off_by(4.9), [7]))
}

test "a borderline pair is set aside wherever it stands, among pairs that aren't usable" {
  pairs = off_by(4.9)
  others = [move(x_axis, 2.0)] + pairs[..7] + [move(y_axis, F64.nan())] + pairs[8..]
  place = each(0..=13)
  calibration = solve(others[..place] + [pairs[7]] + others[place..], limited)
  expect is_close(calibration.mount(), bracket) and calibration.kept.size == 11
  expect calibration.rejected.filter(each => each.reason is :borderline(_)).map(each => each.index)
    == [place]
}

test "a pair that's a little closer is kept, and one that's a little farther disagrees" {
  closer = solve(off_by(4.8), limited)
  expect closer.kept == indexes(12)
  expect (closer.offset - vec3(60.0358, -24.985, 110.0418)).max_abs_component() < 1e-4

  farther = solve(off_by(5.1), limited)
  expect is_close(farther.mount(), bracket)
  expect disagreements(farther) == [(7, 0.5, 5.1)]
}

test "a borderline pair counts toward the half as usable, and not as kept" {
  calibration = solve(remounted(off_by(4.9), other_mount, indexes(4)), limited)
  expect is_close(calibration.mount(), bracket)
  expect calibration.kept == [4, 5, 6, 8, 9, 10, 11]
  expect calibration.rejected[..4].all(each => each.reason is :disagrees(_))
  expect reasons(calibration)[4] == too_near

  expect disagree(remounted(off_by(4.9), other_mount, indexes(5)))
}

// The rejected pair at `index` misses the mount by these degrees and this distance.
fn is_borderline_at(
  calibration: Calibration,
  index: Int,
  degrees: F64,
  distance: F64,
  tolerance: F64 = 1e-4,
) -> Bool {
  calibration.rejected.first_where(each => each.index == index)?.reason
      is some(:borderline(residual))
    and (residual.angle.to_degrees() - degrees).abs() <= 1e-4
    and (residual.distance - distance).abs() <= tolerance
}

test "all six reasons can appear in one answer" {
  var pairs = off_by(4.9) + [stalled, move(x_axis, 2.0), move(y_axis, 45.0), move(y_axis, 45.0)]
  pairs[0].camera.at.z += 50.0
  pairs[14].camera.at.x = F64.nan()
  pairs[15].flange.at.x = F64.infinity()

  calibration = solve(pairs, limited)
  expect is_close(calibration.mount(), bracket)
  expect calibration.kept == [1, 2, 3, 4, 5, 6, 8, 9, 10, 11]
  expect is_borderline_at(calibration, 7, 0.5, 4.9)
  expect reasons(calibration) == [
    "0: it disagrees with the mount by 0.00° and a distance of 50",
    too_near,
    "12: the camera turned only 2.00°",
    "13: the flange turned only 2.00°",
    "14: the camera's motion isn't a finite rotation and translation",
    "15: the flange's motion isn't a finite rotation and translation",
  ]
}

// Pair 12 is a copy of pair 7.
fn twice_off_by(distance: F64) -> List<MotionPair> {
  pairs = off_by(distance)
  pairs + [pairs[7]]
}

test "two copies of a pair can both be borderline" {
  calibration = solve(twice_off_by(4.9), limited)
  expect is_close(calibration.mount(), bracket) and calibration.rejected.size == 2
  expect [7, 12].all(index => is_borderline_at(calibration, index, 0.5, 4.9))
}

test "if there's room for just one of two copies, a mark chooses which" {
  (marks, rejected): (List<Int>, Int) = each(([], 7), ([12], 7), ([7], 12))
  calibration = solve(trusting(twice_off_by(4.8), marks), limited)
  expect (calibration.offset - vec3(60.0358, -24.985, 110.0418)).max_abs_component() < 1e-4
  expect calibration.rejected.size == 1 and is_borderline_at(calibration, rejected, 0.4065, 4.9607)
}

test "if there's room for just one of two copies, trusting both is refused" {
  expect disagree(trusting(twice_off_by(4.8), [7, 12]))
}

fn in_meters_and_rescaled(pose: Pose<F64>) -> Pose<F64> {
  with_scaled_quaternion(Pose { ..pose, at: pose.at / 1000.0 }, -3.0)
}

test "a pair is borderline whatever the unit, and the quaternions' sign and length" {
  pairs = off_by(4.9).map(pair => MotionPair {
    flange: in_meters_and_rescaled(pair.flange),
    camera: in_meters_and_rescaled(pair.camera),
  })

  calibration = solve(pairs, with_limits(1.0, 0.005))
  expect is_close(calibration.mount(), bracket_at(0.06, -0.025, 0.11))
  expect calibration.rejected.size == 1 and is_borderline_at(calibration, 7, 0.5, 0.0049, 1e-7)
}

test "the refusal for a trusted pair near a limit lists every usable pair as kept" {
  pairs = trusting(off_by(4.9), [7]) + [move(x_axis, 2.0)]
  expect solve(pairs, limited) fails Refusal { cause: :pairs_disagree, kept, rejected }
    and kept == indexes(12)
    and rejected is [Rejection { index: 12, reason: :flange_turn_too_small(_) }]
}
