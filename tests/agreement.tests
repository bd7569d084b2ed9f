// Worked cases of the agreement limits. Lengths are in millimeters.

import handeye { AgreementLimits, MotionPair, Refusal, Settings, solve }
import vectors { Vec3, vec3 }
import extra/space { Pose }
import ./rig { observe, turn, x_axis, y_axis, z_axis }

const bracket = Pose { ..turn(z_axis, 90.0), at: vec3(60.0, -25.0, 110.0) }

const limited = with_limits(1.0.to_radians(), 5.0)

fn with_limits(angle: F64, distance: F64) -> Settings {
  Settings { agreement_limits: AgreementLimits { angle, distance } }
}

fn move(axis: Vec3<F64>, degrees: F64) -> MotionPair {
  observe(bracket, Pose { ..turn(axis, degrees), at: vec3(100.0, 50.0, -20.0) })
}

fn four_turns(axis: Vec3<F64>) -> List<MotionPair> {
  [30.0, 45.0, 60.0, 75.0].map(degrees => move(axis, degrees))
}

const twelve = four_turns(x_axis) + four_turns(y_axis) + four_turns(z_axis)

fn spun(pair: MotionPair, degrees: F64) -> MotionPair {
  MotionPair { ..pair, camera: pair.camera.times(turn(z_axis, degrees)) }
}

fn indexes(count: Int) -> List<Int> { List.filled_by(count, index => index) }

// The refusal is because the pairs disagree, and it blames none of them.
fn disagree(pairs: [MotionPair]) -> Bool {
  _ = solve(pairs, limited) catch refusal {
    return refusal == Refusal { cause: :pairs_disagree, kept: indexes(pairs.size), rejected: [] }
  }

  false
}

test "an error within the limits leaves the answer as it is without them" {
  var pairs = copy twelve
  pairs[4].camera.at.z += 3.0
  calibration = solve(pairs, limited)
  expect calibration == solve(pairs) and calibration.kept == indexes(12)
  expect (calibration.offset - bracket.at).length().round_to(2) == 0.23
}

test "a board in meters with an arm in millimeters is refused, with advice" {
  var pairs = copy twelve
  for edit pair in pairs { pair.camera.at = pair.camera.at / 1000.0 }
  expect disagree(pairs)

  _ = solve(pairs, limited) catch refusal {
    expect "{refusal}"
      == "the pairs don't agree on a mount, so check the units, which way round the poses are, and the limits (12 kept, 0 set aside)"
  }
}

test "the pairs that agree need two axes of their own" {
  expect disagree(four_turns(z_axis) + [spun(move(x_axis, 30.0), 20.0)])
}

test "the pairs that agree have to settle their own half turns" {
  half_turns = [x_axis, y_axis, z_axis].map(axis => move(axis, 180.0))
  expect disagree(half_turns + [spun(move(vec3(1.0, 1.0, 1.0), 40.0), 20.0)])
}

test "a refusal as too few, for close axes or for half turns stands" {
  expect solve([move(x_axis, 30.0)], limited) fails Refusal { cause: :too_few_pairs, .. }
  expect solve(four_turns(z_axis), limited) fails Refusal { cause: :axes_too_close, .. }
  expect solve([move(z_axis, 90.0), move(x_axis, 180.0)], limited) fails Refusal {
    cause: :ambiguous_half_turns,
    ..,
  }
}

test "numbers that floats can't resolve don't agree on a mount" {
  var pairs: List<MotionPair> = [move(x_axis, 10.0), move(y_axis, 10.0)]
  pairs[0].flange.at = z_axis * F64.max_value()
  expect solve(pairs) fails Refusal { cause: :ill_conditioned, .. }
  expect disagree(pairs)
}

test "a tie agrees, and the least bit more doesn't" {
  pairs = [move(x_axis, 40.0), spun(move(y_axis, 60.0), 0.5)]
  residuals = solve(pairs).residuals.filter_map(each => each)
  angle = max(residuals[0].angle, residuals[1].angle)
  distance = max(residuals[0].distance, residuals[1].distance)

  expect solve(pairs, with_limits(angle, distance)) == solve(pairs)
  expect solve(pairs, with_limits(angle.nextafter(0.0), distance)) fails Refusal { .. }
  expect solve(pairs, with_limits(angle, distance.nextafter(0.0))) fails Refusal { .. }
}
