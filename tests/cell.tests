// The cell that the worked cases of agreement limits share. Lengths are in millimeters.

import handeye { Calibration, MotionPair, Refusal, solve }
import vectors { Vec3, vec3 }
import extra/space { Pose }
import ./rig { observe, turn, with_limits, x_axis, y_axis, z_axis }

pub const bracket = Pose { ..turn(z_axis, 90.0), at: vec3(60.0, -25.0, 110.0) }

// The bracket's turn, with another offset.
pub fn bracket_at(x: F64, y: F64, z: F64) -> Pose<F64> { Pose { ..bracket, at: vec3(x, y, z) } }

// Turns about z can't tell this mount from the bracket.
pub const raised = bracket_at(60.0, -25.0, 190.0)

// This has neither the bracket's turn nor its offset.
pub const other_mount = Pose { ..turn(x_axis, 20.0), at: vec3(90.0, 5.0, 140.0) }

pub const limited = with_limits(1.0, 5.0)

pub fn move(axis: Vec3<F64>, degrees: F64, mount: Pose<F64> = bracket) -> MotionPair {
  observe(mount, Pose { ..turn(axis, degrees), at: vec3(100.0, 50.0, -20.0) })
}

// Eight turns about z, and then four tilts.
pub const twelve = List.filled_by(8, i => move(z_axis, 20.0 + 10.0 * F64(i)))
  + [move(x_axis, 30.0), move(x_axis, 60.0), move(y_axis, 30.0), move(y_axis, 60.0)]

// The flange turned 40°, and the camera saw only 2° of it.
pub const stalled = MotionPair { ..move(x_axis, 40.0), camera: move(x_axis, 2.0).camera }

// The pairs, with those at the `wrong` indexes measured by a camera on another mount.
pub fn remounted(pairs: [MotionPair], mount: Pose<F64>, wrong: [Int]) -> List<MotionPair> {
  var measured = copy pairs
  for index in wrong { measured[index] = observe(mount, pairs[index].flange) }
  measured
}

// The pair, with its camera's motion followed by a turn about the camera's own z.
pub fn spun(pair: MotionPair, degrees: F64) -> MotionPair {
  MotionPair { ..pair, camera: pair.camera.times(turn(z_axis, degrees)) }
}

pub fn indexes(count: Int) -> List<Int> { List.filled_by(count, index => index) }

// The refusal is because the pairs disagree, and it blames none of them.
pub fn disagree(pairs: [MotionPair]) -> Bool {
  _ = solve(pairs, limited) catch refusal {
    return refusal == Refusal { cause: :pairs_disagree, kept: indexes(pairs.size), rejected: [] }
  }

  false
}

// Each rejected pair's index, with the degrees and the distance by which it disagrees.
pub fn disagreements(calibration: Calibration) -> List<(Int, F64, F64)> {
  calibration.rejected.map(each => {
    :disagrees(residual) = each.reason else panic("pair {each.index}: {each.reason}")
    (each.index, residual.angle.to_degrees().round_to(4), residual.distance.round_to(4))
  })
}

pub fn reasons(calibration: Calibration) -> List<Text> {
  calibration.rejected.map(each => "{each.index}: {each.reason}")
}
