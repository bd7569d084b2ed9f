// A simulated robot and camera, which the tests share. It isn't a .tests file, so that the scripts
// in test/ can import it too.

import handeye { AgreementLimits, MotionPair, Settings }
import random { Rng }
import vectors { Vec3, vec3 }
import extra/space { Pose, Quat }

pub const x_axis: Vec3<F64> = vec3(1.0, 0.0, 0.0)
pub const y_axis: Vec3<F64> = vec3(0.0, 1.0, 0.0)
pub const z_axis: Vec3<F64> = vec3(0.0, 0.0, 1.0)

pub fn turn(axis: Vec3<F64>, degrees: F64) -> Pose<F64> {
  rotation = Quat.from_axis_angle(axis, degrees.to_radians()) else panic("the axis is zero")
  Pose { turn: rotation, at: Vec3.zero() }
}

pub fn random_vector(edit rng: Rng) -> Vec3<F64> { vec3(rng.normal(), rng.normal(), rng.normal()) }

// Any rotation, with an offset of some 0.2 along each axis.
pub fn random_pose(edit rng: Rng) -> Pose<F64> {
  rotation = turn(random_vector(edit rng), 360.0 * rng.float()).turn
  Pose { turn: rotation, at: random_vector(edit rng) * 0.2 }
}

// What a camera on this mount measures when the flange makes this move.
pub fn observe(mount: Pose<F64>, flange: Pose<F64>) -> MotionPair {
  MotionPair { flange, camera: mount.inverse().times(flange).times(mount) }
}

pub fn with_limits(degrees: F64, distance: F64) -> Settings {
  Settings { agreement_limits: AgreementLimits { angle: degrees.to_radians(), distance } }
}

pub fn trusting(pairs: [MotionPair], indexes: [Int]) -> List<MotionPair> {
  var marked = copy pairs
  for index in indexes { marked[index].trusted = true }
  marked
}

pub fn with_scaled_quaternion(pose: Pose<F64>, factor: F64) -> Pose<F64> {
  [x, y, z, w] = pose.turn.parts
  Pose { ..pose, turn: Quat { parts: [x * factor, y * factor, z * factor, w * factor] } }
}

pub fn angle_apart(a: Quat<F64>, b: Quat<F64>) -> F64 {
  a.inverse().times(b).to_rotation_vector().length()
}

pub fn is_close(a: Pose<F64>, b: Pose<F64>, tolerance: F64 = 1e-9) -> Bool {
  angle_apart(a.turn, b.turn) <= tolerance and (a.at - b.at).length() <= tolerance
}

// Exact measurements of moves that turn from 10° to 140°. The first two have perpendicular axes.
pub fn random_pairs(edit rng: Rng, mount: Pose<F64>, count: Int) -> List<MotionPair> {
  frame = random_pose(edit rng).turn
  var pairs = List<MotionPair>()
  for i in 0..count {
    axis = frame.rotate([x_axis, y_axis].get(i) else random_vector(edit rng))
    move = Pose { ..turn(axis, 10.0 + 130.0 * rng.float()), at: random_vector(edit rng) * 0.2 }
    pairs.push(observe(mount, move))
  }

  pairs
}

// Adds normal noise along each axis of the camera's measurements.
pub fn with_noise(
  edit rng: Rng,
  pairs: [MotionPair],
  degrees: F64,
  distance: F64,
) -> List<MotionPair> {
  pairs.map(pair => {
    error = Pose {
      turn: Quat.from_rotation_vector(random_vector(edit rng) * degrees.to_radians()),
      at: random_vector(edit rng) * distance,
    }

    MotionPair { ..pair, camera: pair.camera.times(error) }
  })
}
