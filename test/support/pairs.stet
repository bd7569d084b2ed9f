// Draws the noisy pairs that the scripts share. Lengths are in millimeters, and each `turn` is the
// flange's rotation vector.

import handeye { MotionPair }
import random { Rng }
import vectors { Vec3, vec3 }
import extra/space { Pose, Quat }
import /tests/rig { observe, random_vector }

pub const rig_mount = Pose {
  turn: Quat.from_rotation_vector(vec3(0.3, -1.1, 2.0)),
  at: vec3(60.0, -25.0, 110.0),
}

pub fn noisy_pair(edit rng: Rng, turn: Vec3<F64>) -> MotionPair {
  flange = Pose { turn: Quat.from_rotation_vector(turn), at: random_vector(edit rng) * 200.0 }
  error = Pose {
    turn: Quat.from_rotation_vector(random_vector(edit rng) * 0.002),
    at: random_vector(edit rng),
  }

  MotionPair { flange, camera: observe(rig_mount, flange).camera.times(error) }
}

// The camera's motion has nothing to do with the flange's.
pub fn unrelated_pair(edit rng: Rng, turn: Vec3<F64>) -> MotionPair {
  other = noisy_pair(edit rng, random_vector(edit rng))
  MotionPair { ..noisy_pair(edit rng, turn), camera: other.camera }
}

// The pair as it's measured by a camera that has moved this far on the flange.
pub fn bumped(pair: MotionPair, shift: Vec3<F64>) -> MotionPair {
  var moved = copy pair
  moved.flange.at += shift - pair.flange.turn.rotate(shift)
  moved
}
