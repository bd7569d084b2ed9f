// Measures how far a pair is from agreeing with a mount.

import vectors { Vec3 }
import extra/dual { Elementary }
import extra/space { Pose }
import ./motion { MotionPair }

// How far apart two estimates of the camera's pose are after a move: one from the flange's motion
// and the mount, and one from the camera's own. `angle` is in radians, and `distance` is in the
// pairs' unit of length.
pub data Residual { angle: F64, distance: F64 }

// The same gap, as a rotation vector and a translation.
pub data Gap<T: Elementary> { turn: Vec3<T>, shift: Vec3<T> }

pub fn gap_between<T: Elementary>(flange: Pose<T>, camera: Pose<T>, mount: Pose<T>) -> Gap<T> {
  by_flange = flange.times(mount)
  by_camera = mount.times(camera)
  Gap {
    turn: by_flange.turn.inverse().times(by_camera.turn).to_rotation_vector(),
    shift: by_camera.at - by_flange.at,
  }
}

// The pair is normalized.
pub fn residual_of(pair: MotionPair, mount: Pose<F64>) -> Residual {
  Gap { turn, shift } = gap_between(pair.flange, pair.camera, mount)
  Residual { angle: turn.length(), distance: shift.x.hypot(shift.y).hypot(shift.z) }
}
