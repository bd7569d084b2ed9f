// The measurements that a calibration starts from.

import math { pi }
import vectors { vec3 }
import extra/space { Pose, Quat }
import ./unit { is_unit, renormalized }

// No rotation turns by more than a half turn.
pub type TurnAngle = F64 where 0.0 < it <= pi

// What was measured while the arm stood still.
pub data Station {
  // The flange's pose in the robot's base frame, from the controller.
  flange: Pose<F64>,
  // The target board's pose in the camera's frame, as a board detector reports it.
  board: Pose<F64>,
}

// One move of the arm, measured twice. Each pose is where that part ended up, in the frame that it
// had before the move. Both use the same unit of length.
pub data MotionPair {
  flange: Pose<F64>,
  camera: Pose<F64>,
  // The caller knows that this pair is sound, so with agreement limits the mount has to agree with
  // it. It gets no extra weight, and is still set aside if it's invalid or turns too little.
  trusted: Bool = false,
}

// Returns the move from one station to another. The board has to be in the same place for both.
pub fn MotionPair.between(from: Station, to: Station) -> MotionPair {
  // An invalid pose makes an invalid motion, which is later set aside with its reason.
  claim if normalized(from.flange) is none or normalized(to.flange) is none {
    normalized(result.flange) is none
  }

  claim if normalized(from.board) is none or normalized(to.board) is none {
    normalized(result.camera) is none
  }

  MotionPair {
    flange: normalized_or_nan(from.flange).inverse().times(normalized_or_nan(to.flange)),
    camera: normalized_or_nan(from.board).times(normalized_or_nan(to.board).inverse()),
  }
}

// Returns the pair with unit quaternions, or none if either motion is invalid.
pub fn MotionPair.normalized(self) -> MotionPair? {
  MotionPair { ..self, flange: try normalized(@flange), camera: try normalized(@camera) }
}

pub fn unmarked(pair: MotionPair) -> MotionPair { MotionPair { ..pair, trusted: false } }

// A valid pair as a fit sees it.
pub spec fn as_fitted(pair: MotionPair) -> MotionPair { unmarked(pair.normalized() else pair) }

// Controllers print quaternions to a few digits, so their length is seldom exactly 1. Returns none
// if a number isn't finite, or the quaternion can't be scaled to that length.
pub fn normalized(pose: Pose<F64>) -> Pose<F64>? {
  claim if result is some(valid) {
    is_unit(valid.turn) and identical(valid.at, pose.at) and valid.at.is_finite()
  }

  claim if pose.at.is_finite() and has_ordinary_length(pose.turn) { result is not none }

  if not pose.at.is_finite() { return none }
  turn = try pose.turn.normalize()
  proof one_scaling_is_enough(pose.turn)

  // The squares of very short parts lose digits, so scaling once can leave the length 1% out.
  [x, y, z, w] = turn.parts
  is_scaled = (x * x + y * y + z * z + w * w - 1.0).abs() <= 1e-15
  Pose { turn: if is_scaled { turn } else { try renormalized(turn) }, at: pose.at }
}

// Its length is at least 0.001, and no part is over 1,000 in size.
spec fn has_ordinary_length(turn: Quat<F64>) -> Bool {
  [x, y, z, w] = turn.parts
  x.abs() <= 1e3
    and y.abs() <= 1e3
    and z.abs() <= 1e3
    and w.abs() <= 1e3
    and x * x + y * y + z * z + w * w >= 1e-6
}

proof fn one_scaling_is_enough(turn: Quat<F64>) {
  claim if has_ordinary_length(turn) { turn.normalize() is some(unit) and is_unit(unit) }
}

// An invalid pose becomes all NaNs, so that nothing that's worked out from it can look valid.
pub fn normalized_or_nan(pose: Pose<F64>) -> Pose<F64> {
  nan = F64.nan()
  normalized(pose) else Pose { turn: Quat { parts: [nan; 4] }, at: vec3(nan, nan, nan) }
}

// Returns how far a normalized pose turns, from 0 to pi.
pub fn turn_angle(pose: Pose<F64>) -> F64 { pose.turn.to_rotation_vector().length() }
