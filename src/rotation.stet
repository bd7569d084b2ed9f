// Solves the mounting rotation in closed form. It's the rotation that takes each camera motion's
// rotation vector to the flange motion's.

import vectors { Vec3 }
import extra/space { Mat3, Quat }
import ./linear
import ./motion { MotionPair }

// The rotation vectors of a pair's two motions.
data Turns { flange: Vec3<F64>, camera: Vec3<F64> }

// The pairs are normalized, and turn about at least two separate axes.
pub fn solve_rotation(pairs: [MotionPair]) -> Quat<F64> { best_fit(pairs.map(turns_of)) }

fn turns_of(pair: MotionPair) -> Turns {
  Turns {
    flange: pair.flange.turn.to_rotation_vector(),
    camera: pair.camera.turn.to_rotation_vector(),
  }
}

// Returns the rotation with the least sum of squared errors, by Horn's method. A longer turn counts
// for more, as it should, since noise moves its axis less.
fn best_fit(turns: [Turns]) -> Quat<F64> {
  var sums = Mat3<F64> { x: Vec3.zero(), y: Vec3.zero(), z: Vec3.zero() }
  for each in turns {
    sums.x += each.flange * each.camera.x
    sums.y += each.flange * each.camera.y
    sums.z += each.flange * each.camera.z
  }

  Mat3 { x, y, z } = sums
  parts = linear.top_eigenvector([
    [x.x - y.y - z.z, x.y + y.x, z.x + x.z, y.z - z.y],
    [x.y + y.x, y.y - x.x - z.z, y.z + z.y, z.x - x.z],
    [z.x + x.z, y.z + z.y, z.z - x.x - y.y, x.y - y.x],
    [y.z - z.y, z.x - x.z, x.y - y.x, x.x + y.y + z.z],
  ])

  Quat { parts }
}
