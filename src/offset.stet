// Solves the mounting offset in closed form, once the rotation is known.

import vectors { Vec3, vec3 }
import extra/space { Mat3, Quat }
import ./linear { LeastSquares }
import ./motion { MotionPair }

// The camera ends up in one place, whether that's worked out from the flange's move or from its
// own. So each normalized pair says that
//
//     (flange.turn - identity) * offset = rotation * camera.at - flange.at
//
// Returns none if the pairs don't determine the offset, or if it overflows.
pub fn solve_offset(pairs: [MotionPair], rotation: Quat<F64>) -> Vec3<F64>? {
  var problem = LeastSquares<3>.new()
  for pair in pairs {
    Mat3 { x, y, z } = Mat3.from_quat(pair.flange.turn) - Mat3.identity()
    gap = rotation.rotate(pair.camera.at) - pair.flange.at
    problem.add([x.x, y.x, z.x], gap.x)
    problem.add([x.y, y.y, z.y], gap.y)
    problem.add([x.z, y.z, z.z], gap.z)
  }

  [x, y, z] = try problem.solve()
  vec3(x, y, z)
}
