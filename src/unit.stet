// Gives a rotation's quaternion its standard length and sign.

import extra/space { Quat }

// The squares of a returned rotation's four parts add up to 1, to within this.
pub const unit_tolerance = 1e-12

// README.md promises this number. It's written out, so that the claims don't follow the constant.
pub spec fn is_unit(rotation: Quat<F64>) -> Bool {
  [x, y, z, w] = rotation.parts
  (x * x + y * y + z * z + w * w - 1.0).abs() <= 1e-12
}

// Removes the drift from a quaternion that's nearly of unit length, and chooses the sign that makes
// its real part 0 or more. Returns none if it's far from that length, or has a NaN.
pub fn renormalized(rotation: Quat<F64>) -> Quat<F64>? {
  claim if result is some(unit) { is_unit(unit) and unit.parts[3] >= 0.0 }
  claim if is_unit(rotation) { result is not none }

  [x, y, z, w] = rotation.parts
  if not (x.abs() <= 2.0 and y.abs() <= 2.0 and z.abs() <= 2.0 and w.abs() <= 2.0) { return none }

  length = (x * x + y * y + z * z + w * w).sqrt()
  if length < 0.5 { return none }

  if w >= 0.0 {
    Quat { parts: [x / length, y / length, z / length, w / length] }
  } else {
    Quat { parts: [-x / length, -y / length, -z / length, -w / length] }
  }
}
