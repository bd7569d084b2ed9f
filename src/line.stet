// Finds axes that are so near one line that they needn't be compared with each other.

import vectors { Vec3 }

// The axis points either way along the line, to within an eighth of `sine` in each part. The
// ranges are those in which rounding is proved not to matter.
pub fn lies_along(axis: Vec3<F64>, line: Vec3<F64>, sine: F64) -> Bool {
  1e-10 <= sine <= 1.0
    and is_within(axis, 1.01)
    and is_within(line, 1.01)
    and (is_within(axis - line, sine / 8.0) or is_within(axis + line, sine / 8.0))
}

fn is_within(v: Vec3<F64>, limit: F64) -> Bool {
  v.x.abs() <= limit and v.y.abs() <= limit and v.z.abs() <= limit
}

pub proof fn along_one_line_is_not_apart(a: Vec3<F64>, b: Vec3<F64>, line: Vec3<F64>, sine: F64) {
  claim if lies_along(a, line, sine) and lies_along(b, line, sine) { a.cross(b).length() <= sine }

  if lies_along(a, line, sine) and lies_along(b, line, sine) {
    prove is_within(b - a, 0.26 * sine) or is_within(b + a, 0.26 * sine)
    cross_part_is_small(a.y, a.z, b.y, b.z, 0.26 * sine)
    cross_part_is_small(a.z, a.x, b.z, b.x, 0.26 * sine)
    cross_part_is_small(a.x, a.y, b.x, b.y, 0.26 * sine)
    prove is_within(a.cross(b), 0.57 * sine)
    small_parts_are_short(a.cross(b), sine)
  }
}

proof fn cross_part_is_small(ax: F64, ay: F64, bx: F64, by: F64, gap: F64) {
  require 0.0 <= gap <= 1.0, ax.abs() <= 1.01, ay.abs() <= 1.01, bx.abs() <= 1.01, by.abs() <= 1.01
  require ((bx - ax).abs() <= gap and (by - ay).abs() <= gap)
    or ((bx + ax).abs() <= gap and (by + ay).abs() <= gap)

  claim (ax * by - ay * bx).abs() <= 2.1 * gap + 1e-12

  // Adding or subtracting `a` doesn't change its cross product with `b`, but makes `b` small.
  if (bx - ax).abs() <= gap and (by - ay).abs() <= gap {
    prove ((ax * by - ay * bx) - (ax * (by - ay) - ay * (bx - ax))).abs() <= 1e-13
  } else {
    prove ((ax * by - ay * bx) - (ax * (by + ay) - ay * (bx + ax))).abs() <= 1e-13
  }
}

proof fn small_parts_are_short(v: Vec3<F64>, sine: F64) {
  require 1e-10 <= sine <= 1.0, is_within(v, 0.57 * sine)

  claim v.length() <= sine
}
