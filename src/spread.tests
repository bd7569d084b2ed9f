import math { pi }
import random
import vectors { vec3 }
import /tests/rig { observe, random_pose, random_vector, turn, x_axis, y_axis }

const ten_degrees = 10.0.to_radians()

// A turn about the axis in the xy plane that has this heading.
fn turn_about(heading: F64) -> Pose<F64> {
  turn(vec3(heading.to_radians().cos(), heading.to_radians().sin(), 0.0), 30.0)
}

fn pair_about(flange_heading: F64, camera_heading: F64) -> MotionPair {
  MotionPair { flange: turn_about(flange_heading), camera: turn_about(camera_heading) }
}

fn is_spread(headings: [F64]) -> Bool {
  has_separate_axes(headings.map(heading => pair_about(heading, heading + 70.0)), ten_degrees)
}

test is_spread {
  []                    => false
  [0.0]                 => false
  [0.0, 0.0]            => false
  [0.0, 9.99]           => false
  [0.0, 10.01]          => true
  [0.0, 90.0]           => true
  [0.0, 169.99]         => true
  [0.0, 170.01]         => false
  [0.0, 180.0]          => false
  [0.0, 6.0, 1.0, -6.0] => true
  [0.0, 9.5, -1.0]      => true
  [0.0, -1.0, 9.5]      => true
  [0.0, 181.0, -1.0]    => false
}

test "the flange's axes and the camera's have to be apart in the same two pairs" {
  expect not has_separate_axes([pair_about(0.0, 0.0), pair_about(90.0, 0.0)], ten_degrees)
  expect not has_separate_axes([pair_about(0.0, 0.0), pair_about(0.0, 90.0)], ten_degrees)

  crossed = [
    pair_about(-6.0, 0.0),
    pair_about(6.0, 0.0),
    pair_about(0.0, -6.0),
    pair_about(0.0, 6.0),
  ]
  expect not has_separate_axes(crossed, ten_degrees)
}

test "axes that are exactly the stated angle apart, on either side, aren't apart" {
  along = Axes { flange: x_axis, camera: x_axis }
  tied = vec3(0.75.sqrt(), 0.5, 0.0)
  other = each(Axes { flange: tied, camera: y_axis }, Axes { flange: y_axis, camera: tied })
  expect not are_apart(along, other, 0.5)
  expect are_apart(along, other, 0.5.nextafter(0.0))
}

test "the angle between two axes agrees with their dot product" (seed: u32) {
  var rng = random.new(seed)
  mount = random_pose(edit rng)
  a = random_vector(edit rng)
  b = random_vector(edit rng)
  pairs = [a, b].map(axis => observe(mount, turn(axis, 5.0 + 350.0 * rng.float())))
  angle = (a.dot(b).abs() / (a.length() * b.length())).acos()

  expect has_separate_axes(pairs, angle - 1e-6)
  expect not has_separate_axes(pairs, min(angle + 1e-6, pi / 2.0))
}
