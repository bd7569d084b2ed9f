import random
import vectors { vec3 }
import /tests/rig { angle_apart, observe, random_pairs, random_pose, turn, x_axis, y_axis, z_axis }

test "exact pairs give the true rotation" (seed: u32) {
  var rng = random.new(seed)
  mount = random_pose(edit rng)
  pairs = random_pairs(edit rng, mount, each(2, 3, 20))
  expect angle_apart(solve_rotation(pairs), mount.turn) < 1e-12
}

test "a camera that's mounted square or upside down is no special case" {
  mount = turn(each(x_axis, y_axis, z_axis, vec3(1.0, 1.0, 0.0)), each(0.0, 90.0, 180.0))
  pairs = [observe(mount, turn(x_axis, 30.0)), observe(mount, turn(z_axis, 30.0))]
  expect angle_apart(solve_rotation(pairs), mount.turn) < 1e-12
}
