import random
import /tests/rig { observe, random_pairs, random_pose, turn, z_axis }

test "exact pairs give the true offset" (seed: u32) {
  var rng = random.new(seed)
  mount = random_pose(edit rng)
  pairs = random_pairs(edit rng, mount, each(2, 3, 20))
  expect solve_offset(pairs, mount.turn) is some(offset) and (offset - mount.at).length() < 1e-12
}

test "turns about one axis give no offset" {
  mount = turn(z_axis, 0.0)
  pairs = [observe(mount, turn(z_axis, 30.0)), observe(mount, turn(z_axis, -70.0))]
  expect solve_offset(pairs, mount.turn) is none
}
