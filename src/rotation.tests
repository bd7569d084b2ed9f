import random
import vectors { vec3 }
import /tests/rig { angle_apart, observe, random_pairs, random_pose, turn, x_axis, y_axis, z_axis }

const margin = 5.0.to_radians()

fn is_solved(pairs: [MotionPair], mount: Pose<F64>, tolerance: F64) -> Bool {
  solve_rotation(pairs, margin) is some(found) and angle_apart(found, mount.turn) < tolerance
}

// A flange turn of 179.9° that the camera measures as `camera_degrees`.
fn half_turn(mount: Pose<F64>, axis: Vec3<F64>, camera_degrees: F64) -> MotionPair {
  MotionPair { ..observe(mount, turn(axis, camera_degrees)), flange: turn(axis, 179.9) }
}

test "exact pairs give the true rotation" (seed: u32) {
  var rng = random.new(seed)
  mount = random_pose(edit rng)
  pairs = random_pairs(edit rng, mount, each(2, 3, 20))
  expect is_solved(pairs, mount, 1e-12)
}

test "two exact pairs give the true rotation roughly too, even past a half turn" (seed: u32) {
  var rng = random.new(seed)
  mount = each(random_pose(edit rng), turn(x_axis, 0.0), turn(y_axis, 180.0))
  (plain, half) = (observe(mount, turn(x_axis, 30.0)), half_turn(mount, vec3(1.0, 0.0, 1.0), 180.1))
  [first, second] =
    each(random_pairs(edit rng, mount, 2), [plain, half], [half, plain]) else panic("there are two")
  expect rough_rotation(first, second) is some(found) and angle_apart(found, mount.turn) < 1e-9
}

test "a camera that's mounted square or upside down is no special case" {
  mount = turn(each(x_axis, y_axis, z_axis, vec3(1.0, 1.0, 0.0)), each(0.0, 90.0, 180.0))
  pairs = [observe(mount, turn(x_axis, 30.0)), observe(mount, turn(z_axis, 30.0))]
  expect is_solved(pairs, mount, 1e-12)
}

test "a half turn is used, whichever side of 180° the camera puts it" (seed: u32) {
  var rng = random.new(seed)
  mount = random_pose(edit rng)
  pairs = [
    half_turn(mount, x_axis, each(179.9, 180.0, 180.3, 183.0, 195.0, 209.0)),
    observe(mount, turn(vec3(1.0, 1.0, 0.0), 30.0)),
  ]
  expect is_solved(pairs, mount, 1e-12)
}

test "half turns alone are enough if their axes have no symmetry" (seed: u32) {
  var rng = random.new(seed)
  mount = random_pose(edit rng)
  axes = [x_axis, vec3(1.0, 1.0, 0.0), vec3(1.0, 0.0, 1.0), vec3(1.0, 2.0, 3.0)]
  pairs = axes.map(axis => half_turn(mount, axis, 179.7 + 0.6 * rng.float()))
  expect is_solved(pairs, mount, 1e-12)
}

test "half turns that fit two rotations give neither, until another turn decides" (seed: u32) {
  var rng = random.new(seed)
  mount = random_pose(edit rng)
  other = each(turn(z_axis, 90.0), turn(z_axis, 180.0), turn(vec3(1.0, 1.0, 0.0), 180.0))
  pairs: List<MotionPair> = [half_turn(mount, x_axis, each(179.9, 180.3)), observe(mount, other)]
  expect solve_rotation(pairs, margin) is none
  expect is_solved(pairs + [observe(mount, turn(vec3(1.0, 2.0, 3.0), 20.0))], mount, 1e-12)
}

test "a turn that's clearly short of a half turn isn't ambiguous" (seed: u32) {
  var rng = random.new(seed)
  mount = random_pose(edit rng)
  pairs = [observe(mount, turn(x_axis, 177.0)), observe(mount, turn(z_axis, 90.0))]
  expect is_solved(pairs, mount, 1e-12)
  expect solve_rotation(pairs, 7.0.to_radians()) is none
}

test "a pair that tells two mounts apart by exactly the margin doesn't settle it" {
  // Every mount explains a pair that doesn't turn, so it tells them apart by exactly 0.
  expect explains_all([turn(z_axis, 0.0)], turn(x_axis, 180.0).turn, 0.0)
}

test "turns about close axes aren't taken for half turns that fit two mounts" (seed: u32) {
  // Any twist about z explains these to within the margin, but it reverses none of them.
  var rng = random.new(seed)
  moves = [
    (vec3(0.2, 0.0, 1.0), 6.0),
    (z_axis, 150.0),
    (vec3(0.003, -0.017, 1.0), 176.0),
    (vec3(0.0, -0.004, 1.0), 178.0),
    (vec3(-0.006, -0.016, 1.0), 180.0),
  ]
  for frame in [Quat.identity(), random_pose(edit rng).turn] {
    expect not allow_two_mounts(
      moves.map(((axis, degrees)) => turn(frame.rotate(axis), degrees)),
      margin,
    )
  }
}

test "every rotation is within 63° of a guess" (seed: u32) {
  var rng = random.new(seed)
  for _ in 0..100 {
    rotation = random_pose(edit rng).turn
    expect guesses.any(guess => angle_apart(guess, rotation).to_degrees() < 63.0)
  }
}

test "both readings of a turn are the same rotation" {
  pair = observe(turn(y_axis, 40.0), turn(x_axis, 160.0))
  first = turns_of(pair)
  second = first.as_read_by(turn(y_axis, 220.0).turn, near_half_turn)
  expect first.camera.dot(second.camera) < 0.0
  expect angle_apart(Quat.from_rotation_vector(second.camera), pair.camera.turn) < 1e-14
}
