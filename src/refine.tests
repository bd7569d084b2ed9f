import random
import /tests/rig {
  angle_apart, is_close, observe, random_pairs, random_pose, random_vector, turn, with_noise,
  x_axis, y_axis, z_axis,
}
import ./offset { solve_offset }
import ./rotation { solve_rotation }

fn closed_form(pairs: [MotionPair]) -> Pose<F64> {
  rotation = solve_rotation(pairs, 0.1) else panic("there are no half turns")
  Pose { turn: rotation, at: solve_offset(pairs, rotation) else panic("the axes are apart") }
}

test "a poor start is led to the true mount" (seed: u32) {
  var rng = random.new(seed)
  mount = random_pose(edit rng)
  pairs = random_pairs(edit rng, mount, 6)
  error = Pose { ..turn(random_vector(edit rng), 20.0), at: random_vector(edit rng) * 0.1 }
  expect is_close(refine(pairs, mount.times(error)), mount, 1e-12)
}

test "the gradients are sound where a gap is exactly zero" {
  mount = Pose<F64>.identity()
  pairs = [observe(mount, turn(x_axis, 90.0)), observe(mount, turn(y_axis, 90.0))]
  expect gauss_newton_step(pairs, mount, estimate_noise(pairs, mount)) is some(step)
    and step.all(part => part.abs() < 1e-6)
  expect is_close(refine(pairs, mount), mount, 1e-15)
}

// This uses no gradients, so it checks the ones that the steps follow.
test "no nearby mount fits noisy pairs better" (seed: u32) {
  var rng = random.new(seed)
  exact = random_pairs(edit rng, random_pose(edit rng), each(8, 60))
  pairs = with_noise(edit rng, exact, 0.5, 0.001)
  start = closed_form(pairs)
  noise = estimate_noise(pairs, start)
  refined = refine(pairs, start)
  cost = cost_of(pairs, refined, noise)
  expect cost < cost_of(pairs, start, noise)

  for axis in [x_axis, y_axis, z_axis, -x_axis, -y_axis, -z_axis] {
    expect cost_of(pairs, refined.times(turn(axis, 1e-4)), noise) > cost
    expect cost_of(pairs, Pose { ..refined, at: refined.at + axis * 1e-6 }, noise) > cost
  }
}

test "pairs that contradict each other are never fitted worse than at the start" (seed: u32) {
  var rng = random.new(seed)
  pairs = List.filled_by(4, _ => MotionPair {
    flange: random_pose(edit rng),
    camera: random_pose(edit rng),
  })

  start = random_pose(edit rng)
  noise = estimate_noise(pairs, start)
  expect cost_of(pairs, refine(pairs, start), noise) <= cost_of(pairs, start, noise)
}

test "a step that overshoots is shortened" {
  var rng = random.new(each(13, 17, 18))
  pairs = List.filled_by(2, _ => MotionPair {
    flange: random_pose(edit rng),
    camera: random_pose(edit rng),
  })

  start = random_pose(edit rng)
  noise = estimate_noise(pairs, start)
  cost = cost_of(pairs, start, noise)
  step = gauss_newton_step(pairs, start, noise) else panic("the axes are apart")
  expect cost_of(pairs, stepped(start, step, noise), noise) > cost
  expect cost_of(pairs, refine(pairs, start), noise) < cost
}

// Settling takes dozens of steps here. The seeds are fixed, since some such pairs need far more
// than the 100 that are allowed.
test "pairs that contradict each other are still refined to the best fit nearby" {
  var rng = random.new(each(0..12))
  pairs = List.filled_by(4, _ => MotionPair {
    flange: random_pose(edit rng),
    camera: random_pose(edit rng),
  })

  start = random_pose(edit rng)
  noise = estimate_noise(pairs, start)
  refined = refine(pairs, start)
  cost = cost_of(pairs, refined, noise)
  for axis in [x_axis, y_axis, z_axis, -x_axis, -y_axis, -z_axis] {
    expect cost_of(pairs, refined.times(turn(axis, 0.1)), noise) > cost
    expect cost_of(pairs, Pose { ..refined, at: refined.at + axis * 1e-3 }, noise) > cost
  }
}

test "steady translations halve the error that noisy turns leave" {
  scale = each(1.0, 1e-4)
  var rng = random.new(1), before = vectors.vec2(0.0, 0.0), after = vectors.vec2(0.0, 0.0)
  for _ in 0..40 {
    mount = random_pose(edit rng)
    pairs = with_noise(edit rng, random_pairs(edit rng, mount, 12), 0.5 * scale, 0.0002 * scale)
    start = closed_form(pairs)
    refined = refine(pairs, start)
    before += vectors.vec2(angle_apart(start.turn, mount.turn), (start.at - mount.at).length())
    after += vectors.vec2(angle_apart(refined.turn, mount.turn), (refined.at - mount.at).length())
  }

  expect after.x < before.x / 2.0 and after.y < before.y / 2.0
}
