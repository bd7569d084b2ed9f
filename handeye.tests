import random
import vectors { vec3 }
import /tests/rig {
  is_close, observe, random_pairs, random_pose, random_vector, turn, with_noise,
  with_scaled_quaternion, x_axis, y_axis, z_axis,
}

const skewed_mount = Pose { ..turn(vec3(1.0, -2.0, 0.5), 100.0), at: vec3(0.04, -0.02, 0.11) }

fn exact_pair(axis: Vec3<F64>, degrees: F64) -> MotionPair {
  observe(skewed_mount, Pose { ..turn(axis, degrees), at: vec3(0.1, 0.2, -0.05) })
}

fn refusal_text(pairs: [MotionPair], settings: Settings = Settings {}) -> Text {
  _ = solve(pairs, settings) catch refusal { return "{refusal}" }
  "solved"
}

test "exact pairs give the true mount" (seed: u32) {
  var rng = random.new(seed)
  mount = random_pose(edit rng)
  calibration = solve(random_pairs(edit rng, mount, each(2, 10)))
  expect is_close(calibration.mount(), mount, 1e-12)
  expect calibration.rejected.is_empty()
}

test "a case worked by hand" {
  // The camera is turned 90° about z, and sits 1 along the flange's x axis. The flange then turns
  // 90° on the spot, about z in one pair and about x in the other.
  pairs = [
    MotionPair {
      flange: turn(z_axis, 90.0),
      camera: Pose { ..turn(z_axis, 90.0), at: vec3(1.0, 1.0, 0.0) },
    },
    MotionPair { flange: turn(x_axis, 90.0), camera: turn(y_axis, -90.0) },
  ]

  calibration = solve(pairs)
  expect is_close(calibration.mount(), Pose { ..turn(z_axis, 90.0), at: x_axis })

  flange = Pose { ..turn(z_axis, 90.0), at: vec3(5.0, 0.0, 0.0) }
  expect is_close(calibration.camera_pose(flange), Pose {
    ..turn(z_axis, 180.0),
    at: vec3(5.0, 1.0, 0.0),
  })
}

test "a quaternion's sign and length don't matter" {
  factor = each(-1.0, 0.999, -3.0)
  (first, second) = (exact_pair(x_axis, 40.0), exact_pair(y_axis, 60.0))
  calibration = solve([
    MotionPair { ..first, flange: with_scaled_quaternion(first.flange, factor) },
    MotionPair { ..second, camera: with_scaled_quaternion(second.camera, factor) },
  ])

  expect is_close(calibration.mount(), skewed_mount)
  expect calibration.residuals.all(each => each is some(residual) and residual.distance < 1e-12)
}

test "the camera is placed rightly by a flange pose whose quaternion is 1% long" {
  calibration = solve([exact_pair(x_axis, 40.0), exact_pair(y_axis, 60.0)])
  flange = Pose { ..turn(x_axis, 120.0), at: vec3(0.5, 0.0, 0.3) }
  expect is_close(
    calibration.camera_pose(with_scaled_quaternion(flange, 1.01)),
    flange.times(skewed_mount),
  )
}

test "a quaternion that's too short to square exactly doesn't skew the mount" {
  // These factors' squares are subnormal, so they have only a few correct digits.
  factor = each(1e-158, 1e-160, 1e-161)
  (first, second) = (exact_pair(z_axis, 90.0), exact_pair(x_axis, 40.0))
  calibration = solve([
    MotionPair { ..first, flange: with_scaled_quaternion(first.flange, factor) },
    MotionPair { ..second, camera: with_scaled_quaternion(second.camera, factor) },
  ])

  expect is_close(calibration.mount(), skewed_mount, 1e-12)
}

test "pairs that are set aside don't move the mount by a bit" (seed: u32) {
  var rng = random.new(seed)
  good = random_pairs(edit rng, skewed_mount, 4)
  var mixed = copy good
  for _ in 0..6 {
    small = Pose {
      ..turn(random_vector(edit rng), 4.99 * rng.float()),
      at: random_vector(edit rng),
    }

    other = random_pose(edit rng)
    bad = if rng.chance(0.5) {
      MotionPair { flange: small, camera: other }
    } else {
      MotionPair { flange: other, camera: small }
    }

    mixed.insert(rng.below(mixed.size + 1), bad)
  }

  calibration = solve(mixed)
  expect calibration.kept.map(index => mixed[index]) == good
  expect calibration.mount() == solve(good).mount()
}

test "every pair that can be read gets a residual" {
  small = exact_pair(z_axis, 1.0)
  shifted = MotionPair { ..small, camera: Pose { ..small.camera, at: small.camera.at + x_axis } }
  invalid = MotionPair { ..small, camera: with_scaled_quaternion(small.camera, 0.0) }

  calibration = solve([shifted, exact_pair(x_axis, 40.0), invalid, exact_pair(y_axis, 40.0)])
  expect calibration.kept == [1, 3]
  expect calibration.rejected.map(each => each.index) == [0, 2]
  expect calibration.residuals.map(each => each?.distance.round_to(9))
    == [some(1.0), some(0.0), none, some(0.0)]
}

test "too few pairs are refused" {
  expect solve([]) fails Refusal { cause: :too_few_pairs, kept: [], rejected: [] }
  expect solve([exact_pair(x_axis, 40.0), exact_pair(y_axis, 4.0)]) fails Refusal {
    cause: :too_few_pairs,
    kept: [0],
    ..,
  }
}

test "a pair that's set aside doesn't count as a second axis" {
  pairs = [exact_pair(z_axis, 40.0), exact_pair(x_axis, 4.0), exact_pair(z_axis, -70.0)]
  expect refusal_text(pairs)
    == "the kept pairs turn about nearly the same axis, so add a turn about another (2 kept, 1 set aside)"
  expect is_close(solve(pairs, Settings { min_angle: 3.0.to_radians() }).mount(), skewed_mount)
}

test "the caller chooses how far apart the axes have to be" {
  pairs = [exact_pair(z_axis, 40.0), exact_pair(vec3(0.1, 0.0, 1.0), 40.0)]
  expect solve(pairs) fails Refusal { cause: :axes_too_close, .. }
  expect is_close(
    solve(pairs, Settings { axis_separation: 5.0.to_radians() }).mount(),
    skewed_mount,
  )
}

test "numbers that floats can't resolve are refused" {
  alike = [exact_pair(z_axis, 40.0), exact_pair(vec3(1e-9, 0.0, 1.0), 40.0)]
  expect solve(alike, Settings { axis_separation: 1e-10 }) fails Refusal {
    cause: :ill_conditioned,
    ..,
  }

  pair = exact_pair(x_axis, 10.0)
  huge = MotionPair { ..pair, flange: Pose { ..pair.flange, at: z_axis * F64.max_value() } }
  expect solve([huge, exact_pair(y_axis, 10.0)]) fails Refusal { cause: :ill_conditioned, .. }
}

test "half turns that fit two mounts are refused" {
  pairs: List<MotionPair> = [exact_pair(z_axis, 90.0), exact_pair(x_axis, 180.0)]
  expect solve(pairs) fails Refusal { cause: :ambiguous_half_turns, kept: [0, 1], .. }

  calibration = solve(pairs + [exact_pair(y_axis, 30.0)])
  expect calibration.kept == [0, 1, 2] and is_close(calibration.mount(), skewed_mount)
}

test "a refusal gives the first cause that applies, and its advice" {
  // This pair is too long to compute with, which only shows if no earlier cause applies.
  huge = exact_pair(z_axis, 10.0)
  pairs: List<MotionPair> = [
    MotionPair { ..huge, flange: Pose { ..huge.flange, at: x_axis * F64.max_value() } },
  ]

  expect refusal_text(pairs + [exact_pair(x_axis, 10.0)])
    == "the lengths are too large, or the turns too small or too alike, to compute with (2 kept, 0 set aside)"
  expect refusal_text(pairs + [exact_pair(x_axis, 180.0)])
    == "the half turns fit two different mounts, so add a shorter turn about another axis (2 kept, 0 set aside)"
  expect refusal_text(pairs + [exact_pair(z_axis, 180.0)])
    == "the kept pairs turn about nearly the same axis, so add a turn about another (2 kept, 0 set aside)"
  expect refusal_text(pairs + [exact_pair(z_axis, 1.0)])
    == "fewer than two pairs can be used, so add larger turns (1 kept, 1 set aside)"
}

test "the unit of length doesn't change the mount" (seed: u32) {
  factor = each(1000.0, 1e-100, 1e100)
  var rng = random.new(seed)
  pairs = with_noise(edit rng, random_pairs(edit rng, skewed_mount, 6), 0.5, 0.001)
  scaled = solve(pairs.map(pair => MotionPair {
    flange: Pose { ..pair.flange, at: pair.flange.at * factor },
    camera: Pose { ..pair.camera, at: pair.camera.at * factor },
  }))

  expect is_close(
    Pose { turn: scaled.rotation, at: scaled.offset / factor },
    solve(pairs).mount(),
    1e-7,
  )
}
