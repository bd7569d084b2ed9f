// Checks the package from outside, against rules that are worked out here with matrices.

import handeye { MotionPair, Refusal, Settings, Station, solve }
import random { Rng }
import vectors { Vec3, vec3 }
import extra/space { Mat3, Pose, Quat }
import ./rig {
  angle_apart, is_close, observe, random_pose, random_pairs, random_vector, turn, with_noise,
  with_scaled_quaternion, x_axis, y_axis, z_axis,
}

fn angle_by_trace(m: Mat3<F64>) -> F64 {
  ((m.x.x + m.y.y + m.z.z - 1.0) / 2.0).clamp(-1.0, 1.0).acos()
}

fn degrees_turned(pose: Pose<F64>) -> F64 { angle_by_trace(Mat3.from_quat(pose.turn)).to_degrees() }

fn degrees_between_axes(a: Pose<F64>, b: Pose<F64>) -> F64 {
  [u, v] = [a, b].map(pose => {
    m = Mat3.from_quat(pose.turn)
    vec3(m.y.z - m.z.y, m.z.x - m.x.z, m.x.y - m.y.x)
  }) else panic("there are two")

  min(u.dot(v).abs() / (u.length() * v.length()), 1.0).acos().to_degrees()
}

test "the lists and the refusals follow the spec's words" (seed: u32) {
  // The turns are near the minimum angle, and their axes are near the least separation.
  var rng = random.new(seed)
  mount = random_pose(edit rng)
  exact = List.filled_by(
    rng.below(7),
    _ => observe(mount, turn(z_axis + random_vector(edit rng) * 0.1, 24.0 * rng.float() - 12.0)),
  )
  pairs = with_noise(edit rng, exact, 0.3, 0.001)

  var kept = List<Int>(), rejected = List<Int>()
  for index, pair in pairs {
    is_small = degrees_turned(pair.flange) < 5.0 or degrees_turned(pair.camera) < 5.0
    if is_small { rejected.push(index) } else { kept.push(index) }
  }

  is_solvable = kept.any(i => kept.any(j => {
    degrees_between_axes(pairs[i].flange, pairs[j].flange) > 10.0
      and degrees_between_axes(pairs[i].camera, pairs[j].camera) > 10.0
  }))

  calibration = solve(pairs) catch refusal {
    expect not is_solvable
    expect refusal.cause == if kept.size < 2 { :too_few_pairs } else { :axes_too_close }
    expect refusal.kept == kept and refusal.rejected.map(each => each.index) == rejected
    return
  }

  expect is_solvable
  expect calibration.kept == kept and calibration.rejected.map(each => each.index) == rejected
}

expect handeye.unit_tolerance == 1e-12

test "the rotation has unit length, and its real part isn't negative" (seed: u32) {
  var rng = random.new(seed)
  mount = turn(random_vector(edit rng), each(0.0, 100.0, 179.99, 180.0, 180.01, 260.0))
  pairs = with_noise(edit rng, random_pairs(edit rng, mount, 3), each(0.0, 0.1), 0.0)
  [x, y, z, w] = solve(pairs).rotation.parts
  expect (x * x + y * y + z * z + w * w).is_near(1.0, 1e-12)
  expect w >= 0.0
}

// Multiplies the quaternion by a factor of either sign, from 0.001 to 1,000 in size.
fn rescaled(edit rng: Rng, pose: Pose<F64>) -> Pose<F64> {
  sign = if rng.chance(0.5) { 1.0 } else { -1.0 }
  with_scaled_quaternion(pose, sign * 1000.0.pow(2.0 * rng.float() - 1.0))
}

test "the camera is found where it is, whatever length each quaternion has" (seed: u32) {
  var rng = random.new(seed)
  mount = random_pose(edit rng)
  board = random_pose(edit rng)
  flanges = List.filled_by(10, _ => random_pose(edit rng))
  stations = flanges.map(flange => Station {
    flange: rescaled(edit rng, flange),
    board: rescaled(edit rng, flange.times(mount).inverse().times(board)),
  })

  calibration = solve(List.filled_by(9, i => {
    MotionPair { flange, camera, .. } = MotionPair.between(stations[i], stations[i + 1])
    MotionPair { flange: rescaled(edit rng, flange), camera: rescaled(edit rng, camera) }
  }))

  for i, station in stations {
    camera = calibration.camera_pose(station.flange)
    expect is_close(camera, flanges[i].times(mount))
    expect camera.turn.parts.map(part => part * part).sum().is_near(1.0, 1e-12)
  }
}

test "a flange pose that's invalid puts the camera nowhere" {
  calibration = solve([x_axis, y_axis].map(axis => observe(turn(z_axis, 20.0), turn(axis, 40.0))))
  good = turn(x_axis, 30.0)
  camera = calibration.camera_pose(
    each(with_scaled_quaternion(good, each(0.0, 1e-170, 1e160, F64.nan())), Pose {
      ..good,
      at: vec3(0.0, F64.infinity(), 0.0),
    })
  )

  expect camera.turn.parts.all(part => part.is_nan())
  expect camera.at.x.is_nan() and camera.at.y.is_nan() and camera.at.z.is_nan()
}

test "residuals agree with a product of matrices" (seed: u32) {
  var rng = random.new(seed)
  pairs = with_noise(edit rng, random_pairs(edit rng, random_pose(edit rng), 5), 1.0, 0.01)
  calibration = solve(pairs)
  mount = calibration.mount().to_affine()
  for index, pair in pairs {
    left = pair.flange.to_affine().times(mount)
    right = mount.times(pair.camera.to_affine())
    residual = calibration.residuals[index] else panic("every pair is valid")
    expect residual.angle.is_near(angle_by_trace(left.linear.transpose().times(right.linear)), 1e-7)
    expect residual.distance.is_near((left.at - right.at).length(), 1e-12)
  }
}

test "a pair that was measured wrongly has the largest residual" (seed: u32) {
  var rng = random.new(seed)
  var pairs = with_noise(edit rng, random_pairs(edit rng, random_pose(edit rng), 20), 0.05, 0.0002)
  wrong = rng.below(pairs.size)
  pairs[wrong].camera = pairs[wrong].camera.times(turn(random_vector(edit rng), 4.0))
  expect solve(pairs).residuals.find_max_by(each => each?.angle else panic("every pair is valid"))
    == wrong
}

test "no one pair outweighs thirty good ones, however wrong it is" (seed: u32) {
  set_time_limit(120s)
  var rng = random.new(seed)
  mount = random_pose(edit rng)
  shortest = [60.0, 150.0, 180.0][rng.below(3)]
  good = List.filled_by(31, _ => {
    move = turn(random_vector(edit rng), shortest + (180.0 - shortest) * rng.float())
    observe(mount, Pose { ..move, at: random_vector(edit rng) * 0.2 })
  })

  for wrong in 0..good.size {
    var pairs = copy good
    error = turn(random_vector(edit rng), 30.0 + 150.0 * rng.float())
    pairs[wrong].camera = pairs[wrong].camera.times(error)

    calibration = solve(pairs)
    expect angle_apart(calibration.rotation, mount.turn).to_degrees() < 15.0
    expect calibration.residuals.find_max_by(each => each?.angle else panic("it's valid")) == wrong
  }
}

test "noisy turns of every size give nearly the true mount" (seed: u32) {
  var rng = random.new(seed)
  mount = random_pose(edit rng)
  exact = List.filled_by(24, i => {
    move = random_pose(edit rng)
    observe(
      mount,
      if i % 2 == 0 { move } else { Pose { ..turn(random_vector(edit rng), 180.0), at: move.at } },
    )
  })

  calibration = solve(with_noise(edit rng, exact, 0.2, 0.001))
  expect angle_apart(calibration.rotation, mount.turn).to_degrees() < 0.2
  expect (calibration.offset - mount.at).length() < 0.002
}

test "a camera at the flange's origin is solved from turns on the spot" (seed: u32) {
  var rng = random.new(seed)
  mount = Pose { ..random_pose(edit rng), at: Vec3.zero() }
  exact = [x_axis, y_axis, z_axis].map(axis => observe(mount, turn(axis, 60.0)))
  expect is_close(solve(exact).mount(), mount)
  expect is_close(solve(with_noise(edit rng, exact, 0.1, 0.0)).mount(), mount, 0.01)
}

// The two sound pairs get most runs past the refusals, so that the solver meets the odd numbers.
test "no numbers make it panic or return a NaN" (odd: List<MotionPair>, settings: Settings) {
  pairs = odd + [x_axis, y_axis].map(axis => observe(turn(z_axis, 20.0), turn(axis, 140.0)))
  calibration = solve(pairs, settings) catch refusal {
    expect refusal.kept.size + refusal.rejected.size == pairs.size
    return
  }

  expect calibration.rotation.parts.map(part => part * part).sum().is_near(1.0, 1e-12)
  for index in calibration.kept {
    expect calibration.residuals[index] is some(residual)
      and residual.angle.is_finite()
      and not residual.distance.is_nan()
  }
}

// A NaN would pass a caller's test such as `residual.distance > limit`, and hide a wild pair.
test "a set-aside pair's residual shows that it's wild, however far out it is" (seed: u32) {
  var rng = random.new(seed)
  mount = random_pose(edit rng)
  far = random_vector(edit rng).map(part => part / part.abs()) * each(1e200, F64.max_value())
  wild = Pose { ..turn(random_vector(edit rng), 1.0), at: far }
  pairs =
    random_pairs(edit rng, mount, 2) + [MotionPair { flange: turn(x_axis, 1.0), camera: wild }]
  expect solve(pairs).residuals[2] is some(residual) and residual.distance > 1e199
}

test "the order of the pairs doesn't change the mount" (seed: u32) {
  var rng = random.new(seed)
  var pairs = with_noise(edit rng, random_pairs(edit rng, random_pose(edit rng), 50), 0.5, 0.001)
  mount = solve(pairs).mount()
  rng.shuffle(edit pairs)
  expect is_close(solve(pairs).mount(), mount, 1e-8)
}

test "axes that are barely apart give nearly the true mount, or else a refusal" (seed: u32) {
  var rng = random.new(seed)
  mount = random_pose(edit rng)
  frame = each(turn(z_axis, 0.0), turn(x_axis, 89.0), random_pose(edit rng)).turn
  radians = each(1e-2, 1e-4, 1e-5, 1e-6, 1e-7, 1e-8)
  pairs = [z_axis, vec3(radians, 0.0, 1.0)].map(axis => {
    observe(mount, Pose { ..turn(frame.rotate(axis), 40.0), at: random_vector(edit rng) * 0.2 })
  })

  calibration = solve(pairs, Settings { axis_separation: 1e-10 }) catch refusal {
    expect refusal.cause == :ill_conditioned and radians < 1e-5
    return
  }

  expect radians >= 1e-5 and is_close(calibration.mount(), mount, 1e-14 / (radians * radians))
}

test "noise never picks between two mounts that half turns allow" (seed: u32) {
  // The half turn's axis is tilted by up to 8° from where the two would fit equally well.
  var rng = random.new(seed)
  mount = random_pose(edit rng)
  tilt = if rng.chance(0.5) { 0.0 } else { 0.14 * rng.float() }
  moves = [turn(z_axis, 20.0 + 160.0 * rng.float()), turn(x_axis + z_axis * tilt, 180.0)]
  pairs = with_noise(edit rng, moves.map(move => observe(mount, move)), 0.2, 0.0)

  calibration = solve(pairs) catch refusal {
    expect refusal.cause == :ambiguous_half_turns
    return
  }

  expect tilt > 0.0 and angle_apart(calibration.rotation, mount.turn).to_degrees() < 10.0
}
