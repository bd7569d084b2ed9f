// Half turns are where a wrong mount can fit well, so these tests are crowded with them.

import handeye { MotionPair, Refusal, solve }
import random { Rng }
import vectors { Vec3, vec3 }
import extra/space { Pose }
import ./rig {
  is_close, observe, random_pose, random_vector, turn, with_noise, x_axis, y_axis, z_axis,
}

data Move { axis: Vec3<F64>, degrees: F64 }

// Any two of these are either the same line or at least 30° apart, and many are perpendicular.
const axes = [x_axis, -x_axis, y_axis, z_axis, -z_axis, vec3(1.0, 1.0, 0.0), vec3(1.0, 2.0, 3.0)]
const angles = [180.0, 180.0, 180.0, 170.0, 90.0, 30.0]

fn random_moves(edit rng: Rng) -> List<Move> {
  List.filled_by(2 + rng.below(5), _ => Move {
    axis: axes[rng.below(axes.size)],
    degrees: angles[rng.below(angles.size)],
  })
}

fn measure(edit rng: Rng, mount: Pose<F64>, moves: [Move]) -> List<MotionPair> {
  moves.map(move => observe(mount, Pose {
    ..turn(move.axis, move.degrees),
    at: random_vector(edit rng) * 0.2,
  }))
}

fn is_along(move: Move, line: Vec3<F64>) -> Bool { move.axis.cross(line).length() == 0.0 }

// A second mount fits exactly when there's a line such that every move is either a turn about it,
// or a half turn at right angles to it. That line is one of the axes, or is square to two of them.
fn fit_two_mounts(moves: [Move]) -> Bool {
  lines = moves.map(move => move.axis) + moves.map(move => move.axis.cross(moves[0].axis))
  lines.any(
    line => line.length() > 0.0 and moves.all(move => {
      is_along(move, line) or (move.degrees == 180.0 and move.axis.dot(line) == 0.0)
    })
  )
}

test "the true mount is returned unless the geometry allows another" (seed: u32) {
  var rng = random.new(seed)
  mount = random_pose(edit rng)
  moves = random_moves(edit rng)
  noise = each(0.0, 0.2)
  pairs = with_noise(edit rng, measure(edit rng, mount, moves), noise, noise * 0.005)

  if moves.all(move => is_along(move, moves[0].axis)) {
    expect solve(pairs) fails Refusal { cause: :axes_too_close, .. }
  } else if fit_two_mounts(moves) {
    expect solve(pairs) fails Refusal { cause: :ambiguous_half_turns, .. }
  } else {
    expect is_close(solve(pairs).mount(), mount, if noise == 0.0 { 1e-11 } else { 0.1 })
  }
}

test "one pair settles many half turns, wherever it is in the list" (seed: u32) {
  var rng = random.new(seed)
  mount = random_pose(edit rng)
  var moves =
    List.filled_by(12, i => Move { axis: [x_axis, y_axis, z_axis][i % 3], degrees: 180.0 })
  expect solve(measure(edit rng, mount, moves)) fails Refusal { cause: :ambiguous_half_turns, .. }

  moves.insert(each(0, 5, 12), Move { axis: vec3(1.0, 2.0, 3.0), degrees: 10.0 })
  expect is_close(solve(measure(edit rng, mount, moves)).mount(), mount)
}

test "translations that favor one of two mounts don't settle it" {
  mount = Pose { ..turn(y_axis, 30.0), at: vec3(0.1, 0.2, 0.3) }
  moves = [Pose { ..turn(z_axis, 90.0), at: x_axis }, Pose { ..turn(x_axis, 180.0), at: x_axis }]
  expect solve(moves.map(move => observe(mount, move))) fails Refusal {
    cause: :ambiguous_half_turns,
    ..,
  }
}

test "a half turn that the camera measured wrongly doesn't settle the other half turns" {
  mount = turn(y_axis, 30.0)
  var pairs = [
    turn(z_axis, 90.0),
    turn(z_axis, 40.0),
    turn(x_axis, 180.0),
    turn(y_axis, 180.0),
  ].map(move => observe(mount, move))
  pairs.push(MotionPair {
    ..observe(mount, turn(vec3(1.0, -1.0, 1.0), 100.0)),
    flange: turn(x_axis, 180.0),
  })

  expect solve(pairs) fails Refusal { cause: :ambiguous_half_turns, .. }
}

test "no wrong measurement by the camera changes whether two mounts fit" (seed: u32) {
  var rng = random.new(seed)
  mount = random_pose(edit rng)
  moves = random_moves(edit rng)
  if moves.all(move => is_along(move, moves[0].axis)) { return }

  // Each move is made twice, so the camera still sees separate axes.
  var pairs = measure(edit rng, mount, moves + moves)
  wrong = rng.below(pairs.size)
  pairs[wrong].camera = turn(random_vector(edit rng), 10.0 + 170.0 * rng.float())

  if fit_two_mounts(moves) {
    expect solve(pairs) fails Refusal { cause: :ambiguous_half_turns, .. }
  } else {
    expect solve(pairs).kept.size == pairs.size
  }
}

test "one misread board among sixty long turns doesn't flip the mount" {
  var rng = random.new(7)
  mount = random_pose(edit rng)
  moves = List.filled_by(60, i => Move {
    axis: random_vector(edit rng),
    degrees: if i == 0 { 175.0 } else { 160.0 },
  })

  // A detector can take a chessboard to be upside down.
  var pairs = measure(edit rng, mount, moves)
  pairs[0].camera = pairs[0].camera.times(turn(z_axis, 180.0))

  calibration = solve(pairs)
  expect is_close(calibration.mount(), mount, 0.1)
  expect calibration.residuals.find_max_by(each => each?.angle else panic("it's valid")) == 0
}
