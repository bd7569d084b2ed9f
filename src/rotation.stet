// Solves the mounting rotation in closed form. It's the rotation that takes each camera motion's
// rotation vector to the flange motion's.

import math { pi, tau }
import vectors { Vec3, vec3 }
import extra/space { Mat3, Pose, Quat }
import ./linear { LeastSquares }
import ./motion { MotionPair, turn_angle }
import ./residual { residual_of }

// A rotation vector reverses as its turn passes 180°, so noise can leave a pair's two vectors
// pointing opposite ways. A turn longer than this is always read both ways.
const near_half_turn = 150.0.to_radians()

// The rotation vectors of a pair's two motions.
data Turns { flange: Vec3<F64>, camera: Vec3<F64> }

// The pairs are normalized, and turn about at least two separate axes. Returns none if half turns
// leave a second rotation that no pair tells from the best one by more than `margin`.
pub fn solve_rotation(pairs: [MotionPair], margin: F64) -> Quat<F64>? {
  require pairs.size >= 2

  claim never panics
  claim if result is none {
    any pair in pairs { is_near_half_turn(pair.flange, margin) }
  }

  if allow_two_mounts(pairs.map(pair => pair.flange), margin) { return none }

  candidates = candidate_rotations(pairs.map(turns_of), margin)
  if candidates is [only] { return only }
  candidates.min_by(each => misfit(pairs, each)) else panic("every turn has a reading")
}

// This is a matter of the flange's moves alone, and errors in the camera's could only hide it. So
// it solves for a perfect camera that's mounted square, where any other answer is a second mount.
fn allow_two_mounts(flanges: [Pose<F64>], margin: F64) -> Bool {
  require flanges.size >= 2

  claim if result {
    any flange in flanges { is_near_half_turn(flange, margin) }
  }

  turns = flanges.map(flange => turns_of(MotionPair { flange, camera: flange }))
  changes = candidate_rotations(turns, margin)
  changes.size > 1 and changes.any(change => is_rival(flanges, change, margin))
}

// A turn's two readings differ by twice what it's short of 180°, so a wide margin takes in more.
fn longest_plain_turn(margin: F64) -> F64 { min(near_half_turn, pi - margin / 2.0) }

// The pose turns by over 150°, or is within half of the margin of 180°.
pub spec fn is_near_half_turn(pose: Pose<F64>, margin: F64) -> Bool {
  not (turn_angle(pose) <= min(150.0.to_radians(), pi - margin / 2.0))
}

// Two turns about separate axes fix a rotation. So each way to read two of them gives a guess,
// which then says how to read the rest.
fn candidate_rotations(turns: [Turns], margin: F64) -> List<Quat<F64>> {
  claim result.size >= 1
  claim if turns.all(each => each.camera.length() <= longest_plain_turn(margin)) {
    result.size == 1
  }

  both_ways_above = longest_plain_turn(margin)
  longest = turns.max_by(each => each.flange.length()) else panic("there are two pairs or more")
  across = turns.max_by(each => each.flange.cross(longest.flange).length())
    else panic("there are two pairs or more")

  var candidates = List<Quat<F64>>()
  for first in longest.readings(both_ways_above) {
    for second in across.readings(both_ways_above) {
      guess = best_fit([first, second])
      candidates.push(best_fit(turns.map(each => each.reading_nearest(guess, both_ways_above))))
    }
  }

  candidates
}

// A camera turn of 179° is also one of 181° about the opposite axis.
fn Turns.readings(self, both_ways_above: F64) -> List<Turns> {
  angle = @camera.length()
  if angle <= both_ways_above { return [self] }
  [self, Turns { ..self, camera: @camera * ((angle - tau) / angle) }]
}

fn Turns.reading_nearest(self, rotation: Quat<F64>, both_ways_above: F64) -> Turns {
  nearest =
    @readings(both_ways_above).min_by(each => (rotation.rotate(each.camera) - each.flange).length())
  nearest else panic("every turn has a reading")
}

// The sum of the squared residual angles, which is the same however the turns are read.
fn misfit(pairs: [MotionPair], rotation: Quat<F64>) -> F64 {
  mount = Pose { turn: rotation, at: Vec3.zero() }
  pairs.map(pair => residual_of(pair, mount).angle.powi(2)).sum()
}

// Returns whether turning the mount by `change` gives a quite different one that explains every
// flange turn about as well. A change that's symmetric in that way is always a half turn, so
// anything under a quarter turn is the same answer, reached from another guess.
fn is_rival(flanges: [Pose<F64>], change: Quat<F64>, margin: F64) -> Bool {
  angle_of(change) > pi / 2.0 and flanges.all(flange => {
    turn = flange.turn
    angle_of(turn.times(change).inverse().times(change.times(turn))) <= margin
  })
}

fn angle_of(rotation: Quat<F64>) -> F64 { rotation.to_rotation_vector().length() }

fn turns_of(pair: MotionPair) -> Turns {
  Turns {
    flange: pair.flange.turn.to_rotation_vector(),
    camera: pair.camera.turn.to_rotation_vector(),
  }
}

// Returns the rotation with the least sum of squared errors, by Horn's method. A longer turn counts
// for more, as it should, since noise moves its axis less.
fn best_fit(turns: [Turns]) -> Quat<F64> {
  var sums = Mat3<F64> { x: Vec3.zero(), y: Vec3.zero(), z: Vec3.zero() }
  for each in turns {
    sums.x += each.flange * each.camera.x
    sums.y += each.flange * each.camera.y
    sums.z += each.flange * each.camera.z
  }

  Mat3 { x, y, z } = sums
  parts = linear.top_eigenvector([
    [x.x - y.y - z.z, x.y + y.x, z.x + x.z, y.z - z.y],
    [x.y + y.x, y.y - x.x - z.z, y.z + z.y, z.x - x.z],
    [z.x + x.z, y.z + z.y, z.z - x.x - y.y, x.y - y.x],
    [y.z - z.y, z.x - x.z, x.y - y.x, x.x + y.y + z.z],
  ])

  corrected(turns, Quat { parts })
}

// Where the axes are close, the sums above lose twice as many digits as the turns themselves would,
// and the offset then magnifies that. One linear step on the errors that remain wins them back.
fn corrected(turns: [Turns], rotation: Quat<F64>) -> Quat<F64> {
  var problem = LeastSquares<3>.new()
  for each in turns {
    turned = rotation.rotate(each.camera)
    error = each.flange - turned
    problem.add([0.0, turned.z, -turned.y], error.x)
    problem.add([-turned.z, 0.0, turned.x], error.y)
    problem.add([turned.y, -turned.x, 0.0], error.z)
  }

  // Whether the axes are too close to solve at all is left to `solve_offset`.
  [x, y, z] = problem.solve() else return rotation
  Quat.from_rotation_vector(vec3(x, y, z)).times(rotation)
}
