// Solves the mounting rotation in closed form. It's the rotation that takes each camera motion's
// rotation vector to the flange motion's.

import math { pi, tau }
import vectors { Vec3, vec3 }
import extra/space { Mat3, Pose, Quat }
import ./linear { LeastSquares }
import ./motion { MotionPair, turn_angle }

// A rotation vector reverses as its turn passes 180°, so noise can leave a pair's two vectors
// pointing opposite ways. A turn longer than this is always read both ways.
const near_half_turn = 150.0.to_radians()

// Every rotation is within 63° of one of these, which is near enough to read all the half turns
// the right way. A guess that was taken from a few pairs would be lost if one of them was wrong.
const guesses = cube_rotations()

// The rotation vectors of a pair's two motions.
data Turns { flange: Vec3<F64>, camera: Vec3<F64> }

// The pairs are normalized, and turn about at least two separate axes. Returns none if half turns
// leave a second rotation that no pair tells from the best one by more than `margin`.
pub fn solve_rotation(pairs: [MotionPair], margin: F64) -> Quat<F64>? {
  require pairs.size >= 2

  claim never panics
  claim if result is none {
    any pair in pairs { is_near_half_turn(pair.flange, margin) }
  }

  if allow_two_mounts(pairs.map(pair => pair.flange), margin) { return none }
  best_rotation(pairs, longest_plain_turn(margin))
}

// Returns the rotation that fits the normalized pairs best, even if another fits about as well.
pub fn best_rotation(pairs: [MotionPair], both_ways_above: F64 = near_half_turn) -> Quat<F64> {
  candidates = candidate_rotations(pairs.map(turns_of), both_ways_above)
  if candidates is [only] { return only }
  candidates.min_by(each => misfit(pairs, each)) else panic("every turn has a reading")
}

// Returns a rotation that fits two normalized pairs, in a small part of `best_rotation`'s time. It
// leaves all of the error between their axes to the second. Returns none if the first doesn't turn.
pub fn rough_rotation(first: MotionPair, second: MotionPair) -> Quat<F64>? {
  var candidates = List<Quat<F64>>()
  for a in turns_of(first).readings() {
    for b in turns_of(second).readings() { candidates.push(try aligning(a, b)) }
  }

  if candidates is [only] { return only }
  candidates.min_by(each => misfit([first, second], each))
}

// Lines up the first pair's axes, and then twists about them to bring the second's closest.
fn aligning(first: Turns, second: Turns) -> Quat<F64>? {
  swing = try Quat.rotation_between(first.camera, first.flange)
  axis = first.flange.normalize_or_zero()
  (from, to) = (axis.cross(swing.rotate(second.camera)), axis.cross(second.flange))
  twist = from.cross(to).dot(axis).atan2(from.dot(to))
  Quat.from_rotation_vector(axis * twist).times(swing)
}

// This is a matter of the flange's moves alone, and errors in the camera's could only hide it. So
// it solves for a perfect camera that's mounted square, where any other answer is a second mount.
fn allow_two_mounts(flanges: [Pose<F64>], margin: F64) -> Bool {
  claim if result {
    any flange in flanges { is_near_half_turn(flange, margin) }
  }

  both_ways_above = longest_plain_turn(margin)
  if flanges.all(flange => turn_angle(flange) <= both_ways_above) { return false }

  // A change that reverses no half turn is the same answer, or a twist about axes that are close.
  turns = flanges.map(flange => turns_of(MotionPair { flange, camera: flange }))
  candidate_rotations(turns, both_ways_above).any(change => {
    turns.any(each => each.is_reversed_by(change, both_ways_above))
      and explains_all(flanges, change, margin)
  })
}

// A turn's two readings differ by twice what it's short of 180°, so a wide margin takes in more.
fn longest_plain_turn(margin: F64) -> F64 { min(near_half_turn, pi - margin / 2.0) }

// The pose turns by over 150°, or is within half of the margin of 180°.
pub spec fn is_near_half_turn(pose: Pose<F64>, margin: F64) -> Bool {
  not (turn_angle(pose) <= min(150.0.to_radians(), pi - margin / 2.0))
}

// Each guess says how to read the half turns, and leads to the rotation that best fits that
// reading.
fn candidate_rotations(turns: [Turns], both_ways_above: F64) -> List<Quat<F64>> {
  claim result.size >= 1

  if turns.all(each => each.camera.length() <= both_ways_above) { return [best_fit(turns)] }
  guesses.map(guess => best_fit(turns.map(each => each.as_read_by(guess, both_ways_above))))
}

// Returns the 24 rotations that leave a cube in place: six faces on top, each four ways around.
fn cube_rotations() -> List<Quat<F64>> {
  var rotations = List<Quat<F64>>()
  for (x, y) in [(0.0, 0.0), (1.0, 0.0), (2.0, 0.0), (3.0, 0.0), (0.0, 1.0), (0.0, 3.0)] {
    for z in [0.0, 1.0, 2.0, 3.0] {
      rotations.push(quarter_turns(vec3(x, y, 0.0)).times(quarter_turns(vec3(0.0, 0.0, z))))
    }
  }

  rotations
}

fn quarter_turns(count: Vec3<F64>) -> Quat<F64> { Quat.from_rotation_vector(count * (pi / 2.0)) }

// A camera turn of 179° is also one of 181° about the opposite axis. This takes the reading that
// `rotation` points the same way as the flange's turn.
fn Turns.as_read_by(self, rotation: Quat<F64>, both_ways_above: F64) -> Turns {
  if @is_reversed_by(rotation, both_ways_above) { @reversed() } else { self }
}

fn Turns.readings(self) -> List<Turns> {
  if @camera.length() > near_half_turn { [self, @reversed()] } else { [self] }
}

fn Turns.reversed(self) -> Turns {
  angle = @camera.length()
  Turns { ..self, camera: @camera * ((angle - tau) / angle) }
}

fn Turns.is_reversed_by(self, rotation: Quat<F64>, both_ways_above: F64) -> Bool {
  @camera.length() > both_ways_above and rotation.rotate(@camera).dot(@flange) < 0.0
}

// The sum of the squared residual angles, which is the same however the turns are read.
fn misfit(pairs: [MotionPair], rotation: Quat<F64>) -> F64 {
  pairs.map(pair => angle_missed(pair.flange, pair.camera, rotation).powi(2)).sum()
}

// Returns whether turning the mount by `change` gives one that explains every flange turn about as
// well.
fn explains_all(flanges: [Pose<F64>], change: Quat<F64>, margin: F64) -> Bool {
  flanges.all(flange => angle_missed(flange, flange, change) <= margin)
}

// The angle by which two motions disagree, if the camera is mounted with this rotation.
fn angle_missed(flange: Pose<F64>, camera: Pose<F64>, rotation: Quat<F64>) -> F64 {
  by_flange = flange.turn.times(rotation)
  by_flange.inverse().times(rotation.times(camera.turn)).to_rotation_vector().length()
}

fn turns_of(pair: MotionPair) -> Turns {
  Turns {
    flange: pair.flange.turn.to_rotation_vector(),
    camera: pair.camera.turn.to_rotation_vector(),
  }
}

// Returns the rotation with the least sum of squared errors, by Horn's method. A longer turn counts
// for more, as it should, since noise moves its axis less.
fn best_fit(turns: [Turns]) -> Quat<F64> {
  var sums = Mat3<F64> { x: Vec3.zero(), y: Vec3.zero(), z: Vec3.zero() }
  for each in turns {
    sums.x += each.flange * each.camera.x
    sums.y += each.flange * each.camera.y
    sums.z += each.flange * each.camera.z
  }

  Mat3 { x, y, z } = sums
  parts = linear.top_eigenvector([
    [x.x - y.y - z.z, x.y + y.x, z.x + x.z, y.z - z.y],
    [x.y + y.x, y.y - x.x - z.z, y.z + z.y, z.x - x.z],
    [z.x + x.z, y.z + z.y, z.z - x.x - y.y, x.y - y.x],
    [y.z - z.y, z.x - x.z, x.y - y.x, x.x + y.y + z.z],
  ])

  corrected(turns, Quat { parts })
}

// Where the axes are close, the sums above lose twice as many digits as the turns themselves would,
// and the offset then magnifies that. One linear step on the errors that remain wins them back.
fn corrected(turns: [Turns], rotation: Quat<F64>) -> Quat<F64> {
  var problem = LeastSquares<3>.new()
  for each in turns {
    turned = rotation.rotate(each.camera)
    error = each.flange - turned
    problem.add([0.0, turned.z, -turned.y], error.x)
    problem.add([-turned.z, 0.0, turned.x], error.y)
    problem.add([turned.y, -turned.x, 0.0], error.z)
  }

  // Whether the axes are too close to solve at all is left to `solve_offset`.
  [x, y, z] = problem.solve() else return rotation
  Quat.from_rotation_vector(vec3(x, y, z)).times(rotation)
}
