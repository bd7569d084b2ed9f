// Refines the rotation and the offset together, by the Gauss-Newton method. The closed form takes
// the rotation from the turns alone, though the translations say something about it too.

import vectors { Vec3, vec3 }
import extra/dual { Dual, Elementary }
import extra/space { Pose, Quat }
import ./linear { LeastSquares }
import ./motion { MotionPair }
import ./residual { gap_between, residual_of }

// Sound measurements settle in a few steps. Only pairs that contradict each other use them all.
const max_steps = 100
const max_halvings = 20

// A step that lowers the cost by less than this share is the last.
const least_gain = 1e-12

// Exact pairs have no noise to divide by, so it's taken to be at least this share of a radian, or
// of the longest translation.
const least_noise = 1e-9

// The typical size of a residual's two parts. Dividing by them puts angles and lengths on one
// scale, so the result doesn't depend on the unit of length, and the steadier part counts for more.
data Noise { angle: F64, distance: F64 }

// A number, with its derivatives by the six parts of a step.
type Sloped = Dual<F64, 6>

// The pairs are normalized. Returns a mount that fits them at least as well as `start`.
pub fn refine(pairs: [MotionPair], start: Pose<F64>) -> Pose<F64> {
  spec weights = estimate_noise(pairs, start)
  claim identical(result, start) or cost_of(pairs, result, weights) < cost_of(pairs, start, weights)
  claim improve.calls.size <= 100

  noise = estimate_noise(pairs, start)
  var mount = start, cost = cost_of(pairs, start, noise)
  for _ in 0..max_steps {
    // `cost` is always the mount's own, and any step that was taken has lowered it.
    invariant identical(cost, cost_of(pairs, mount, noise))
    invariant identical(mount, start) or cost < cost_of(pairs, start, noise)

    (better, lower_cost) = improve(pairs, mount, cost, noise) else break
    has_settled = cost - lower_cost <= least_gain * cost
    mount = better
    cost = lower_cost
    if has_settled { break }
  }

  mount
}

// This is only done once. Estimating it again from a refined mount would let a few pairs' lengths
// be fitted ever more exactly, at any cost to the angles.
fn estimate_noise(pairs: [MotionPair], mount: Pose<F64>) -> Noise {
  var angles = 0.0, distances = 0.0, longest = 0.0
  for pair in pairs {
    residual = residual_of(pair, mount)
    angles = angles.hypot(residual.angle)
    distances = distances.hypot(residual.distance)
    longest =
      max(longest, max(pair.flange.at.max_abs_component(), pair.camera.at.max_abs_component()))
  }

  // If nothing is translated at all, any unit of length will do.
  least_distance = least_noise * if longest > 0.0 { longest } else { 1.0 }
  root_count = F64(pairs.size).sqrt()
  Noise {
    angle: max(angles / root_count, least_noise),
    distance: max(distances / root_count, least_distance),
  }
}

fn cost_of(pairs: [MotionPair], mount: Pose<F64>, noise: Noise) -> F64 {
  var cost = 0.0
  for pair in pairs {
    residual = residual_of(pair, mount)
    cost += (residual.angle / noise.angle).powi(2) + (residual.distance / noise.distance).powi(2)
  }

  cost
}

// Returns a mount with a lower cost, and that cost, or none if no step leads to one.
fn improve(pairs: [MotionPair], mount: Pose<F64>, cost: F64, noise: Noise) -> (Pose<F64>, F64)? {
  claim if result is some((better, lower_cost)) {
    identical(lower_cost, cost_of(pairs, better, noise)) and lower_cost < cost
  }

  var step = try gauss_newton_step(pairs, mount, noise)
  for _ in 0..max_halvings {
    trial = stepped(mount, step, noise)
    trial_cost = cost_of(pairs, trial, noise)
    if trial_cost < cost { return (trial, trial_cost) }
    for edit part in step { part /= 2.0 }
  }

  none
}

// Returns the step that would be best if the gaps changed linearly with it.
fn gauss_newton_step(pairs: [MotionPair], mount: Pose<F64>, noise: Noise) -> [F64; 6]? {
  varied = stepped(as_constant(mount), Dual.variables([0.0; 6]), noise)
  var problem = LeastSquares<6>.new()
  for pair in pairs {
    gap = gap_between(as_constant(pair.flange), as_constant(pair.camera), varied)
    for axis in 0..3 {
      for error in [
        gap.turn.component(axis) / noise.angle,
        gap.shift.component(axis) / noise.distance,
      ] {
        problem.add(error.d, -error.v)
      }
    }
  }

  problem.solve()
}

// A step is a rotation vector and then a translation, each in units of its noise.
fn stepped<T: Elementary>(mount: Pose<T>, step: [T; 6], noise: Noise) -> Pose<T> {
  turn = vec3(step[0], step[1], step[2]).map(part => part * noise.angle)
  shift = vec3(step[3], step[4], step[5]).map(part => part * noise.distance)
  Pose { turn: Quat.from_rotation_vector(turn).times(mount.turn), at: mount.at + shift }
}

fn as_constant(pose: Pose<F64>) -> Pose<Sloped> {
  [x, y, z, w] = pose.turn.parts
  Pose {
    turn: Quat { parts: [constant(x), constant(y), constant(z), constant(w)] },
    at: vec3(constant(pose.at.x), constant(pose.at.y), constant(pose.at.z)),
  }
}

fn constant(value: F64) -> Sloped { Dual { v: value, d: [0.0; 6] } }
