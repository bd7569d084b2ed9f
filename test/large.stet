// Runs far more pairs than a calibration needs, through a solution and through the slowest refusal.

import handeye { MotionPair }
import random { Rng }
import vectors { Vec3, vec3 }
import extra/space { Pose, Quat }

const pairs_to_solve = 100_000
const pairs_to_refuse = 10_000

const mount = Pose {
  turn: Quat.from_rotation_vector(vec3(0.3, -1.1, 2.0)),
  at: vec3(60.0, -25.0, 110.0),
}

fn random_vector(edit rng: Rng) -> Vec3<F64> { vec3(rng.normal(), rng.normal(), rng.normal()) }

fn noisy_pair(edit rng: Rng, turn: Vec3<F64>) -> MotionPair {
  flange = Pose { turn: Quat.from_rotation_vector(turn), at: random_vector(edit rng) * 200.0 }
  error = Pose {
    turn: Quat.from_rotation_vector(random_vector(edit rng) * 0.002),
    at: random_vector(edit rng),
  }

  MotionPair { flange, camera: mount.inverse().times(flange).times(mount).times(error) }
}

fn finds_the_mount(edit rng: Rng) -> Bool {
  pairs = List.filled_by(pairs_to_solve, _ => noisy_pair(edit rng, random_vector(edit rng)))
  started = Clock.monotonic()
  calibration = handeye.solve(pairs)
  Console.print("solved {pairs.size} pairs in {Clock.monotonic() - started}")

  error = mount.inverse().times(calibration.mount())
  error.turn.to_rotation_vector().length() < 1e-4 and error.at.length() < 0.05
}

fn refuses_one_axis(edit rng: Rng) -> Bool {
  pairs = List.filled_by(pairs_to_refuse, _ => noisy_pair(edit rng, vec3(0.0, 0.0, rng.normal())))
  started = Clock.monotonic()
  _ = handeye.solve(pairs) catch refusal {
    Console.print("refused {pairs.size} pairs in {Clock.monotonic() - started}")
    return refusal.cause == :axes_too_close
  }

  false
}

// Returns how many seconds it takes, and "solved" or the refusal's cause.
fn timed(pairs: [MotionPair]) -> (F64, Str) {
  started = Clock.monotonic()
  outcome = {
    _ = handeye.solve(pairs)
    "solved"
  } catch refusal {
    refusal.cause.name
  }

  ((Clock.monotonic() - started).float_seconds(), outcome)
}

// A time is judged against that of as many ordinary pairs, so that a slow machine passes too.
fn one_axis_is_not_slow(edit rng: Rng) -> Bool {
  (usual, _) =
    timed(List.filled_by(pairs_to_solve, _ => noisy_pair(edit rng, random_vector(edit rng))))

  var pairs =
    List.filled_by(pairs_to_solve, _ => noisy_pair(edit rng, vec3(0.0, 0.0, rng.normal())))
  pairs.push(noisy_pair(edit rng, vec3(1.0, 0.0, 0.0)))
  (seconds, outcome) = timed(pairs)
  Console.print("{outcome} in {seconds.to_fixed(2)} s, with the second axis last")
  outcome == "solved" and seconds < 10.0 * usual
}

fn main() -> u8 {
  var rng = random.new(1)
  if finds_the_mount(edit rng) and refuses_one_axis(edit rng) and one_axis_is_not_slow(edit rng) {
    0
  } else {
    1
  }
}
