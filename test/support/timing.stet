// Times calls of `solve` for the scripts.

import handeye { Calibration, Cause, MotionPair, Settings }
import random { Rng }
import /tests/rig { random_vector }
import ./pairs { noisy_pair }

// How long a call took. It has either a calibration, or else the cause of its refusal.
pub data Run { seconds: F64, calibration: Calibration?, cause: Cause? }

// Solves the pairs, and prints how that ended and how long it took.
pub fn timed(name: Str, pairs: [MotionPair], settings: Settings = Settings {}) -> Run {
  var cause: Cause? = none
  started = Clock.monotonic()
  calibration = some(handeye.solve(pairs, settings)) catch refusal {
    cause = refusal.cause
    none
  }

  seconds = (Clock.monotonic() - started).float_seconds()
  Console.print("{name}: {cause?.name else "solved"} in {seconds.to_fixed(2)} s")
  Run { seconds, calibration, cause }
}

// A time is judged against that of ordinary pairs, so that a slow machine passes too.
pub fn usual_seconds(edit rng: Rng) -> F64 {
  pairs = List.filled_by(100_000, _ => noisy_pair(edit rng, random_vector(edit rng)))
  timed("ordinary pairs", pairs).seconds
}
