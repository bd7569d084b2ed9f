// Times calls of `solve` for the scripts.

import handeye { MotionPair, Settings }
import random { Rng }
import /tests/rig { random_vector }
import ./pairs { noisy_pair }

// Returns how many seconds it takes, and "solved" or the refusal's cause.
pub fn timed(pairs: [MotionPair], settings: Settings = Settings {}) -> (F64, Str) {
  started = Clock.monotonic()
  outcome = {
    _ = handeye.solve(pairs, settings)
    "solved"
  } catch refusal {
    refusal.cause.name
  }

  ((Clock.monotonic() - started).float_seconds(), outcome)
}

// A time is judged against that of ordinary pairs, so that a slow machine passes too.
pub fn usual_seconds(edit rng: Rng) -> F64 {
  timed(List.filled_by(100_000, _ => noisy_pair(edit rng, random_vector(edit rng)))).0
}
