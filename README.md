# handeye

A Stet package that finds how a camera is mounted on a robot's flange. You give it pairs of motions: how the flange moved, from the controller, and how the camera moved, from a target board. It solves the mounting rotation and then the offset, and refines both. It returns them with each pair's residual, and with the pairs that it set aside and why.

## Using it
Add this folder to your program with `stet add FOLDER robots/handeye`.

```stet
import robots/handeye { Calibration, MotionPair, Settings, Station }

// At each station, record the flange's pose in the base frame and the board's in the camera's.
pub fn calibrate(stations: [Station]) -> Calibration {
  var pairs = List<MotionPair>()
  for i in 1..stations.size { pairs.push(MotionPair.between(stations[i - 1], stations[i])) }

  calibration = handeye.solve(pairs, Settings { min_angle: 8.0.to_radians() })
  for each in calibration.rejected { Log.line("pair {each.index} was set aside: {each.reason}") }
  calibration
}
```

demo/main.stet is a whole program with sample measurements. Build it with `stet build demo/main.stet -o tmp/demo`, and run `tmp/demo`.

Poses are extra/space's `Pose<F64>`, whose quaternions have their real part last. Angles are in radians, and lengths are in any one unit. If you already have motions, build `MotionPair { flange, camera }`, where each pose is where that part ended up, in the frame that it had before the move.

| A `Calibration` has | Which is |
|-|-|
| `rotation`, `offset` | The camera's pose in the flange's frame. `mount()` returns both as a pose, and `camera_pose(flange)` puts it in the base frame. |
| `kept` | The indexes of the pairs that were used. |
| `rejected` | The index of each other pair, with its reason: the flange or the camera turned too little, or its motion is invalid, as with a NaN or a zero quaternion. |
| `residuals` | For each input pair, the `angle` and `distance` by which its two motions disagree under this mount. An invalid pair has none. |

Look at the residuals before you trust a mount. A pair that was measured wrongly is still used if it turns far enough, and its residual is how you find it. That takes enough good pairs to outweigh it, so give 20 or more. Small residuals only show that the pairs agree, so use large turns about very different axes too.

| Setting | Default | Meaning |
|-|-|-|
| `min_angle` | 5° | A pair that turns less is set aside. |
| `axis_separation` | 10° | Two kept pairs have to turn about axes that are more than this far apart. |
| `half_turn_margin` | 5° | A turn of 180° looks the same in both directions, which can leave two possible mounts. Some pair has to tell them apart by more than this. |

When `solve` can't give a mount, it fails with a `Refusal`, which has the same two lists and a cause: `too_few_pairs`, `axes_too_close`, `ambiguous_half_turns`, or `ill_conditioned` for numbers that floats can't resolve.

Keep `axis_separation` well above zero. Even with exact pairs, rounding costs the offset two more digits each time the axes are ten times closer. With turns of 40° it's good to about five digits at 0.001°, and axes under about 0.0001° apart are refused.

Solving 100,000 pairs takes about 0.25 s, or twice that if some are near a half turn. Refusing them for `axes_too_close` is quicker, if the flange's axes are within about a degree of each other. If they're spread wider, but still too close, every two pairs are compared, which takes about 0.3 s for 10,000.

## What's proved
- A pair is kept exactly when it's valid and both of its turns reach the minimum angle. Any other gets the first reason that applies, with the angle that was measured if it turned too little.
- A motion with a finite translation is valid if its quaternion is at least 0.001 long and has no part over 1,000 in size. A valid motion's quaternion is scaled to length 1 before it's used.
- `MotionPair.between` gives an invalid motion if either station's pose is invalid.
- Taking out a pair that was set aside changes neither the mount, nor whether there is one, nor a refusal's cause.
- There's no mount unless two kept pairs have axes more than `axis_separation` apart, for the flange and the camera both. A tie isn't enough.
- The kept and rejected lists hold each input index exactly once, in ascending order, in a refusal too.
- A refusal's cause is the first that applies. It's `too_few_pairs` exactly when fewer than two are kept, and otherwise `axes_too_close` exactly when no two of them are far enough apart. It's `ambiguous_half_turns` exactly when the search for a second mount then finds one, using your `half_turn_margin`. That search goes by the flange's moves alone, and takes a kept one of over 150°, or within half the margin of 180°. It's `ill_conditioned` only if solving the offset or refining broke down after that.
- The squares of the rotation's four parts add up to 1, to within 1e-12, which is `unit_tolerance`. Its real part is never negative.
- Each residual is worked out from the pair at its index, and the mount that's returned.
- Refining never makes the weighted sum of squared residuals larger, and takes at most 100 steps.
- `solve` always ends and never panics, whatever the pairs hold, unless memory runs out.

## What's checked as it runs
- The offset is checked to be finite on every call.
- A setting's range is checked where the `Settings` is built.

## What's only tested
- Measuring a turn's angle, the angle between two axes and a residual. The proofs take those formulas as given, with their rounding, and tests compare them with matrix arithmetic.
- That scaling a quaternion keeps its rotation, which other lengths are valid, and that a NaN or a zero quaternion isn't.
- That the search for a second mount finds one when half turns allow it, and only then. Tests compare it with a rule from geometry.
- That one wrong pair among thirty good ones has the largest residual, and leaves the rotation within 15°.
- That good pairs are solved and not refused as `ill_conditioned`, and that the mount is the true one, from exact pairs, noisy pairs and half turns.
- That refining reaches the best fit nearby, and that neither the unit of length nor the order of the pairs matters.
- The settings' defaults, the poses that `MotionPair.between` and `camera_pose` work out, and the wording of reasons and refusals.

All of the tests use simulated measurements.
