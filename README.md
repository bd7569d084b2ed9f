# handeye

This Stet package finds how a camera is mounted on a robot's flange, so that the arm can reach what the camera sees. You give it pairs of motions: how the flange moved, from the controller, and how the camera moved, from a target board. It returns the *mount*, which is the camera's rotation and offset in the flange's frame. It also says how well each pair fits, and which pairs it set aside and why.

## A first calibration
Fix a board in place, and move the arm to several *stations* from which the camera sees it. At each one, record the flange's pose in the robot's base frame and the board's pose in the camera's frame. Make large turns about very different axes. Six stations will do for this example, but a real calibration should have 20 or more pairs.

From the folder that holds this package, make a program and add the package to it:

```sh
stet new calibrate tool empty
cd calibrate
stet add ../handeye robots/handeye
```

Put this in its src/main.stet. The same program is in demo/main.stet.

```stet
// Calibrates from six stations, as a tool would log them. Lengths are in millimeters.

import robots/handeye { MotionPair, Station }
import vectors { vec3 }
import extra/space { Pose, Quat }

// A position, and then a quaternion with its real part last.
fn pose(at: [F64; 3], parts: [F64; 4]) -> Pose<F64> {
  Pose { turn: Quat { parts }, at: vec3(at[0], at[1], at[2]) }
}

const stations: List<Station> = [
  Station {
    flange: pose([610.00, -70.00, 510.00], [0.70711, 0.70711, -0.00000, 0.00000]),
    board: pose([15.10, -9.97, 400.03], [-1.00000, -0.00016, -0.00022, 0.00002]),
  },
  Station {
    flange: pose([639.94, -266.75, 415.15], [0.62654, 0.74882, 0.15285, -0.15285]),
    board: pose([15.09, -10.09, 380.05], [-0.97259, -0.08648, 0.00000, -0.21584]),
  },
  Station {
    flange: pose([828.97, -113.01, 469.79], [0.79703, 0.55390, -0.17019, -0.17019]),
    board: pose([15.08, -9.87, 420.14], [-0.95522, 0.17189, 0.24084, 0.00014]),
  },
  Station {
    flange: pose([798.01, -117.33, 415.84], [0.80193, 0.54678, -0.16403, -0.17618]),
    board: pose([15.03, -10.00, 360.13], [-0.95367, 0.18032, 0.24065, -0.00885]),
  },
  Station {
    flange: pose([626.52, 161.05, 488.32], [0.44751, 0.86951, -0.17483, 0.11454]),
    board: pose([14.95, -10.09, 400.20], [-0.93132, -0.29827, 0.04261, 0.20461]),
  },
  Station {
    flange: pose([357.95, 7.98, 498.85], [0.77380, 0.59084, 0.12807, 0.18905]),
    board: pose([15.18, -9.82, 440.01], [-0.96507, 0.12913, -0.22386, 0.04303]),
  },
]

fn main() {
  pairs = List.filled_by(stations.size - 1, i => MotionPair.between(stations[i], stations[i + 1]))
  calibration = handeye.solve(pairs)  // If it refuses, the program logs why and exits with 1.

  parts = calibration.rotation.parts.map(part => part.to_fixed(4))
  offset = calibration.offset
  Console.print("rotation: x {parts[0]}, y {parts[1]}, z {parts[2]}, w {parts[3]}")
  Console.print("offset: {offset.x.to_fixed(1)}, {offset.y.to_fixed(1)}, {offset.z.to_fixed(1)} mm")

  for index in calibration.kept {
    residual = calibration.residuals[index] else panic("a kept pair has a residual")
    degrees = residual.angle.to_degrees()
    Console.print(
      "pair {index}: off by {degrees.to_fixed(2)}° and {residual.distance.to_fixed(2)} mm"
    )
  }

  for rejection in calibration.rejected {
    Console.print("pair {rejection.index}: set aside, as {rejection.reason}")
  }
}
```

Then `stet run src/main.stet` prints:

```text
rotation: x 0.0000, y -0.0003, z 0.7070, w 0.7072
offset: 60.1, -25.0, 109.8 mm
pair 0: off by 0.05° and 0.20 mm
pair 1: off by 0.01° and 0.20 mm
pair 3: off by 0.01° and 0.19 mm
pair 4: off by 0.06° and 0.12 mm
pair 2: set aside, as the flange turned only 1.40°
```

So this camera is turned 90° about z. Each "off by" is a pair's *residual*, which is how far its two motions disagree under the mount. Look at the residuals before you trust a mount, since a large one points to a wrong measurement.

Angles are in radians, and lengths are in any one unit. If you already have motions, build `MotionPair { flange, camera }`, where each pose is where that part ended up, in the frame that it had before the move.

## The answer and the settings
A pair is *usable* if both of its motions are valid and turn by at least `min_angle`. A motion with a NaN or a zero quaternion isn't valid. By default, just the usable pairs are kept.

| Field of a `Calibration` | What it holds |
|-|-|
| `rotation`, `offset` | These are the mount. `mount()` returns them as a pose, and `camera_pose(flange)` puts the camera in the base frame. |
| `kept` | This has the indexes of the pairs that gave the mount. |
| `rejected` | This has the index of each other pair, with its reason. |
| `residuals` | This has an `angle` and a `distance` for each input pair, or none for an invalid one. |

To change a setting, call `solve(pairs, handeye.Settings { min_angle: 8.0.to_radians() })`.

| Setting | Default | Meaning |
|-|-|-|
| `min_angle` | 5° | A pair that turns less is set aside. |
| `axis_separation` | 10° | Two kept pairs have to turn about axes that are more than this far apart. |
| `half_turn_margin` | 5° | A turn of 180° looks the same in both directions, which can leave two possible mounts. Some pair has to tell them apart by more than this. |
| `agreement_limits` | none | These set aside wrong measurements, as the next section shows. |

When `solve` can't give a mount, it fails with a `Refusal`. That lists the usable pairs as `kept` and the others as `rejected`, and its `cause` is the first of these that applies:
1. `too_few_pairs`: Fewer than two pairs are usable.
2. `axes_too_close`: No two usable pairs have axes far enough apart.
3. `ambiguous_half_turns`: The flange's moves allow a second mount.
4. `ill_conditioned`: There are no limits, and floats can't resolve the numbers.
5. `pairs_disagree`: There are limits, and no mount was found that meets them. Check the units, which way round the poses are, and the limits.

## Setting aside wrong measurements
Suppose that the last board was misread, and change its `440.01` to `490.01`. That pulls the offset 9 mm out. Now replace the call of `solve` with these lines:

```stet fragment
  limits = handeye.AgreementLimits { angle: 1.0.to_radians(), distance: 5.0 }
  calibration = handeye.solve(pairs, handeye.Settings { agreement_limits: limits })
```

The program then prints:

```text
rotation: x -0.0000, y -0.0002, z 0.7070, w 0.7072
offset: 60.0, -25.0, 109.8 mm
pair 0: off by 0.05° and 0.24 mm
pair 1: off by 0.01° and 0.18 mm
pair 3: off by 0.01° and 0.11 mm
pair 2: set aside, as the flange turned only 1.40°
pair 4: set aside, as it disagrees with the mount by 0.06° and a distance of 49.873
```

A pair *agrees* with a mount if neither part of its residual is over its limit. `solve` searches for the mount that keeps the most pairs, and a tie gives either. It has to keep more than half of the usable pairs, and each of the others gets one of two reasons, which hold its residual:
- It `disagrees` if it's over a limit.
- It's `borderline` if it agrees, but wouldn't once it was fitted with the kept pairs. That's rare, and only happens close to a limit.

To choose the limits, solve a sound run without them, and take about three times its largest angle and distance. Don't go by the camera's data sheet, since a small error in the mount's rotation adds to the distance on a long move. Limits near the noise set good pairs aside or bring a refusal, and wide ones let small errors pull the mount.

A misread station spoils each pair that's made from it, so look for a station that the rejected pairs share. If every pair starts from one home station, misreading that spoils them all.

## Marking the pairs that you trust
Turns about z fit any offset along z, so a few tilts decide it, and wrong tilts can outvote the good ones. If you've checked a pair, mark it by `MotionPair { ..pair, trusted: true }`. With limits, you then get a mount that keeps all the trusted pairs, even if another keeps more pairs, or else a refusal.

You may mark any number of pairs, and they get no extra weight. One is enough if it rules out the wrong mount, even in a long list. A mark is ignored if its pair isn't usable, or if there are no limits.

## What can go wrong
**You can get a wrong mount with no warning** in these cases:
- The turns are small or their axes are alike. Small residuals only show that the pairs agree, and there's no error estimate.
- No other pair contradicts an error, or most pairs share one that some mount explains. If all of the turns but one are about z, that one alone sets the offset along z.
- A wrong mount keeps as many pairs as the true one, or more. With a bumped camera and twelve turns about just x, y and z, that happened in about one run in ten. It hardly ever did with turns about many axes.
- You trust a wrong pair. One wrong tilt that's trusted overrules all the good ones.
- A pair that's over a limit pulls the mount until it agrees, and a short trusted tilt doesn't hold the mount against that. With one wrong tilt, a trusted tilt of 10° let the offset go 22 mm out, where one of 60° held it. So mark a large tilt that's well short of a half turn.
- `half_turn_margin` isn't well above the camera's noise. With noise of 1°, the default let 5 of 2,000 two-pair runs near a half turn give a flipped mount.
- `axis_separation` is near zero. Rounding costs the offset two more digits each time the axes are ten times closer. About five are left at 0.001°, and axes under about 0.0001° apart are refused.

**The search can miss a mount,** since it doesn't try every set of pairs. It's made for a dozen or more large turns about varied axes, with noise well inside the limits, of which up to a third are wrong by five times a limit or more. The same input always gives the same answer. But in these cases it may refuse or keep fewer pairs than it could, and the order of the pairs may matter:
- Many pairs are near a limit, or barely half of them agree.
- More than about a dozen pairs would be borderline, since each takes a fit to check.
- One limit is so wide that it lets wrong pairs in.
- A long list's wrong pairs suggest hundreds of different mounts, or its only good tilts are half turns.

**A long list can be slow.** Without limits, 100,000 pairs take about 0.25 s, or twice that if some are near a half turn. With limits, 10,000 pairs take under a second when a third are wrong, and up to about 3 s when many are near a limit or they're refused. Marks that the usual mount doesn't meet cost a second search, which can bring that to 5 s, or 7 s with limits as wide as 120°.

Refusing close axes is slow if they're spread by more than about a degree, since every two pairs are then compared. That takes 0.3 s for 10,000 pairs. With limits, refusing a list whose good axes are too close took 2 s for 10,000 pairs, and 9 s for 30,000.

## What's proved
The proofs cover which pairs are used, and what you're told about them. They rely on the claims of Stet's own libraries, and assume that memory and time don't run out.

- `solve` always ends and never panics, whatever the pairs hold.
- Each pair is listed once, as kept or as rejected, and both lists are in ascending order.
- A pair that isn't usable is rejected, for the first reason that's true of it. Without limits, every other pair is kept.
- Each residual, including one in a reason, comes from its own pair and the mount that's returned.
- There's no mount unless two kept pairs have axes more than `axis_separation` apart, for both the flange and the camera.
- The rotation is a unit quaternion to within `unit_tolerance`, which is 1e-12. Its real part is never negative.
- A refusal has the lists and the cause that are described above. But `pairs_disagree` isn't proof that no mount exists.
- Half turns are only blamed if a usable move turns over 150°, or is within half the margin of 180°.
- Taking out a pair that isn't usable changes neither the mount nor a refusal's cause.
- Limits leave the mount and the kept pairs alone if every usable pair agrees with that mount.
- Marks leave the answer alone if it keeps every usable trusted pair anyway. The only refusal that they can cause or lift is `pairs_disagree`.
- A finite motion is valid if its quaternion is at least 0.001 long and has no part over 1,000 in size. It's scaled to length 1 before it's used.
- A station with an invalid pose gives an invalid pair.
- Refining a mount never makes its weighted sum of squared residuals larger, and takes at most 100 steps.

## What's checked on every call
With limits, the search checks its own answer, and refuses if it finds none that passes. It's proved that no call skips this check of the following:
- The kept pairs agree with the mount, and each other usable pair really disagrees or is borderline.
- More than half of the usable pairs are kept, including each one that's trusted.
- Solving the kept pairs alone, without limits, gives the very same mount.

The offset is also checked to be finite.

## What's only tested
All of the tests use simulated measurements. `stet prove` runs the proofs, and `stet test --scripts` runs the tests, apart from the longest lists in slow/long_lists.stet.

- Good pairs are solved, and give the true mount, whether they're exact, noisy or half turns.
- The search sets aside just the wrong pairs in the case that it's made for, and finds the mount that keeps the most pairs and all the trusted ones. Twelve pairs are compared with a model that tries every set, and lists of up to 10,000 have a known answer.
- Half turns are refused just when geometry allows a second mount.
- The formulas for a turn's angle, the angle between two axes and a residual match matrix arithmetic. The proofs take them as given.
- Without limits, one wrong pair among thirty good ones has the largest residual, and leaves the rotation within 15°.
- Refining reaches the best fit nearby, and neither the unit of length nor the order of the pairs changes that fit.
- Scaling a quaternion keeps its rotation, and a NaN or a zero quaternion is invalid.
- The defaults, the poses from `MotionPair.between` and `camera_pose`, the wording of messages and the speed are only tested too.
