# handeye

A Stet package that finds how a camera is mounted on a robot's flange. You give it pairs of motions: how the flange moved, from the controller, and how the camera moved, from a target board. It solves the mounting rotation and then the offset, and refines both. It returns them with each pair's residual, and with the pairs that it set aside and why.

## Using it
Add this folder to your program with `stet add FOLDER robots/handeye`.

```stet
import robots/handeye { Calibration, MotionPair, Settings, Station }

// At each station, record the flange's pose in the base frame and the board's in the camera's.
pub fn calibrate(stations: [Station]) -> Calibration {
  var pairs = List<MotionPair>()
  for i in 1..stations.size { pairs.push(MotionPair.between(stations[i - 1], stations[i])) }

  calibration = handeye.solve(pairs, Settings { min_angle: 8.0.to_radians() })
  for each in calibration.rejected { Log.line("pair {each.index} was set aside: {each.reason}") }
  calibration
}
```

demo/main.stet is a whole program with sample measurements. Build it with `stet build demo/main.stet -o tmp/demo`, and run `tmp/demo`.

Poses are extra/space's `Pose<F64>`, whose quaternions have their real part last. Angles are in radians, and lengths are in any one unit. If you already have motions, build `MotionPair { flange, camera }`, where each pose is where that part ended up, in the frame that it had before the move.

| A `Calibration` has | Which is |
|-|-|
| `rotation`, `offset` | The camera's pose in the flange's frame. `mount()` returns both as a pose, and `camera_pose(flange)` puts it in the base frame. |
| `kept` | The indexes of the pairs that were used. |
| `rejected` | The index of each other pair, with its reason: the flange or the camera turned too little, its motion is invalid, as with a NaN or a zero quaternion, or the pair disagrees with the mount or is too near the limits to keep. |
| `residuals` | For each input pair, the `angle` and `distance` by which its two motions disagree under this mount. An invalid pair has none. |

Look at the residuals before you trust a mount. Without `agreement_limits`, a pair that was measured wrongly is still used if it turns far enough, and its residual is how you find it. That takes enough good pairs to outweigh it, so give 20 or more. Small residuals only show that the pairs agree, with or without limits, so use large turns about very different axes too. A weakly determined mount is returned like any other, with no error estimate.

| Setting | Default | Meaning |
|-|-|-|
| `min_angle` | 5° | A pair that turns less is set aside. |
| `axis_separation` | 10° | Two kept pairs have to turn about axes that are more than this far apart. |
| `half_turn_margin` | 5° | A turn of 180° looks the same in both directions, which can leave two possible mounts. Some pair has to tell them apart by more than this. |
| `agreement_limits` | none | An `angle` and a `distance`. A pair whose residual is over either is set aside, as described below. |

When `solve` can't give a mount, it fails with a `Refusal`, which has the same two lists and a cause: `too_few_pairs`, `axes_too_close`, `ambiguous_half_turns`, or `ill_conditioned` for numbers that floats can't resolve. With limits, `pairs_disagree` takes the place of the last.

Keep `axis_separation` well above zero. Even with exact pairs, rounding costs the offset two more digits each time the axes are ten times closer. With turns of 40° it's good to about five digits at 0.001°, and axes under about 0.0001° apart are refused.

Solving 100,000 pairs takes about 0.25 s, or twice that if some are near a half turn. Refusing them for `axes_too_close` is quicker, if the flange's axes are within about a degree of each other. If they're spread wider, but still too close, every two pairs are compared, which takes about 0.3 s for 10,000.

## Setting aside pairs that disagree
```stet
import robots/handeye { AgreementLimits, Calibration, MotionPair, Settings }

// The pairs are in millimeters.
pub fn calibrate_without_misreads(pairs: [MotionPair]) -> Calibration {
  limits = AgreementLimits { angle: 1.0.to_radians(), distance: 5.0 }
  calibration = handeye.solve(pairs, Settings { agreement_limits: limits })

  // This logs lines such as "pair 4: it disagrees with the mount by 0.03° and a distance of 50.1207".
  for each in calibration.rejected { Log.line("pair {each.index}: {each.reason}") }
  calibration
}
```

A pair is *usable* if it's valid and turns far enough, and it *agrees* with a mount if its residual's angle and distance are both within the limits. The kept pairs agree with the returned mount, and that mount is the one that they alone give. Each other usable pair has one of two reasons, which hold its residual under that mount:
- `disagrees`, if it doesn't agree.
- `borderline`, if it agrees, but wouldn't agree with the mount that it and the kept pairs give together. That's rare, and only happens close to a limit. The pair doesn't pull the mount, and counts as usable and not as kept.

If several mounts are possible, the one that keeps more pairs wins, and a tie gives either.

More than half of the usable pairs have to be kept, and they have to pass the rules on axes and half turns by themselves. If no such mount is found, the cause is `pairs_disagree`, and all the usable pairs are listed as kept, since there's no mount to blame any by. Then check the units, which way round the poses are, and the limits.

**Choosing the limits.** Solve a run that you trust without limits, and take about three times its largest angle and its largest distance. Go by those residuals and not by the camera's data sheet, since a small error in the mount's rotation adds to the distance on a long move. Limits near the noise set good pairs aside or bring a refusal, and wide ones let small errors pull the mount. The angle is above zero and at most a half turn, and the distance is above zero and finite. `TurnAngle.of` and `Distance.of` check what a user typed.

**One misread station spoils each pair that's made from it.** With pairs between neighbors that's two, so two misread stations among 13 can spoil a third of the pairs. If every pair starts from one home station and that's misread, they're all spoiled. Look for the station that the rejected pairs share.

**What the pairs can't settle.** The search is made for a dozen or more pairs with large turns about varied axes, and noise well inside the limits, of which up to a third are wrong by five times a limit or more. It then sets aside exactly the wrong ones, unless a wrong mount keeps as many pairs as the true one, or more.
- That can happen because some pairs agree with both, and you get no warning. It did in about one in ten twelve-pair cells with a bumped camera and turns about just x, y and z, and hardly ever with turns about any axis. So turn about many axes, or mark a tilt that you trust.
- An error that no other pair contradicts goes into the mount. If all of the turns but one are about z, that one alone says how far along z the camera sits.
- An error that most pairs share looks like the truth, if some mount explains it.
- A pair that's only a little over a limit may pull the mount until it agrees, and be kept.

**What the search can miss.** It doesn't try every set of pairs. It guesses mounts from 200 samples, and from each pair together with a few others, so a handful of tilts among thousands of turns about z are heard wherever they stand. Then it makes a limited number of fits, and fewer for a long list. The same input always gives the same answer. In these cases it may return a mount that keeps fewer pairs than another, or refuse though a mount exists, and the order of the pairs may then matter:
- Many pairs are near a limit, as when the limits are near the noise, or barely half of the pairs agree.
- More than about a dozen pairs would be borderline, as when a reading that's just inside a limit is repeated. Each takes a fit to check.
- A long list's wrong pairs suggest hundreds of different mounts.
- In a long list about one axis, the only good tilts are half turns.
- One limit is so wide that it lets wrong pairs in.

With limits, 10,000 pairs take under a second to solve when a third are wrong, and up to about 3 s when many are near a limit or they're refused.

## Marking the pairs that you trust
Turns about z fit any offset along z, so a few tilts decide it, and wrong tilts can tie with the good ones or outvote them. If you know that a pair is sound, set its `trusted`.

```stet
import robots/handeye { AgreementLimits, Calibration, MotionPair, Settings, Station }

// `from` and `to` are the two ends of a tilt that was measured again with care.
pub fn calibrate_with_a_sound_tilt(pairs: [MotionPair], from: Station, to: Station) -> Calibration {
  sound = MotionPair { ..MotionPair.between(from, to), trusted: true }
  limits = AgreementLimits { angle: 1.0.to_radians(), distance: 5.0 }
  handeye.solve(pairs + [sound], Settings { agreement_limits: limits })
}
```

With limits, you then get only a mount that keeps the trusted pairs, even if another keeps more pairs. A trusted pair is never set aside as borderline. More than half of the usable pairs still have to be kept, and if no such mount is found, the cause is `pairs_disagree`. You may mark any number of pairs, and they get no extra weight. A pair that's invalid or turns too little is still set aside, and its mark is ignored. Without limits, marks change nothing.

**Trusting a wrong pair can give a wrong mount,** with no warning. One wrong tilt that's trusted overrules all the good ones, and they're rejected as disagreeing. So mark only what you've checked, and look at which pairs were set aside.

One trusted tilt is enough, even in a long list, and so is a trusted turn about z if it rules out the wrong mount. Mark a large tilt that's well short of a half turn if you can.

Marks that the usual mount doesn't meet cost a second search, which can double the time. Refusing 10,000 pairs can then take 5 s, or 7 s with limits as wide as 120°.

## What's proved
The proofs cover which pairs are used, and what you're told about them. That the mount is the true one, and that the search finds the one that keeps the most pairs, are only tested.

**Which pairs are kept**
- The kept and rejected lists hold each input index exactly once, in ascending order, in a refusal too.
- A pair is usable exactly when it's valid and both of its turns reach the minimum angle. Any other gets the first reason that applies, with the angle that was measured if it turned too little.
- Without limits, and in every refusal, the kept pairs are exactly the usable ones.
- With limits, a usable pair is rejected as disagreeing exactly when its residual under the returned mount is over either, and a tie isn't over. Any other is kept, or rejected as borderline. Both reasons hold that residual.
- Taking out a pair that's invalid or turns too little, trusted or not, changes neither the mount, nor whether there is one, nor a refusal's cause.
- A motion with a finite translation is valid if its quaternion is at least 0.001 long and has no part over 1,000 in size. A valid motion's quaternion is scaled to length 1 before it's used.
- `MotionPair.between` gives an invalid motion if either station's pose is invalid.

**What limits and marks leave alone**
- If every usable pair agrees with the mount that you'd get without limits, you get that mount with them too, and all of those pairs are kept.
- If you'd get a mount with no marks, and it keeps every usable pair that you trust, the marks leave the whole answer as it is.
- The only refusal that marks can cause or lift is `pairs_disagree`.

**The answer**
- There's no mount unless two kept pairs have axes more than `axis_separation` apart, for the flange and the camera both. A tie isn't enough.
- The squares of the rotation's four parts add up to 1, to within 1e-12, which is `unit_tolerance`. Its real part is never negative.
- Each residual is worked out from the pair at its index, and the mount that's returned.
- Refining never makes the weighted sum of squared residuals larger, and takes at most 100 steps.
- `solve` always ends and never panics, whatever the pairs hold, unless memory runs out.

**A refusal's cause** is the first of these that applies. Limits don't change the first three.
1. `too_few_pairs`: fewer than two pairs are usable.
2. `axes_too_close`: no two usable pairs have axes far enough apart.
3. `ambiguous_half_turns`: the search for a second mount found one, going by the flange's moves alone and your `half_turn_margin`. That can only happen if a usable move turns over 150°, or is within half the margin of 180°.
4. `ill_conditioned`, only without limits: solving the offset or refining broke down.
5. `pairs_disagree`, only with limits. It isn't proof that no mount exists.

## What's checked as it runs
With limits, the search checks its answer before it returns it, and refuses if it finds none that passes. It's proved that no call skips that check, so whenever you get a mount:
- Every usable pair that's trusted agrees with it, and is kept. A trusted pair is never rejected as disagreeing or as borderline.
- A pair that's rejected as borderline really is. Solving it and the kept pairs, in their order and without limits, gives a mount that it disagrees with.
- More than half of the usable pairs are kept.
- No pair that was set aside pulls the mount. Solving the kept pairs alone, without limits, gives the very same one, marked or not.

The offset is checked to be finite on every call, and a setting's range is checked where the `Settings` is built.

## What's only tested
- Measuring a turn's angle, the angle between two axes and a residual. The proofs take those formulas as given, with their rounding, and tests compare them with matrix arithmetic.
- That scaling a quaternion keeps its rotation, which other lengths are valid, and that a NaN or a zero quaternion isn't.
- That the search for a second mount finds one when half turns allow it, and only then. Tests compare it with a rule from geometry.
- That the search for pairs that agree finds a mount when some are wrong, that it sets aside exactly those in the case that it's made for, and how long it takes.
- That the search finds the mount that keeps the most pairs and all the trusted ones. Twelve pairs are compared with a model that tries every set of them, with a bumped camera or with pairs near a limit. Lists of up to 10,000 in which a few tilts decide the mount are drawn with a known answer, and the longest of those are in slow/long_lists.stet.
- That without limits, one wrong pair among thirty good ones has the largest residual, and leaves the rotation within 15°.
- That good pairs are solved and not refused as `ill_conditioned`, and that the mount is the true one, from exact pairs, noisy pairs and half turns.
- That refining reaches the best fit nearby, and that neither the unit of length nor the order of the pairs matters.
- The settings' defaults, that a pair isn't trusted by default, the poses that `MotionPair.between` and `camera_pose` work out, and the wording of reasons and refusals.

All of the tests use simulated measurements.
