# Notes

## Open questions
- SPEC.md speaks of a minimum angle, a stated angle between axes and a stated tolerance, and gives none of them. The two angles are settings, which default to 5° and 10°. The tolerance is fixed at 1e-12.
- Should a pair that turns far enough, but disagrees with the others, be set aside too? SPEC.md only names small turns, so it's kept, and it pulls the mount. Its residual shows it up among 20 pairs. Among 8, a grossly wrong one can pull the mount so far that a good pair looks worst, in up to 2% of simulated sets.
- Should a mount that's only weakly determined be refused, or come with an error estimate? It's returned like any other. Two 6° turns about axes 14° apart, with noise of 0.05° and 0.3 mm, typically give an offset 50 mm out and residuals under 1 mm.
- Whose axes have to be apart, the flange's or the camera's? Both do, in the same two pairs.
- Does "each pair's residual" cover the pairs that were set aside? It does here, as long as the pair can be read.

## Rules that must always hold
1. A pair in which the flange or the camera turned less than the minimum angle has no effect on the mount.
2. I get no mount unless two kept pairs turn about axes that are more than the stated angle apart.
3. Every pair that I gave is listed once, as kept or as rejected, and both lists are in ascending order.
4. The rotation is a unit quaternion to within the tolerance, and the offset is finite.
5. Good measurements give me the true mount, however the camera is bolted on. If they fit two mounts, I get a refusal and not a guess.
6. A pair's residual tells me how far that pair is from agreeing with the mount that I was given.

## Other rules
- A turn is measured the shorter way around, so 358° counts as 2°. A turn that measures exactly the minimum angle is kept, though rounding can put a programmed 5° on either side of 5°.
- An axis is a line, so a turn back the other way isn't a second axis.
- A quaternion of either sign and any length is accepted, and scaled to length 1, unless it's too near zero or too large for floats to scale.
- `camera_pose` returns all NaNs for a flange pose that's invalid.
- If several reasons apply to a pair, an invalid motion comes before a small turn, and the flange before the camera.
- The returned quaternion's real part is never negative.
- Only the flange's turns decide whether half turns allow two mounts. They're refused even if the translations would favor one.
- `half_turn_margin` is applied to the rotation that best fits the half turns read the other way. One near it may fit every pair to within the margin, or even half of it where a move is repeated many times, and isn't looked for.
- Refining weighs angles against lengths by how large each kind of residual was before it began. It stops after 100 steps, with the best mount so far.
- A setting that's out of range is the caller's mistake, and panics. `TurnAngle.of` and `AxisAngle.of` check one that a user typed.
