# Notes

## Open questions
None.

## Rules that must always hold
1. A pair in which the flange or the camera turned less than the minimum angle has no effect on the mount, and no other pair that was set aside pulls it. The kept pairs alone give the very same one.
2. I get no mount unless more than half of the usable pairs are kept, and two of those turn about axes that are more than the stated angle apart.
3. Every pair that I gave is listed once, as kept or as rejected, and both lists are in ascending order.
4. The rotation is a unit quaternion to within the tolerance, and the offset is finite.
5. Good measurements give me the true mount, however the camera is bolted on. If they fit two mounts, I get a refusal and not a guess.
6. A pair's residual tells me how far that pair is from agreeing with the mount that I was given.
7. With agreement limits, each usable pair is kept and agrees with the mount, or is rejected as disagreeing or as borderline and really is so. A usable pair that I trust is always kept.
8. If the mount that I'd get with no marks keeps every usable trusted pair anyway, the marks leave the answer exactly as it is.
9. In short lists from a bumped camera, and long ones that a few tilts decide, I get the mount that keeps the most pairs and every usable pair that I trust, in whatever order I list them. README.md says what the search can miss in others.

## Other rules
- A turn is measured the shorter way around, so 358° counts as 2°. A turn that measures exactly the minimum angle is usable, though rounding can put a programmed 5° on either side of 5°.
- An axis is a line, so a turn back the other way isn't a second axis.
- A quaternion of either sign and any length is accepted, unless it's too near zero or too large for floats to scale.
- `camera_pose` returns all NaNs for a flange pose that's invalid.
- If several reasons apply to a pair, an invalid motion comes before a small turn, and the flange before the camera.
- Half turns that allow two mounts are refused even if the translations would favor one.
- `half_turn_margin` is applied to the rotation that best fits the half turns read the other way. One near it may fit every pair to within the margin, or even half of it where a move is repeated many times, and isn't looked for.
- Refining weighs angles against lengths by how large each kind of residual was before it began. If it runs out of steps, it returns the best mount so far.
- To tell whether a pair is borderline, it's solved with the kept pairs in the order of the input. If together they give no mount, it isn't borderline.
- Each pair is judged by itself, so of two identical pairs near a limit, one may be kept and the other be borderline.
- A disagreement or a borderline pair prints its angle in degrees to two places, and its distance to at most four.
- A pair isn't trusted by default, nor when it's made from two stations. A trusted pair counts once toward the half, like any other.
- The search gives up after about 300 fits, or fewer for a long list, down to about 48 for 10,000 pairs or more. In a long list, a fit of pairs that contradict each other counts as up to eight. If it finds no mount that keeps the trusted pairs, a second search looks only for those, and gets as many fits again.
- Each setting is above zero. An angle is at most a half turn, `axis_separation` is less than a right angle, and the distance is finite. One that's out of range is the caller's mistake, and panics where it's set. `TurnAngle.of`, `AxisAngle.of` and `Distance.of` check one that a user typed.
