# Notes

## Open questions
None.

## Rules that must always hold
1. A pair in which the flange or the camera turned less than the minimum angle has no effect on the mount.
2. I get no mount unless two kept pairs turn about axes that are more than the stated angle apart.
3. Every pair that I gave is listed once, as kept or as rejected, and both lists are in ascending order.
4. The rotation is a unit quaternion to within the tolerance, and the offset is finite.
5. Good measurements give me the true mount, however the camera is bolted on. If they fit two mounts, I get a refusal and not a guess.
6. A pair's residual tells me how far that pair is from agreeing with the mount that I was given.
7. With agreement limits, every kept pair agrees with the mount that I'm given, and every pair rejected as disagreeing really disagrees with it.
8. A pair that was set aside, for any reason, doesn't pull the mount: the kept pairs alone give the very same one.
9. With agreement limits, I get no mount unless more than half of the usable pairs are kept.
10. A trusted pair is never rejected as disagreeing.
11. If the mount that I'd get with no marks keeps every usable trusted pair anyway, the marks leave the answer exactly as it is.
12. A pair that's rejected as borderline really is borderline, and is never one that I trust. Every other usable pair that agrees with the mount is kept.
13. In short lists from a bumped camera, and long ones that a few tilts decide, I get the mount that keeps the most pairs and every usable pair that I trust, in whatever order I list them. README.md says what the search can miss in others.

## Other rules
- A pair agrees with a mount if its residual's angle and distance are both within the limits. A tie agrees.
- The usable pairs are those that are valid and turn far enough. Only they can be rejected as disagreeing or borderline, and only they count toward the half.
- To tell whether a pair is borderline, it's solved with the kept pairs in the order of the input. If together they give no mount, it isn't borderline.
- Each pair is judged by itself, so of two identical pairs near a limit, one may be kept and the other be borderline.
- A refusal of the usable pairs as too few, for close axes or for half turns stands with limits too. Any other is because the pairs don't agree on a mount, and lists all the usable pairs as kept.
- If every usable pair agrees with the mount that they give together, limits change nothing.
- A pair isn't trusted by default, nor when it's made from two stations. Any number may be.
- A usable pair that's trusted is kept, with no extra weight in the mount or toward the half. With limits, only a mount that all such pairs agree with is returned, even if more pairs agree with another. Without limits, marks change nothing.
- A trusted pair that turns too little is rejected for its small turn, and its mark is ignored.
- Of several mounts that each keep a majority and all the usable trusted pairs, the one that keeps more wins. A borderline pair doesn't count. A tie isn't refused, and either mount is returned.
- The search gives up after about 300 fits, or fewer for a long list, down to about 48 for 10,000 pairs or more. In a long list, a fit of pairs that contradict each other counts as up to eight, and each borderline pair takes a fit of its own. If it finds no mount that keeps the trusted pairs, a second search looks only for those, and gets as many fits again.
- A disagreement or a borderline pair prints its angle in degrees to two places, and its distance to at most four.
- The same input always gives the same answer.
- A turn is measured the shorter way around, so 358° counts as 2°. A turn that measures exactly the minimum angle is kept, though rounding can put a programmed 5° on either side of 5°.
- An axis is a line, so a turn back the other way isn't a second axis.
- A quaternion of either sign and any length is accepted, and scaled to length 1, unless it's too near zero or too large for floats to scale.
- `camera_pose` returns all NaNs for a flange pose that's invalid.
- If several reasons apply to a pair, an invalid motion comes before a small turn, and the flange before the camera.
- The returned quaternion's real part is never negative.
- Only the flange's turns decide whether half turns allow two mounts. They're refused even if the translations would favor one.
- `half_turn_margin` is applied to the rotation that best fits the half turns read the other way. One near it may fit every pair to within the margin, or even half of it where a move is repeated many times, and isn't looked for.
- Refining weighs angles against lengths by how large each kind of residual was before it began. It stops after 100 steps, with the best mount so far.
- A setting that's out of range is the caller's mistake, and panics. `TurnAngle.of`, `AxisAngle.of` and `Distance.of` check one that a user typed.
