# Notes

## Open questions
- SPEC.md speaks of a minimum angle, a stated angle between axes and a stated tolerance, and gives none of them. The two angles are settings, which default to 5° and 10°. The tolerance is fixed at 1e-12.
- Should a pair that turns far enough, but disagrees with the others, be set aside too? SPEC.md only names small turns, so it's kept, and its residual shows it up.
- Whose axes have to be apart, the flange's or the camera's? Both do, in the same two pairs.
- Does "each pair's residual" cover the pairs that were set aside? It does here, as long as the pair can be read.

## Rules that must always hold
1. A pair in which the flange or the camera turned less than the minimum angle has no effect on the mount.
2. I get no mount unless two kept pairs turn about axes that are more than the stated angle apart.
3. Every pair that I gave is listed once, as kept or as rejected, and both lists are in ascending order.
4. The rotation is a unit quaternion to within the tolerance, and the offset is finite.
5. Good measurements give me the true mount, however the camera is bolted on. If they fit two mounts, I get a refusal and not a guess.
6. A pair's residual tells me how far that pair is from agreeing with the mount that I was given.
