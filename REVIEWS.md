# Reviews

## 2027-01-07, at 8088904: two bugs

I called the built package from a separate program, with some 40,000 cells made from known mounts, and worked out residuals independently. I tried:
- Exact and noisy pairs, turns from 6° to 180°, stations, repeated pairs, and lengths scaled by 1e-9 to 1e9.
- Empty lists, NaNs, infinities, zero and scaled quaternions, mixed units and inverted poses.
- Five kinds of wrong pair among varied axes, with and without marks.
- Long runs about z with a few tilts, in many orders, and times for up to 100,000 pairs.

Nothing panicked, and the residuals matched. With large turns about varied axes, exactly the wrong pairs were set aside every time.

The cases below use the ticket's terms. Lengths are in millimeters, the limits are 1° and 5 mm, and the other settings are the defaults. Every flange motion has the translation (100, 50, -20). Mount A is 90° about z, with offset (60, -25, 110), and mount B has 190 for the 110. Camera motions are exact, and measured with A unless the case says otherwise.

### Bug 1. In a long list, one wrong tilt can beat three good ones, with no warning
**Input.** 1,004 pairs, none of them trusted. Pairs 12 and 13 turn 30° and 60° about x, and pair 14 turns 30° about y. Pair 15 turns 60° about y, and was measured with B. All the others turn 40° about z.

**The right answer** is A, with just pair 15 rejected. 1,003 pairs agree with A and 1,001 with B, so this isn't a tie, and README.md and NOTES.md both say that the search favors the mount with more pairs. Where very few pairs turn about a second axis, README.md allows a refusal, but not a wrong mount.

**What it did.** It returned B, which is 80 mm out. It kept the wrong pair, and rejected 12, 13 and 14 as disagreeing.

The answer depends on where the four tilts stand. At the start or the end of the list, they give A. Of 251 evenly spaced places, 19 gave B and 22 were refused. It also happens with 500 turns about z and the tilts at 138, and with a turn about z trusted. With noise, varied turns and a shuffled order, 5 of 100 such cells of 1,004 gave the wrong mount. I didn't see it with 300 turns about z or fewer.

### Bug 2. In a long list, one trusted tilt isn't always enough
**Input.** 7,072 pairs. Pairs 0 to 6,999 turn 40° about z. Pair 7,000 turns 20° about x, and is trusted. The last 71 turn 20°, 21° and so on up to 90° about y, and were measured with A's turn and the offset (60, -25, 130).

**The right answer** is A, with the last 71 rejected. The first 7,001 fit A exactly, and give it when they're solved alone. The others miss it by 6.9 to 28.3 mm, and the trusted pair misses their mount by 6.9 mm. The ticket says that the search has to find the mount "even when, in a long list, one trusted pair is all that tells it from another", and README.md says "One trusted tilt is enough, even in a long list."

**What it did.** It refused with `pairs_disagree`. With 6,000 turns about z it returns A, so adding good pairs brings the refusal. It refused with 8,000, 9,000 and 10,000 too.

It also refused 10 of 12 noisy, shuffled cells that had 9,900 turns about z, a trusted tilt of 30°, and 100 tilts of 20° to 90° measured with a mount 20 mm higher. In each, the good pairs alone gave a mount that exactly they agreed with.

### Known gaps, for the owner to decide
README.md or NOTES.md names each of these. I tried them, and they could hurt a user. "The eight" are the ticket's turns of 20° to 90° about z.
1. **A short trusted tilt doesn't hold the mount.** Take the eight, a trusted 10° about x, and 30° about y measured with a mount 25 mm higher. That pair misses A by 12.9 mm, yet all ten are kept and the offset is 22.5 mm out. With two tilts of 7°, the trusted one from A and the other from B, it's 40 mm out. README.md says that a pair "only a little over a limit" may pull the mount, but not how far, and doesn't advise trusting a large tilt.
2. **A trusted turn below the minimum angle is ignored.** Add a trusted 4.9° about x to the unmarked pairs of the ticket's case 3. The mount is B, which that pair disagrees with. This is the open question in NOTES.md.
3. **One tilt that nothing contradicts decides the offset.** The eight and one tilt from B give B, with nothing rejected. Equal majorities and a wrong trusted pair can give a wrong mount too, and the ticket accepts those.
4. **A turn just outside the half-turn margin can flip the mount.** With no limits, 90° about z and 177.4° about x, and camera noise of 1° and 1 mm along each axis, 10 of 2,000 runs returned a mount that was about 180° out. The default margin is five times that noise. With 0.5°, none of 400 did.
5. **Trusting only a turn about z can end in a refusal.** With 1,000 turns about z, one good tilt and 900 unrelated ones, 7 of 20 cells were refused.
6. **Refusing close axes is slow, and limits multiply the time.** With axes up to 4° from z and three unrelated tilts, refusing took 2 s for 10,000 pairs, 21 s for 30,000 and 256 s for 100,000. One mark doubled the first two. By comparison, 100,000 unrelated pairs are refused in 7 s.
