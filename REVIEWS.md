# Reviews

## 2027-01-07, at 8088904: two bugs

I called the built package from a separate program, with some 40,000 cells made from known mounts, and worked out residuals independently. I tried:
- Exact and noisy pairs, turns from 6° to 180°, stations, repeated pairs, and lengths scaled by 1e-9 to 1e9.
- Empty lists, NaNs, infinities, zero and scaled quaternions, mixed units and inverted poses.
- Five kinds of wrong pair among varied axes, with and without marks.
- Long runs about z with a few tilts, in many orders, and times for up to 100,000 pairs.

Nothing panicked, and the residuals matched. With large turns about varied axes, exactly the wrong pairs were set aside every time.

The cases below use the ticket's terms. Lengths are in millimeters, the limits are 1° and 5 mm, and the other settings are the defaults. Every flange motion has the translation (100, 50, -20). Mount A is 90° about z, with offset (60, -25, 110), and mount B has 190 for the 110. Camera motions are exact, and measured with A unless the case says otherwise.

### Bug 1. In a long list, one wrong tilt can beat three good ones, with no warning
**Input.** 1,004 pairs, none of them trusted. Pairs 12 and 13 turn 30° and 60° about x, and pair 14 turns 30° about y. Pair 15 turns 60° about y, and was measured with B. All the others turn 40° about z.

**The right answer** is A, with just pair 15 rejected. 1,003 pairs agree with A and 1,001 with B, so this isn't a tie, and README.md and NOTES.md both say that the search favors the mount with more pairs. Where very few pairs turn about a second axis, README.md allows a refusal, but not a wrong mount.

**What it did.** It returned B, which is 80 mm out. It kept the wrong pair, and rejected 12, 13 and 14 as disagreeing.

The answer depends on where the four tilts stand. At the start or the end of the list, they give A. Of 251 evenly spaced places, 19 gave B and 22 were refused. It also happens with 500 turns about z and the tilts at 138, and with a turn about z trusted. With noise, varied turns and a shuffled order, 5 of 100 such cells of 1,004 gave the wrong mount. I didn't see it with 300 turns about z or fewer.

### Bug 2. In a long list, one trusted tilt isn't always enough
**Input.** 7,072 pairs. Pairs 0 to 6,999 turn 40° about z. Pair 7,000 turns 20° about x, and is trusted. The last 71 turn 20°, 21° and so on up to 90° about y, and were measured with A's turn and the offset (60, -25, 130).

**The right answer** is A, with the last 71 rejected. The first 7,001 fit A exactly, and give it when they're solved alone. The others miss it by 6.9 to 28.3 mm, and the trusted pair misses their mount by 6.9 mm. The ticket says that the search has to find the mount "even when, in a long list, one trusted pair is all that tells it from another", and README.md says "One trusted tilt is enough, even in a long list."

**What it did.** It refused with `pairs_disagree`. With 6,000 turns about z it returns A, so adding good pairs brings the refusal. It refused with 8,000, 9,000 and 10,000 too.

It also refused 10 of 12 noisy, shuffled cells that had 9,900 turns about z, a trusted tilt of 30°, and 100 tilts of 20° to 90° measured with a mount 20 mm higher. In each, the good pairs alone gave a mount that exactly they agreed with.

### Known gaps, for the owner to decide
README.md or NOTES.md names each of these. I tried them, and they could hurt a user. "The eight" are the ticket's turns of 20° to 90° about z.
1. **A short trusted tilt doesn't hold the mount.** Take the eight, a trusted 10° about x, and 30° about y measured with a mount 25 mm higher. That pair misses A by 12.9 mm, yet all ten are kept and the offset is 22.5 mm out. With two tilts of 7°, the trusted one from A and the other from B, it's 40 mm out. README.md says that a pair "only a little over a limit" may pull the mount, but not how far, and doesn't advise trusting a large tilt.
2. **A trusted turn below the minimum angle is ignored.** Add a trusted 4.9° about x to the unmarked pairs of the ticket's case 3. The mount is B, which that pair disagrees with. This is the open question in NOTES.md.
3. **One tilt that nothing contradicts decides the offset.** The eight and one tilt from B give B, with nothing rejected. Equal majorities and a wrong trusted pair can give a wrong mount too, and the ticket accepts those.
4. **A turn just outside the half-turn margin can flip the mount.** With no limits, 90° about z and 177.4° about x, and camera noise of 1° and 1 mm along each axis, 10 of 2,000 runs returned a mount that was about 180° out. The default margin is five times that noise. With 0.5°, none of 400 did.
5. **Trusting only a turn about z can end in a refusal.** With 1,000 turns about z, one good tilt and 900 unrelated ones, 7 of 20 cells were refused.
6. **Refusing close axes is slow, and limits multiply the time.** With axes up to 4° from z and three unrelated tilts, refusing took 2 s for 10,000 pairs, 21 s for 30,000 and 256 s for 100,000. One mark doubled the first two. By comparison, 100,000 unrelated pairs are refused in 7 s.

## 2027-01-07, at 30e7e24: two more bugs

The code hasn't changed since the review above, so its bugs stand. I looked where it didn't, with some 200,000 simulated cells through a separate program that added the package by `stet add`:
- Short lists from a camera that was bumped partway through, with turns about x, y and z or about any axis, with and without marks. Where an answer looked wrong, I solved every majority of the pairs alone, to see which mounts the rules allow.
- Pairs that are close to a limit, from one in 12 to 3,000 in 10,000.
- Stale, inverted and wrongly scaled camera motions, wrong flange motions, moves of several meters, and one limit left wide open.
- Settings from near one end of their range to the other, on 16,000 exact cells with half turns and square mounts. Every mount that came back was the true one.
- Times with limits, for up to 100,000 pairs near a half turn or in mixed units. They were in line with README.md.

Nothing panicked. The cases use the terms of the review above, and its numbering goes on.

### Bug 3. Among a dozen exact pairs, a wrong mount can beat the true one that more pairs agree with
**Input.** Twelve pairs, none of them trusted.

| Pairs | Flange turns | Measured with |
|-|-|-|
| 0 to 2 | 90° and 120° about x, and 45° about y | A |
| 3 to 7 | 45°, 45°, 90°, 120° and 120° about z | A |
| 8 to 11 | 90° and 120° about x, and 90° and 120° about y | A's turn, with the offset (60, -20, 150) |

**The right answer** is A, with 8 to 11 rejected. The first eight fit A exactly, and the others miss it by 57 to 70 mm. That's the case which README.md says the search is made for, where it "sets aside exactly the wrong ones". It isn't a tie either: the rules allow A with eight pairs kept, and two other mounts with seven, and README.md and NOTES.md both say that the search favors the one with more.

**What it did.** With no warning, it returned the offset (60, -25, 150), which is 40 mm out. It kept seven pairs, and rejected 0, 1, 2, 8 and 9, so all three good tilts were blamed. The mount was also wrong in all of 100 shuffled orders, and in all of 100 runs with noise of 0.05° and 0.25 mm. Trusting a good tilt gives A.

Seven pairs can beat nine, too. Take 45° about x and twice 90° about y, measured with the offset (65, -25, 160). Then take nine from A: 45° about x, 45° and 120° about y, and 45°, 45°, 90°, 120°, 120° and 120° about z. It returns (60, -25, 160), and rejects 1 to 5. With the three wrong pairs last it returns A, and 40 of 100 shuffled orders were wrong.

Of 24,000 such exact, unmarked cells of 12 to 24 pairs, 69 returned a mount with fewer pairs than A has. Unlike bug 1, this needs no long list, and README.md only admits the failure for long ones.

### Bug 4. One pair that's just inside the limits gets a good run refused
**Input.** The ticket's twelve pairs, all measured with A. Pair 7's camera motion is followed by a further turn of 0.5° about the camera's own y, leaving its translation alone, and 4.9 is taken from that translation's z.

**The right answer** is a mount at or very near A. Eleven pairs fit A exactly, and the twelfth agrees with it, at 0.5° and 4.9 mm. Without limits, the mount is within 0.07° and 0.06 mm of A. None of README.md's reasons for a refusal applies: it isn't barely half that agree, the limits are far above the noise, and there are four tilts.

**What it did.** It refused with `pairs_disagree`, told me to check the units and which way round the poses are, and pointed to no pair. With 4.8 in place of 4.9 it keeps all twelve, and with 5.1 or 50 it returns A and rejects pair 7. So a worse measurement is solved where a better one is refused. It also refuses with the eleven exact pairs trusted, and in all of 200 runs with noise of 0.02° and 0.1 mm on them.

It's rare: 5 of 6,000 noisy cells were refused, where 4 of 12 or 8 of 30 pairs had errors of up to 1.5 or 3 times the limits. The owner may have to weigh in, since no majority of these twelve pairs meets both rule 7 and rule 8 of NOTES.md, as they're fitted today.

### More known gaps, for the owner to decide
7. **A bumped camera often wins when the turns are about x, y and z.** README.md warns that two mounts can each have a majority, but also promises exactly the wrong third for "varied axes". I took twelve exact pairs with turns of 30°, 60° or 90° about those three axes. Four came from a camera that had moved 20 to 80 mm, mostly along z, and each missed A by 25 mm or more. In 295 of 3,000 cells, a wrong mount had as many pairs as A or more, and was returned. With random axes, 1 of 3,000 did that, and was 14 mm out.
8. **Long moves can get good pairs refused.** NOTES.md says that refining takes its weights from before it began. With moves of 1 to 4 m and noise of 0.1° and 0.5 mm, eight pairs that were within 1.3 mm of the true mount missed their own fit by up to 9.2 mm. With four wrong pairs beside them, 2 of 1,000 cells with such long moves were refused. README.md's way of choosing the limits allows for this.
