# Reviews

## 2027-01-06, at 16c0b1f
No bug found.

### What I tried
- **40,000 made-up lines,** through the built program and a separate model of README.md's rules. They had sashes, steps, edges with their own profiles, ties, sizes up to 999999999, and typing slips. All 9,791 reports agreed in every figure, and all the errors in their column and first caret.
- **The owner's 15 cases and README.md's six examples.** All match.
- **Odd text:** `×`, `—`, `1,800`, `5mm`, leading zeros, a setting twice or after the division, a byte-order mark, CRLF, UTF-16, NUL, escape codes, two windows at once, and the program's own output as its input. Each is read rightly, or refused at the right spot.
- **Streams:** closed input exits with 2, and a full disk with 3.
- **Size:** 1000 levels are accepted and 1001 refused, with a sash among them or not. A million panes take 1.2 s and about 780 MB, and a grid of 250,000 sashes takes 0.6 s.

### For the owner to decide
These follow NOTES.md, so they aren't bugs. The first three could waste glass, and give no warning.

1. **Glass that's rounded down may be held only if it's lifted.** `1000x1017 frame=60 rebate=6 clearance=2 step=10` lists a height of 900 for a visible height of 897. Set with the 2 mm of clearance below it, the pane laps 4 mm at the sill and stops 1 mm short of the head. It's held at both only if it's packed up by 4 or 5 mm. Should there be a least lap, such as half of the unrounded one?
2. **Glass that's rounded up may have no clearance.** `1008x1008 frame=60 rebate=6 clearance=2 step=10` lists 900 by 900, for a recess of exactly 900 by 900. Should some of the clearance be kept? This and the one above are NOTES.md's second open question.
3. **A line that has lost its end can still give a list.** `1800x1200 frame=60 mullion=40 rebate=12 clearance=3`, without its `[* | * | *]`, lists one pane of 1698 by 1098, though it sets a mullion that nothing uses. NOTES.md has this as settled.
4. **Equal lights can still be cut differently.** `1803x1200 frame=60 mullion=40 rebate=12 clearance=3 step=5 [* | * | *]` lists widths of 555, 550 and 550, from 553, 552 and 552. That's the ticket's rule, though its reason was to order three alike.
