# Reviews

## 2027-01-06, at 16c0b1f
No bug found.

### What I tried
- **40,000 made-up lines,** through the built program and a separate model of README.md's rules. They had sashes, steps, edges with their own profiles, ties, sizes up to 999999999, and typing slips. All 9,791 reports agreed in every figure, and all the errors in their column and first caret.
- **The owner's 15 cases and README.md's six examples.** All match.
- **Odd text:** `×`, `—`, `1,800`, `5mm`, leading zeros, a setting twice or after the division, a byte-order mark, CRLF, UTF-16, NUL, escape codes, two windows at once, and the program's own output as its input. Each is read rightly, or refused at the right spot.
- **Streams:** closed input exits with 2, and a full disk with 3.
- **Size:** 1000 levels are accepted and 1001 refused, with a sash among them or not. A million panes take 1.2 s and about 780 MB, and a grid of 250,000 sashes takes 0.6 s.

### For the owner to decide
These follow NOTES.md, so they aren't bugs. The first three could waste glass, and give no warning.

1. **Glass that's rounded down may be held only if it's lifted.** `1000x1017 frame=60 rebate=6 clearance=2 step=10` lists a height of 900 for a visible height of 897. Set with the 2 mm of clearance below it, the pane laps 4 mm at the sill and stops 1 mm short of the head. It's held at both only if it's packed up by 4 or 5 mm. Should there be a least lap, such as half of the unrounded one?
2. **Glass that's rounded up may have no clearance.** `1008x1008 frame=60 rebate=6 clearance=2 step=10` lists 900 by 900, for a recess of exactly 900 by 900. Should some of the clearance be kept? This and the one above are NOTES.md's second open question.
3. **A line that has lost its end can still give a list.** `1800x1200 frame=60 mullion=40 rebate=12 clearance=3`, without its `[* | * | *]`, lists one pane of 1698 by 1098, though it sets a mullion that nothing uses. NOTES.md has this as settled.
4. **Equal lights can still be cut differently.** `1803x1200 frame=60 mullion=40 rebate=12 clearance=3 step=5 [* | * | *]` lists widths of 555, 550 and 550, from 553, 552 and 552. That's the ticket's rule, though its reason was to order three alike.

## 2027-01-06, second review, at 81d9692
One small bug, in an error's advice. No cutting list was wrong for the line that it was given.

### Bug
1. **The advice for a division with one opening throws away its sash.** The input is a single opening light, written with brackets that it doesn't need:

       600x900 frame=60 rebate=12 clearance=3 sash=48r10c2 gap=2 [* {}]

   - **The right answer** is an error at column 59, whose advice, if it gives any, keeps the sash. That window is written `{}`, and its one pane is cut 420 by 720.
   - **The program** points to the right spot, but says "a division needs at least two openings: for one pane, leave out the brackets and what's in them". This window does have one pane, and its sash is in the brackets. Do as it says, and the program lists 498 by 798, with exit code 0. That's 78 mm too big each way for the sash, and the only sign is that the report no longer shows a sash.
   - It's the same further in. With `1200x1200`, `mullion=40` and `[* | * [* {}]]`, the advice leads to 538 by 1098 for pane 2, where the sash takes 460 by 1020.

### What I tried
I looked where the first review didn't: at the errors' words, the text of the tables, the arguments, and other shapes of large input.
- **5,000 windows built from known sizes,** with sashes, a profile for every edge, up to 12 openings in a division, and weights in exact proportion. Every figure came back, the columns line up, and every printed sum adds up. The 1,239 with no sash also agree when width and height are swapped. With a step, 2,162 lists were right, and 2,838 errors named the right pane, sizes and limit.
- **17,863 errors from slips in those lines,** some with tabs or characters beyond ASCII. All the carets are under the text at the column that's given. Each "too much" or "left over" is the difference of its two figures, and each least width for a profile is the least that's accepted. I also read about 75 errors from lines written by hand.
- **Arguments:** `--`, `-`, an empty one, unknown options, `--help` after the window, and a line without its quotes. None gives a list for part of a line.
- **Streams:** typing at a terminal, with Ctrl-D in the middle of the line too, and slow non-blocking pipes at both ends all work. A limit on file size exits with 3, and a mistake exits with 1 even if its error can't be written.
- **Size:** 160,000 divided sashes in a row take 0.6 s, as do 262,144 panes made by halving. 40,000 sashes at the bottom of 1000 levels take 2.3 s, for 335 MB of output. 1000 levels run under a stack limit of 64 KB, and a word or a number of 10 MB takes under 0.1 s.

### For the owner to decide
Both follow NOTES.md, so they aren't bugs, but each could waste glass with no warning.

1. **A share that has lost its `*` is a tiny fixed size.** `1200x1200 frame=60 mullion=40 rebate=12 clearance=3 [2 | *]` lists widths of 20 and 1056, where `[2* | *]` gives 711 and 365. Should there be a smallest pane?
2. **A line that has lost its braces lists fixed glass.** `1200x1200 frame=60 mullion=40 rebate=12 clearance=3 sash=48r10c2 gap=2 [* | *]` lists 538 by 1098 twice, though it sets `sash` and `gap`, which nothing uses. This is the rule behind the first review's third point, and it's why the bug above ends in a list. Should `sash` with no braces be an error?
