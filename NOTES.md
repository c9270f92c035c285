# Notes

## Rules that must always hold
1. Openings and bars add up exactly to the space they divide, in whole millimeters. So do a sash's members, bars and openings to their sash.
2. An opening with a fixed size gets exactly that size, and a share is less than 1 mm from its exact proportion.
3. Leftover millimeters go to the shares that lost the most in rounding down, and on a tie to the one that's written first.
4. A pane is its visible opening plus the rebate, minus the clearance, at each edge. In a sash, those are the sash's own members' and bars'. With a step, every cut size is then rounded to the nearest multiple of it, and down if it's exactly halfway.
5. The glass fits, rounded or not. Every listed pane is held on all four edges, stays inside the frame and within its sash if it has one, and touches no other pane. It can be set with at least 1 mm of room at each edge whose clearance isn't 0. Set with its full clearance at any one edge, it laps at least 1 mm into the opposite rebate. If the nearest multiple of a step doesn't fit, the window is refused, and the multiple on the other side is never listed.
6. Bad syntax or impossible dimensions give an error that points to the spot, and no cutting list.
7. A sash's outside is its opening plus the rebate, minus the gap, at each edge.
8. Every sash fits: it laps into the rebate on all four edges, stays inside the frame, and touches no other sash and no pane but its own.
9. Putting a sash in an opening changes no size or position outside that opening.
10. A step changes no figure in the tables but the cut sizes.
11. Doing what the error for a division with one opening says never loses a sash or a bar.

## Other rules
- Only the first mistake that's found is reported, and the whole line is parsed before any division is added up or any sash is fitted. Glass is rounded last, in the list's order and width before height.
- A setting that nothing uses is still checked for its syntax, and for nothing else.
- If one edge's own rebate is too small for the clearance that it inherits, the error points to the clearance.
- The error for a division with one opening points to all of that division, and to the innermost if there are several around one another. It says to keep the opening's sash, divided or not, or else its division. If there's neither, it says to leave out the brackets and what's in them.
- The carets are under all of a sash that doesn't fit its opening. They're under just its `{` if it lacks a setting or is inside another sash, since that's found before the rest of it is read.
- A sash doesn't count toward the 1000 levels that divisions may have, and the divisions inside it do.
- Standard input is read only if there's no argument, and then to its end, so a typed line needs Ctrl-D. It holds one window: a byte-order mark and trailing blank lines are ignored, and a second line is an error.
- An error in a line of more than 70 characters shows just the part around the spot.
