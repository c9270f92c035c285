# Notes

## Open questions
SPEC.md leaves these open. Each has been decided as follows, for the owner to confirm.
- **Is the stated size the frame's outside or its inside?** The outside. The frame's own width comes off before anything is divided.
- **May the clearance equal the rebate?** No. The glass would only meet the edge of the opening, and nothing would hold it.
- **May rebates use up the whole width of a bar or the frame?** No. At least 1 mm has to be left behind the recess.
- **Is there a smallest pane?** Only that every visible opening is at least 1 mm each way. What a cutter can really make is the user's call.
- **Should a setting that no edge uses be an error?** No. So `transom=0` passes in a window with no transoms, and a line that has lost its whole division is listed as one big pane, even though it sets `mullion`. Refusing that would catch the slip, but one set of settings could no longer be reused for every window.
- **Where is the spot when one bar's or side's own rebate is too small for the clearance that it inherits?** On the clearance. With `clearance=3` and `|(22r2)`, the error points to the `3` and gives both numbers, but doesn't show which bar is meant. It could point to the `2` instead.

## Rules that must always hold
1. Openings and bars add up exactly to the space they divide, in whole millimeters.
2. An opening with a fixed size gets exactly that size, and a share is less than 1 mm from its exact proportion.
3. Leftover millimeters go to the shares that lost the most in rounding down, and on a tie to the one that's written first.
4. A pane is its visible opening plus the rebate, minus the clearance, at each edge.
5. The glass fits: every pane is held on all four edges, stays inside the frame, and touches no other pane.
6. Bad syntax or impossible dimensions give an error that points to the spot, and no cutting list.

## Other rules
- Only the first mistake that's found is reported, and the whole line is parsed before any division is added up.
- A setting that no edge uses, such as `transom` in a window with no transoms, is checked for its syntax alone.
- Standard input is read only if there's no argument, and then to its end, so a typed line needs Ctrl-D. It holds one window: a byte-order mark and trailing blank lines are ignored, and a second line is an error.
- An error in a line of more than 70 characters shows just the part around the spot.
