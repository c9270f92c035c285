# glasscut

glasscut is a command for window makers. You describe a window in one line, and it prints the size to cut each pane of glass to, with sums that account for every millimeter. Miscut glass is wasted, so if the line has a mistake, glasscut points to it and lists nothing.

## The parts of a window

- The **frame** goes around the window. Its top is the **head**, and its bottom is the **sill**.
- Bars divide the inside of the frame into **openings**, which may be divided again. A vertical bar is a **mullion**, and a horizontal one is a **transom**.
- A **rebate** is the recess in the frame or a bar that holds the edge of the glass. You give its depth.
- The **clearance** is the room that's left between the glass and the back of the rebate.
- A **sash** is a smaller frame that opens, and holds glass of its own. Its four sides are its **members**.

So a pane is bigger than the opening that you see. With a rebate of 12 mm and a clearance of 3 mm, it reaches 9 mm further at each edge.

## Getting a cutting list

You need the Stet toolchain. In this folder, build the program:

    stet build -o tmp/glasscut

Then give it a window, in quotes or on standard input:

    $ tmp/glasscut '1800x1200 frame=60 mullion=40 transom=40 rebate=12 clearance=3 [500 | 2* [300 -- *] | *]'
    Cutting list (mm)
    Pane  Cut width  Cut height  Visible width  Visible height  Left  Top
    1           518        1098            500            1080    60   60
    2.1         751         318            733             300   600   60
    2.2         751         758            733             740   600  400
    3           385        1098            367            1080  1373   60

    Sums (mm, with the frame and bars in parentheses)
    Outside    width   1800 =  (60) + 1680 + (60)
    Outside    height  1200 =  (60) + 1080 + (60)
    Inside     width   1680 =  500 + (40) + 733 + (40) + 367
    Opening 2  height  1080 =  300 + (40) + 740

That window is 1800 mm wide and 1200 mm high. Its frame is 60 mm wide, and its bars are 40 mm. In the brackets, `|` is a mullion and `--` is a transom. There's a 500 mm opening on the left, and two more, `2*` and `*`, that share the rest 2 to 1. A transom divides the middle one, with 300 mm above it:

    +-----+--------+----+
    |     |  2.1   |    |
    |  1  +--------+ 3  |
    |     |  2.2   |    |
    +-----+--------+----+

Order the glass by Cut width and Cut height. The panes are listed in the order that they're written, and pane 2.1 is the first part of the second opening. Left and Top locate the visible opening, from the frame's outside top left corner. In the sums, you can check that the frame, the bars and the openings add up.

## The notation

A line has the window's size, then its settings, and then what's in the frame. In this grammar, what's in `[ ]` is optional, what's in `{ }` may come any number of times, and what's in quotes is typed as it stands.

    window    = number "x" number { setting } [ division | sash ]
    setting   = member "=" profile | ( "rebate" | "clearance" | "gap" | "step" ) "=" number
    member    = "frame" | "left" | "right" | "head" | "sill" | "mullion" | "transom"
              | "sash" | "bottomrail" | "bar"
    profile   = number [ "r" number ] [ "c" number ]
    sash      = "{" [ division ] "}"
    division  = "[" opening mullion opening { mullion opening } "]"
              | "[" opening transom opening { transom opening } "]"
    mullion   = "|" [ "(" profile ")" ]
    transom   = "--" [ "(" profile ")" ]
    opening   = ( number | share ) [ division | sash ]
    share     = [ number ] "*"
    number    = digit { digit }

Spaces and tabs may go anywhere except inside a name, a number, a profile, a share or `--`. Lengths are whole millimeters. Numbers go up to 999999999, and divisions may be 1000 deep. Of the numbers that a window uses, only a clearance or the gap may be 0. A sash can't hold another sash, at any depth.

- **The size** is the frame's outside width and height. With no division, the window is one pane.
- **A division** lists openings from left to right between mullions (`|`), or from top to bottom between transoms (`--`). To divide an opening again, put a division after its size.
- **An opening** has a fixed visible size, such as `500`, or a share of what the bars and fixed sizes leave. `2*` is twice as much as `*`.
- **A profile** describes a bar or a side of the frame. It's a full width, rebates included, and may have its own rebate and clearance. `90r15c4` is 90 wide, with a rebate of 15 and a clearance of 4.
- **Settings** come in any order, each at most once. `left`, `right`, `head` and `sill` take the place of `frame` on one side, and a profile in parentheses takes the place of `mullion` or `transom` for one bar. A rebate or clearance that such a profile leaves out comes from the setting that it replaces, or failing that from `rebate` or `clearance`. Nothing has a default.

This window has a deeper sill, and a slim glazing bar on the right:

    $ tmp/glasscut '1200x900 frame=60 sill=90r15 mullion=40 rebate=12 clearance=3 [* | * [* --(22r8c2) *]]'
    Cutting list (mm)
    Pane  Cut width  Cut height  Visible width  Visible height  Left  Top
    1           538         771            520             750    60   60
    2.1         538         379            520             364   620   60
    2.2         538         382            520             364   620  446

    Sums (mm, with the frame and bars in parentheses)
    Outside    width   1200 =  (60) + 1080 + (60)
    Outside    height   900 =  (60) + 750 + (90)
    Inside     width   1080 =  520 + (40) + 520
    Opening 2  height   750 =  364 + (22) + 364

## Sashes

Braces put an opening sash in an opening, or in the whole frame. `{}` holds one pane, and `{[* -- *]}` divides the sash's inside, to any depth:

    $ tmp/glasscut '1200x1200 frame=60 mullion=40 rebate=12 clearance=3 sash=48r10c2 gap=2 [* | * {}]'
    Cutting list (mm)
    Pane  Cut width  Cut height  Visible width  Visible height  Left  Top
    1           538        1098            520            1080    60   60
    2           460        1020            444            1004   658   98

    Sashes (mm)
    Sash  Outside width  Outside height  Opening width  Opening height  Left  Top
    2               540            1100            520            1080   620   60

    Sums (mm, with the frame and bars in parentheses)
    Outside  width   1200 =  (60) + 1080 + (60)
    Outside  height  1200 =  (60) + 1080 + (60)
    Inside   width   1080 =  520 + (40) + 520
    Sash 2   width    540 =  (48) + 444 + (48)
    Sash 2   height  1100 =  (48) + 1004 + (48)

Sashes have four settings of their own:
- `sash` is the profile of a sash's four members. Each has one rebate, like a side of the frame.
- `bottomrail` is optional, and takes the place of `sash` for the bottom member.
- `bar` is the profile of every `|` and `--` inside a sash, where `mullion` and `transom` never apply. A profile in parentheses takes its place for one bar.
- `gap` is the room that's left around a sash.

A sash's panes are numbered as if the braces weren't there, and their visible size, Left and Top are those of the glass seen within the sash. The table of sashes gives each one's outside size, and the number, size and position of its opening. A sash in the whole frame is number 1. In the sums, the row for a sash's own division is named "Inside sash N".

## Steps

If your glass is only cut in steps, such as every 5 mm, add the optional setting `step`. Without it, these three panes would be cut 552, 551 and 551 wide, and 1098 high:

    $ tmp/glasscut '1800x1200 frame=60 mullion=40 rebate=12 clearance=3 step=5 [* | * | *]'
    Cutting list (mm, in steps of 5)
    Pane  Cut width  Cut height  Visible width  Visible height  Left  Top
    1           550        1100            534            1080    60   60
    2           550        1100            533            1080   634   60
    3           550        1100            533            1080  1207   60

    Sums (mm, with the frame and bars in parentheses)
    Outside  width   1800 =  (60) + 1680 + (60)
    Outside  height  1200 =  (60) + 1080 + (60)
    Inside   width   1680 =  534 + (40) + 533 + (40) + 533

Each cut width and cut height, in a sash or not, goes to the nearest multiple of the step. One that's exactly halfway goes down, so 545 in steps of 10 is 540. Visible sizes, Left and Top, the table of sashes and the sums aren't rounded.

Rounded glass still has to fit. These limits apply to width and height, in a sash too, by each edge's own rebate and clearance:
- **Rounding up** has to leave 1 mm at each edge that has a clearance. So the most is the visible opening plus its two rebates, less 1 mm for each of those edges whose clearance isn't 0.
- **Rounding down** has to leave 1 mm of glass in the opposite rebate, when the pane is set with its full clearance at either edge. An edge's lap is its rebate minus its clearance, so rounding has to take off less than the smaller of the two laps.

With `rebate=6 clearance=2`, a visible 897 mm is cut to 905 mm, and may be rounded to anything from 902 to 907 mm. A size that's exactly at a limit is listed. If the nearest multiple is beyond one, there's an error and no cutting list, even if the multiple on the other side would fit:

    $ tmp/glasscut '654x900 frame=60 rebate=12 clearance=3 step=20'
    glasscut: column 45: in steps of 20, pane 1's cut width of 552 mm rounds to 560 mm, and its rebates only have room for 556 mm
      654x900 frame=60 rebate=12 clearance=3 step=20
                                                  ^^

## How sizes are worked out

**Leftover millimeters.** In each division, every share is first rounded down. The millimeters that are left go one each to the shares that lost the most in rounding. On a tie, the one that's written first (further left, or higher up) gets it. So `* | * | *` divides 101 mm as 34, 34, 33, and `* | 2*` divides 100 mm as 33, 67. A fixed size never changes.

**Cutting size.** At each of its four edges, a pane is its visible opening plus that edge's rebate, minus that edge's clearance. In a sash, those edges are the sash's members and bars. With a step, that size is then rounded.

**A sash's size.** An opening's fixed size or share measures the opening between the frame and bars, with a sash in it or not. At each edge, the sash's outside is that opening plus that edge's rebate, minus the gap. Its inside is its outside less its members. Above, the opening is 520 wide, the sash 540, its inside 444, and its glass 460.

## Errors

A mistake prints no cutting list, only the spot and what's wrong there:

    $ tmp/glasscut '1001x600 frame=50 mullion=30 rebate=9 clearance=3 [436 | 436]'
    glasscut: column 51: the width here is 901 mm, and the mullions and fixed sizes take 902 mm: 1 mm too much
      1001x600 frame=50 mullion=30 rebate=9 clearance=3 [436 | 436]
                                                        ^^^^^^^^^^^

Dimensions are impossible if:
- a division's bars and fixed sizes overfill it, or underfill it and it has no share
- the frame leaves no opening, or a share comes to 0 mm
- a clearance isn't less than its rebate
- a side of the frame or a sash's member isn't wider than its rebate, or a bar than its two rebates
- a rounded cut size is beyond one of the two limits under Steps.

An error points to a sash, from its `{`, if:
- `sash` or `gap` isn't set
- the gap isn't less than the rebate at one of the opening's edges
- a member isn't wider than the part of it that lies in that rebate
- the members leave less than 1 mm inside, either way
- it's inside another sash.

The exit code is 0 for a cutting list, 1 for a mistake in the line, 2 for wrong arguments or unreadable input, and 3 if the output couldn't be written.

## What to check before you order

These three are no error and give no warning, so a slip can still waste glass:
- **A setting that nothing uses is no error,** so that you can reuse the settings for a whole job. That goes for `sash` with no braces too. A line that has lost its braces lists fixed glass, and one that has lost its division lists one big pane.
- **There's no smallest pane,** so long as it shows 1 mm each way. `[2 | *]` has a 2 mm opening, where `[2* | *]` has a double share.
- **Each pane is rounded by itself,** so equal shares may be cut a step apart. Made 1803 wide, the three panes under Steps are cut 555, 550 and 550.

## What's proved, and what's tested

Stet's compiler proves these rules for every line, so long as the program finishes. It isn't proved that it never crashes, since indexes and overflow are checked as it runs.

- **A line that's accepted is read as the grammar says.** No setting, opening, bar or sash is skipped or made up, and each edge gets the width, rebate and clearance that apply to it.
- **Every millimeter is accounted for.** Openings and bars add up exactly, in the frame and in each sash. Fixed sizes are kept, and shares follow the rule for leftover millimeters.
- **Cut sizes follow the rules above,** and so does their rounding. Once the line has been read, a step changes no other figure.
- **The glass fits.** Every listed pane is held on all four edges, stays inside the frame and touches no other pane. Rounded glass is within both limits.
- **Sashes fit.** Each has the size that's given above, laps into all four rebates, holds its own glass, and touches no other sash or pane. If a window can be made with and without a sash, that sash moves nothing outside its opening.
- **A good window isn't refused.** A line that keeps the notation's rules, and has usable settings for every edge and sash, is read unless it gets the error for nesting too deep. It's then refused exactly when its sizes don't add up or leave no opening, or a sash or rounded glass doesn't fit. That error points to the part that's at fault.
- **The tables have the right rows.** Each pane and each sash is listed once, with each figure under its own heading. A mistake prints an error and no list, and exits with 1.

The rest is only tested:

- Tests check that the rows are written out as text and lined up, and that the errors have the right words, figures and carets.
- Tests check where an error points if it's found while the line is read, as one for bad syntax, a bad profile or `step=0` is.
- Tests check that adding `step` doesn't change how the rest of the line is read, and that the advice for a division with one opening never loses a sash or a bar.
- Tests check the handling of `--help` and of extra arguments, and that the limit on nesting is exactly 1000.

The tests also compare the program with a separate, plain model on 4000 made-up windows, and run it on the largest numbers, 200,000 panes and the deepest nesting.

## Working on the program

Run `stet prove --thorough` to prove the claims, and `stet test --thorough --scripts` to run the tests. `stet prove --list-claims` prints exactly what's proved. NOTES.md has the rules that every change has to keep.

- src/ has the code that runs, starting at main.stet. Most claims stand at the top of the function that they're about, and the tests are in the .tests files.
- src/spec/ has definitions that only claims use. Its grammar.stet has to change whenever the grammar above does.
- src/proofs/ has the claims that span several functions, and the lemmas that prove them.
- test/ has scripts that run the built program, and proofs/ is where Stet saves the proofs that took a long search.
