# glasscut

Turns a one-line description of a window's divisions into glass cutting sizes, and accounts for every millimeter. Build it with `stet build -o tmp/glasscut`, and give it the line in quotes, or on standard input:

    $ tmp/glasscut '1800x1200 frame=60 mullion=40 transom=40 rebate=12 clearance=3 [500 | 2* [300 -- *] | *]'
    Cutting list (mm)
    Pane  Cut width  Cut height  Visible width  Visible height  Left  Top
    1           518        1098            500            1080    60   60
    2.1         751         318            733             300   600   60
    2.2         751         758            733             740   600  400
    3           385        1098            367            1080  1373   60

    Sums (mm, with the frame and bars in parentheses)
    Outside    width   1800 =  (60) + 1680 + (60)
    Outside    height  1200 =  (60) + 1080 + (60)
    Inside     width   1680 =  500 + (40) + 733 + (40) + 367
    Opening 2  height  1080 =  300 + (40) + 740

That window has a 500 mm opening on the left, and two more that share the rest 2 to 1. A transom divides the middle one, with 300 mm above it:

    +-----+--------+----+
    |     |  2.1   |    |
    |  1  +--------+ 3  |
    |     |  2.2   |    |
    +-----+--------+----+

Left and Top locate the visible opening, from the frame's outside top left corner.

## The notation

    window    = number "x" number { setting } [ division | sash ]
    setting   = member "=" profile | ( "rebate" | "clearance" | "gap" | "step" ) "=" number
    member    = "frame" | "left" | "right" | "head" | "sill" | "mullion" | "transom"
              | "sash" | "bottomrail" | "bar"
    profile   = number [ "r" number ] [ "c" number ]
    sash      = "{" [ division ] "}"
    division  = "[" opening mullion opening { mullion opening } "]"
              | "[" opening transom opening { transom opening } "]"
    mullion   = "|" [ "(" profile ")" ]
    transom   = "--" [ "(" profile ")" ]
    opening   = ( number | share ) [ division | sash ]
    share     = [ number ] "*"
    number    = digit { digit }

Spaces and tabs may go anywhere except inside a name, a number, a profile, a share or `--`. Lengths are whole millimeters. Numbers go up to 999999999, and divisions may be 1000 deep. Of the numbers that a window uses, only a clearance or the gap may be 0. A sash can't hold another sash, at any depth.

- **The size** is the frame's outside width and height. With no division, the window is one pane.
- **A division** lists openings from left to right between mullions (`|`), or from top to bottom between transoms (`--`). To divide an opening again, put a division after its size.
- **An opening** has a fixed visible size, such as `500`, or a share of what the bars and fixed sizes leave. `2*` is twice as much as `*`.
- **A profile** is a full width, rebates included, and may have its own rebate and clearance. `90r15c4` is 90 wide, with a rebate of 15 and a clearance of 4.
- **Settings** come in any order, each at most once. `left`, `right`, `head` and `sill` take the place of `frame` on one side, and a profile in parentheses takes the place of `mullion` or `transom` for one bar. A rebate or clearance that such a profile leaves out comes from the setting that it replaces, or failing that from `rebate` or `clearance`. Nothing has a default.

This window has a deeper sill, and a slim glazing bar on the right:

    $ tmp/glasscut '1200x900 frame=60 sill=90r15 mullion=40 rebate=12 clearance=3 [* | * [* --(22r8c2) *]]'
    Cutting list (mm)
    Pane  Cut width  Cut height  Visible width  Visible height  Left  Top
    1           538         771            520             750    60   60
    2.1         538         379            520             364   620   60
    2.2         538         382            520             364   620  446

    Sums (mm, with the frame and bars in parentheses)
    Outside    width   1200 =  (60) + 1080 + (60)
    Outside    height   900 =  (60) + 750 + (90)
    Inside     width   1080 =  520 + (40) + 520
    Opening 2  height   750 =  364 + (22) + 364

## Sashes

Braces put an opening sash in an opening, or in the whole frame. `{}` holds one pane, and `{[* -- *]}` divides the sash's inside, to any depth:

    $ tmp/glasscut '1200x1200 frame=60 mullion=40 rebate=12 clearance=3 sash=48r10c2 gap=2 [* | * {}]'
    Cutting list (mm)
    Pane  Cut width  Cut height  Visible width  Visible height  Left  Top
    1           538        1098            520            1080    60   60
    2           460        1020            444            1004   658   98

    Sashes (mm)
    Sash  Outside width  Outside height  Opening width  Opening height  Left  Top
    2               540            1100            520            1080   620   60

    Sums (mm, with the frame and bars in parentheses)
    Outside  width   1200 =  (60) + 1080 + (60)
    Outside  height  1200 =  (60) + 1080 + (60)
    Inside   width   1080 =  520 + (40) + 520
    Sash 2   width    540 =  (48) + 444 + (48)
    Sash 2   height  1100 =  (48) + 1004 + (48)

Sashes have four settings of their own:
- `sash` is the profile of a sash's four members. Each has one rebate, like a side of the frame.
- `bottomrail` is optional, and takes the place of `sash` for the bottom member.
- `bar` is the profile of every `|` and `--` inside a sash, where `mullion` and `transom` never apply. A profile in parentheses takes its place for one bar.
- `gap` is the room that's left around a sash.

A sash's panes are numbered as if the braces weren't there, and their visible size, Left and Top are those of the glass seen within the sash. The table of sashes gives each one's outside size, and the number, size and position of its opening. A sash in the whole frame is number 1. In the sums, the row for a sash's own division is named "Inside sash N".

## Steps

If your glass is only cut in steps, such as every 5 mm, add the optional setting `step`. Without it, these three lights would be cut 552, 551 and 551 wide, and 1098 high:

    $ tmp/glasscut '1800x1200 frame=60 mullion=40 rebate=12 clearance=3 step=5 [* | * | *]'
    Cutting list (mm, in steps of 5)
    Pane  Cut width  Cut height  Visible width  Visible height  Left  Top
    1           550        1100            534            1080    60   60
    2           550        1100            533            1080   634   60
    3           550        1100            533            1080  1207   60

    Sums (mm, with the frame and bars in parentheses)
    Outside  width   1800 =  (60) + 1680 + (60)
    Outside  height  1200 =  (60) + 1080 + (60)
    Inside   width   1680 =  534 + (40) + 533 + (40) + 533

Each cut width and cut height, in a sash or not, goes to the nearest multiple of the step. One that's exactly halfway goes down, so 545 in steps of 10 is 540. Visible sizes, Left and Top, the table of sashes and the sums aren't rounded.

Rounded glass still has to fit. These limits apply to width and height, in a sash too, by each edge's own rebate and clearance:
- **Rounding up** has to leave 1 mm at each edge that has a clearance. So the most is the visible opening plus its two rebates, less 1 mm for each of those edges whose clearance isn't 0.
- **Rounding down** has to leave 1 mm of glass in the opposite rebate, when the pane is set with its full clearance at either edge. An edge's lap is its rebate minus its clearance, so rounding has to take off less than the smaller of the two laps.

With `rebate=6 clearance=2`, a visible 897 mm is cut to 905 mm, and may be rounded to anything from 902 to 907 mm. A size that's exactly at a limit is listed. If the nearest multiple is beyond one, there's an error and no cutting list, even if the multiple on the other side would fit:

    $ tmp/glasscut '654x900 frame=60 rebate=12 clearance=3 step=20'
    glasscut: column 45: in steps of 20, pane 1's cut width of 552 mm rounds to 560 mm, and its rebates only have room for 556 mm
      654x900 frame=60 rebate=12 clearance=3 step=20
                                                  ^^

## How sizes are worked out

**Leftover millimeters.** In each division, every share is first rounded down. The millimeters that are left go one each to the shares that lost the most in rounding. On a tie, the one that's written first (further left, or higher up) gets it. So `* | * | *` divides 101 mm as 34, 34, 33, and `* | 2*` divides 100 mm as 33, 67. A fixed size never changes.

**Cutting size.** At each of its four edges, a pane is its visible opening plus that edge's rebate, minus that edge's clearance. In a sash, those edges are the sash's members and bars. With a step, that size is then rounded.

**A sash's size.** An opening's fixed size or share measures the opening between the frame and bars, with a sash in it or not. At each edge, the sash's outside is that opening plus that edge's rebate, minus the gap. Its inside is its outside less its members. Above, the opening is 520 wide, the sash 540, its inside 444, and its glass 460.

## Errors

A mistake prints no cutting list, only the spot and what's wrong there:

    $ tmp/glasscut '1001x600 frame=50 mullion=30 rebate=9 clearance=3 [436 | 436]'
    glasscut: column 51: the width here is 901 mm, and the mullions and fixed sizes take 902 mm: 1 mm too much
      1001x600 frame=50 mullion=30 rebate=9 clearance=3 [436 | 436]
                                                        ^^^^^^^^^^^

Dimensions are impossible if:
- a division's bars and fixed sizes overfill it, or underfill it and it has no share
- the frame leaves no opening, or a share comes to 0 mm
- a clearance isn't less than its rebate
- a side of the frame or a sash's member isn't wider than its rebate, or a bar than its two rebates
- a rounded cut size is beyond one of the two limits under Steps.

An error points to a sash, from its `{`, if:
- `sash` or `gap` isn't set
- the gap isn't less than the rebate at one of the opening's edges
- a member isn't wider than the part of it that lies in that rebate
- the members leave less than 1 mm inside, either way
- it's inside another sash.

The exit code is 0 for a cutting list, 1 for a mistake in the line, 2 for wrong arguments or unreadable input, and 3 if the output couldn't be written.

## What to check before you order

These three are no error and give no warning, so a slip can still waste glass:
- **A setting that nothing uses is no error,** so that you can reuse the settings for a whole job. That goes for `sash` with no braces too. A line that has lost its braces lists fixed glass, and one that has lost its division lists one big pane.
- **There's no smallest pane,** so long as it shows 1 mm each way. `[2 | *]` has a 2 mm opening, where `[2* | *]` has a double share.
- **Each pane is rounded by itself,** so equal shares may be cut a step apart. Made 1803 wide, the three lights under Steps are cut 555, 550 and 550.

## What's proved, and what's tested

These rules are proved for every line, so long as the program finishes. That it never crashes isn't proved: indexes and overflow are checked as it runs.
- **Input.** The line is all of the argument, or else all of standard input, but for a byte-order mark at its start and white space at its end. Input that can't be read exits with 2.
- **Reading.** A line that's accepted is read as the grammar says, from its start to its end. No setting, opening, bar or sash is skipped or made up. Every line that follows the grammar is read, unless a number is out of range, a setting comes twice, a profile is refused, a sash lacks the `gap` setting or is inside another, or it gets the error for nesting too deep.
- **Profiles.** Each edge takes its own width, rebate and clearance, or else its kind's, or else the window's. That includes a sash's members and bars. A profile is refused only if one of those three numbers is missing, its clearance isn't less than its rebate, or it isn't wider than its rebates.
- **Sums.** At every depth, openings and bars cover exactly the space that they divide, and the frame and its inside add up to the outside size. A sash's members, bars and openings add up to the sash.
- **Sizes.** A fixed opening gets exactly its size, and a share is less than 1 mm from its exact proportion. Leftover millimeters go by the rule above, ties included. So no share gets more than one with a larger weight, or than an equal one that's written before it.
- **Acceptance.** A window that has been read is refused only if its sizes don't add up, an opening is left with less than 1 mm either way, a sash's member doesn't lie partly in its rebate and partly out of it, or rounded glass doesn't fit. Each of those is always refused.
- **Fit.** Every pane's glass laps at least 1 mm into the rebate on all four edges, stays inside the frame, and touches no other pane. Rounded or not, it can be set so that it does, with at least 1 mm of room at each edge whose clearance isn't 0. Set with its full clearance at any one edge, it laps at least 1 mm into the opposite rebate.
- **Sashes.** A sash's outside is its opening plus the rebate, minus the gap, at each edge. It laps into the rebate on all four edges, stays inside the frame, holds its own glass within it, and touches no other sash and no other glass. None is inside another.
- **Around a sash.** Putting a sash in an opening changes neither that opening nor any size or position outside it, so long as the window can be made both ways.
- **Steps.** With a step, the heading names it, and every cut size is the nearest multiple of it, or the lower one on a tie. Once the line has been read, the step changes no other figure. A step of 1 never makes glass too big or too small.
- **The list.** Each undivided opening has one row, in the order written, under a number that gives its place and that no other pane has. Each figure is under its own heading, and the cutting size is the opening plus the rebate, minus the clearance, at each edge, rounded only if there's a step. Each sash has one row, in the order written, under its opening's number, and a window with no sash has no such table. The rows of sums are those of the same layout.
- **Output.** That report is written once, and apart from the help nothing else goes to standard output. A mistake prints its error instead, and exits with 1. A report or help that can't be written exits with 3.
- **Spots.** Every error's spot lies in the line, its column is given, and showing it can't crash. If a window is refused after it has been read, the spot is the size that the frame uses up, the sash that doesn't fit, the division that doesn't add up, the share that comes to 0 mm, or the step whose rounded glass doesn't fit.

Where the proofs stop, and what's only tested:
- **That a syntax error's spot is where the line leaves the grammar.** The parser is compared with a plain reader of the grammar, on every line that's one slip away from six samples.
- **Turning the tables' rows into text.** The proof ends with the rows that are given to the library's `format_table`, which writes them out and lines them up.
- **That a profile's error is on the number that's wrong.** That's proved where the profile is worked out. That the parser passes it on is tested, for each edge and each way to give its numbers.
- **That the error for a missing `sash` or `gap`, or for a sash inside another, is on that sash's `{`.**
- **That adding `step` to a line doesn't change how the rest of it is read.** A test compares the reports with and without it.
- **That the error for `step=0` is on the 0.** As with a profile, only the parser's passing it on isn't proved.
- **That doing what the error for a division with one opening says never loses a sash or a bar.** A test puts needless brackets at every depth of 100 made-up windows, follows the advice, and gets each window back.
- **The errors' words and figures,** such as the limit that rounded glass is beyond, and that the carets line up under the spot.
- **Telling the window from `--help`** or from too many arguments, and that nesting is refused beyond 1000 deep and no sooner.

A plain model also checks the whole report, or the error's spot, on 1000 made-up windows without sashes and 1000 that may have them. It checks the cutting list, or the spot and any limit for rounding, on as many again with a step. A script tries the largest numbers, 200,000 panes, as many sashes, and the deepest nesting. The claims on reading use src/spec/grammar.stet, which has to change whenever the grammar above does.
