// These tests run the real main on a simulated machine.
import server/scenarios { CommandResult, run_command, start_command }

fn with_tool(scene: fn()) { scenarios.run(main, autostart: false, scene) }

// Expects the same report whether the line is an argument or the input.
fn expect_printed(line: Str, stdout: Str) {
  with_tool(() => {
    expect run_command("'{line}'") == CommandResult { stdout }
    expect run_command("", input: "{line}\n") == CommandResult { stdout }
  })
}

// Expects an error that starts with `first_line`, and no cutting list.
fn expect_refused(input: [u8], first_line: Str) {
  with_tool(() => {
    outcome = run_command("", input)
    expect (outcome.exit_code, outcome.stdout) == (1, "")
    expect outcome.stderr.lines()[0] == first_line
  })
}

const example =
  "1800x1200 frame=60 mullion=40 transom=40 rebate=12 clearance=3 [500 | 2* [300 -- *] | *]"

const example_report = """
  Cutting list (mm)
  Pane  Cut width  Cut height  Visible width  Visible height  Left  Top
  1           518        1098            500            1080    60   60
  2.1         751         318            733             300   600   60
  2.2         751         758            733             740   600  400
  3           385        1098            367            1080  1373   60

  Sums (mm, with the frame and bars in parentheses)
  Outside    width   1800 =  (60) + 1680 + (60)
  Outside    height  1200 =  (60) + 1080 + (60)
  Inside     width   1680 =  500 + (40) + 733 + (40) + 367
  Opening 2  height  1080 =  300 + (40) + 740

  """

// Arguments, input and output

test "the window is an argument, or else a line of input" with scenarios {
  with_tool(() => {
    expected = CommandResult { stdout: example_report }
    expect run_command("'{example}'") == expected
    expect run_command("", input: example) == expected
    expect run_command("", input: "\u{feff}{example}\r\n") == expected
  })
}

test "input may have a byte-order mark and blank lines at its end" with scenarios {
  stdout = """
    Cutting list (mm)
    Pane  Cut width  Cut height  Visible width  Visible height  Left  Top
    1           447         512            435             500    50   50
    2           448         512            436             500   515   50

    Sums (mm, with the frame and bars in parentheses)
    Outside  width   1001 =  (50) + 901 + (50)
    Outside  height   600 =  (50) + 500 + (50)
    Inside   width    901 =  435 + (30) + 436

    """
  line = "1001x600 left=50r9c3 right=50r9c3 head=50r9c3 sill=50r9c3 [435 |(30r9c3) 436]"
  with_tool(() => {
    expect run_command("", input: "\u{feff}{line}\r\n\r\n") == CommandResult { stdout }
  })
}

test "nothing is left out of the line, wherever it comes from" with scenarios {
  with_tool(() => {
    (head, division) = ("900x600 frame=50 mullion=30 rebate=12 clearance=3", "[* | *]")
    for gap in ["\n", "\r\n", "\r", "\n\n", "\n \n"] {
      line = "  {head}{gap}{division}"
      for outcome in [run_command("'{line}'"), run_command("", input: line)] {
        expect (outcome.exit_code, outcome.stdout) == (1, "")
        expect outcome.stderr.lines()[0]
          == `glasscut: column 52: expected a setting, "[" or "{", but found a line break`
      }
    }
  })
}

// Stopping at Enter would list one big pane for a window whose division is on a second line.
test "a line that's typed is read until Ctrl-D" with scenarios {
  with_tool(() => {
    process = start_command("", has_terminal: true)
    process.type_text("{example}\n")
    expect process.wait_for_exit(1m) is none
    process.close_input()
    expect process.wait_for_exit(1m) == 0
  })
}

test "a negative size isn't taken for an option" with scenarios {
  with_tool(() => {
    expect run_command("-900x600").stderr
      .starts_with("glasscut: column 1: expected the window's width")
  })
}

test "a line that isn't in quotes is a usage error" with scenarios {
  with_tool(() => {
    outcome = run_command("900x600 frame=50 rebate=12 clearance=3")
    expect (outcome.exit_code, outcome.stdout) == (2, "")
    expect outcome.stderr
      == "glasscut: too many arguments for [NOTATION]: expected at most 1 (see --help)\n"
  })
}

test "output that's lost is reported" with scenarios {
  with_tool(() => {
    process = start_command("'{example}'")
    process.close_output()
    expect process.wait_for_exit(1m) == 3
  })
}

// The help

test "the help has an example, and says how to end a line that's typed" with scenarios {
  with_tool(() => {
    help = run_command("--help").stdout
    for words in [example, "Ctrl-D"] { expect help.contains(words) }
  })
}

test "the help describes sashes, and its example works" with scenarios {
  with_tool(() => {
    line = `1200x1200 frame=60 mullion=40 rebate=12 clearance=3 sash=48r10c2 gap=2 [* | * {}]`
    help = run_command("--help").stdout
    for words in [line, "bottomrail", `{[* -- *]}`] { expect help.contains(words) }
    expect run_command("'{line}'").stdout.contains("Sashes (mm)")
  })
}

test "the help describes steps, and its example works" with scenarios {
  with_tool(() => {
    line = "1800x1200 frame=60 mullion=40 rebate=12 clearance=3 step=5 [* | * | *]"
    help = run_command("--help").stdout
    for words in [line, "nearest multiple"] { expect help.contains(words) }
    expect run_command("'{line}'").stdout.contains("in steps of 5")
  })
}

test "help that's lost is reported" with scenarios {
  with_tool(() => {
    process = start_command("--help")
    process.close_output()
    expect process.wait_for_exit(1m) == 3
  })
}

// Settings and divisions

test "shares of 4, 2 and 1" with scenarios {
  stdout = """
    Cutting list (mm)
    Pane  Cut width  Cut height  Visible width  Visible height  Left  Top
    1           589        1098            571            1080    60   60
    2           304        1098            286            1080   671   60
    3           161        1098            143            1080   997   60

    Sums (mm, with the frame and bars in parentheses)
    Outside  width   1200 =  (60) + 1080 + (60)
    Outside  height  1200 =  (60) + 1080 + (60)
    Inside   width   1080 =  571 + (40) + 286 + (40) + 143

    """
  expect_printed("1200x1200 frame=60 mullion=40 rebate=12 clearance=3 [4* | 2* | *]", stdout)
}

test "settings that nothing uses are no error, and nor is a tiny pane" with scenarios {
  stdout = """
    Cutting list (mm)
    Pane  Cut width  Cut height  Visible width  Visible height  Left  Top
    1            20        1098              2            1080    60   60
    2          1056        1098           1038            1080   102   60

    Sums (mm, with the frame and bars in parentheses)
    Outside  width   1200 =  (60) + 1080 + (60)
    Outside  height  1200 =  (60) + 1080 + (60)
    Inside   width   1080 =  2 + (40) + 1038

    """
  expect_printed(
    "1200x1200 frame=60 mullion=40 rebate=12 clearance=3 sash=0 bar=2r0 gap=99 [2 | *]",
    stdout,
  )
}

test "a mistake in a setting gives no cutting list" with scenarios {
  expect_refused(
    "1200x1200 frame=60 left=60r3 rebate=12 clearance=3",
    "glasscut: column 50: the left side's clearance of 3 mm must be less than its rebate of 3 mm, or nothing holds the glass",
  )
  expect_refused(
    "600x900 frame=60 rebate=12 clearance=3 Gap=2",
    `glasscut: column 40: "Gap" isn't a setting: use frame, left, right, head, sill, mullion, transom, sash, bottomrail, bar, rebate, clearance, gap or step`,
  )
}

test "the advice for a division with one opening keeps its sash or its division" with scenarios {
  advice = "a division needs at least two openings: leave out these brackets and the opening's size"
  sashed = "600x900 frame=60 rebate=12 clearance=3 sash=48r10c2 gap=2"
  expect_refused(sashed + ` [* {}]`, "glasscut: column 59: {advice}, and keep its sash")
  expect_refused(
    sashed + ` bar=30 [* {[* | *]}]`,
    "glasscut: column 66: {advice}, and keep its sash",
  )
  expect_refused(
    "1200x1200 frame=60 mullion=40 transom=40 rebate=12 clearance=3 [* | * [* [* -- *]]]",
    "glasscut: column 71: {advice}, and keep its division",
  )
}

// Errors

test "an error shows the spot" with scenarios {
  with_tool(() => {
    stderr = """
      glasscut: column 51: the width here is 901 mm, and the mullions and fixed sizes take 902 mm: 1 mm too much
        1001x600 frame=50 mullion=30 rebate=9 clearance=3 [436 | 436]
                                                          ^^^^^^^^^^^

      """
    expect run_command("'1001x600 frame=50 mullion=30 rebate=9 clearance=3 [436 | 436]'")
      == CommandResult { exit_code: 1, stderr }
  })
}

test "a mistake anywhere gives no cutting list" with scenarios {
  expect_refused(
    "",
    "glasscut: column 1: expected the window's width, but found the end of the line",
  )
  expect_refused(
    example.replace("| *]", "| * [600 -- 441]]"),
    "glasscut: column 89: the height here is 1080 mm, and the transoms and fixed sizes take 1081 mm: 1 mm too much",
  )
  expect_refused(
    "{example}\n{example}\n",
    "glasscut: column 89: expected the end of the line, but found a line break",
  )
  expect_refused(
    ['9', 0xd7, '9'],
    `glasscut: column 2: expected "x", but found the character U+FFFD`,
  )
}

test "the whole line is parsed before any sash is fitted" with scenarios {
  expect_refused(
    `1200x1200 frame=60 mullion=40 rebate=12 clearance=3 sash=48 gap=2 [76 {} | * |]`,
    `glasscut: column 79: expected a size such as 500, or a share such as * or 2*, but found "]"`,
  )
}

test "sizes are added up before any glass is rounded" with scenarios {
  expect_refused(
    "1008x1008 frame=60 mullion=40 transom=40 rebate=6 clearance=2 step=10 [* | * [2000 -- *]]",
    "glasscut: column 78: the height here is 888 mm, and the transoms and fixed sizes take 2040 mm: 1152 mm too much",
  )
}

// Sashes

test "a sash beside a fixed pane" with scenarios {
  stdout = """
    Cutting list (mm)
    Pane  Cut width  Cut height  Visible width  Visible height  Left  Top
    1           538        1098            520            1080    60   60
    2           460        1020            444            1004   658   98

    Sashes (mm)
    Sash  Outside width  Outside height  Opening width  Opening height  Left  Top
    2               540            1100            520            1080   620   60

    Sums (mm, with the frame and bars in parentheses)
    Outside  width   1200 =  (60) + 1080 + (60)
    Outside  height  1200 =  (60) + 1080 + (60)
    Inside   width   1080 =  520 + (40) + 520
    Sash 2   width    540 =  (48) + 444 + (48)
    Sash 2   height  1100 =  (48) + 1004 + (48)

    """
  expect_printed(
    `1200x1200 frame=60 mullion=40 transom=40 rebate=12 clearance=3 sash=48r10c2 gap=2 [* | * {}]`,
    stdout,
  )
}

test "a divided sash that fills the frame" with scenarios {
  stdout = """
    Cutting list (mm)
    Pane  Cut width  Cut height  Visible width  Visible height  Left  Top
    1.1         209         276            194             261    95   95
    1.2         209         275            194             261    95  378
    1.3         209         278            194             261    95  661
    2.1         209         276            194             261   311   95
    2.2         209         275            194             261   311  378
    2.3         209         278            194             261   311  661

    Sashes (mm)
    Sash  Outside width  Outside height  Opening width  Opening height  Left  Top
    1               500             942            486             923    57   57

    Sums (mm, with the frame and bars in parentheses)
    Outside        width    600 =  (57) + 486 + (57)
    Outside        height  1050 =  (57) + 923 + (70)
    Sash 1         width    500 =  (45) + 410 + (45)
    Sash 1         height   942 =  (45) + 827 + (70)
    Inside sash 1  width    410 =  194 + (22) + 194
    Opening 1      height   827 =  261 + (22) + 261 + (22) + 261
    Opening 2      height   827 =  261 + (22) + 261 + (22) + 261

    """
  expect_printed(
    `600x1050 frame=57 sill=70r15 sash=45 bottomrail=70r12 bar=22r8c1 rebate=10 clearance=2 gap=3 {[* [* -- * -- *] | * [* -- * -- *]]}`,
    stdout,
  )
}

test "sashes at two depths, among bars of their own" with scenarios {
  stdout = """
    Cutting list (mm)
    Pane  Cut width  Cut height  Visible width  Visible height  Left  Top
    1.1         443         215            427             200    98   98
    1.2         443         772            427             757    98  328
    2.1         670         223            654             207   645   98
    2.2         748         758            727             740   610  400
    3           382        1098            364            1080  1377   60

    Sashes (mm)
    Sash  Outside width  Outside height  Opening width  Opening height  Left  Top
    1               523            1100            500            1080    60   60
    2.1             750             320            727             300   610   60

    Sums (mm, with the frame and bars in parentheses)
    Outside        width   1801 =  (60) + 1681 + (60)
    Outside        height  1200 =  (60) + 1080 + (60)
    Inside         width   1681 =  500 + (50) + 727 + (40) + 364
    Sash 1         width    523 =  (48) + 427 + (48)
    Sash 1         height  1100 =  (48) + 987 + (65)
    Inside sash 1  height   987 =  200 + (30) + 757
    Opening 2      height  1080 =  300 + (40) + 740
    Sash 2.1       width    750 =  (48) + 654 + (48)
    Sash 2.1       height   320 =  (48) + 207 + (65)

    """
  expect_printed(
    `1801x1200 frame=60 mullion=40 transom=40 rebate=12 clearance=3 sash=48r10c2 bottomrail=65 bar=24r8 gap=2 [500 { [200 --(30c1) *] } |(50r15) 2* [300{} -- *] | *]`,
    stdout,
  )
}

test "the smallest sash" with scenarios {
  stdout = """
    Cutting list (mm)
    Pane  Cut width  Cut height  Visible width  Visible height  Left  Top
    1            19          19              1               1    98   98

    Sashes (mm)
    Sash  Outside width  Outside height  Opening width  Opening height  Left  Top
    1                97              97             77              77    60   60

    Sums (mm, with the frame and bars in parentheses)
    Outside  width   197 =  (60) + 77 + (60)
    Outside  height  197 =  (60) + 77 + (60)
    Sash 1   width    97 =  (48) + 1 + (48)
    Sash 1   height   97 =  (48) + 1 + (48)

    """
  expect_printed(`197x197 frame=60 sash=48 rebate=12 clearance=3 gap=2 {}`, stdout)
}

test "a sash may have no gap" with scenarios {
  stdout = """
    Cutting list (mm)
    Pane  Cut width  Cut height  Visible width  Visible height  Left  Top
    1           426         726            408             708    96   96

    Sashes (mm)
    Sash  Outside width  Outside height  Opening width  Opening height  Left  Top
    1               504             804            480             780    60   60

    Sums (mm, with the frame and bars in parentheses)
    Outside  width   600 =  (60) + 480 + (60)
    Outside  height  900 =  (60) + 780 + (60)
    Sash 1   width   504 =  (48) + 408 + (48)
    Sash 1   height  804 =  (48) + 708 + (48)

    """
  expect_printed(`600x900 frame=60 rebate=12 clearance=3 sash=48r10c1 gap=0 {}`, stdout)
}

test "a mistake in a sash gives no cutting list" with scenarios {
  head = "1200x1200 frame=60 mullion=40 transom=40 rebate=12 clearance=3 sash=48"
  expect_refused(
    head + ` gap=8 [* {} | * |(30r8) * {}]`,
    "glasscut: column 98: the gap of 8 mm must be less than the rebate of 8 mm at this sash's left edge, or nothing holds the sash",
  )
  expect_refused(
    head + ` gap=2 [* | 76 {}]`,
    "glasscut: column 86: this sash's width is 96 mm, and its members take 96 mm: no opening is left",
  )
  expect_refused(
    head + ` bar=30 gap=2 {[* | * {}]}`,
    "glasscut: column 93: a sash can't be inside another sash",
  )
  expect_refused(
    head + ` gap=2 [* | * {[* -- *]}]`,
    "glasscut: column 89: the horizontal bar has no width: add the setting bar=MM",
  )
}

// Steps

test "three equal lights are cut alike in steps of 5" with scenarios {
  stdout = """
    Cutting list (mm, in steps of 5)
    Pane  Cut width  Cut height  Visible width  Visible height  Left  Top
    1           550        1100            534            1080    60   60
    2           550        1100            533            1080   634   60
    3           550        1100            533            1080  1207   60

    Sums (mm, with the frame and bars in parentheses)
    Outside  width   1800 =  (60) + 1680 + (60)
    Outside  height  1200 =  (60) + 1080 + (60)
    Inside   width   1680 =  534 + (40) + 533 + (40) + 533

    """
  expect_printed("1800x1200 frame=60 mullion=40 rebate=12 clearance=3 step=5 [* | * | *]", stdout)
}

test "a size that's exactly halfway goes down" with scenarios {
  stdout = """
    Cutting list (mm, in steps of 10)
    Pane  Cut width  Cut height  Visible width  Visible height  Left  Top
    1           540         550            527             528    60   60

    Sums (mm, with the frame and bars in parentheses)
    Outside  width   647 =  (60) + 527 + (60)
    Outside  height  648 =  (60) + 528 + (60)

    """
  expect_printed("647x648 step=10 frame=60 rebate=12 clearance=3", stdout)
}

test "a sash's panes are rounded, and the sash isn't" with scenarios {
  stdout = """
    Cutting list (mm, in steps of 5)
    Pane  Cut width  Cut height  Visible width  Visible height  Left  Top
    1           540        1105            523            1086    60   60
    2.1         465         510            447             494   661   98
    2.2         465         510            447             494   661  614

    Sashes (mm)
    Sash  Outside width  Outside height  Opening width  Opening height  Left  Top
    2               543            1106            523            1086   623   60

    Sums (mm, with the frame and bars in parentheses)
    Outside        width   1206 =  (60) + 1086 + (60)
    Outside        height  1206 =  (60) + 1086 + (60)
    Inside         width   1086 =  523 + (40) + 523
    Sash 2         width    543 =  (48) + 447 + (48)
    Sash 2         height  1106 =  (48) + 1010 + (48)
    Inside sash 2  height  1010 =  494 + (22) + 494

    """
  expect_printed(
    `1206x1206 frame=60 mullion=40 rebate=12 clearance=3 sash=48r10c2 bar=22r8c2 gap=2 step=5 [* | * {[* -- *]}]`,
    stdout,
  )
}

test "each pane is rounded from its own rebates and clearances" with scenarios {
  stdout = """
    Cutting list (mm, in steps of 2)
    Pane  Cut width  Cut height  Visible width  Visible height  Left  Top
    1           538         770            521             750    60   60
    2.1         538         378            520             364   621   60
    2.2         538         382            520             364   621  446

    Sums (mm, with the frame and bars in parentheses)
    Outside    width   1201 =  (60) + 1081 + (60)
    Outside    height   900 =  (60) + 750 + (90)
    Inside     width   1081 =  521 + (40) + 520
    Opening 2  height   750 =  364 + (22) + 364

    """
  expect_printed(
    "1201x900 frame=60 sill=90r15 mullion=40 step = 2 rebate=12 clearance=3 [* | * [* --(22r8c2) *]]",
    stdout,
  )
}

test "a step of 1 is named in the heading" with scenarios {
  stdout = """
    Cutting list (mm, in steps of 1)
    Pane  Cut width  Cut height  Visible width  Visible height  Left  Top
    1           499         801            481             783    60   60

    Sums (mm, with the frame and bars in parentheses)
    Outside  width   601 =  (60) + 481 + (60)
    Outside  height  903 =  (60) + 783 + (60)

    """
  expect_printed("601x903 frame=60 rebate=12 clearance=3 step=1", stdout)
}

test "a mistake in the step gives no cutting list" with scenarios {
  expect_refused(
    "600x900 frame=60 rebate=12 clearance=3 step=0",
    "glasscut: column 45: a step can't be 0",
  )
  expect_refused(
    "600x900 step=5 frame=60 rebate=12 clearance=3 step=10",
    "glasscut: column 47: step is set twice",
  )
}

// The limits on rounding

test "rounded glass that doesn't fit gives no cutting list" with scenarios {
  expect_refused(
    "1800x1200 frame=60 mullion=40 rebate=12 clearance=3 step=20 [* | * | *]",
    "glasscut: column 58: in steps of 20, pane 1's cut width of 552 mm rounds to 560 mm, and its rebates only have room for 556 mm",
  )
  expect_refused(
    "602x619 frame=60 rebate=12 clearance=3 step=50",
    "glasscut: column 45: in steps of 50, pane 1's cut height of 517 mm rounds to 500 mm, and it needs at least 509 mm to be held at both edges",
  )

  // The frame's clearance would have room for these 3 mm, but the sash's hasn't.
  expect_refused(
    `1200x1205 frame=60 mullion=40 rebate=12 clearance=3 sash=48r10c1 gap=2 step=10 [* | * {}]`,
    "glasscut: column 77: in steps of 10, pane 2's cut height of 1027 mm rounds to 1030 mm, and its rebates only have room for 1027 mm",
  )
}

test "glass isn't rounded up until it has no clearance" with scenarios {
  expect_refused(
    "1008x1008 frame=60 rebate=6 clearance=2 step=10",
    "glasscut: column 46: in steps of 10, pane 1's cut width of 896 mm rounds to 900 mm, and its rebates only have room for 898 mm",
  )
  expect_refused(
    "1000x999 frame=60 rebate=6 clearance=2 step=10",
    "glasscut: column 45: in steps of 10, pane 1's cut height of 887 mm rounds to 890 mm, and its rebates only have room for 889 mm",
  )
  expect_refused(
    `1200x1206 frame=60 mullion=40 rebate=12 clearance=0 sash=48r10c2 gap=2 step=10 [* | * {}]`,
    "glasscut: column 77: in steps of 10, pane 2's cut height of 1026 mm rounds to 1030 mm, and its rebates only have room for 1028 mm",
  )
}

test "an edge with no clearance needs no room" with scenarios {
  stdout = """
    Cutting list (mm, in steps of 10)
    Pane  Cut width  Cut height  Visible width  Visible height  Left  Top
    1           560         800            537             780    60   60

    Sums (mm, with the frame and bars in parentheses)
    Outside  width   657 =  (60) + 537 + (60)
    Outside  height  900 =  (60) + 780 + (60)

    """
  expect_printed("657x900 frame=60 left=60c0 rebate=12 clearance=3 step=10", stdout)
}

test "glass isn't rounded down until it isn't held" with scenarios {
  expect_refused(
    "1000x1017 frame=60 rebate=6 clearance=2 step=10",
    "glasscut: column 46: in steps of 10, pane 1's cut height of 905 mm rounds to 900 mm, and it needs at least 902 mm to be held at both edges",
  )

  // The smaller lap sets the limit, whichever edge has it.
  for side in ["left", "right"] {
    expect_refused(
      "711x900 frame=60 {side}=60r6c2 rebate=12 clearance=3 step=10",
      "glasscut: column {53 + side.size}: in steps of 10, pane 1's cut width of 604 mm rounds to 600 mm, and it needs at least 601 mm to be held at both edges",
    )
  }

  expect_refused(
    `1204x1200 frame=60 mullion=40 rebate=12 clearance=3 sash=48r6c2 gap=2 step=10 [* | * {}]`,
    "glasscut: column 76: in steps of 10, pane 2's cut width of 454 mm rounds to 450 mm, and it needs at least 451 mm to be held at both edges",
  )
}

test "glass that's rounded down to exactly its limit is listed" with scenarios {
  stdout = """
    Cutting list (mm, in steps of 10)
    Pane  Cut width  Cut height  Visible width  Visible height  Left  Top
    1           890         900            880             895    60   60

    Sums (mm, with the frame and bars in parentheses)
    Outside  width   1000 =  (60) + 880 + (60)
    Outside  height  1015 =  (60) + 895 + (60)

    """
  expect_printed("1000x1015 frame=60 rebate=6 clearance=2 step=10", stdout)
}
