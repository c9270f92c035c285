// These tests run the real main on a simulated machine.
import server/scenarios { CommandResult, run_command, start_command }

fn with_tool(scene: fn()) { scenarios.run(main, autostart: false, scene) }

const example =
  "1800x1200 frame=60 mullion=40 transom=40 rebate=12 clearance=3 [500 | 2* [300 -- *] | *]"

const example_report = """
  Cutting list (mm)
  Pane  Cut width  Cut height  Visible width  Visible height  Left  Top
  1           518        1098            500            1080    60   60
  2.1         751         318            733             300   600   60
  2.2         751         758            733             740   600  400
  3           385        1098            367            1080  1373   60

  Sums (mm, with the frame and bars in parentheses)
  Outside    width   1800 =  (60) + 1680 + (60)
  Outside    height  1200 =  (60) + 1080 + (60)
  Inside     width   1680 =  500 + (40) + 733 + (40) + 367
  Opening 2  height  1080 =  300 + (40) + 740

  """

test "the window is an argument, or else a line of input" with scenarios {
  with_tool(() => {
    expected = CommandResult { stdout: example_report }
    expect run_command("'{example}'") == expected
    expect run_command("", input: example) == expected
    expect run_command("", input: "\u{feff}{example}\r\n") == expected
  })
}

// Stopping at Enter would list one big pane for a window whose division is on a second line.
test "a line that's typed is read until Ctrl-D, and the help says so" with scenarios {
  with_tool(() => {
    process = start_command("", has_terminal: true)
    process.type_text("{example}\n")
    expect process.wait_for_exit(1m) is none
    process.close_input()
    expect process.wait_for_exit(1m) == 0
    expect run_command("--help").stdout.contains("Ctrl-D")
  })
}

fn expect_refused(input: [u8], first_line: Str) {
  outcome = run_command("", input)
  expect (outcome.exit_code, outcome.stdout) == (1, "")
  expect outcome.stderr.lines()[0] == first_line
}

test "a mistake anywhere gives no cutting list" with scenarios {
  with_tool(() => {
    expect_refused(
      "",
      "glasscut: column 1: expected the window's width, but found the end of the line",
    )
    expect_refused(
      example.replace("| *]", "| * [600 -- 441]]"),
      "glasscut: column 89: the height here is 1080 mm, and the transoms and fixed sizes take 1081 mm: 1 mm too much",
    )
    expect_refused(
      "{example}\n{example}\n",
      "glasscut: column 89: expected the end of the line, but found a line break",
    )
    expect_refused(
      ['9', 0xd7, '9'],
      `glasscut: column 2: expected "x", but found the character U+FFFD`,
    )
  })
}

test "nothing is left out of the line, wherever it comes from" with scenarios {
  with_tool(() => {
    (head, division) = ("900x600 frame=50 mullion=30 rebate=12 clearance=3", "[* | *]")
    for gap in ["\n", "\r\n", "\r", "\n\n", "\n \n"] {
      line = "  {head}{gap}{division}"
      for outcome in [run_command("'{line}'"), run_command("", input: line)] {
        expect (outcome.exit_code, outcome.stdout) == (1, "")
        expect outcome.stderr.lines()[0]
          == `glasscut: column 52: expected a setting, "[" or "{", but found a line break`
      }
    }
  })
}

test "a negative size isn't taken for an option" with scenarios {
  with_tool(() => {
    expect run_command("-900x600").stderr
      .starts_with("glasscut: column 1: expected the window's width")
  })
}

test "a line that isn't in quotes is a usage error" with scenarios {
  with_tool(() => {
    outcome = run_command("900x600 frame=50 rebate=12 clearance=3")
    expect (outcome.exit_code, outcome.stdout) == (2, "")
    expect outcome.stderr
      == "glasscut: too many arguments for [NOTATION]: expected at most 1 (see --help)\n"
    expect run_command("--help").stdout.contains(example)
  })
}

test "output that's lost is reported" with scenarios {
  with_tool(() => {
    process = start_command("'{example}'")
    process.close_output()
    expect process.wait_for_exit(1m) == 3
  })
}

test "help that's lost is reported" with scenarios {
  with_tool(() => {
    process = start_command("--help")
    process.close_output()
    expect process.wait_for_exit(1m) == 3
  })
}

test "an error shows the spot" with scenarios {
  with_tool(() => {
    stderr = """
      glasscut: column 51: the width here is 901 mm, and the mullions and fixed sizes take 902 mm: 1 mm too much
        1001x600 frame=50 mullion=30 rebate=9 clearance=3 [436 | 436]
                                                          ^^^^^^^^^^^

      """
    expect run_command("'1001x600 frame=50 mullion=30 rebate=9 clearance=3 [436 | 436]'")
      == CommandResult { exit_code: 1, stderr }
  })
}
