import ./geometry { Profile }

// Returns the problem's message, and the line with the spot between « and ».
fn refusal(line: Str) -> (Text, Text) {
  _ = parse(line) catch e {
    return (
      "{line[..e.span.start]}«{line[e.span.start..e.span.end]}»{line[e.span.end..]}",
      e.message,
    )
  }

  panic("the line was accepted")
}

// `marked` has the spot between « and ».
fn expect_refused(marked: Str, message: Str) {
  expect refusal(marked.replace("«", "").replace("»", "")) == (marked, message)
}

test "a window has a size and a frame" {
  window = parse(
    each("900x600 frame=50 rebate=12 clearance=0", " 900 x 600\tclearance = 0 rebate=12 frame=50 ")
  )
  expect (window.across.size, window.down.size) == (900, 600)
  expect window.down.after == Profile { width: 50, rebate: 12, clearance: 0 }
  expect window.division is none
}

test "a bad size is refused" {
  expect_refused("«»", "expected the window's width, but found the end of the line")
  expect_refused("900 «600»", `expected "x", but found "600"`)
  expect_refused("900x«-»600", `expected the window's height, but found "-"`)
  expect_refused("900x«0» frame=50 rebate=12 clearance=3", "the window's height can't be 0")
}

test "a bad setting is refused" {
  expect_refused(
    "9x9 «mulion»=4",
    `"mulion" isn't a setting: use frame, mullion, transom, rebate or clearance`,
  )
  expect_refused("9x9 rebate=2 «rebate»=2", "rebate is set twice")
  expect_refused("9x9 frame «4»", `expected "=", but found "4"`)
  expect_refused("9x9 frame=4«,»5 rebate=2", `expected a setting, but found ","`)
}

test "nothing has a default" {
  expect_refused("«9x9» rebate=2 clearance=1", "the frame has no width: add the setting frame=MM")
  expect_refused("9x9 frame=«4» clearance=1", "the frame has no rebate: add the setting rebate=MM")
  expect_refused(
    "9x9 frame=«4» rebate=2",
    "the frame has no clearance: add the setting clearance=MM",
  )
}

test "a frame that can't hold glass is refused" {
  expect parse("9x9 frame=3 rebate=2 clearance=1") succeeds
  expect_refused("9x9 frame=3 rebate=«0» clearance=0", "a rebate can't be 0")
  expect_refused(
    "9x9 frame=3 rebate=2 clearance=«2»",
    "the frame's clearance of 2 mm must be less than its rebate of 2 mm, or nothing holds the glass",
  )
  expect_refused(
    "9x9 frame=«2» rebate=2 clearance=1",
    "the frame is 2 mm wide, and needs at least 3 mm for a rebate of 2 mm",
  )
}
