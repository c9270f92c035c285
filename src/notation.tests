import ./geometry { Profile }
import ./helpers { problem_from }
import ./window { Step }

// Parses `marked` without its « and », and expects a problem at the spot that's between them.
fn expect_problem_at(marked: Str, message: Str) {
  line = marked.replace("«", "").replace("»", "")
  problem = problem_from(() => parse(line))
  Span { start, end } = problem.span
  expect ("{line[..start]}«{line[start..end]}»{line[end..]}", problem.message) == (marked, message)
}

test "a window has a size and a frame" {
  window = parse(
    each("900x600 frame=50 rebate=12 clearance=0", " 900 x 600\tclearance = 0 rebate=12 frame=50 ")
  )
  expect (window.across.size, window.down.size) == (900, 600)
  expect window.down.after == Profile { width: 50, rebate: 12, clearance: 0 }
  expect window.contents.division is none
}

test "a setting that starts with r or c needs no blank after a profile" {
  expect parse("900x600frame=50rebate=12left=60clearance=3head=70r15right=80").across == Outline {
    size: 900,
    before: Profile { width: 60, rebate: 12, clearance: 3 },
    after: Profile { width: 80, rebate: 12, clearance: 3 },
    span: Span { start: 0, end: 3 },
  }
}

test "a bad size is refused" {
  expect_problem_at("«»", "expected the window's width, but found the end of the line")
  expect_problem_at("900 «600»", `expected "x", but found "600"`)
  expect_problem_at("900x«-»600", `expected the window's height, but found "-"`)
  expect_problem_at("900x«0» frame=50 rebate=12 clearance=3", "the window's height can't be 0")
}

test "a bad setting is refused" {
  expect_problem_at(
    "9x9 «mulion»=4",
    `"mulion" isn't a setting: use frame, left, right, head, sill, mullion, transom, sash, bottomrail, bar, rebate, clearance, gap or step`,
  )
  expect_problem_at("9x9 rebate=2 «rebate»=2", "rebate is set twice")
  expect_problem_at("9x9 frame «4»", `expected "=", but found "4"`)
  expect_problem_at("9x9 frame=4«,»5 rebate=2", `expected a setting, "[" or "{", but found ","`)
}

test "with no sash, its settings are checked for their syntax alone" {
  plain = "9x9 frame=3 rebate=2 clearance=1"
  expect parse("{plain} sash=0 bottomrail=1r5c9 bar=2r0 gap=99") == parse(plain)
  expect_problem_at("{plain} gap=«1.5»", "a gap must be a whole number")
  expect_problem_at("{plain} gap=0 «gap»=0", "gap is set twice")
  expect_problem_at("{plain} bar=22r« »8", "expected a rebate, but found a space")
}

test "a step is optional, and stands anywhere among the settings" {
  expect parse("9x9 frame=3 rebate=2 clearance=1").step is none
  line = each(
    "9x9 step=5 frame=3 rebate=2 clearance=1",
    "9x9 frame=3step = 5rebate=2 clearance=1",
    "9x9 frame=3 rebate=2 clearance=1 step=5[* |(7) *]",
  )
  at = line.find_or_end('5')
  expect parse(line).step == Step { size: 5, span: Span { start: at, end: at + 1 } }
}

test "a bad step is refused" {
  plain = "9x9 frame=3 rebate=2 clearance=1"
  expect_problem_at("{plain} step=«0»", "a step can't be 0")
  expect_problem_at("{plain} step=«2.5»", "a step must be a whole number")
  expect_problem_at("{plain} step=«-»5", `expected a step, but found "-"`)
  expect_problem_at("{plain} step=«1000000000»", "a step can't be more than 999999999")
  expect_problem_at("{plain} step=5 «step»=5", "step is set twice")
}

test "nothing has a default" {
  expect_problem_at(
    "«9x9» rebate=2 clearance=1",
    "the frame has no width: add the setting frame=MM",
  )
  expect_problem_at(
    "9x9 frame=«4» clearance=1",
    "the frame has no rebate: add the setting rebate=MM",
  )
  expect_problem_at(
    "9x9 frame=«4» rebate=2",
    "the frame has no clearance: add the setting clearance=MM",
  )
}

test "a frame that can't hold glass is refused" {
  expect parse("9x9 frame=3 rebate=2 clearance=1") succeeds
  expect_problem_at("9x9 frame=3 rebate=«0» clearance=0", "a rebate can't be 0")
  expect_problem_at(
    "9x9 frame=3 rebate=2 clearance=«2»",
    "the frame's clearance of 2 mm must be less than its rebate of 2 mm, or nothing holds the glass",
  )
  expect_problem_at(
    "9x9 frame=«2» rebate=2 clearance=1",
    "the frame is 2 mm wide, and needs at least 3 mm for a rebate of 2 mm",
  )
}

const head = "900x600 frame=50 mullion=40 transom=30 rebate=12 clearance=3"

fn division_of(text: Str) -> Division {
  parse("{head} {text}").contents.division else panic("expected a division")
}

test "divisions nest" {
  outer = division_of(
    each("[500 | 2* [300 -- *] | *]", "[500|2*[300--*]|*]", "[ 500 | 2* [ 300 -- * ] | * ] ")
  )
  expect outer.axis == :across
  expect outer.openings.map(opening => opening.sizing) == [:fixed(500), :share(2), :share(1)]
  expect outer.bars.map(bar => bar.width) == [40, 40]

  inner = outer.openings[1].contents.division else panic("expected a division")
  expect inner.axis == :down
  expect inner.openings.map(opening => opening.sizing) == [:fixed(300), :share(1)]
  expect inner.bars == [Profile { width: 30, rebate: 12, clearance: 3 }]
}

test "a bad division is refused" {
  expect_problem_at("{head} [* | *«»", `expected "|", "--" or "]", but found the end of the line`)
  expect_problem_at("{head} [500 «*» | *]", `expected "|", "--" or "]", but found "*"`)
  expect_problem_at("{head} [500 «-» *]", `expected "|", "--" or "]", but found "-"`)
  expect_problem_at("{head} [* | *]«]»", `expected the end of the line, but found "]"`)
  expect_problem_at(
    "{head} [* | «]»",
    `expected a size such as 500, or a share such as * or 2*, but found "]"`,
  )
  expect_problem_at("{head} [«0» | *]", "a size can't be 0")
  expect_problem_at("{head} [«0»* | *]", "a share can't be 0")
  expect_problem_at("{head} [«1.5»* | *]", "a size or a share must be a whole number")
  expect_problem_at(
    "{head} «[*]»",
    "a division needs at least two openings: for one pane, leave out the brackets and what's in them",
  )
  expect_problem_at(
    "{head} [* | * «--» *]",
    "a transom can't share a division with a mullion: put one of them in brackets of its own",
  )
}

test "a bar needs a width, with room for both of its rebates" {
  plain = "90x90 frame=20 rebate=10 clearance=1"
  expect parse("{plain} mullion=21 [* | *]") succeeds
  expect_problem_at(
    "{plain} mullion=21 [* «--» *]",
    "the transom has no width: add the setting transom=MM",
  )
  expect_problem_at(
    "{plain} mullion=«20» [* | *]",
    "the mullion is 20 mm wide, and needs at least 21 mm for two rebates of 10 mm",
  )
}

test "divisions may be 1000 deep, and no more" {
  (opened, closed) = ("[1|*".repeat(1000), "]".repeat(1000))
  expect parse("{head} {opened}{closed}") succeeds
  expect_problem_at("{head} {opened}«[»1|*]{closed}", "divisions can't be more than 1000 deep")
}

fn Profile.numbers(self) -> (Int, Int, Int) { (@width, @rebate, @clearance) }

test "a side of the frame falls back on the frame, and then on the window" {
  window = parse("900x600 sill=90r20c5 head=70 left=60c1 frame=50r15 rebate=12 clearance=3")
  expect window.down.after.numbers() == (90, 20, 5)
  expect window.down.before.numbers() == (70, 15, 3)
  expect window.across.before.numbers() == (60, 15, 1)
  expect window.across.after.numbers() == (50, 15, 3)
  expect parse("9x9 left=3r2c1 right=3r2c1 head=3r2c1 sill=3r2c1") succeeds
}

test "one bar falls back on its kind, and then on the window" {
  line = "900x600 frame=50 mullion=40r10 rebate=12 clearance=3 [* |(22r8c1) * | ( 60 ) * | *]"
  division = parse(line).contents.division else panic("expected a division")
  expect division.bars.map(bar => bar.numbers()) == [(22, 8, 1), (60, 10, 3), (40, 10, 3)]
  expect parse("900x600 frame=50r12c3 [* --(22r8c1) *]") succeeds
}

test "a bad profile is refused" {
  expect_problem_at("{head} [* |(30 «*»]", `expected ")", but found "*"`)
  expect_problem_at("{head} [* |(30r« »8) *]", "expected a rebate, but found a space")
  expect_problem_at(
    "{head} [* |(«24») *]",
    "the mullion is 24 mm wide, and needs at least 25 mm for two rebates of 12 mm",
  )
  expect_problem_at(
    "{head} sill=«20»r20",
    "the sill is 20 mm wide, and needs at least 21 mm for a rebate of 20 mm",
  )
  expect_problem_at(
    "{head} left=50c«12»",
    "the left side's clearance of 12 mm must be less than its rebate of 12 mm, or nothing holds the glass",
  )
}

const sashed: Text = "{head} sash=48r10 gap=2"

test "braces put a sash wherever a division may stand" {
  line = sashed + each(" \{}", "\{ \t} ")
  contents = parse(line).contents
  sash = contents.sash else panic("expected a sash")
  expect line[sash.span.start..sash.span.end] == line[sashed.size..].trim()
  expect (sash.member.numbers(), sash.bottom_rail.numbers(), sash.gap)
    == ((48, 10, 3), (48, 10, 3), 2)
  expect contents.division is none

  outer = parse(sashed + ` bar=30 [* | 300{} | * { [* -- *] } ]`).contents.division
    else panic("expected a division")
  expect outer.openings.map(opening => opening.contents.sash is not none) == [false, true, true]
  expect outer.openings.map(opening => opening.contents.division is not none)
    == [false, false, true]
}

test "the bottom rail falls back on the sash, and then on the window" {
  sash = parse(sashed + ` bottomrail=70 {}`).contents.sash else panic("expected a sash")
  expect (sash.member.numbers(), sash.bottom_rail.numbers()) == ((48, 10, 3), (70, 10, 3))
}

test "bar is for the bars in a sash at any depth, and for no others" {
  outer = parse(sashed + ` bar=22r8 [* {[* |(30c1) * [* -- *] | *]} | *]`).contents.division
    else panic("expected a division")
  inner = outer.openings[0].contents.division else panic("expected a division")
  deeper = inner.openings[1].contents.division else panic("expected a division")
  expect (outer.bars + inner.bars + deeper.bars).map(bar => bar.numbers())
    == [(40, 12, 3), (30, 8, 1), (22, 8, 3), (22, 8, 3)]
  expect_problem_at(
    sashed + ` {[* «--» *]}`,
    "the horizontal bar has no width: add the setting bar=MM",
  )
}

test "a sash needs its settings" {
  expect_problem_at(head + ` gap=2 [* | * «{»}]`, "the sash has no width: add the setting sash=MM")
  expect_problem_at(
    head + ` gap=2 bottomrail=70 «{»[* | *]}`,
    "the sash has no width: add the setting sash=MM",
  )
  expect_problem_at(
    head + ` sash=48 [* «{»} | * {}]`,
    "the sash has no gap: add the setting gap=MM",
  )
  expect_problem_at(
    sashed + ` bottomrail=«10» {}`,
    "the bottom rail is 10 mm wide, and needs at least 11 mm for a rebate of 10 mm",
  )
}

test "a sash can't hold another" {
  marked = each(`{«{»}}`, `{ «{»[* | *]} }`, `{[* | * «{»}]}`, `[* {[* | * [* «{»} -- *]]} | *]`)
  expect_problem_at("{sashed} bar=30 {marked}", "a sash can't be inside another sash")
}

test "a bad sash is refused" {
  expect_problem_at(sashed + ` {«»`, `expected "[" or "}", but found the end of the line`)
  expect_problem_at(sashed + ` {«*»}`, `expected "[" or "}", but found "*"`)
  expect_problem_at(sashed + ` bar=30 [* | * {[* | *]«]»`, `expected "}", but found "]"`)
  expect_problem_at(sashed + ` {} «[»* | *]`, `expected the end of the line, but found "["`)
  expect_problem_at(sashed + ` [* | *] «{»}`, `expected the end of the line, but found "{"`)
  expect_problem_at(
    sashed + ` [* | «{»}]`,
    `expected a size such as 500, or a share such as * or 2*, but found "{"`,
  )
  expect_problem_at(
    sashed + ` bar=30 {[* | * «--» *]}`,
    "a horizontal bar can't share a division with a vertical bar: put one of them in brackets of its own",
  )
}

test "a sash isn't a level of nesting, and the divisions in it are" {
  (opened, closed) = ("[1|*".repeat(500), "]".repeat(500))
  start = "{sashed} bar=30 {opened}\{{opened}"
  expect parse("{start}{closed}}{closed}") succeeds
  expect_problem_at("{start}«[»1|*]{closed}}{closed}", "divisions can't be more than 1000 deep")
}
