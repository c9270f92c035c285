import ./geometry { Profile }
import ./problem { Span }
import ./sizing { Sizing }
import ./window { Contents, Opening }

const frame = Profile { width: 60, rebate: 15, clearance: 3 }
const mullion = Profile { width: 40, rebate: 12, clearance: 3 }
const whole = Extent { start: 60, size: 1001, before: frame, after: frame }

fn two(left: Sizing, right: Sizing) -> Division {
  Division {
    axis: :across,
    openings: [
      Opening { sizing: left, span: Span { start: 1, end: 2 }, contents: Contents {} },
      Opening { sizing: right, span: Span { start: 3, end: 4 }, contents: Contents {} },
    ],
    bars: [mullion],
    span: Span { start: 0, end: 5 },
  }
}

test "the parts keep the outer profiles, and share the bar" {
  expect split(whole, two(:share(1), :share(1)), :frame) == [
    Extent { start: 60, size: 481, before: frame, after: mullion },
    Extent { start: 581, size: 480, before: mullion, after: frame },
  ]
}

test "sizes that don't add up point to the division" {
  expect split(whole, two(:fixed(500), :fixed(462)), :frame) fails Problem {
    span: Span { start: 0, end: 5 },
    message: "the width here is 1001 mm, and the mullions and fixed sizes take 1002 mm: 1 mm too much",
  }

  expect split(whole, two(:fixed(500), :fixed(460)), :frame) fails Problem {
    span: Span { start: 0, end: 5 },
    message: "the width here is 1001 mm, and the mullions and fixed sizes take 1000 mm: 1 mm left over, with no * to take it",
  }
}

test "a share that gets nothing points to that share" {
  expect split(whole, two(:fixed(961), :share(1)), :frame) fails Problem {
    span: Span { start: 3, end: 4 },
    message: "the width here is 1001 mm, and the mullions and fixed sizes take 1001 mm: this share of the other 0 mm comes to 0 mm",
  }
}
