// Compares what the parser says of one edge with README.md's rules, for every way that its numbers
// can be given, inherited, left out or wrong.
import ./notation { parse }
import ./tokens { Number }

// A width, a rebate and a clearance.
type Given = [Int?; 3]

fn every_profile() -> List<Given> {
  (rebates, clearances): (List<Int?>, List<Int?>) = ([none, 0, 3, 4], [none, 2, 3])
  var profiles: List<Given> = [[none, none, none]]
  for width in [4, 8, 9] {
    for rebate in rebates {
      for clearance in clearances { profiles.push([width, rebate, clearance]) }
    }
  }

  profiles
}

// `numbers` has the last width, rebate and clearance that were written for the edge.
type Writer { line: Text, numbers: [Number?; 3] = [none, none, none] }

fn Writer.write(edit self, marks: [Str], given: Given) {
  for i, number in given {
    value = number else continue
    @line.add("{marks[i]}{value}")
    @numbers[i] = Number { value, span: Span { start: @line.size - 1, end: @line.size } }
  }
}

fn Writer.mark(edit self, mark: Str) -> Span {
  @line.add(mark)
  Span { start: @line.size - mark.size, end: @line.size }
}

// Returns the spot of the edge's mistake and some of its words, if it has one.
fn Writer.mistake(self, rebate_count: Int, needed_at: Span) -> (Span, Text)? {
  width = @numbers[0] else return (needed_at, "has no width")
  rebate = @numbers[1] else return (width.span, "has no rebate")
  clearance = @numbers[2] else return (width.span, "has no clearance")
  if rebate.value == 0 { return (rebate.span, "a rebate can't be 0") }
  if clearance.value >= rebate.value {
    return (
      clearance.span,
      "clearance of {clearance.value} mm must be less than its rebate of {rebate.value} mm",
    )
  }

  least = rebate_count * rebate.value + 1
  if width.value >= least { return none }
  (width.span, "is {width.value} mm wide, and needs at least {least} mm")
}

fn expect_the_rules(edge: Str, whole: Given, kind: Given, own: Given) {
  var writer = Writer { line: "90x60" }
  for side in ["left", "right", "head", "sill"] {
    if side != edge { writer.line.add(" {side}=9r2c1") }
  }

  is_bar = edge == "mullion" or edge == "transom" or edge == "bar"
  var needed_at = Span { start: 0, end: 5 }
  writer.write(["", " rebate=", " clearance="], whole)
  if is_bar {
    writer.write([" {edge}=", "r", "c"], kind)
    writer.line.add(if edge == "bar" { ` sash=9r2c1 gap=1 {[*` } else { " [*" })
    needed_at = writer.mark(if edge == "transom" { "--" } else { "|" })
    writer.write(["(", "r", "c"], own)
    writer.line.add(if own[0] is none { "*]" } else { ")*]" })
    if edge == "bar" { writer.line.add("}") }
  } else if edge == "bottomrail" {
    // The sash's other members have only `kind`, and their mistake comes first.
    writer.write([" sash=", "r", "c"], kind)
    others = writer
    writer.write([" bottomrail=", "r", "c"], own)
    writer.line.add(" gap=1")
    needed_at = writer.mark("\{")
    writer.line.add("}")
    if others.mistake(1, needed_at) is not none { writer.numbers = others.numbers }
  } else {
    writer.write([" frame=", "r", "c"], kind)
    writer.write([" {edge}=", "r", "c"], own)
  }

  if writer.mistake(if is_bar { 2 } else { 1 }, needed_at) is some((spot, words)) {
    expect parse(writer.line) fails Problem { span, message }
      and span == spot
      and message.contains(words)
  } else {
    expect parse(writer.line) succeeds
  }
}

test "a profile is refused by the rules, at the number that's wrong" {
  edge = each("left", "right", "head", "sill", "mullion", "transom", "bar", "bottomrail")
  whole: Given = [none, each(none, some(2)), each(none, some(1), some(2))]
  profiles = every_profile()
  for kind in profiles {
    for own in profiles { expect_the_rules(edge, whole, kind, own) }
  }
}
