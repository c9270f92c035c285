// Splits one extent into the openings of a division, with a bar between each two.
import ./geometry { Extent, Holder }
import ./problem { Problem, Span }
import ./sizing { Misfit, adds_up, divide, due_size, fits, is_due }
import ./window { Division }

// Whether one bar, and nothing else, lies between `previous` and `part`.
pub spec fn follows(part: Extent, previous: Extent) -> Bool {
  part.before == previous.after
    and 2 * part.before.rebate < part.before.width
    and part.start == previous.end() + part.before.width
}

// Whether `parts` and the bars between them cover `whole`, with no gap and no overlap.
pub spec fn tiles(parts: [Extent], whole: Extent) -> Bool {
  if parts.size == 0 { return false }
  first = parts[0]
  last = parts[parts.size - 1]
  first.start == whole.start
    and first.before == whole.before
    and last.end() == whole.end()
    and last.after == whole.after
    and every i in 1..parts.size { follows(parts[i], parts[i - 1]) }
}

// Whether `parts` have the bars and the sizes that `division` asks for in `space` millimeters.
pub spec fn is_as_asked(parts: [Extent], division: Division, space: Int) -> Bool {
  bars = division.bars
  asked = division.sizings()
  room = division.room_in(space)
  rest = room - asked.sum(each => each.fixed_size())
  total_weight = asked.sum(each => each.weight())
  parts.size == asked.size
    and (every i in 0..bars.size { parts[i].after == bars[i] })
    and (every i in 0..parts.size { parts[i].size == due_size(room, asked, i) })
    and every i in 0..parts.size { is_due(parts[i].size, asked[i], rest, total_weight) }
}

// Whether `spot` is on a division that doesn't add up, or else on a share of it that gets nothing.
pub spec fn marks_misfit(spot: Span, division: Division, space: Int) -> Bool {
  asked = division.sizings()
  room = division.room_in(space)
  if not adds_up(room, asked) { return spot == division.span }
  any i in 0..asked.size {
    spot == division.openings[i].span and due_size(room, asked, i) == 0
  }
}

pub fn split(whole: Extent, division: Division, holder: Holder) -> List<Extent> {
  claim succeeds == fits(division.room_in(whole.size), division.sizings())
  claim if fails problem { marks_misfit(problem.span, division, whole.size) }
  claim if succeeds {
    tiles(result, whole) and is_as_asked(result, division, whole.size)
  }

  claim if succeeds {
    result.sum(part => part.size) + division.bars.sum(bar => bar.width) == whole.size
  }

  bars = division.bars
  room = whole.size - bars.sum(bar => bar.width)
  sizes = divide(room, division.openings.map(opening => opening.sizing)) catch misfit {
    fail explain(misfit, division, holder, whole.size)
  }

  var parts = List<Extent>(), start = Int(whole.start)
  for i, size in sizes {
    invariant parts.size == i and parts.sum(part => part.size) == sizes[..i].sum()
    invariant start
      == if i == 0 { Int(whole.start) } else { parts[i - 1].end() + parts[i - 1].after.width }
    invariant if i <= bars.size {
      start == whole.start + sizes[..i].sum() + bars[..i].sum(bar => bar.width)
    }

    invariant if i > 0 {
      parts[0].start == whole.start and parts[0].before == whole.before
    }

    invariant if i > bars.size {
      parts[i - 1].end() == whole.end() and parts[i - 1].after == whole.after
    }

    invariant every k in 0..i {
      parts[k].size == sizes[k] and (k == bars.size or parts[k].after == bars[k])
    }

    before = if i == 0 { whole.before } else { bars[i - 1] }
    after = if i == bars.size { whole.after } else { bars[i] }
    parts.push(Extent { start, size, before, after })
    start += size + after.width
  }

  parts
}

fn explain(misfit: Misfit, division: Division, holder: Holder, space: Int) -> Problem {
  used = division.bars.sum(bar => bar.width)
    + division.openings.sum(opening => opening.sizing.fixed_size())
  totals = "the {division.axis.dimension} here is {space} mm, and the {division.axis.bar(holder)}s and fixed sizes take {used} mm"
  match misfit {
    :overfull => Problem { span: division.span, message: "{totals}: {used - space} mm too much" }
    :unfilled => Problem {
      span: division.span,
      message: "{totals}: {space - used} mm left over, with no * to take it",
    }
    :starved(at) => Problem {
      span: division.openings[at].span,
      message: "{totals}: this share of the other {space - used} mm comes to 0 mm",
    }
  }
}
