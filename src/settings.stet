// The widths, rebates and clearances at the start of the line, and the profiles that they make.
import ./geometry { Axis, Bar, Profile }
import ./problem { Problem, Span }
import ./tokens { Number, Tokens }

type Member = frame | mullion | transom

pub type Settings { widths: Map<Member, Number>, rebate: Number?, clearance: Number? }

// Reads settings until something other than a word comes next.
pub fn read_settings(edit tokens: Tokens) -> Settings {
  var settings = Settings { widths: Map(), rebate: none, clearance: none }
  var seen = Set<Text>()
  loop {
    start = tokens.skip_blanks()
    name = tokens.word()
    if name.is_empty() { return settings }

    span = tokens.span_since(start)
    if seen.has(name) { fail Problem { span, message: "{name} is set twice" } }
    seen.add(name)

    if Member.from_name(name) is some(member) {
      settings.widths[member] = read_value(edit tokens, "a width")
    } else if name == "rebate" {
      settings.rebate = read_value(edit tokens, "a rebate")
    } else if name == "clearance" {
      settings.clearance = read_value(edit tokens, "a clearance")
    } else {
      members = Member.all.map(member => member.name).join(", ")
      fail Problem {
        span,
        message: "\"{name}\" isn't a setting: use {members}, rebate or clearance",
      }
    }
  }
}

fn read_value(edit tokens: Tokens, what: Str) -> Number {
  if not tokens.eat_token("=") { fail tokens.unexpected(`"="`) }
  _ = tokens.skip_blanks()
  tokens.number(what)
}

// `needed_at` is the spot to point to if the frame has no width.
pub fn Settings.frame(self, needed_at: Span) -> Profile { @profile(:frame, 1, needed_at) }

pub fn Settings.bar(self, axis: Axis, needed_at: Span) -> Bar {
  @profile(bar_along(axis), 2, needed_at)
}

table bar_along(axis: Axis) -> Member {
  :across => :mullion
  :down   => :transom
}

// There are no default values, since a guess would cut the glass wrong.
fn Settings.profile(self, member: Member, rebate_count: Int, needed_at: Span) -> Profile {
  name = member.name
  width = @widths.get(member) else fail missing("width", name, name, needed_at)
  rebate = @rebate else fail missing("rebate", name, "rebate", width.span)
  clearance = @clearance else fail missing("clearance", name, "clearance", width.span)

  depth = rebate.positive("a rebate")
  if clearance.value >= depth {
    fail Problem {
      span: clearance.span,
      message: "the {name}'s clearance of {clearance.value} mm must be less than its rebate of {depth} mm, or nothing holds the glass",
    }
  }

  if width.value <= rebate_count * depth {
    rebates = if rebate_count == 1 { "a rebate" } else { "two rebates" }
    fail Problem {
      span: width.span,
      message: "the {name} is {width.value} mm wide, and needs at least {rebate_count * depth + 1} mm for {rebates} of {depth} mm",
    }
  }

  Profile { width: width.value, rebate: depth, clearance: clearance.value }
}

fn missing(what: Str, member: Str, setting: Str, span: Span) -> Problem {
  Problem { span, message: "the {member} has no {what}: add the setting {setting}=MM" }
}
