// The widths, rebates and clearances at the start of the line, and the profiles that they make.
import ./geometry { Axis, Bar, Profile }
import ./problem { Problem, Span }
import ./tokens { Number, Tokens }

// A profile as it's written, such as 60r15c4. What it leaves out comes from a wider setting.
pub type Section { width: Number, rebate: Number?, clearance: Number? }

pub fn read_section(edit tokens: Tokens) -> Section {
  _ = tokens.skip_blanks()
  width = tokens.number("a width")
  rebate: Number? = if tokens.eat_suffix("r") { tokens.number("a rebate") } else { none }
  clearance: Number? = if tokens.eat_suffix("c") { tokens.number("a clearance") } else { none }
  Section { width, rebate, clearance }
}

pub table Member | noun: Str {
  frame          | "frame"
  left           | "left side"
  right          | "right side"
  head           | "head"
  sill           | "sill"
  mullion        | "mullion"
  transom        | "transom"
}

pub type Settings { sections: Map<Member, Section>, rebate: Number?, clearance: Number? }

// Reads settings until something other than a word comes next.
pub fn read_settings(edit tokens: Tokens) -> Settings {
  var settings = Settings { sections: Map(), rebate: none, clearance: none }
  var seen = Set<Text>()
  loop {
    start = tokens.skip_blanks()
    name = tokens.word()
    if name.is_empty() { return settings }

    span = tokens.span_since(start)
    if seen.has(name) { fail Problem { span, message: "{name} is set twice" } }
    seen.add(name)

    if Member.from_name(name) is some(member) {
      expect_equals_sign(edit tokens)
      settings.sections[member] = read_section(edit tokens)
    } else if name == "rebate" {
      expect_equals_sign(edit tokens)
      settings.rebate = tokens.number("a rebate")
    } else if name == "clearance" {
      expect_equals_sign(edit tokens)
      settings.clearance = tokens.number("a clearance")
    } else {
      members = Member.all.map(member => member.name).join(", ")
      fail Problem {
        span,
        message: "\"{name}\" isn't a setting: use {members}, rebate or clearance",
      }
    }
  }
}

fn expect_equals_sign(edit tokens: Tokens) {
  if not tokens.eat_token("=") { fail tokens.unexpected(`"="`) }
  _ = tokens.skip_blanks()
}

// The numbers that apply to one side of the frame or to one bar, and how many rebates it has.
pub spec data Applied { width: Number?, rebate: Number?, clearance: Number?, rebate_count: Int }

pub spec fn Settings.for_side(self, side: Member) -> Applied {
  @applied(@sections.get(side), @sections.get(:frame), 1)
}

pub spec fn Settings.for_bar(self, axis: Axis, own: Section?) -> Applied {
  @applied(own, @sections.get(if axis is :across { :mullion } else { :transom }), 2)
}

// An edge's own number comes first, then its kind's, and then the window's.
spec fn Settings.applied(self, own: Section?, kind: Section?, rebate_count: Int) -> Applied {
  var applied = Applied { width: none, rebate: @rebate, clearance: @clearance, rebate_count }
  if kind is some(section) { applied = applied.overridden_by(section) }
  if own is some(section) { applied = applied.overridden_by(section) }
  applied
}

spec fn Applied.overridden_by(self, section: Section) -> Applied {
  Applied {
    ..self,
    width: section.width,
    rebate: section.rebate else @rebate,
    clearance: section.clearance else @clearance,
  }
}

pub spec fn Applied.gives(self, profile: Profile) -> Bool {
  @width?.value == profile.width
    and @rebate?.value == profile.rebate
    and @clearance?.value == profile.clearance
}

// Whether nothing is missing, the glass is held, and at least 1 mm is left behind the rebates.
pub spec fn Applied.holds_glass(self) -> Bool {
  (some(width), some(rebate), some(clearance)) = (@width, @rebate, @clearance) else return false
  clearance.value < rebate.value and @rebate_count * rebate.value < width.value
}

// Whether `spot` is on the number that's wrong. If one is missing, it's on the width, or on
// `needed_at` if there isn't even that.
pub spec fn Applied.marks_fault(self, spot: Span, needed_at: Span) -> Bool {
  width = @width else return spot == needed_at
  (some(rebate), some(clearance)) = (@rebate, @clearance) else return spot == width.span
  (spot == rebate.span and rebate.value == 0)
    or (spot == clearance.span and clearance.value >= rebate.value > 0)
    or (spot == width.span and width.value <= @rebate_count * rebate.value)
}

// `needed_at` is the spot to point to if nothing gives this side of the frame a width.
pub fn Settings.side(self, side: Member, needed_at: Span) -> Profile {
  spec applied = @for_side(side)
  claim if applied.holds_glass() { succeeds and applied.gives(result) } else { fails }
  claim if fails problem { applied.marks_fault(problem.span, needed_at) }

  own = @sections.get(side)
  @profile(own, :frame, if own is none { "frame" } else { side.noun }, needed_at)
}

// `own` is the profile that's written after this one bar, if it has one.
pub fn Settings.bar(self, axis: Axis, own: Section?, needed_at: Span) -> Bar {
  spec applied = @for_bar(axis, own)
  claim if applied.holds_glass() { succeeds and applied.gives(result) } else { fails }
  claim if fails problem { applied.marks_fault(problem.span, needed_at) }

  @profile(own, bar_along(axis), axis.bar, needed_at)
}

table bar_along(axis: Axis) -> Member {
  :across => :mullion
  :down   => :transom
}

// Each number comes from `own`, or else from the setting for `kind`, or else from the one for the
// whole window. There are no default values, since a guess would cut the glass wrong.
fn Settings.profile(self, own: Section?, kind: Member, name: Str, needed_at: Span) -> Profile {
  usual = @sections.get(kind)
  width = own?.width else usual?.width else fail missing("width", name, kind.name, needed_at)
  rebate = own?.rebate
    else usual?.rebate
    else @rebate
    else fail missing("rebate", name, "rebate", width.span)
  clearance = own?.clearance
    else usual?.clearance
    else @clearance
    else fail missing("clearance", name, "clearance", width.span)

  depth = rebate.positive("a rebate")
  if clearance.value >= depth {
    fail Problem {
      span: clearance.span,
      message: "the {name}'s clearance of {clearance.value} mm must be less than its rebate of {depth} mm, or nothing holds the glass",
    }
  }

  (recessed, rebates) = if kind is :frame {
    (Int(depth), "a rebate")
  } else {
    (2 * depth, "two rebates")
  }

  if width.value <= recessed {
    fail Problem {
      span: width.span,
      message: "the {name} is {width.value} mm wide, and needs at least {recessed + 1} mm for {rebates} of {depth} mm",
    }
  }

  Profile { width: width.value, rebate: depth, clearance: clearance.value }
}

fn missing(what: Str, member: Str, setting: Str, span: Span) -> Problem {
  Problem { span, message: "the {member} has no {what}: add the setting {setting}=MM" }
}
