// Builds a window's profiles, sashes and step from its settings.
import ./geometry { Axis, Bar, Holder, Profile }
import ./problem { Problem, Span }
import ./settings { Measure, Member, Section, Settings }
import ./spec/inheritance {
  applied_to_bar, applied_to_bottom_rail, applied_to_sash, applied_to_side, gives_sash, gives_step,
}
import ./window { Sash, Step }

// `needed_at` is the spot to point to if nothing gives this side of the frame a width.
pub fn resolve_side(settings: Settings, side: Member, needed_at: Span) -> Profile {
  spec applied = applied_to_side(settings, side)
  claim if applied.holds_glass() { succeeds and applied.gives(result) } else { fails }
  claim if fails problem { applied.marks_fault(problem.span, needed_at) }

  own = settings.section(side)
  resolve_profile(settings, own, :frame, if own is none { "frame" } else { side.noun }, needed_at)
}

// `own` is the profile that's written after this one bar, if it has one.
pub fn resolve_bar(
  settings: Settings,
  axis: Axis,
  holder: Holder,
  own: Section?,
  needed_at: Span,
) -> Bar {
  spec applied = applied_to_bar(settings, axis, holder, own)
  claim if applied.holds_glass() { succeeds and applied.gives(result) } else { fails }
  claim if fails problem { applied.marks_fault(problem.span, needed_at) }

  resolve_profile(settings, own, bar_along(axis, holder), axis.bar(holder), needed_at)
}

table bar_along(axis: Axis, holder: Holder) -> Member {
  :across | :frame => :mullion
  :down   | :frame => :transom
  _       | :sash  => :bar
}

// Returns the sash that's written at `span`, which is the spot to point to if a setting is missing.
pub fn resolve_sash(settings: Settings, span: Span) -> Sash {
  claim succeeds
    == (applied_to_sash(settings).holds_glass()
      and applied_to_bottom_rail(settings).holds_glass()
      and settings.measure(:gap) is not none)
  claim if succeeds { gives_sash(settings, result) and result.span == span }
  claim if fails problem {
    applied_to_sash(settings).marks_fault(problem.span, span)
      or applied_to_bottom_rail(settings).marks_fault(problem.span, span)
      or (settings.measure(:gap) is none and problem.span == span)
  }

  member = resolve_profile(settings, none, :sash, "sash", span)
  bottom_rail =
    resolve_profile(settings, settings.section(:bottomrail), :sash, Member.bottomrail.noun, span)
  gap = settings.measure(:gap) else fail missing("gap", "sash", "gap", span)
  Sash { member, bottom_rail, gap: gap.value, span }
}

pub fn resolve_step(settings: Settings) -> Step? {
  claim if settings.measure(:step) is some(written) and written.value == 0 {
    fails problem and problem.span == written.span
  } else {
    succeeds and gives_step(settings, result)
  }

  number = try settings.measure(:step)
  Step { size: number.positive(Measure.step.noun), span: number.span }
}

// Each number comes from `own`, or else from the setting for `kind`, or else from the one for the
// whole window. There are no default values, since a guess would cut the glass wrong.
fn resolve_profile(
  settings: Settings,
  own: Section?,
  kind: Member,
  name: Str,
  needed_at: Span,
) -> Profile {
  usual = settings.section(kind)
  width = own?.width else usual?.width else fail missing("width", name, kind.name, needed_at)
  rebate = own?.rebate
    else usual?.rebate
    else settings.measure(:rebate)
    else fail missing("rebate", name, "rebate", width.span)
  clearance = own?.clearance
    else usual?.clearance
    else settings.measure(:clearance)
    else fail missing("clearance", name, "clearance", width.span)

  depth = rebate.positive("a rebate")
  if clearance.value >= depth {
    fail Problem {
      span: clearance.span,
      message: "the {name}'s clearance of {clearance.value} mm must be less than its rebate of {depth} mm, or nothing holds the glass",
    }
  }

  (recessed, rebates) = if kind is :frame | :sash {
    (Int(depth), "a rebate")
  } else {
    (2 * depth, "two rebates")
  }

  if width.value <= recessed {
    fail Problem {
      span: width.span,
      message: "the {name} is {width.value} mm wide, and needs at least {recessed + 1} mm for {rebates} of {depth} mm",
    }
  }

  Profile { width: width.value, rebate: depth, clearance: clearance.value }
}

fn missing(what: Str, member: Str, setting: Str, span: Span) -> Problem {
  Problem { span, message: "the {member} has no {what}: add the setting {setting}=MM" }
}
