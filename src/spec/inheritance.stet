// Which of the settings apply to each edge, sash and step, by README.md's rules. Only claims use
// this.
import ../geometry { Axis, Holder, Profile }
import ../problem { Span }
import ../settings { Member, Section, Settings }
import ../tokens { Number }
import ../window { Sash, Step }

// The numbers that apply to one side of the frame or of a sash, or to one bar, and how many rebates
// it has.
pub spec data Applied { width: Number?, rebate: Number?, clearance: Number?, rebate_count: Int }

pub spec fn applied_to_side(settings: Settings, side: Member) -> Applied {
  inherited(settings, settings.section(side), settings.section(:frame), 1)
}

pub spec fn applied_to_bar(
  settings: Settings,
  axis: Axis,
  holder: Holder,
  own: Section?,
) -> Applied {
  if holder is :sash { return inherited(settings, own, settings.section(:bar), 2) }
  inherited(settings, own, settings.section(if axis is :across { :mullion } else { :transom }), 2)
}

pub spec fn applied_to_sash(settings: Settings) -> Applied {
  inherited(settings, none, settings.section(:sash), 1)
}

pub spec fn applied_to_bottom_rail(settings: Settings) -> Applied {
  inherited(settings, settings.section(:bottomrail), settings.section(:sash), 1)
}

pub spec fn gives_sash(settings: Settings, sash: Sash) -> Bool {
  applied_to_sash(settings).gives(sash.member)
    and applied_to_bottom_rail(settings).gives(sash.bottom_rail)
    and settings.measure(:gap)?.value == sash.gap
}

pub spec fn gives_step(settings: Settings, step: Step?) -> Bool {
  written = settings.measure(:step) else return step is none
  step is some(given) and given.size == written.value and given.span == written.span
}

// An edge's own number comes first, then its kind's, and then the window's.
spec fn inherited(settings: Settings, own: Section?, kind: Section?, rebate_count: Int) -> Applied {
  var applied = Applied {
    width: none,
    rebate: settings.measure(:rebate),
    clearance: settings.measure(:clearance),
    rebate_count,
  }

  if kind is some(section) { applied = applied.overridden_by(section) }
  if own is some(section) { applied = applied.overridden_by(section) }
  applied
}

spec fn Applied.overridden_by(self, section: Section) -> Applied {
  Applied {
    ..self,
    width: section.width,
    rebate: section.rebate else @rebate,
    clearance: section.clearance else @clearance,
  }
}

pub spec fn Applied.gives(self, profile: Profile) -> Bool {
  @width?.value == profile.width
    and @rebate?.value == profile.rebate
    and @clearance?.value == profile.clearance
}

// Whether nothing is missing, the glass is held, and at least 1 mm is left behind the rebates.
pub spec fn Applied.holds_glass(self) -> Bool {
  (some(width), some(rebate), some(clearance)) = (@width, @rebate, @clearance) else return false
  clearance.value < rebate.value and @rebate_count * rebate.value < width.value
}

// Whether `spot` is on the number that's wrong. If one is missing, it's on the width, or on
// `needed_at` if there isn't even that.
pub spec fn Applied.marks_fault(self, spot: Span, needed_at: Span) -> Bool {
  width = @width else return spot == needed_at
  (some(rebate), some(clearance)) = (@rebate, @clearance) else return spot == width.span
  (spot == rebate.span and rebate.value == 0)
    or (spot == clearance.span and clearance.value >= rebate.value > 0)
    or (spot == width.span and width.value <= @rebate_count * rebate.value)
}
