// A window as its maker describes it, before any size is worked out.
import ./geometry { Axis, Bar, Clearance, Profile }
import ./problem { Span }
import ./sizing { Length, Sizing }

// The frame along one axis: its outside size, and its two sides.
pub data Outline { size: Length, before: Profile, after: Profile, span: Span }

pub spec fn Outline.inside_size(self) -> Int { @size - @before.width - @after.width }

// `member` is the profile of the top and both sides, and `gap` is the room that's left around them.
pub data Sash { member: Profile, bottom_rail: Profile, gap: Clearance, span: Span }

// A window or an opening that has no division is one pane.
pub data Window { across: Outline, down: Outline, division: Division? }

pub data Opening { sizing: Sizing, span: Span, division: Division? }

// `bars[i]` lies between `openings[i]` and `openings[i + 1]`.
pub data Division { axis: Axis, openings: List<Opening>, bars: List<Bar>, span: Span }
  where openings.size == bars.size + 1

pub spec fn Division.sizings(self) -> [Sizing] { @openings.map(opening => opening.sizing) }

// What the bars leave of `space`.
pub spec fn Division.room_in(self, space: Int) -> Int { space - @bars.sum(bar => bar.width) }
