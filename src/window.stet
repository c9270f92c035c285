// A window as its maker describes it, before any size is worked out.
import ./geometry { Axis, Bar, Clearance, Holder, Profile }
import ./problem { Span }
import ./sizing { Length, Sizing }

// The frame along one axis: its outside size, and its two sides.
pub data Outline { size: Length, before: Profile, after: Profile, span: Span }

pub spec fn Outline.inside_size(self) -> Int { @size - @before.width - @after.width }

// `member` is the profile of the top and both sides, and `gap` is the room that's left around them.
pub data Sash { member: Profile, bottom_rail: Profile, gap: Clearance, span: Span }

// What's in the frame or in an opening. If there's a sash, the division is of the sash's inside.
// With no division, there's one pane.
pub data Contents { sash: Sash? = none, division: Division? = none }

// What the division's bars are part of, if those around these contents are part of `around`.
pub fn Contents.holder(self, around: Holder) -> Holder {
  if @sash is none { around } else { :sash }
}

// Glass is only cut to multiples of `size`, which is written at `span`.
pub data Step { size: Length, span: Span }

pub data Window { across: Outline, down: Outline, step: Step?, contents: Contents }

pub data Opening { sizing: Sizing, span: Span, contents: Contents }

// `bars[i]` lies between `openings[i]` and `openings[i + 1]`.
pub data Division { axis: Axis, openings: List<Opening>, bars: List<Bar>, span: Span }
  where openings.size == bars.size + 1

pub spec fn Division.sizings(self) -> [Sizing] { @openings.map(opening => opening.sizing) }

// What the bars leave of `space`.
pub spec fn Division.room_in(self, space: Int) -> Int { space - @bars.sum(bar => bar.width) }
