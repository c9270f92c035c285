// Shows that every sash fits among the rest of the window, and holds its own glass. Each pane is
// taken to fill its recess, which covers its glass whether that's rounded or not.
import ../geometry { Cell }
import ../layout { Divided, Layout, covers }
import ../panes { sashed, undivided }
import ../sash { laps_into }
import ../spec/area { Area, outside_of, recess_of }
import ./recesses { part_fits, parts_are_apart }

spec fn sash_area(opening: Layout) -> Area { outside_of(opening.glazed()) }

// `window.cell` is the frame's inside.
pub proof fn sashes_fit(window: Layout) {
  claim every opening in sashed(window) {
    opening.sash is some(inside) and laps_into(inside, opening.cell)
  }

  claim every opening in sashed(window) { sash_area(opening).is_well_in(outside_of(window.cell)) }
  claim sashes_are_apart(sashed(window))

  // A sash's own glass is within it, and it touches no other.
  claim every opening in sashed(window) {
    every pane in undivided(opening) { recess_of(pane).is_well_in(sash_area(opening)) }
  }

  claim misses_other_glass(window)

  sashes_in_recess(window)
  no_sashes_touch(window)
  no_glass_touches(window)
  prove every opening in sashed(window) {
    every pane in undivided(opening) { recess_of(pane).is_well_in(sash_area(opening)) }
  } by {
    glass_in_recess(opening)
  }
}

spec fn sashes_are_apart(openings: [Layout]) -> Bool {
  every j in 0..openings.size {
    every i in 0..j { sash_area(openings[i]).is_before(sash_area(openings[j])) }
  }
}

spec fn misses_other_glass(layout: Layout) -> Bool {
  every opening in sashed(layout) {
    every pane in undivided(layout) {
      undivided(opening).has(pane) or recess_of(pane).is_apart_from(sash_area(opening))
    }
  }
}

proof fn glass_in_recess(layout: Layout) {
  claim every pane in undivided(layout) { recess_of(pane).is_in(recess_of(layout.glazed())) }
  claim recess_of(layout.glazed()).is_in(recess_of(layout.cell))

  if layout.divided is some(divided) {
    prove every at, part in divided.parts {
      every pane in undivided(part) { recess_of(pane).is_in(recess_of(layout.glazed())) }
    } by {
      glass_in_recess(part)
      part_fits(divided, layout.glazed(), at)
    }
  }
}

proof fn sashes_in_recess(layout: Layout) {
  claim every opening in sashed(layout) {
    opening.sash is not none and sash_area(opening).is_in(recess_of(layout.cell))
  }

  if layout.sash is none and layout.divided is some(divided) {
    prove every at, part in divided.parts {
      every opening in sashed(part) {
        opening.sash is not none and sash_area(opening).is_in(recess_of(layout.cell))
      }
    } by {
      sashes_in_recess(part)
      part_fits(divided, layout.cell, at)
    }
  }
}

proof fn no_sashes_touch(layout: Layout) {
  claim sashes_are_apart(sashed(layout))

  if layout.sash is none and layout.divided is some(divided) {
    prove every part in divided.parts { sashes_are_apart(sashed(part)) } by {
      no_sashes_touch(part)
    }

    no_sashes_touch_in(divided, layout.cell, divided.parts.size)
  }
}

// The same for the first `count` parts.
proof fn no_sashes_touch_in(divided: Divided, whole: Cell, count: Int) {
  require covers(divided, whole), 0 <= count <= divided.parts.size
  require every part in divided.parts { sashes_are_apart(sashed(part)) }
  claim sashes_are_apart(divided.parts[..count].flat_map(part => sashed(part)))
  decreases count

  if count > 0 {
    spec last = divided.parts[count - 1]
    spec earlier = divided.parts[..count - 1].flat_map(part => sashed(part))
    no_sashes_touch_in(divided, whole, count - 1)
    sashes_in_recess(last)
    prove every at in 0..count - 1 {
      every opening in sashed(divided.parts[at]) {
        sash_area(opening).is_before(recess_of(last.cell))
      }
    } by {
      // The sash stays in its own part's recess, which ends before the last part's starts.
      sashes_in_recess(divided.parts[at])
      parts_are_apart(divided, whole, at, count - 1)
    }

    prove every opening in earlier { sash_area(opening).is_before(recess_of(last.cell)) }
    prove divided.parts[..count].flat_map(part => sashed(part)) == earlier + sashed(last)
  }
}

proof fn no_glass_touches(layout: Layout) {
  claim misses_other_glass(layout)

  if layout.sash is none and layout.divided is some(divided) {
    prove every i, part in divided.parts {
      every j, other in divided.parts {
        every opening in sashed(part) {
          every pane in undivided(other) {
            undivided(opening).has(pane) or recess_of(pane).is_apart_from(sash_area(opening))
          }
        }
      }
    } by {
      no_glass_touches(part)
      sashes_in_recess(part)
      glass_in_recess(other)
      if i != j { parts_are_apart(divided, layout.cell, min(i, j), max(i, j)) }
    }
  }
}
