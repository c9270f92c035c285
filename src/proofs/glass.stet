// Shows where glass lies when it's cut to its exact size. `list_panes` has the rules for all glass.
import ../layout { Layout }
import ../panes { has_sash, list_panes, undivided }
import ../spec/area { glass_of, recess_of }
import ./recesses { part_fits }

// This follows from what `list_panes` claims, since each pane's glass is in its own recess.
pub proof fn exact_glass_fits(layout: Layout, number: Str) {
  spec panes = list_panes(layout, number)
  claim every pane in panes { glass_of(pane.cell).is_in(recess_of(layout.cell)) }
  claim every j in 0..panes.size {
    every i in 0..j { glass_of(panes[i].cell).is_before(glass_of(panes[j].cell)) }
  }
}

// However an opening is divided, its glass stays where one pane for all of it would be. A sash's
// glass may reach further, if the gap is less than the clearance.
pub proof fn fixed_glass_keeps_clearance(layout: Layout) {
  require not has_sash(layout)
  claim every pane in undivided(layout) { glass_of(pane).is_in(glass_of(layout.cell)) }

  if layout.divided is some(divided) {
    prove every at, part in divided.parts {
      every pane in undivided(part) { glass_of(pane).is_in(glass_of(layout.cell)) }
    } by {
      fixed_glass_keeps_clearance(part)
      part_fits(divided, layout.cell, at)
    }
  }
}
