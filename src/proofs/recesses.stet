// Shows that the recesses of a division's openings lie in order, within that of the whole. The
// proofs that panes and sashes fit are built on this.
import ../geometry { Cell, Extent }
import ../layout { Divided, covers }
import ../spec/area { glass_of, recess_of }
import ../split { tiles }

pub proof fn part_fits(divided: Divided, whole: Cell, at: Int) {
  require covers(divided, whole), 0 <= at < divided.parts.size
  claim glass_of(divided.parts[at].cell).is_in(glass_of(whole))
  claim recess_of(divided.parts[at].cell).is_in(recess_of(whole))
  claim if at > 0 {
    divided.parts[at - 1].cell.along(divided.axis).recess_end()
      < divided.parts[at].cell.along(divided.axis).recess_start()
  }

  recesses_rise(divided.extents(), whole.along(divided.axis), 0, at)
  recesses_rise(divided.extents(), whole.along(divided.axis), at, divided.parts.size - 1)
}

pub proof fn parts_are_apart(divided: Divided, whole: Cell, i: Int, j: Int) {
  require covers(divided, whole), 0 <= i < j < divided.parts.size
  claim recess_of(divided.parts[i].cell).is_before(recess_of(divided.parts[j].cell))

  recesses_rise(divided.extents(), whole.along(divided.axis), i, j)
}

proof fn recesses_rise(parts: [Extent], whole: Extent, i: Int, j: Int) {
  require tiles(parts, whole), 0 <= i <= j < parts.size
  claim i == j or parts[i].recess_end() < parts[j].recess_start()
  decreases j - i

  if i < j { recesses_rise(parts, whole, i, j - 1) }
}
