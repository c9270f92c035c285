// Lists the panes and the sashes of a layout, and shows that the glass fits together.
import ./geometry { Cell, Extent }
import ./layout { Divided, Layout, covers }
import ./spec/area { glass_of, recess_of }
import ./split { tiles }

// `number` is the pane's place in each division, from the outermost in, as in "2.1".
pub data Pane { number: Text, cell: Cell }

// `number` is the opening's, and `inside` has the sash's members at its edges.
pub data PlacedSash { number: Text, opening: Cell, inside: Cell }

// Returns the number of the opening at `index` in `parent`, which is empty for the whole window.
pub fn number_in(parent: Str, index: Size) -> Text {
  claim result == prefix_of(parent) + decimal(index + 1)

  if parent.is_empty() { "{index + 1}" } else { "{parent}.{index + 1}" }
}

// A pane or a sash that fills the whole window is number 1.
pub fn shown_number(number: Str) -> Text {
  if number.is_empty() { "1" } else { number }
}

// The openings that aren't divided, in the order that they're written.
pub spec fn undivided(layout: Layout) -> [Cell] {
  divided = layout.divided else return [layout.glazed()]
  divided.parts.flat_map(part => undivided(part))
}

// Whether `pane` is the opening that its number leads to, where `layout` has the number `number`.
pub spec fn is_numbered(pane: Pane, layout: Layout, number: [u8]) -> Bool {
  divided = layout.divided
    else return pane.cell == layout.glazed()
      and pane.number == if number.size == 0 { "1".bytes } else { number }
  any i in 0..divided.parts.size {
    is_numbered(pane, divided.parts[i], prefix_of(number) + decimal(i + 1))
  }
}

// What the numbers of all the openings inside opening `number` start with.
pub spec fn prefix_of(number: [u8]) -> [u8] {
  if number.size == 0 { [] } else { number + ['.'] }
}

// The openings that have a sash, in the order that they're written.
pub spec fn sashed(layout: Layout) -> [Layout] {
  if layout.sash is not none { return [layout] }
  divided = layout.divided else return []
  divided.parts.flat_map(part => sashed(part))
}

// Whether `sash` is in the opening that its number leads to, where `layout` has the number
// `number`.
pub spec fn is_sash_numbered(sash: PlacedSash, layout: Layout, number: [u8]) -> Bool {
  if layout.sash is not none {
    return sash.opening == layout.cell
      and sash.number == if number.size == 0 { "1".bytes } else { number }
  }

  divided = layout.divided else return false
  any i in 0..divided.parts.size {
    is_sash_numbered(sash, divided.parts[i], prefix_of(number) + decimal(i + 1))
  }
}

pub spec fn has_sash(layout: Layout) -> Bool {
  layout.sash is not none
    or (layout.divided is some(divided) and any part in divided.parts { has_sash(part) })
}

pub spec fn is_between(inner: Extent, outer: Extent) -> Bool {
  outer.glass_start() <= inner.glass_start() and inner.glass_end() <= outer.glass_end()
}

// Whether the glass for `inner` stays where one pane for all of `outer` would be.
pub spec fn is_within(inner: Cell, outer: Cell) -> Bool {
  is_between(inner.across, outer.across) and is_between(inner.down, outer.down)
}

// Whether the glass for `first` ends short of that for `second`, to its left or above it.
pub spec fn is_clear_of(first: Cell, second: Cell) -> Bool {
  first.across.glass_end() < second.across.glass_start()
    or first.down.glass_end() < second.down.glass_start()
}

pub fn list_panes(layout: Layout, number: Str = "") -> List<Pane> {
  claim result.map(pane => pane.cell) == undivided(layout)
  claim every pane in result { is_numbered(pane, layout, number) }
  claim every j in 0..result.size {
    every i in 0..j { result[i].number != result[j].number }
  }

  claim every pane in result { is_under(pane.number, number) }
  claim every pane in result { glass_of(pane.cell).is_in(recess_of(layout.cell)) }

  // Rounded glass may lie anywhere in its recess.
  claim every pane in result { recess_of(pane.cell).is_in(recess_of(layout.cell)) }
  claim every j in 0..result.size {
    every i in 0..j {
      recess_of(result[i].cell).is_before(recess_of(result[j].cell))
    }
  }

  // A sash's glass may reach further, if the gap is less than the clearance.
  claim has_sash(layout) or every pane in result { is_within(pane.cell, layout.cell) }
  claim every j in 0..result.size {
    every i in 0..j { is_clear_of(result[i].cell, result[j].cell) }
  }

  divided =
    layout.divided else return [Pane { number: shown_number(number), cell: layout.glazed() }]

  spec axis = divided.axis
  spec parts = divided.parts
  var panes = List<Pane>()
  for at, part in divided.parts {
    // All the recesses so far end by the end of the previous part's, and so before this part's
    // starts.
    invariant every pane in panes {
      at > 0 and pane.cell.along(axis).recess_end() <= parts[at - 1].cell.along(axis).recess_end()
    }

    invariant every pane in panes { place_in(pane.number, number) <= at }

    proof part_fits(divided, layout.glazed(), at)
    inside = list_panes(part, number_in(number, at))
    prove every pane in inside {
      is_under(pane.number, number) and place_in(pane.number, number) == at + 1
    } by {
      place_reads_back(pane.number, number, at + 1)
    }

    panes.append(inside)
  }

  panes
}

// In the order that they're written. A sash holds no other.
pub fn list_sashes(layout: Layout, number: Str = "") -> List<PlacedSash> {
  claim result.map(sash => sash.opening) == sashed(layout).map(each => each.cell)
  claim result.map(sash => sash.inside) == sashed(layout).map(each => each.glazed())
  claim every sash in result { is_sash_numbered(sash, layout, number) }

  if layout.sash is some(inside) {
    return [PlacedSash { number: shown_number(number), opening: layout.cell, inside }]
  }

  divided = layout.divided else return []
  var sashes = List<PlacedSash>()
  for at, part in divided.parts {
    invariant sashes.map(sash => sash.opening)
      == divided.parts[..at].flat_map(each => sashed(each)).map(each => each.cell)
    invariant sashes.map(sash => sash.inside)
      == divided.parts[..at].flat_map(each => sashed(each)).map(each => each.glazed())

    sashes.append(list_sashes(part, number_in(number, at)))
  }

  sashes
}

// Whether `number` is `parent` itself, or that of an opening inside it.
spec fn is_under(number: [u8], parent: [u8]) -> Bool {
  prefix_of(parent).is_prefix_of(number + ['.'])
}

// Reads the place in `parent` that `number` gives. Two numbers differ if these do.
spec fn place_in(number: [u8], parent: [u8]) -> Int {
  start = min(prefix_of(parent).size, number.size)
  value_of_digits(number[start..number.skip(start, ascii_set("0123456789"))], 10)
}

proof fn place_reads_back(number: [u8], parent: [u8], place: Int) {
  require place >= 1, is_under(number, prefix_of(parent) + decimal(place))
  claim is_under(number, parent) and place_in(number, parent) == place

  spec start = prefix_of(parent).size
  number_reads_back_at(number, start, place)
}

pub proof fn part_fits(divided: Divided, whole: Cell, at: Int) {
  require covers(divided, whole), 0 <= at < divided.parts.size
  claim is_within(divided.parts[at].cell, whole)
  claim recess_of(divided.parts[at].cell).is_in(recess_of(whole))
  claim if at > 0 {
    divided.parts[at - 1].cell.along(divided.axis).recess_end()
      < divided.parts[at].cell.along(divided.axis).recess_start()
  }

  recesses_rise(divided.extents(), whole.along(divided.axis), 0, at)
  recesses_rise(divided.extents(), whole.along(divided.axis), at, divided.parts.size - 1)
}

pub proof fn recesses_rise(parts: [Extent], whole: Extent, i: Int, j: Int) {
  require tiles(parts, whole), 0 <= i <= j < parts.size
  claim i == j or parts[i].recess_end() < parts[j].recess_start()
  decreases j - i

  if i < j { recesses_rise(parts, whole, i, j - 1) }
}
