// Lists and numbers the panes and the sashes of a layout.
import ./geometry { Cell }
import ./layout { Layout }
import ./proofs/recesses { part_fits }
import ./spec/area { recess_of }

// `number` is the pane's place in each division, from the outermost in, as in "2.1".
pub data Pane { number: Text, cell: Cell }

// `number` is the opening's, and `inside` has the sash's members at its edges.
pub data PlacedSash { number: Text, opening: Cell, inside: Cell }

// Returns the number of the opening at `index` in `parent`, which is empty for the whole window.
pub fn number_in(parent: Str, index: Size) -> Text {
  claim result == prefix_of(parent) + decimal(index + 1)

  if parent.is_empty() { "{index + 1}" } else { "{parent}.{index + 1}" }
}

// A pane or a sash that fills the whole window is number 1.
pub fn shown_number(number: Str) -> Text {
  if number.is_empty() { "1" } else { number }
}

// The openings that aren't divided, in the order that they're written.
pub spec fn undivided(layout: Layout) -> [Cell] {
  divided = layout.divided else return [layout.glazed()]
  divided.parts.flat_map(part => undivided(part))
}

// Whether `pane` is the opening that its number leads to, where `layout` has the number `number`.
pub spec fn is_numbered(pane: Pane, layout: Layout, number: [u8]) -> Bool {
  divided = layout.divided
    else return pane.cell == layout.glazed()
      and pane.number == if number.size == 0 { "1".bytes } else { number }
  any i in 0..divided.parts.size {
    is_numbered(pane, divided.parts[i], prefix_of(number) + decimal(i + 1))
  }
}

// What the numbers of all the openings inside opening `number` start with.
pub spec fn prefix_of(number: [u8]) -> [u8] {
  if number.size == 0 { [] } else { number + ['.'] }
}

// The openings that have a sash, in the order that they're written.
pub spec fn sashed(layout: Layout) -> [Layout] {
  if layout.sash is not none { return [layout] }
  divided = layout.divided else return []
  divided.parts.flat_map(part => sashed(part))
}

// Whether `sash` is in the opening that its number leads to, where `layout` has the number
// `number`.
pub spec fn is_sash_numbered(sash: PlacedSash, layout: Layout, number: [u8]) -> Bool {
  if layout.sash is not none {
    return sash.opening == layout.cell
      and sash.number == if number.size == 0 { "1".bytes } else { number }
  }

  divided = layout.divided else return false
  any i in 0..divided.parts.size {
    is_sash_numbered(sash, divided.parts[i], prefix_of(number) + decimal(i + 1))
  }
}

pub spec fn has_sash(layout: Layout) -> Bool {
  layout.sash is not none
    or (layout.divided is some(divided) and any part in divided.parts { has_sash(part) })
}

pub fn list_panes(layout: Layout, number: Str = "") -> List<Pane> {
  // Each undivided opening is listed once, under a number that gives its place and no other pane's.
  claim result.map(pane => pane.cell) == undivided(layout)
  claim every pane in result { is_numbered(pane, layout, number) }
  claim every pane in result { is_under(pane.number, number) }
  claim every j in 0..result.size {
    every i in 0..j { result[i].number != result[j].number }
  }

  // The glass stays inside the frame, and touches no other pane. That's said of its whole recess,
  // since rounded glass may lie anywhere there.
  claim every pane in result { recess_of(pane.cell).is_in(recess_of(layout.cell)) }
  claim every j in 0..result.size {
    every i in 0..j {
      recess_of(result[i].cell).is_before(recess_of(result[j].cell))
    }
  }

  divided =
    layout.divided else return [Pane { number: shown_number(number), cell: layout.glazed() }]

  spec axis = divided.axis
  spec parts = divided.parts
  var panes = List<Pane>()
  for at, part in divided.parts {
    // All the recesses so far end by the end of the previous part's, and so before this part's
    // starts.
    invariant every pane in panes {
      at > 0 and pane.cell.along(axis).recess_end() <= parts[at - 1].cell.along(axis).recess_end()
    }

    invariant every pane in panes { place_in(pane.number, number) <= at }

    proof part_fits(divided, layout.glazed(), at)
    inside = list_panes(part, number_in(number, at))
    prove every pane in inside {
      is_under(pane.number, number) and place_in(pane.number, number) == at + 1
    } by {
      place_reads_back(pane.number, number, at + 1)
    }

    panes.append(inside)
  }

  panes
}

// In the order that they're written. A sash holds no other.
pub fn list_sashes(layout: Layout, number: Str = "") -> List<PlacedSash> {
  claim result.map(sash => sash.opening) == sashed(layout).map(each => each.cell)
  claim result.map(sash => sash.inside) == sashed(layout).map(each => each.glazed())
  claim every sash in result { is_sash_numbered(sash, layout, number) }

  if layout.sash is some(inside) {
    return [PlacedSash { number: shown_number(number), opening: layout.cell, inside }]
  }

  divided = layout.divided else return []
  var sashes = List<PlacedSash>()
  for at, part in divided.parts {
    invariant sashes.map(sash => sash.opening)
      == divided.parts[..at].flat_map(each => sashed(each)).map(each => each.cell)
    invariant sashes.map(sash => sash.inside)
      == divided.parts[..at].flat_map(each => sashed(each)).map(each => each.glazed())

    sashes.append(list_sashes(part, number_in(number, at)))
  }

  sashes
}

// Whether `number` is `parent` itself, or that of an opening inside it.
spec fn is_under(number: [u8], parent: [u8]) -> Bool {
  prefix_of(parent).is_prefix_of(number + ['.'])
}

// Reads the place in `parent` that `number` gives. Two numbers differ if these do.
spec fn place_in(number: [u8], parent: [u8]) -> Int {
  start = min(prefix_of(parent).size, number.size)
  value_of_digits(number[start..number.skip(start, ascii_set("0123456789"))], 10)
}

proof fn place_reads_back(number: [u8], parent: [u8], place: Int) {
  require place >= 1, is_under(number, prefix_of(parent) + decimal(place))
  claim is_under(number, parent) and place_in(number, parent) == place

  spec start = prefix_of(parent).size
  number_reads_back_at(number, start, place)
}
