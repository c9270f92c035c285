// Hands out a length among openings that each ask for a fixed size or for a share of the rest.

// Nine digits are far beyond any window, and keep every product of two numbers inside an Int.
pub const max_number = 999_999_999

// A length in millimeters.
pub type Length = Int where 1 <= it <= max_number
pub type Weight = Int where 1 <= it <= max_number

pub type Sizing = fixed(Length) | share(Weight)

pub table Sizing.fixed_size(self) -> Int {
  :fixed(size) => size
  :share(_)    => 0
}

pub table Sizing.weight(self) -> Int {
  :fixed(_)      => 0
  :share(weight) => weight
}

pub type Misfit =
  | overfull           // The fixed sizes are more than the room.
  | unfilled           // They're less than the room, and there's no share to take the rest.
  | starved(at: Size)  // This opening's share comes to 0 mm.

type WholeMillimeters = Decimal(0)

// Whether `size` is what `asked` is due when shares of `total_weight` divide `rest` millimeters.
pub spec fn is_due(size: Int, asked: Sizing, rest: Int, total_weight: Int) -> Bool {
  match asked {
    :fixed(fixed) => size == fixed
    :share(weight) => (size - 1) * total_weight < rest * weight < (size + 1) * total_weight
  }
}

// Returns each opening's size. `room` is the space that's left once the bars are taken out.
//
// Each share is rounded down, and the leftover millimeters go one each to the shares that lost the
// most, or to the earlier of two that lost the same.
pub fn divide(room: Int, asked: [Sizing]) -> List<Int> {
  spec rest = room - asked.sum(each => each.fixed_size())
  spec total_weight = asked.sum(each => each.weight())
  claim if succeeds { result.size == asked.size and result.sum() == room }
  claim if succeeds {
    every size in result { size >= 1 }
  }

  claim if succeeds {
    every i in 0..asked.size { is_due(result[i], asked[i], rest, total_weight) }
  }

  // Sizes that add up are never refused, and nor are shares that are each due at least 1 mm.
  claim if rest == 0 and total_weight == 0 { succeeds }
  claim if total_weight > 0
      and asked.all(each => each is :fixed(_) or rest * each.weight() >= total_weight) {
    succeeds
  }

  fixed_total = asked.sum(each => each.fixed_size())
  if fixed_total > room { fail Misfit.overfull }

  weights = asked.map(each => each.weight())
  shares = WholeMillimeters.units(room - fixed_total).split_by_weights(weights) else {
    if fixed_total < room { fail Misfit.unfilled }
    return asked.map(each => each.fixed_size())
  }

  sizes = List.filled_by(asked.size, i => asked[i].fixed_size() + shares[i].units)
  if sizes.find(0) is some(at) { fail Misfit.starved(at) }
  sizes
}
