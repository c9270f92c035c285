// Hands out a length among openings that each ask for a fixed size or for a share of the rest.
import ./shares { due_share, share_out }

// Nine digits are far beyond any window, and keep every product of two numbers inside an Int.
pub const max_number = 999_999_999

// A length in millimeters.
pub type Length = Int where 1 <= it <= max_number
pub type Weight = Int where 1 <= it <= max_number

pub type Sizing = fixed(Length) | share(Weight)

pub table Sizing.fixed_size(self) -> Int {
  :fixed(size) => size
  :share(_)    => 0
}

pub table Sizing.weight(self) -> Int {
  :fixed(_)      => 0
  :share(weight) => weight
}

pub type Misfit =
  | overfull           // The fixed sizes are more than the room.
  | unfilled           // They're less than the room, and there's no share to take the rest.
  | starved(at: Size)  // This opening's share comes to 0 mm.

// Whether `size` is what `asked` is due when shares of `total_weight` divide `rest` millimeters.
pub spec fn is_due(size: Int, asked: Sizing, rest: Int, total_weight: Int) -> Bool {
  match asked {
    :fixed(fixed) => size == fixed
    :share(weight) => (size - 1) * total_weight < rest * weight < (size + 1) * total_weight
  }
}

// The one size that the rules give the opening at `at`, down to who gets a leftover millimeter.
pub spec fn due_size(room: Int, asked: [Sizing], at: Int) -> Int {
  require 0 <= at < asked.size

  rest = room - asked.sum(each => each.fixed_size())
  match asked[at] {
    :fixed(size) => size
    :share(_) => due_share(rest, asked.map(each => each.weight()), at)
  }
}

// Whether the fixed sizes fill the room exactly, or leave some of it and a share to take that.
pub spec fn adds_up(room: Int, asked: [Sizing]) -> Bool {
  fixed_total = asked.sum(each => each.fixed_size())
  fixed_total == room or (fixed_total < room and asked.any(each => each is :share(_)))
}

pub spec fn fits(room: Int, asked: [Sizing]) -> Bool {
  adds_up(room, asked) and every i in 0..asked.size { due_size(room, asked, i) >= 1 }
}

// Returns each opening's size. `room` is the space that's left once the bars are taken out.
pub fn divide(room: Int, asked: [Sizing]) -> List<Int> {
  require room <= max_number
  spec rest = room - asked.sum(each => each.fixed_size())
  spec total_weight = asked.sum(each => each.weight())
  claim succeeds == fits(room, asked)
  claim (fails :overfull) == (rest < 0)
  claim (fails :unfilled) == (rest > 0 and total_weight == 0)
  claim if fails :starved(at) { at < asked.size and due_size(room, asked, at) == 0 }
  claim if succeeds { result.size == asked.size and result.sum() == room }
  claim if succeeds {
    every size in result { size >= 1 }
  }

  claim if succeeds {
    every i in 0..asked.size { is_due(result[i], asked[i], rest, total_weight) }
  }

  claim if succeeds {
    every i in 0..asked.size { result[i] == due_size(room, asked, i) }
  }

  // Sizes that add up are never refused, and nor are shares that are each due at least 1 mm.
  claim if rest == 0 and total_weight == 0 { succeeds }
  claim if total_weight > 0
      and asked.all(each => each is :fixed(_) or rest * each.weight() >= total_weight) {
    succeeds
  }

  fixed_total = asked.sum(each => each.fixed_size())
  if fixed_total > room { fail Misfit.overfull }

  weights = asked.map(each => each.weight())
  if weights.sum() == 0 {
    if fixed_total < room { fail Misfit.unfilled }
    return asked.map(each => each.fixed_size())
  }

  shares = share_out(room - fixed_total, weights)
  sizes = List.filled_by(asked.size, i => asked[i].fixed_size() + shares[i])
  if sizes.find(0) is some(at) { fail Misfit.starved(at) }
  sizes
}
