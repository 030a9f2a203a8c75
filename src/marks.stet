// The places in a block of readings, and sets of them that have one bit for each.
import masks

// Few enough readings that a block stays in the processor's nearest cache between passes.
pub const block_size = 128

pub type Count = Int where 0 <= it <= block_size
pub type Place = Int where 0 <= it < block_size

// One bit for each reading of a block, in groups of 64.
pub type Marks = [u64; block_size / 64]

pub const no_marks: Marks = [0; block_size / 64]

pub spec fn is_marked(marks: Marks, at: Int) -> Bool {
  0 <= at < block_size and has_bit(marks[at / 64], at % 64)
}

// A group's marks, while they're found in eight rows of eight. Each lane gathers its own bits, so
// that they only have to be joined once.
pub type Lanes = [u64; 8]

pub const no_lanes: Lanes = [0; 8]

pub inline fn mark_lane(edit lanes: Lanes, row: Int, k: Int, is_set: Bool) {
  require 0 <= row < 8, 0 <= k < 8
  claim join(lanes) == join(old lanes) | (if is_set { u64(1) <<% (8 * row + k) } else { 0 })
  claim every bit in 0..64 {
    has_bit(join(lanes), bit) == (has_bit(join(old lanes), bit) or (is_set and bit == 8 * row + k))
  }

  proof set_bit_if(join(lanes), 8 * row + k, is_set)
  lanes[k] = if is_set { lanes[k] | ((u64(1) << k) <<% (8 * row)) } else { lanes[k] }
}

pub inline fn join(lanes: Lanes) -> u64 {
  var bits: u64 = 0
  for k in 0..8 { bits |= lanes[k] }
  bits
}

// Removes a group's first mark, and returns its bit.
pub inline fn take_first(edit bits: u64) -> Int {
  require bits != 0
  claim bits < old bits
  claim has_bit(old bits, result) and every bit in 0..result { not has_bit(old bits, bit) }
  claim every bit in 0..64 {
    has_bit(bits, bit) == (has_bit(old bits, bit) and bit > result)
  }

  first = masks.first_set_bit(bits)
  bits = masks.clear_first_set_bit(bits)
  first
}

// Marks each of the first `count` places that passes the test, and perhaps some later ones.
pub inline fn mark_where(count: Count, edit marks: Marks, test: fn(Place) -> Bool) {
  claim every at in 0..count {
    is_marked(marks, at) == (is_marked(old marks, at) or test(at))
  }

  for group in 0..(count + 63) >> 6 {
    invariant every at in 0..block_size {
      is_marked(marks, at) == (is_marked(old marks, at) or (at < 64 * group and test(at)))
    }

    var lanes = no_lanes
    for row in 0..8 {
      invariant every bit in 0..64 {
        has_bit(join(lanes), bit) == (bit < 8 * row and test(64 * group + bit))
      }

      for k in 0..8 {
        invariant every bit in 0..64 {
          has_bit(join(lanes), bit) == (bit < 8 * row + k and test(64 * group + bit))
        }

        mark_lane(edit lanes, row, k, test(64 * group + 8 * row + k))
      }
    }

    add_group(edit marks, group, join(lanes))
  }
}

pub inline fn add_group(edit marks: Marks, group: Int, bits: u64) {
  require 0 <= group < marks.size
  claim every at in 0..block_size {
    is_marked(marks, at) == (is_marked(old marks, at) or has_bit(bits, at - 64 * group))
  }

  marks[group] |= bits
}

pub fn keep_first(count: Count, edit marks: Marks) {
  claim every at in 0..block_size {
    is_marked(marks, at) == (is_marked(old marks, at) and at < count)
  }

  if count == block_size { return }
  marks[count / 64] &= (u64(1) << (count % 64)) - 1
  marks[count / 64 + 1..].fill(0)
}

pub inline fn union(first: Marks, second: Marks) -> Marks {
  claim every at in 0..block_size {
    is_marked(result, at) == (is_marked(first, at) or is_marked(second, at))
  }

  [first[0] | second[0], first[1] | second[1]]
}

pub inline fn is_within(inner: Marks, outer: Marks) -> Bool {
  claim if result {
    every at in 0..block_size {
      if is_marked(inner, at) { is_marked(outer, at) }
    }
  }

  inner[0] & ~outer[0] == 0 and inner[1] & ~outer[1] == 0
}
