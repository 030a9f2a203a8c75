// Why visiting a block's marks gives a row for each reading that wasn't exact, and for no other.
part of losses

// What `put_rounded` needs is there, if it's to write this reading.
pub spec fn is_ready(block: Block, texts: Texts, roundings: Roundings, at: Place) -> Bool {
  bits = block.bits[at]
  not (is_marked(block.losses(), at) and shortest.is_in_range(bits))
    or (block.loss(at) is :rounded
      and texts.has(at, bits)
      and roundings.has(at, block.original(at), bits))
}

proof fn in_range_losses_are_rounded(block: Block, at: Place) {
  require block.is_plain_at(at)
  claim if is_marked(block.losses(), at) and shortest.is_in_range(block.bits[at]) {
    block.loss(at) is :rounded
      and block.has_inexact()
      and rounding.is_rounded_to(block.original(at), block.tops[at], block.bits[at])
  }
}

spec fn differs_from(number: Exact, bits: u64) -> Bool {
  number.to_double().bits == bits and number.to_double().outcome is :rounded | :underflow
}

proof fn lost_numbers_differ(block: Block, at: Place) {
  require block.is_plain_at(at), is_marked(block.losses(), at)
  claim block.loss(at) is :missing or block.original(at).significand != 0
  claim block.loss(at) is :missing | :overflow or differs_from(block.original(at), block.bits[at])

  unfold block.is_plain_at(at)
  double.rounding_drops_bits(block.original(at))
}

proof fn skips_exact_readings(block: Block, start: Int, index: Int, from: Int, to: Int) {
  require block.is_plain(), 0 <= from <= to <= block.count
  require every at in from..to { not is_marked(block.losses(), at) }
  decreases to

  spec readings = block.readings(index)
  claim losses_of(block.format, start, readings[..to])
    == losses_of(block.format, start, readings[..from])

  if from < to {
    skips_exact_readings(block, start, index, from, to - 1)
    unfold block.is_plain_at(to - 1)
    prove row_of(block.format, start, readings[to - 1]) == []
  }
}

// `at` is the first marked place from `done` on.
proof fn has_next_row(block: Block, start: Int, index: Int, done: Int, at: Place) {
  require block.is_plain(), 0 <= done <= at < block.count, is_marked(block.losses(), at)
  require every earlier in done..at { not is_marked(block.losses(), earlier) }

  spec readings = block.readings(index)
  spec row = row_of(block.format, start, readings[at])
  claim losses_of(block.format, start, readings[..at + 1])
    == losses_of(block.format, start, readings[..done]) + row
  claim row
    == origin_cells(
      index + at + 1,
      none,
      start + index * block.value_size + at * block.value_size,
      block.bytes_of(at),
    ) + loss_cells(block.original(at), block.bits[at], block.loss(at))

  skips_exact_readings(block, start, index, done, at)
  unfold block.is_plain_at(at)
  unfold row_of(block.format, start, readings[at])
}
