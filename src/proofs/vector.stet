// Why a block's passes give the plain version's answers.
part of vector

spec fn Shuffle.fits(self, layout: Layout) -> Bool {
  every i in 0..64 { @fits_at(layout, i) }
}

spec fn Shuffle.fits_at(self, layout: Layout, i: Int) -> Bool {
  require 0 <= i < 64

  size = layout.size()
  if i % 8 >= size { return @keeps[i] == 0 }
  @keeps[i] == 0xff and @picks[i] == i / 8 * size + layout.order[size - 1 - i % 8]
}

// Byte i of the shuffled row that begins at `start`.
spec fn Shuffle.byte(self, stored: [u8], start: Int, i: Int) -> u8 {
  require 0 <= i < 64

  (stored.get(start + Int(@picks[i] & 63)) else 0) & @keeps[i]
}

spec fn Shuffle.makes(self, word: u64, stored: [u8], size: Int, at: Int) -> Bool {
  require at >= 0

  every k in 0..8 {
    byte_of(word, k) == @byte(stored, 8 * (at / 8) * size, 8 * (at % 8) + k)
  }
}

proof fn shuffles_as_the_plain_version(
  shuffle: Shuffle,
  layout: Layout,
  stored: [u8],
  at: Int,
  word: u64,
) {
  spec size = layout.size()

  require 0 <= at < block_size, stored.size == max_size * block_size
  require shuffle.fits(layout), shuffle.makes(word, stored, size, at)

  claim word == layout.word(stored[at * size..at * size + size])

  plain = layout.word(stored[at * size..at * size + size])
  prove every k in 0..8 { byte_of(word, k) == byte_of(plain, k) } by {
    i = 8 * (at % 8) + k
    if k < size {
      prove shuffle.picks[i] < 64
      prove 8 * (at / 8) * size + shuffle.picks[i] == at * size + layout.order[size - 1 - k]
    }
  }
}

// These are what the plain version makes of a number, before it looks for missing codes.
spec fn rounds_plainly(number: Exact, bits: u64, top: u64, is_inexact: Bool) -> Bool {
  opaque

  plain = number.to_double()
  bits == plain.bits
    and is_inexact == (plain.outcome is not :exact)
    and (plain.outcome is not :rounded or top == lane.normalize(number.significand).0)
}

spec fn Block.has_rounded(self, at: Place) -> Bool {
  rounds_plainly(@format.layout.decode(@words[at]), @bits[at], @tops[at], is_marked(@inexact, at))
}

proof fn packs_plainly(layout: Layout, word: u64, top: u64) {
  require is_lossless(layout)
  claim rounds_plainly(layout.decode(word), pack_word(Decoder(layout), word), top, false)

  decoder.decodes_as_the_plain_version(layout, word)
  lossless_values_can_be_packed(layout, word)
}

// These are the numbers for which `lane.pack` gives the plain version's answer.
proof fn lossless_values_can_be_packed(layout: Layout, word: u64) {
  require is_lossless(layout)
  claim layout.decode(word).significand <= 1 << 53
  claim -1022 <= layout.decode(word).scale <= 970
}

spec fn keeps(
  reading: ordinary.Reading,
  top: u64,
  bits: u64,
  is_rounded: Bool,
  is_unusual: Bool,
) -> Bool {
  bits == reading.bits
    and is_rounded == reading.is_rounded
    and is_unusual != reading.is_ordinary
    and (not is_rounded or top == reading.top)
}

// The arrays have the first `done` readings.
spec fn stores(
  readings: [ordinary.Reading],
  done: Int,
  tops: BlockArray,
  bits: BlockArray,
) -> Bool {
  require readings.size == block_size, done <= block_size

  every at in 0..done {
    bits[at] == readings[at].bits and (not readings[at].is_rounded or tops[at] == readings[at].top)
  }
}

// The two words have the marks for the first `done` readings of a group.
spec fn flags(
  readings: [ordinary.Reading],
  group: Int,
  done: Int,
  rounded: u64,
  unusual: u64,
) -> Bool {
  require readings.size == block_size, 0 <= group < block_size / 64

  every bit in 0..64 {
    has_bit(rounded, bit) == (bit < done and readings[64 * group + bit].is_rounded)
      and has_bit(unusual, bit) == (bit < done and not readings[64 * group + bit].is_ordinary)
  }
}

// `bits` is what the reading had before the missing ones were blanked out.
proof fn passes_add_up(block: Block, at: Place, bits: u64) {
  spec word = block.words[at]
  spec is_code = block.format.missing_words.any(code => code.matches(word))

  require word == block.format.layout.word(block.bytes_of(at))
  require is_code
    or rounds_plainly(
      block.format.layout.decode(word),
      bits,
      block.tops[at],
      is_marked(block.inexact, at),
    )
  require is_marked(block.missing, at)
    == (is_code or block.format.missing_values.any(code => code.covers(bits)))
  require block.bits[at] == if is_marked(block.missing, at) { double.nan } else { bits }

  claim block.is_plain_at(at)

  number = block.format.layout.decode(word)
  decoder.decodes_as_the_plain_version(block.format.layout, word)
  unfold rounds_plainly(number, bits, block.tops[at], is_marked(block.inexact, at))
  if not is_marked(block.missing, at) {
    prove if is_marked(block.inexact, at) { block.has_inexact() }
  }
}
