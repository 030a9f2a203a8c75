// How an old computer stored a number, and the plain way to read one.
//
// A value's bytes are first put in order, most significant first, to make its *word*. A word's bits
// are numbered from 0, the least significant.
import ./double { Exact, Scale }

pub const max_size = 8
pub const max_exponent_width = 32

pub type Bit = Int where 0 <= it < 8 * max_size
pub type Bias = Int where -(1 << 32) <= it <= 1 << 32
pub type DigitWidth = Int where 1 <= it <= 16

// The position in the file of each of a value's bytes, from 0, most significant first.
pub type ByteOrder = List<Size> where 1 <= it.size <= max_size, every at in it { at < it.size }

// Where a word has its exponent or its fraction.
pub data BitRange { high: Bit, low: Bit } where low <= high

// How the digits of a negative number are stored.
pub type Coding = magnitude | ones_complement | twos_complement

pub data Sign { bit: Bit, coding: Coding }

// With a hidden bit, no significand is zero. So the lowest exponent has one of these meanings.
pub type LowestExponent =
  | zero              // The value is zero, whatever its fraction (VAX).
  | zero_or_ordinary  // It's zero only if the fraction is zero too (HP 3000).
  | subnormal         // There's no hidden bit, and the exponent counts as one more (IEEE 754).

// Where the radix point is in the significand, which includes any hidden bit.
pub type Point = left | after_first_bit | right

// A value is ±significand × base^(exponent - bias).
pub data Layout {
  order: ByteOrder,
  sign: Sign?,
  negates_word: Bool = false,  // The sign's coding covers the exponent as well as the fraction.
  exponent: BitRange,
  exponent_sign: Sign? = none,
  bias: Bias,
  digit_width: DigitWidth = 1,  // The base is 2^digit_width.
  fraction: BitRange,
  hidden_bit: LowestExponent? = none,
  point: Point = :left,
} where exponent.width() <= max_exponent_width, fraction.width() < 64

pub fn BitRange.width(self) -> Int { @high - @low + 1 }
pub fn BitRange.max_value(self) -> u64 { u64.max_value() >> (64 - @width()) }
pub fn BitRange.mask(self) -> u64 { @max_value() << @low }
pub fn BitRange.read(self, word: u64) -> u64 { (word >> @low) & @max_value() }

pub fn Layout.size(self) -> Int { @order.size }

// The number of bits in the significand.
pub fn Layout.precision(self) -> Int { @fraction.width() + Int(@hidden_bit is not none) }

// How a negative number's whole word is coded, and then how its fraction is.
pub fn Layout.word_coding(self) -> Coding {
  if @sign is some(sign) and @negates_word { sign.coding } else { :magnitude }
}

pub fn Layout.fraction_coding(self) -> Coding {
  if @sign is some(sign) and not @negates_word { sign.coding } else { :magnitude }
}

// In two's complement, a negative fraction of all zeros stands for -1.
pub fn Layout.has_negative_zero(self) -> Bool {
  @sign is not none and @fraction_coding() is not :twos_complement
}

pub fn Layout.min_exponent(self) -> Int {
  sign = @exponent_sign else return 0
  -@max_exponent() - Int(sign.coding is :twos_complement)
}

pub fn Layout.max_exponent(self) -> Int { Int(@exponent.max_value()) }

// At this exponent, the significand's last bit is worth 2^scale.
pub fn Layout.scale(self, exponent: Int) -> Scale {
  bits_after_point = match @point {
    :left => @precision()
    :after_first_bit => @precision() - 1
    :right => 0
  }

  (exponent - @bias) * @digit_width - bits_after_point
}

// The least normalized magnitude whose significand uses only its first `width` bits.
pub fn Layout.least_normal(self, width: Int) -> Exact {
  (first, lowest) = (u64(1) << (width - @digit_width), @min_exponent())
  (significand, exponent) = match @hidden_bit {
    none => (first, lowest)
    some(:zero | :subnormal) => (first, lowest + 1)
    some(:zero_or_ordinary) => (first + 1, lowest)
  }

  Exact { significand, scale: @scale(exponent) + @precision() - width }
}

// The least magnitude that isn't zero.
pub fn Layout.smallest(self) -> Exact {
  normal = @least_normal(@precision())
  has_unnormalized = @hidden_bit is none | some(:subnormal)
  if has_unnormalized { Exact { ..normal, significand: 1 } } else { normal }
}

// The greatest magnitude that has this sign.
pub fn Layout.largest(self, is_negative: Bool) -> Exact {
  @value(@exponent.mask(), @fraction.max_value() + u64(@reaches_one(is_negative)))
}

// Whether a fraction that has this sign can be a whole 1, which is one step past all of its bits.
pub fn Layout.reaches_one(self, is_negative: Bool) -> Bool {
  is_negative and @fraction_coding() is :twos_complement
}

// The bits that are negated if the layout negates its word. Unused bits take no part.
pub fn Layout.magnitude_mask(self) -> u64 {
  @exponent.mask() | sign_mask(@exponent_sign) | @fraction.mask()
}

pub fn sign_mask(sign: Sign?) -> u64 {
  if sign is some(present) { u64(1) << present.bit } else { 0 }
}

pub fn Layout.word(self, bytes: [u8]) -> u64 {
  require bytes.size == @size()
  claim never panics
  claim every k in 0..8 {
    byte_of(result, k) == if k < @size() { bytes[@order[@size() - 1 - k]] } else { 0 }
  }

  var word = u64(0)
  for rank, at in @order {
    invariant every k in 0..8 {
      byte_of(word, k) == if k < rank { bytes[@order[rank - 1 - k]] } else { 0 }
    }

    word = (word <<% 8) | u64(bytes[at])
  }

  word
}

pub fn Layout.decode(self, word: u64) -> Exact {
  if word & sign_mask(@sign) == 0 { return @value(word, @fraction.read(word)) }
  fields = negate_word(word & @magnitude_mask(), @word_coding())
  magnitude = @value(fields, @fraction.read_negative(fields, @fraction_coding()))
  Exact { ..magnitude, is_negative: true }
}

// The value of a fraction, at the exponent that's in `word`.
pub fn Layout.value(self, word: u64, fraction: u64) -> Exact {
  exponent = @read_exponent(word)
  scale = @scale(exponent)
  lowest = @hidden_bit else return Exact { significand: fraction, scale }
  if exponent == @min_exponent() {
    match lowest {
      :zero => return Exact { significand: 0, scale }
      :zero_or_ordinary => if fraction == 0 { return Exact { significand: 0, scale } }
      :subnormal => return Exact { significand: fraction, scale: @scale(exponent + 1) }
    }
  }

  Exact { significand: (u64(1) << @fraction.width()) | fraction, scale }
}

pub fn Layout.read_exponent(self, word: u64) -> Int {
  if @exponent_sign is some(sign) and word & sign_mask(sign) != 0 {
    return -Int(@exponent.read_negative(word, sign.coding))
  }

  Int(@exponent.read(word))
}

// The magnitude that these bits stand for if their sign bit is set.
pub fn BitRange.read_negative(self, word: u64, coding: Coding) -> u64 {
  match coding {
    :magnitude => @read(word)
    :ones_complement => @max_value() - @read(word)
    :twos_complement => @max_value() - @read(word) + 1
  }
}

pub fn negate_word(word: u64, coding: Coding) -> u64 {
  match coding {
    :magnitude => word
    :ones_complement => ~word
    :twos_complement => ~word +% 1
  }
}
