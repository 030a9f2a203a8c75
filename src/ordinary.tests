import ./layout { Sign }
import ./samples
import ./vector { ValueSize }

// What the shortcut makes of a word, if the layout has one and the word is ordinary.
pub fn by_shortcut(layout: Layout, word: u64) -> Converted? {
  short = try shortcut(layout)
  reading = short.read(word, short.needs_shifts(), short.needs_rounding())
  if not reading.is_ordinary { return none }
  Converted { bits: reading.bits, outcome: if reading.is_rounded { :rounded } else { :exact } }
}

test "an ordinary word converts as the plain version does" (size: ValueSize, _seed: u64) {
  drawn = samples.any_layout(size)
  layout = Layout {
    ..drawn,
    sign: drawn.sign.map(sign => Sign { ..sign, coding: :magnitude }),
    exponent_sign: none,
  }

  for _ in 0..20 {
    word = layout.word(samples.any_bytes(size))
    if by_shortcut(layout, word) is some(converted) {
      expect converted == layout.decode(word).to_double()
    }
  }
}

test "around both ends of a double's range" {
  cray = samples.classic_format("cray-1").layout
  wide = Layout { ..samples.classic_format("ibm-double").layout, bias: each(-192, 319) }
  for step in 0..8 {
    for (layout, word) in [
      (cray, (u64(0x3c00 + step) << 48) | 0xffff_ffff_ffff),
      (cray, (u64(0x43fc + step) << 48) | 0xffff_ffff_ffff),
      (wide, (u64(62 + step / 2) << 56) | (0xff_ffff_ffff_ffff >> (3 * (step % 2)))),
    ] {
      if by_shortcut(layout, word) is some(converted) {
        expect converted == layout.decode(word).to_double()
      }
    }
  }
}
