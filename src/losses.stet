// The loss report: a CSV row for each reading that wasn't carried over exactly.
import codec
import ./double { Converted, Exact, Outcome }
import ./layout { Layout }
import ./vector { Block }

pub const header = "reading,offset,bytes,loss,exact,written,error\n"

pub type Report {
  layout: Layout,
  start: Size,  // The offset of the first reading in the archive.
  pub readonly readings: Int = 0,
  losses: Map<Outcome, Int> = Map(),
  pub readonly is_cut_short: Bool = false,
}

pub fn Report.new(take layout: Layout, start: Size) -> Report { Report { layout, start } }

// Counts the archive's next readings, and returns their rows.
pub fn Report.add(edit self, block: Block) -> Text {
  var rows = ""
  block.each_loss(at => {
    bytes = block.stored[at * block.value_size..][..block.value_size]
    outcome = block.outcomes[at]
    @losses.increment(outcome)
    @add_place(@readings + at, bytes, edit rows)
    add_loss(
      @layout.decode(@layout.word(bytes)),
      Converted { bits: block.bits[at], outcome },
      edit rows,
    )
  })

  @readings += block.count
  rows
}

// Returns the row for the bytes at the archive's end, which are too few for a reading.
pub fn Report.add_leftover(edit self, bytes: [u8]) -> Text {
  @is_cut_short = true
  var row = ""
  @add_place(@readings, bytes, edit row)
  row + "incomplete,,,\n"
}

pub fn Report.summary(self) -> Text {
  exact = @readings - @losses.values().sum()
  counts = Outcome.all.map(outcome => {
    count = if outcome is :exact { exact } else { @losses.get(outcome) else 0 }
    "{count} {outcome.name}"
  })

  noun = if @readings == 1 { "reading" } else { "readings" }
  "{@readings} {noun}: {counts.join(", ")}"
}

fn Report.add_place(self, index: Int, bytes: [u8], edit rows: Text) {
  rows.add("{index + 1},{@start + index * @layout.size()},{codec.hex(bytes)},")
}

fn add_loss(original: Exact, converted: Converted, edit rows: Text) {
  written = double.text(converted.bits)
  rows.add("{converted.outcome.name},")
  match converted.outcome {
    :exact => panic("an exact reading has no row")
    // A code's value is left out here too, so that nobody takes it for a level.
    :missing => rows.add(",,\n")
    :overflow => rows.add("{original},{written},\n")
    :rounded | :underflow =>
      rows.add("{original},{written},{rounding_error(original, converted.bits)}\n")
  }
}

// The double that a number was rounded to, less that number.
fn rounding_error(original: Exact, bits: u64) -> Exact {
  written = Exact.of_double(bits)
  if written.significand == 0 {
    return Exact { ..original, is_negative: not original.is_negative }
  }

  gain = (i128(written.significand) << (written.scale - original.scale)) - original.significand
  Exact {
    is_negative: (gain < 0) != original.is_negative,
    significand: u64(gain.abs()),
    scale: original.scale,
  }
}
