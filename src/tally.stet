// The counts behind a conversion's summary.
import ./double { Outcome }

pub type Tally {
  counts: [Size; 5] = [0; 5],  // The readings, by their Outcome.
  pub is_cut_short: Bool = false,
  damaged_records: Size = 0,
  first_damaged: Size? = none,
}

pub fn Tally.new() -> Tally { Tally {} }

pub fn Tally.add(edit self, later: Tally) {
  for kind, count in later.counts { @counts[kind] += count }
  @is_cut_short = @is_cut_short or later.is_cut_short
  @damaged_records += later.damaged_records
  @first_damaged = @first_damaged else later.first_damaged
}

pub inline fn Tally.count(edit self, outcome: Outcome, readings: Size = 1) {
  @counts[Int(outcome)] += readings
}

pub fn Tally.count_damaged(edit self, number: Size) {
  @damaged_records += 1
  @first_damaged = @first_damaged else number
}

pub fn Tally.readings(self) -> Size { @counts.sum() }

pub fn Tally.summary(self) -> Text {
  counts = Outcome.all.map(outcome => "{@counts[Int(outcome)]} {outcome.name}")
  noun = if @readings() == 1 { "reading" } else { "readings" }
  "{@readings()} {noun}: {counts.join(", ")}"
}

// Returns none if no record is damaged.
pub fn Tally.damage(self) -> Text? {
  "damaged records: {@damaged_records}, first at record {try @first_damaged}"
}
