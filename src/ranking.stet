// Ranks candidate formats by how many of the paper's readings they reproduce. How near a value is
// within the paper's last digit doesn't count, since the paper can't tell such values apart.
import ./double
import ./format { Format }
import ./paper { Known }
import ./record { Column, Flaw, Record }

// How a format fared. Each miss says where it disagrees with the paper.
pub data Trial { name: Text, misses: List<Text> }

// What the archive has where the paper has a reading.
type Found = reading(format: Size, bytes: List<u8>) | flawed(Flaw)

// `record` is laid out for the format that's being tried. `fetch` returns the bytes of the record
// with that number, or as many of them as the archive has.
pub fn try_format<E>(
  name: Str,
  record: Record,
  readings: [Known],
  fetch: fn(paper.Number) -> List<u8> fails E,
) -> Trial {
  found = readings.map(known => {
    (known, look_up(record, record.columns[known.column], fetch(known.number)))
  })

  judge(name, record.formats, found)
}

fn look_up(record: Record, column: Column, stored: [u8]) -> Found {
  require column.fits(record.formats)
  claim match result {
    :reading(format, bytes) => record.has_value(column, stored)
      and column.content == :reading(format)
      and bytes == column.part_of(stored)
    :flawed(flaw) =>
      not record.has_value(column, stored) and (flaw is :damaged) == record.has_wrong_marker(stored)
  }

  :reading(format) = column.content else panic("a paper only has readings")
  if column.flaw(stored, record.is_damaged(stored)) is some(flaw) { return :flawed(flaw) }
  :reading(format, column.bytes_in(stored))
}

fn judge(name: Str, formats: [Format], found: [(Known, Found)]) -> Trial {
  claim result.name == name
  claim result.misses.size == found.count(pair => miss(formats, pair.0, pair.1) is not none)

  Trial { name, misses: found.filter_map(pair => miss(formats, pair.0, pair.1)) }
}

fn miss(formats: [Format], known: Known, found: Found) -> Text? {
  claim (result is none)
    == (found is :reading(at, held)
      and known.agrees_with(
        formats[at].convert_word(formats[at].layout.word(held)),
        formats[at].layout,
      ))

  match found {
    :flawed(:damaged) => "{known.place} is damaged"
    :flawed(:incomplete) => "{known.place} is past the end of the archive"
    :reading(at, bytes) => {
      format = formats[at]
      reading = format.convert_word(format.layout.word(bytes))
      if known.agrees_with(reading, format.layout) { return none }
      value: Text = if reading.outcome is :missing { "missing" } else { double.text(reading.bits) }
      "{known.place} is {value}, but the paper has {known.figure?.text else "missing"}"
    }
  }
}

fn rank(trial: Trial, trials: [Trial]) -> Int {
  1 + trials.count(other => other.misses.size < trial.misses.size)
}

// Formats share a rank exactly when they fit equally well, and a better fit always ranks ahead.
pub proof fn ranks_follow_fit(trials: [Trial], a: Trial, b: Trial) {
  require trials.has(a), trials.has(b)
  claim (rank(a, trials) == rank(b, trials)) == (a.misses.size == b.misses.size)
  claim (rank(a, trials) < rank(b, trials)) == (a.misses.size < b.misses.size)
}

// Lists the formats from best to worst, and tied ones by name.
pub fn standings(trials: [Trial], known_count: Size) -> Text {
  claim result == listing(in_order(trials), known_count)

  ordered = in_order(trials)
  var text = ""
  for trial in ordered { text.add(entry(trial, ordered, known_count)) }

  if not ordered.any(trial => trial.misses.is_empty()) {
    text.add("No format fits every reading.\n")
  }

  text
}

fn in_order(trials: [Trial]) -> List<Trial> {
  claim is_permutation(result, trials)
  claim every i in 1..result.size { not precedes(result[i], result[i - 1]) }

  trials.sorted_by(trial => (trial.misses.size, trial.name[..]))
}

fn entry(trial: Trial, trials: [Trial], known_count: Size) -> Text {
  claim result == entry_of(trial, trials, known_count)

  fit = known_count - trial.misses.size
  var text = "{rank(trial, trials)}. {trial.name} fits {fit} of {known_count}"
  rivals =
    trials.filter(other => other.misses.size == trial.misses.size and other.name != trial.name)
  if not rivals.is_empty() {
    text.add(", tied with {rivals.map(rival => rival.name).join(", ")}")
  }

  text.push('\n')
  for line in trial.misses { text.add("   {line}\n") }
  text
}

spec fn listing(ordered: [Trial], known_count: Size) -> [u8] {
  entries = ordered.flat_map(trial => entry_of(trial, ordered, known_count))
  has_fit = ordered.any(trial => trial.misses.is_empty())
  if has_fit { entries } else { entries + "No format fits every reading.\n".bytes }
}

spec fn entry_of(trial: Trial, trials: [Trial], known_count: Size) -> [u8] {
  opaque

  names = tied_names(trial, trials)
  signed_decimal(rank(trial, trials))
    + ". {trial.name} fits ".bytes
    + signed_decimal(known_count - trial.misses.size)
    + " of ".bytes
    + signed_decimal(known_count)
    + (if names.is_empty() { [] } else { ", tied with ".bytes + names.join(", ") })
    + ['\n']
    + trial.misses.flat_map(line => "   {line}\n".bytes)
}

spec fn tied_names(trial: Trial, trials: [Trial]) -> [Text] {
  trials
    .filter(other => other.misses.size == trial.misses.size and other.name != trial.name)
    .map(other => other.name)
}

spec fn precedes(a: Trial, b: Trial) -> Bool {
  a.misses.size < b.misses.size or (a.misses.size == b.misses.size and a.name < b.name)
}

// Each format is listed, and is marked as tied with each other that fits as well, and no others.
pub proof fn ties_are_named(trials: [Trial], a: Trial, b: Trial) {
  require trials.all_distinct(trial => trial.name), trials.has(a), trials.has(b)

  spec ordered = in_order(trials)
  claim ordered.has(a) and ordered.size == trials.size and rank(a, ordered) == rank(a, trials)
  claim tied_names(a, ordered).has(b.name) == (a.name != b.name and a.misses.size == b.misses.size)
}

// The order in which the formats were described makes no difference to what's printed.
pub proof fn order_is_ignored(trials: [Trial], shuffled: [Trial], known_count: Size) {
  require trials.all_distinct(trial => trial.name), is_permutation(trials, shuffled)
  claim standings(trials, known_count) == standings(shuffled, known_count)

  (first, second) = (in_order(trials), in_order(shuffled))

  // No two formats have one name, so there's only one sorted order.
  permutation_distinct(first, trials, trial => trial.name)
  permutation_sorted(first, second, (a, b) => precedes(a, b))
}
