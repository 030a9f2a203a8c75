// Ranks candidate formats by how many of the paper's readings they reproduce. How near a value is
// within the paper's last digit doesn't count, since the paper can't tell such values apart.
import ./double
import ./format { Format }
import ./paper { Known }

// How a format fared. Each miss says where it disagrees with the paper.
pub data Trial { name: Text, misses: List<Text> }

// `fetch` returns the bytes of the reading with that number, or none if the archive ends first.
pub fn try_format<E>(
  candidate: Format,
  readings: [Known],
  fetch: fn(paper.Number) -> List<u8>? fails E,
) -> Trial {
  judge(candidate, readings.map(known => (known, fetch(known.number))))
}

fn judge(candidate: Format, fetched: [(Known, List<u8>?)]) -> Trial {
  claim result.name == candidate.name
  claim result.misses.size == fetched.count(pair => miss(candidate, pair.0, pair.1) is not none)

  misses = fetched.filter_map(pair => miss(candidate, pair.0, pair.1))
  Trial { name: candidate.name, misses }
}

fn miss(candidate: Format, known: Known, fetched: List<u8>?) -> Text? {
  claim (result is none)
    == (fetched is some(held)
      and known.agrees_with(candidate.convert_word(candidate.layout.word(held)), candidate.layout))

  bytes = fetched else return "reading {known.number} is past the end of the archive"
  reading = candidate.convert_word(candidate.layout.word(bytes))
  if known.agrees_with(reading, candidate.layout) { return none }

  found: Text = if reading.outcome is :missing { "missing" } else { double.text(reading.bits) }
  "reading {known.number} is {found}, but the paper has {known.figure?.text else "missing"}"
}

fn rank(trial: Trial, trials: [Trial]) -> Int {
  1 + trials.count(other => other.misses.size < trial.misses.size)
}

// Formats share a rank exactly when they fit equally well, and a better fit always ranks ahead.
pub proof fn ranks_follow_fit(trials: [Trial], a: Trial, b: Trial) {
  require trials.has(a), trials.has(b)
  claim (rank(a, trials) == rank(b, trials)) == (a.misses.size == b.misses.size)
  claim (rank(a, trials) < rank(b, trials)) == (a.misses.size < b.misses.size)
}

// Lists the formats from best to worst, and tied ones by name.
pub fn standings(trials: [Trial], known_count: Size) -> Text {
  claim result == listing(in_order(trials), known_count)

  ordered = in_order(trials)
  var text = ""
  for trial in ordered { text.add(entry(trial, ordered, known_count)) }

  if not ordered.any(trial => trial.misses.is_empty()) {
    text.add("No format fits every reading.\n")
  }

  text
}

fn in_order(trials: [Trial]) -> List<Trial> {
  claim is_permutation(result, trials)
  claim every i in 1..result.size { not precedes(result[i], result[i - 1]) }

  trials.sorted_by(trial => (trial.misses.size, trial.name[..]))
}

fn entry(trial: Trial, trials: [Trial], known_count: Size) -> Text {
  claim result == entry_of(trial, trials, known_count)

  fit = known_count - trial.misses.size
  var text = "{rank(trial, trials)}. {trial.name} fits {fit} of {known_count}"
  rivals =
    trials.filter(other => other.misses.size == trial.misses.size and other.name != trial.name)
  if not rivals.is_empty() {
    text.add(", tied with {rivals.map(rival => rival.name).join(", ")}")
  }

  text.push('\n')
  for line in trial.misses { text.add("   {line}\n") }
  text
}

spec fn listing(ordered: [Trial], known_count: Size) -> [u8] {
  entries = ordered.flat_map(trial => entry_of(trial, ordered, known_count))
  has_fit = ordered.any(trial => trial.misses.is_empty())
  if has_fit { entries } else { entries + "No format fits every reading.\n".bytes }
}

spec fn entry_of(trial: Trial, trials: [Trial], known_count: Size) -> [u8] {
  opaque

  names = tied_names(trial, trials)
  signed_decimal(rank(trial, trials))
    + ". {trial.name} fits ".bytes
    + signed_decimal(known_count - trial.misses.size)
    + " of ".bytes
    + signed_decimal(known_count)
    + (if names.is_empty() { [] } else { ", tied with ".bytes + names.join(", ") })
    + ['\n']
    + trial.misses.flat_map(line => "   {line}\n".bytes)
}

spec fn tied_names(trial: Trial, trials: [Trial]) -> [Text] {
  trials
    .filter(other => other.misses.size == trial.misses.size and other.name != trial.name)
    .map(other => other.name)
}

spec fn precedes(a: Trial, b: Trial) -> Bool {
  a.misses.size < b.misses.size or (a.misses.size == b.misses.size and a.name < b.name)
}

// Each format is listed, and is marked as tied with each other that fits as well, and no others.
pub proof fn ties_are_named(trials: [Trial], a: Trial, b: Trial) {
  require trials.all_distinct(trial => trial.name), trials.has(a), trials.has(b)

  spec ordered = in_order(trials)
  claim ordered.has(a) and ordered.size == trials.size and rank(a, ordered) == rank(a, trials)
  claim tied_names(a, ordered).has(b.name) == (a.name != b.name and a.misses.size == b.misses.size)
}

// The order in which the formats were described makes no difference to what's printed.
pub proof fn order_is_ignored(trials: [Trial], shuffled: [Trial], known_count: Size) {
  require trials.all_distinct(trial => trial.name), is_permutation(trials, shuffled)
  claim standings(trials, known_count) == standings(shuffled, known_count)

  (first, second) = (in_order(trials), in_order(shuffled))

  // No two formats have one name, so there's only one sorted order.
  permutation_distinct(first, trials, trial => trial.name)
  permutation_sorted(first, second, (a, b) => precedes(a, b))
}
