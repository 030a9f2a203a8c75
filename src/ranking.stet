// Ranks candidate formats by how many of the paper's readings they reproduce. How near a value is
// within the paper's last digit doesn't count, since the paper can't tell such values apart.
import ./double
import ./format { Format }
import ./paper { Known }

// How a format fared. Each miss says where it disagrees with the paper.
pub data Trial { name: Text, misses: List<Text> }

// `fetch` returns the bytes of the reading with that number, or none if the archive ends first.
pub fn try_format<E>(
  candidate: Format,
  readings: [Known],
  fetch: fn(paper.Number) -> List<u8>? fails E,
) -> Trial {
  misses = readings.filter_map(known => miss(candidate, known, fetch(known.number)))
  Trial { name: candidate.name, misses }
}

fn miss(candidate: Format, known: Known, fetched: List<u8>?) -> Text? {
  bytes = fetched else return "reading {known.number} is past the end of the archive"
  reading = candidate.convert_word(candidate.layout.word(bytes))
  if known.agrees_with(reading, candidate.layout) { return none }

  found: Text = if reading.outcome is :missing { "missing" } else { double.text(reading.bits) }
  "reading {known.number} is {found}, but the paper has {known.figure?.text else "missing"}"
}

fn rank(trial: Trial, trials: [Trial]) -> Int {
  1 + trials.count(other => other.misses.size < trial.misses.size)
}

// Formats share a rank exactly when they fit equally well, and a better fit always ranks ahead.
pub proof fn ranks_follow_fit(trials: [Trial], a: Trial, b: Trial) {
  require trials.has(a), trials.has(b)
  claim (rank(a, trials) == rank(b, trials)) == (a.misses.size == b.misses.size)
  claim (rank(a, trials) < rank(b, trials)) == (a.misses.size < b.misses.size)
}

// Lists the formats from best to worst, and tied ones by name.
pub fn standings(trials: [Trial], known_count: Int) -> Text {
  ordered = trials.sorted_by(trial => (trial.misses.size, trial.name[..]))
  var text = ""
  for trial in ordered {
    text.add(
      "{rank(trial, trials)}. {trial.name} fits {known_count - trial.misses.size} of {known_count}"
    )
    rivals =
      ordered.filter(other => other.misses.size == trial.misses.size and other.name != trial.name)
    if not rivals.is_empty() {
      text.add(", tied with {rivals.map(rival => rival.name).join(", ")}")
    }

    text.push('\n')
    for line in trial.misses { text.add("   {line}\n") }
  }

  if not trials.any(trial => trial.misses.is_empty()) {
    text.add("No format fits every reading.\n")
  }

  text
}
