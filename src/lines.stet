// The lines of a file that a person wrote, and the mistakes in them.

pub data Line { number: Int, text: Str }
pub data Mistake { line_number: Int, message: Text }

pub fn Line.mistake(self, message: Str) -> Mistake { Mistake { line_number: @number, message } }

// Leaves out blank lines, and comments, which begin with #.
pub fn meaningful(text: Str) -> List<Line> {
  var kept = List<Line>()
  for index, line in text.trim_prefix("\u{feff}").lines() {
    content = line.cut('#').0.trim()
    if not content.is_empty() { kept.push(Line { number: index + 1, text: content }) }
  }

  kept
}
