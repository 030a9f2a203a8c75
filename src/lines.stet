// The lines of a file that a person wrote, and the mistakes in them.

pub data Line { number: Int, text: Str }
pub data Mistake { line_number: Int, message: Text }

pub fn Line.mistake(self, message: Str) -> Mistake { Mistake { line_number: @number, message } }

// Leaves out blank lines, and comments, which begin with #. CR, LF and CR LF each end one line.
pub fn meaningful(text: Str) -> List<Line> {
  all_lines = text.trim_prefix("\u{feff}").lines().flat_map(line => line.split('\r').list())
  var kept = List<Line>()
  for index, line in all_lines {
    content = line.cut('#').0.trim()
    if not content.is_empty() { kept.push(Line { number: index + 1, text: content }) }
  }

  kept
}
