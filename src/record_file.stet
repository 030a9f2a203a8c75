// Reads an archivist's list of a record's fields. README.md gives the syntax.
import ./catalog
import ./format { Format }
import ./lines { Line }
import ./record { Field, Whole, max_whole_size }

const max_columns = 10_000
const max_skipped = 1_000_000

const name_characters = ascii_set_where(c => c is 'a'..='z' | 'A'..='Z' | '0'..='9' | '-' | '_')

// What the lines so far have said.
type Listing {
  fields: List<Field> = [],
  names: Set<Text> = Set(),
  column_count: Size = 0,
  skipped: Size = 0,
}

// `N readings` becomes that many fields.
pub fn parse(text: Str, formats: [Format]) -> List<Field> {
  var listing = Listing {}
  for line in lines.meaningful(text) {
    match line.text.cut('=') {
      (name, some(content)) => {
        listing.add_name(line, name.trim())
        listing.add_columns(line, name.trim(), content, formats)
      }
      (_, none) => listing.add_unnamed(line)
    }
  }

  listing.fields
}

fn Listing.add_unnamed(edit self, line: Line) {
  words = line.text.words().list()
  match words {
    ["marker", _, ..] => @fields.push(:marker(parse_marker(line, words[1..])))
    ["skip", digits] => {
      count = parse_count(line, digits, max_skipped)
      @skipped += count
      if @skipped > max_skipped {
        fail line.mistake("a record can skip at most {max_skipped.with_commas()} bytes")
      }

      @fields.push(:skip(count))
    }
    else => fail line.mistake("expected marker BYTES, skip COUNT or NAME = FIELD")
  }
}

fn Listing.add_name(edit self, line: Line, name: Str) {
  if name.is_empty() or not name.bytes.all(c => name_characters.has(c)) {
    fail line.mistake("a name has to be made of ASCII letters, digits, - and _")
  }

  if name == "record" {
    fail line.mistake("'record' is the name of the record's number")
  }

  if @names.has(name) { fail line.mistake("{name} is used twice") }
  @names.add(name)
}

fn Listing.add_columns(edit self, line: Line, name: Str, content: Str, formats: [Format]) {
  words = content.words().list()
  match words {
    ["reading", ..] => @add_column(line, :reading(name, parse_format(line, words[1..], formats)))
    ["signed" | "unsigned", size, ..] => {
      order = catalog.parse_order(
        Line { ..line, text: words[2..].join(" ") },
        parse_count(line, size, max_whole_size),
      )
      @add_column(line, :whole(name, Whole { order, is_signed: words[0] == "signed" }))
    }
    [count, "readings", ..] => {
      format = parse_format(line, words[2..], formats)
      for number in 1..=parse_count(line, count, max_columns) {
        @add_column(line, :reading("{name}.{number}", format))
      }
    }
    else => fail line.mistake("expected reading, N readings, or signed or unsigned SIZE ORDER")
  }
}

fn Listing.add_column(edit self, line: Line, take field: Field) {
  if @column_count == max_columns {
    fail line.mistake("a record can have at most {max_columns.with_commas()} columns")
  }

  @column_count += 1
  @fields.push(field)
}

fn parse_count(line: Line, digits: Str, most: Size) -> Size {
  if digits.parse_digits(10) is some(count) and 1 <= count <= most { return count }
  fail line.mistake("expected a count from 1 to {most.with_commas()}")
}

fn parse_marker(line: Line, words: [Str]) -> List<u8> {
  catalog.parse_bytes(words) else fail line.mistake("expected bytes of two hex digits each")
}

fn parse_format(line: Line, words: [Str], formats: [Format]) -> Text? {
  if words.is_empty() { return none }
  name = words.join(" ")
  if formats.any(format => format.name == name) { return name }
  fail line.mistake("there's no format called '{name}'")
}
