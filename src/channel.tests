import sim
import ./samples

// Damaged records make a converter pass over readings, so this asks for only some of them.
test "each reading is found, in one input after another" (_seed: u64) {
  record = samples.any_record()
  chosen = Sim.below(record.formats.size)
  format = record.formats[chosen]
  columns = record.columns.filter(column => column.content == :reading(chosen))
  var channel = Channel(record, chosen, sim.one_of(Encoding.all))
  for most in [3, 150, 3] {
    input = samples.any_bytes(Sim.below(most * record.size))
    step = sim.one_of([1, 1, 2, 140]) * record.size
    channel.clear()
    for record_start in 0..input.size by step {
      for column in columns {
        start = record_start + column.offset
        bytes = input.slice(start, start + column.size) else break
        at = channel.find(input, start)
        expect channel.block.bits[at] == format.convert_word(format.layout.word(bytes)).bits
      }
    }
  }
}

test "readings that are asked for in order fill whole blocks" {
  formats = ["vax-f", "vax-d"].map(name => samples.classic_format(name))
  fields: List<record.Field> = [
    :skip(1),
    :reading("a", none),
    :reading("b", "vax-d"),
    :reading("c", none),
    :reading("d", none),
  ]
  var channel = Channel(record.lay_out(fields, formats, "vax-f"), 0, :csv)
  input = List.filled(21 * 100, u8(0))
  for count in 0..300 {
    expect channel.find(input, count / 3 * 21 + [1, 13, 17][count % 3]) == count % block_size
  }
}
