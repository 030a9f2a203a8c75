import sim
import ./plain
import ./samples

// Converts the pieces in turn, with one converter and one output, as a core does.
test "any records are written as the plain version does" (_seed: u64) {
  (record, encoding) = (samples.any_record(), sim.one_of(Encoding.all))
  var index: Size = sim.one_of([0, 990, 10.pow(Sim.below(12)), Sim.below(1 << 40)])
  var converter = RecordConverter(record, encoding), output = Output {}
  for most in [3, 100, 10] {
    piece = samples.any_records(record, Sim.below(most * record.size))
    converter.convert(piece, index, edit output)
    expect output.values.contents() == plain.write_records(record, encoding, index, piece)
    index += piece.size + Sim.below(2000)
  }
}
