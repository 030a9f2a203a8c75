import sim
import ./plain { Written }
import ./samples

// Converts the pieces in turn, with one converter and one output, as a core does.
test "any records are written as the plain version does" (_seed: u64) {
  (record, encoding) = (samples.any_record(), sim.one_of(Encoding.all))
  var index: Size = sim.one_of([0, 990, 10.pow(Sim.below(12)), Sim.below(1 << 40)])
  start = sim.one_of([0, 3, Sim.below(1 << 40)])
  filler = samples.any_gap()
  var converter = RecordConverter(record, encoding, start, gap.parse(filler) else Gap())
  var output = Output {}
  for most in [3, 100, 10] {
    piece = samples.any_records(record, Sim.below(most * record.size))
    converter.convert(piece, index, edit output)
    expect Written {
      values: output.values.contents(),
      losses: output.losses.contents().utf8_lossy(),
      summary: output.tally.summary(),
      damage: output.tally.damage(),
    } == plain.write_records(record, encoding, start, index, piece, filler)

    expect output.tally.is_cut_short == (piece.size % record.size != 0)
    index += piece.size + Sim.below(2000)
  }
}
