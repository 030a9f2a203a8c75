import ./losses { Tally }
import ./plain { Written }
import ./samples
import ./values { Encoding }

// The sizes end just short of a round, with it, just after it, and partway through a third.
test "rounds and shares come out whole and in order" {
  set_time_limit(120s)
  size = each(0, 3, 8 * 2048 - 1, 8 * 2048, 8 * 2048 + 1, 8 * 4097, 8 * 9000 + 5)
  encoding = each(Encoding.all)
  format = samples.classic_format("vax-d")
  input = List.filled_by(size, at => if at % 8 == 1 { 0x41 } else { u8(at * at / 7 % 251) })

  var rounds = Pipeline(Converter(format, encoding, 5)), at: Size = 0
  var written = List<u8>(), rows = List<u8>(), tally = Tally()
  loop {
    part = input[at..].first_items(rounds.wanted())
    rounds.run_round(part, output => {
      written.extend(output.values.contents())
      rows.extend(output.losses.contents())
      tally.add(output.tally)
    })

    if part.is_empty() { break }
    at += part.size
  }

  expect Written { values: written, losses: rows.utf8_lossy(), summary: tally.summary() }
    == plain.write(format, encoding, 5, 0, input)
}

// Its last reading may be cut off, and any that followed would then be read from the wrong bytes.
test "nothing is wanted after a round that was short" {
  var rounds = Pipeline(Converter(samples.classic_format("vax-f"), :binary, 0))
  rounds.run_round([1, 2, 3, 4, 5], _ => {})
  expect rounds.wanted() == 0
}
