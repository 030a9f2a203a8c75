import ./converter { Converter }
import ./plain { Written }
import ./record
import ./record_converter { RecordConverter }
import ./record_file
import ./samples
import ./tally { Tally }
import ./values { Encoding }

fn in_rounds(converter: AnyConverter, input: [u8]) -> Written {
  var rounds = Pipeline(converter), at: Size = 0
  var written = List<u8>(), rows = List<u8>(), tally = Tally()
  loop {
    part = input[at..].first_items(rounds.wanted())
    rounds.run_round(part, output => {
      written.extend(output.values.contents())
      rows.extend(output.losses.contents())
      tally.add(output.tally)
    })

    if part.is_empty() { break }
    at += part.size
  }

  Written {
    values: written,
    losses: rows.utf8_lossy(),
    summary: tally.summary(),
    damage: tally.damage(),
  }
}

// The sizes end just short of a round, with it, just after it, and partway through a third.
test "rounds and shares come out whole and in order" {
  set_time_limit(120s)
  size = each(0, 3, 8 * 2048 - 1, 8 * 2048, 8 * 2048 + 1, 8 * 4097, 8 * 9000 + 5)
  encoding = each(Encoding.all)
  format = samples.classic_format("vax-d")
  input = List.filled_by(size, at => if at % 8 == 1 { 0x41 } else { u8(at * at / 7 % 251) })

  expect in_rounds(:readings(Box.of(Converter(format, encoding, 5))), input)
    == plain.write(format, encoding, 5, 0, input)
}

// The first record that's damaged is in a later round, and others follow it in other shares.
test "records come out whole and in order, however wide they are" {
  set_time_limit(120s)
  (fields, count) = each(
    ("a = reading\nb = signed 3 big", 2500),
    ("a = 2100 readings", 9),
    ("skip 300000\na = reading", 11),
  )
  formats = [samples.classic_format("vax-d")]
  described = record.lay_out(record_file.parse("marker 41\n{fields}", formats), formats, "vax-d")
  encoding = each(Encoding.all)
  size = described.size
  var input = List.filled(count * size - 2, u8(0x41))
  for at in 0..count {
    input[at * size + size - 3] = u8.wrap(at)
    if at > count / 2 and at % 3 == 0 { input[at * size] = 0 }
  }

  expect in_rounds(:records(RecordConverter(described, encoding, 5)), input)
    == plain.write_records(described, encoding, 5, 0, input)
}

// Its last reading may be cut off, and any that followed would then be read from the wrong bytes.
test "nothing is wanted after a round that was short" {
  converter = Converter(samples.classic_format("vax-f"), :binary, 0)
  var rounds = Pipeline(:readings(Box.of(converter)))
  rounds.run_round([1, 2, 3, 4, 5], _ => {})
  expect rounds.wanted() == 0
}
