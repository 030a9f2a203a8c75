// The command `rank`.
part of main

import ../ranking

fn rank(formats: cli.File, archive: cli.File, paper_file: cli.File, options: Rank) -> u8 {
  candidates = read_formats(formats)
  described = options.record.map(file => read_fields(file, candidates))
  readings = read_paper(paper_file, described.map(fields => record.reading_columns(fields)))
  inputs = input_paths([formats.path(), archive.path(), paper_file.path()], options.record)
  refuse_printing_over(inputs, [])

  // An archive that's nothing but readings has one in each record.
  fields: List<Field> = described else [:reading("value", none)]
  file = file_details.open_regular_file(archive.path())
  trials = candidates.map(candidate => {
    tried = record.lay_out(fields, candidates, candidate.name)
    ranking.try_format(candidate.name, tried, readings, number => {
      read_up_to(file, i128(number - 1) * tried.size + options.skip, tried.size)
    })
  })

  io.with_stdout(add => add(ranking.standings(trials, readings.size))) catch e {
    fail Failure.write_failed("{e}")
  }

  0
}

fn read_up_to(file: io.File, offset: i128, size: Size) -> List<u8> {
  left = file.size() - offset
  if left <= 0 { return [] }
  file.read_exact(Int(offset), Int(min(left, size))) else []  // The file has just been shortened.
}
