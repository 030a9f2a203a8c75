// Refuses a run whose output would land on one of its inputs, or on its other output.
part of main

fn input_paths(take paths: List<Path>, optional: cli.File?) -> List<Path> {
  if optional is some(file) { paths.push(file.path()) }
  paths
}

fn refuse_overwrites(inputs: [Path], report: cli.File, out: cli.File?) {
  report_path = unused_path(report, inputs)
  if out is some(file) {
    _ = unused_path(file, inputs + [report_path])
  } else {
    refuse_printing_over(inputs, [report_path])
  }
}

// Returns the output's path, or for a link that leads to nothing, the path that a save would
// create.
fn unused_path(output: cli.File, taken: [Path]) -> Path {
  is_new = io.stat(output.path()) is none
  path = if is_new { file_details.resolve_link(output.path()) } else { output.path() }
  if taken.any(other => is_same_place(path, other)) {
    fail Failure.bad_input("{output.text()} is named twice, and would be overwritten")
  }

  path
}

// Files that don't exist yet are compared by their full paths. One that does exist may have none,
// as with the pipe in `<(zcat archive.gz)`.
fn is_same_place(path: Path, other: Path) -> Bool {
  if io.stat(path) is none and io.stat(other) is none { return io.is_within(path, other) }
  io.is_same_file(path, other)
}

fn refuse_printing_over(inputs: [Path], outputs: [Path]) {
  printed = io.stat("/dev/stdout") else return
  taken = match printed.kind {
    :char_device => return   // A terminal or /dev/null keeps nothing, so it can be shared.
    :socket => copy outputs  // What's written to a socket isn't read back from it.
    else => inputs + outputs
  }

  if taken.any(path => io.is_same_file(path, "/dev/stdout")) {
    fail Failure.bad_input("standard output goes to a file that's in use, and would be overwritten")
  }
}
