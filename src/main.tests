// What the tests in end_to_end/ share. They run the real main on a simulated machine, and have a
// file for each subject.
import codec
import server/scenarios { CommandResult, read_file, run_command, write_file }
import ./samples

// The machine starts with the README's example, as the files `formats` and `weir`.
pub const gauge_formats: [u8] = embed "../examples/gauge.formats"
pub const weir: [u8] = embed "../examples/weir.dat"
pub const convert_weir = "convert formats weir -f vax-d -r losses"
pub const weir_values = "reading,value\n1,3.25\n2,3.31\n3,\n4,4.5\n"
pub const weir_summary = "4 readings: 2 exact, 1 rounded, 0 underflow, 0 overflow, 1 missing\n"
pub const weir_losses = """
  reading,offset,bytes,loss,exact,written,error
  2,8,53410ad7703dd7a3,rounded,59627659066385367*2^-54,3.31,1*2^-54
  3,16,79c599f999999a99,missing,,,

  """

// A test that needs other files makes them with `write_site`, and runs one of these.
pub const convert_readings = "convert site.formats site.dat --report losses"
pub const convert_records = "{convert_readings} --record site.record"
pub const rank_readings = "rank site.formats site.dat site.paper"
pub const rank_records = "{rank_readings} --record site.record"

// Descriptions for a site. Only the first has a code.
pub const ibm_single = "{samples.description("ibm-single")}missing value = 9999\n"
pub const no_codes = samples.description("ibm-single").replace("ibm-single", "no-codes")
pub const ibm_double = samples.description("ibm-double")
pub const cray = samples.description("cray-1")

// A record that has a marker at each end.
pub const marked = "marker 05\nday = unsigned 1 big\nlevel = reading\nmarker 05\n"

pub fn with_tool(scene: fn()) {
  scenarios.run(main, autostart: false, files: [("formats", gauge_formats), ("weir", weir)], scene)
}

// The archive is in hex, with any spaces.
pub fn write_site(formats: Str, archive: Str, record: Str = "") {
  write_file("site.formats", formats)
  write_file("site.dat", codec.from_hex(archive.words().list().join("")) else panic("not hex"))
  write_file("site.record", record)
}

pub fn refusal(message: Str) -> CommandResult {
  CommandResult { exit_code: 2, stderr: "rescue: {message}\n" }
}

// Runs a conversion whose report is `losses`, with and without `-o out`, and with and without old
// results in those files. Either it's refused, and writes nothing, or it writes both outputs.
pub fn convert_all_or_none(command: Str, input: Str = "") -> CommandResult {
  (has_old_results, is_printed) = (each(false, true), each(false, true))
  if has_old_results {
    for name in ["out", "losses"] { write_file(name, "yesterday") }
  }

  (old_values, old_report) = (read_file("out"), read_file("losses"))
  ran = run_command("{command}{if is_printed { "" } else { " -o out" }}", input: input)
  is_refused = ran.exit_code == 2
  expect ran.stdout.is_empty() == (is_refused or not is_printed)
  expect (read_file("out") == old_values) == (is_refused or is_printed)
  expect (read_file("losses") == old_report) == is_refused
  ran
}
