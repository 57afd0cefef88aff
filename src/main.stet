// The command line. Only this module touches files.
import cli
import io
import system
import ./facts
import ./herd { Herd }
import ./herdbook { Herdbook }
import ./matings
import ./records
import ./report
import ./sheet { BadSheet, Remark }

// Resolves reused ear tags in a cattle herd's records.
data Options {
  facts: cli.File?,  // read what the records can't settle from this file
  out: cli.File?,    // write to this file, and not to standard output
  command: Command,
}

type Command =
  | pedigree(records: cli.File)  // write a numbered pedigree, with parents before offspring
  | matings(records: cli.File, matings: cli.File)  // give each proposed calf's inbreeding

Options is cli.Cli {
  facts as "--facts FILE", out as "-o --out FILE", command as "COMMAND"
}

// A run that fails has already said why on standard error.
table Failure  | exit_code: u8 {
  bad_lines    | 1
  cannot_start | 2
  cannot_write | 3
  unanswered   | 4
}

// There's one way to read a file and one to change it, and no file that this run has read is
// changed.
claim never uses files except [io.read_text, io.is_same_file, io.save_or_print]

claim before io.save_or_print(out, _) {
  every io.read_text(input, _) returned _ {
    if out is some(target) { io.is_same_file(input, target) returned false }
  }
}

fn main() -> u8 {
  options = cli.read<Options>("herd", reject_repeats: true) catch e { return cli.report(e) }
  run(options) catch failure { return failure.exit_code }
  0
}

fn run(options: Options) {
  match options.command {
    :pedigree(records_file) => write_pedigree(records_file, options)
    :matings(records_file, matings_file) => write_matings(records_file, matings_file, options)
  }
}

fn write_pedigree(records_file: cli.File, options: Options) {
  pedigree = report.of_pedigree(Herdbook(read_herd(records_file, options)))
  print_remarks(records_file, "warning", pedigree.warnings)
  write_output(options.out, pedigree.csv)
}

fn write_matings(records_file: cli.File, matings_file: cli.File, options: Options) {
  herd = read_herd(records_file, options)
  proposals = read_input(matings_file, options.out, text => matings.parse(text))
  book = Herdbook(herd)
  assessments = matings.assess(book, proposals)
  results = report.of_matings(book, assessments)
  print_remarks(matings_file, "warning", results.warnings)
  write_output(options.out, results.csv)
  if assessments.any(it => it.coefficient is none) { fail Failure.unanswered }
}

fn read_herd(records_file: cli.File, options: Options) -> Herd {
  var herd = read_input(records_file, options.out, text => Herd(records.parse(text)))
  if options.facts is some(facts_file) {
    read_input(facts_file, options.out, text => facts.add_file(edit herd, text))
  }

  herd
}

fn read_input<T: Owned>(file: cli.File, out: cli.File?, parse: fn(Str) -> T fails BadSheet) -> T {
  text = io.read_text(file.path()) catch e { fail stop(:cannot_start, e.unquoted()) }
  if out is some(target) {
    is_same = io.is_same_file(file.path(), target.path()) catch e {
      fail stop(:cannot_write, e.unquoted())
    }

    if is_same {
      fail stop(:cannot_start, "--out would overwrite the input {file.text()}")
    }
  }

  parse(text) catch bad {
    print_remarks(file, "error", bad.remarks)
    fail Failure.bad_lines
  }
}

fn write_output(out: cli.File?, text: Str) {
  io.save_or_print(out?.path(), add => add(text)) catch e { fail stop(:cannot_write, e.unquoted()) }
}

fn print_remarks(file: cli.File, severity: Str, remarks: [Remark]) {
  for remark in remarks {
    print_line("{file.text()}:{remark.line}: {severity}: {remark.message}")
  }
}

fn stop(failure: Failure, message: Str) -> Failure {
  print_line("herd: {message}")
  failure
}

// Messages quote the input, so control characters are escaped.
fn print_line(message: Str) { Log.line("{system.unquoted_line(message)}") }
