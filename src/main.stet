// shorts: plans a bare board's tests for shorts, and narrows each failure down to a pair of nets.
import cli
import csv
import glue
import grants
import io
import system
import ./groups { MaxGroup }
import ./job_file
import ./jobs { Entry, Job }
import ./neighbour_index { Clearance }
import ./net_list
import ./repairs
import ./report
import ./sheets
import ./survey
import ./verdicts

// Plans grouped tests for shorts on a bare board, and narrows each failure down to a pair of nets.
type Command =
  | plan(job: cli.File, PlanOptions)  // plan a board's first tests, in a new job file
  | tests(job: cli.File)              // print the tests that are waiting, as CSV
  // record the tester's results, and plan any retests
  | record(job: cli.File, results: ResultFiles)
  // record a repair of these nets, or else of those in the open findings, and plan their retests
  // (with --now, even while tests are waiting)
  | repair(job: cli.File, nets: List<Text>, RepairOptions)
  | report(job: cli.File)  // print the repairs, the shorts that have been found, and the verdict

fn Command.job(self) -> cli.File {
  match self {
    :plan(file, _) | :tests(file) | :record(file, _) | :repair(file, _, _) | :report(file) => file
  }
}

data PlanOptions {
  board: Serial,         // the board's serial number
  nets: cli.File,        // the net list
  geometry: cli.File,    // the nets' copper
  clearance: Clearance,  // nets this close are neighbours, in micrometres
  max_group: MaxGroup,   // the most nets that the fixture can merge
}

data RepairOptions {
  now: Bool,  // go ahead even though tests are waiting, and leave those as they are
}

type ResultFiles = List<cli.File> where it.size > 0
type Serial = Text where net_list.is_word(it), "must be one word"

Command is cli.Cli
RepairOptions is cli.Cli

PlanOptions is cli.Cli {
  board as "--board SERIAL", clearance as "--clearance MICROMETRES"
}

// Only a whole job, with its checksum, is ever written.
claim never uses files except [files.read, job_file.create, job_file.change]

// A job with no tests would be clean with nothing run on its board.
claim before job_file.create(_, saved) { not saved.entries.is_empty() }

// Nothing else is printed beside a sheet or a report.
claim never uses Stdout except [
  plan,
  print_tests,
  record,
  repair,
  print_report,
  cli.read,
  cli.report,
]

// A message for the user, which names any file that it's about.
type Refusal { message: Text }

fn refusal(file: cli.File, reason: Str) -> Refusal {
  Refusal { message: "{file.text()}: {reason}" }
}

fn read_net_list(file: cli.File) -> List<Text> {
  text = io.read_text(file.path())
  net_list.parse(text) catch e {
    fail match e {
      net_list.BadLine(bad) => refusal(file, "line {bad.line}: {bad.problem.message}")
      net_list.NoNets(_) => refusal(file, "there are no nets")
    }
  }
}

// The index opens this file by name for each rebuild. It reports a missing one itself.
fn check_geometry(file: cli.File) {
  // The name reaches C as text, in which other bytes are escaped, so it would name another file.
  if system.has_escapes(file.text()) { fail refusal(file, "this file's name has to be UTF-8") }

  if io.stat(file.path()) is some(stat) and stat.kind is not :file {
    fail refusal(file, "this isn't a regular file")
  }
}

fn plan(file: cli.File, options: PlanOptions) {
  // The job that's saved has a test for every pair that the survey found.
  claim before job_file.create(_, saved) {
    last survey.survey returned surveyed
      and saved.max_group == options.max_group
      and every net in 0..surveyed.neighbours.size {
        every other in surveyed.neighbours[net] {
          any entry in saved.entries { entry.test.covers(net, other) }
        }
      }
  }

  // The survey and the job are both of the board that the user described.
  claim before survey.survey(_, surveyed_names, clearance) {
    clearance == options.clearance
      and last net_list.parse returned listed
      and surveyed_names == listed
  }

  claim before job_file.create(_, saved) {
    saved.board == options.board
      and last net_list.parse returned listed
      and saved.net_names == listed
  }

  // The index may open the geometry many times, so it's never given what could only be read once.
  claim before survey.survey {
    last io.stat(looked_at) returned found
      and looked_at == options.geometry.path()
      and (if found is some(stat) { stat.kind is :file })
  }

  claim if succeeds { job_file.create returned _ }

  // Saving would refuse this too, but only after the whole board had been surveyed.
  if io.exists(file.path()) { fail refusal(file, "this job already exists") }

  check_geometry(options.geometry)
  names = read_net_list(options.nets)
  geometry = grants.readable(options.geometry.path())
  found = survey.survey(geometry, names, options.clearance) catch e {
    fail match e {
      glue.LibraryError(error) => refusal(options.geometry, error.message)
      survey.IndexLost(lost) => refusal(options.geometry, lost.message)
    }
  }

  for net in found.unanswered {
    io.print_error("shorts: the index gave no list for {names[net]}, so it may get extra tests")
  }

  job = Job.new(options.board, names, found.neighbours, options.max_group)
  if job.entries.is_empty() {
    reach = "the clearance of {options.clearance} micrometres"
    fail Refusal { message: "no two nets are within {reach}, so there's nothing to test" }
  }

  job_file.create(file.path(), job)
  Console.print("{job.board}: {describe_plan(job.entries)}")
}

fn describe_plan(entries: [Entry]) -> Text {
  pairs = entries.sum(entry => entry.test.group.size).with_noun("pair", "pairs")
  "planned {entries.size.with_noun("test", "tests")} for {pairs} of nets"
}

fn print_tests(file: cli.File) {
  // All that's printed is the sheet for the job in this file.
  claim if succeeds {
    last job_file.load(from) returned job
      and from == file.path()
      and io.printed() == sheets.sheet_of(job, job.entries.size)
  }

  io.write_stdout(sheets.waiting_tests(job_file.load(file.path())))
}

// A results file, and what it held when it was read.
data Sheet { file: cli.File, text: Text }

// Returns a warning for each row with an opposite result.
fn record_sheets(edit job: Job, given: [Sheet]) -> List<Text> {
  claim if succeeds {
    every sheet in given { sheets.record_results(sheet: sheet.text) returned _ }
  }

  claim if succeeds { sheets.has_just_the_rows_read(old job, job) }
  claim if fails { sheets.record_results failed }

  var warnings = List<Text>()
  for sheet in given {
    opposites = sheets.record_results(edit job, sheet.text) catch e {
      fail match e {
        sheets.BadRow(bad) => refusal(sheet.file, "line {bad.line}: {bad.problem.message}")
        csv.ParseError(reason) => refusal(sheet.file, "{reason}")
        csv.RecordError(reason) => refusal(sheet.file, "{reason}")
      }
    }

    for row in opposites {
      warnings.push("{sheet.file.text()}: line {row.line}: {row.message()}")
    }
  }

  warnings
}

fn record(file: cli.File, results: [cli.File]) {
  // Every results file is recorded, in the job that the user named.
  claim before job_file.change(path, _) { path == file.path() }
  claim before record_sheets(_, given) {
    given.size == results.size and every at, sheet in given {
      any io.read_text(from, _) returned read { from == results[at].path() and read == sheet.text }
    }
  }

  loaded = results.map(name => Sheet { file: name, text: io.read_text(name.path()) })
  (job, warnings) = job_file.change(file.path(), (edit job) => record_sheets(edit job, loaded))
  for warning in warnings { io.print_error("shorts: {system.unquoted_line(warning)}") }
  Console.print(report.summary(job))
}

fn repair(file: cli.File, names: [Text], options: RepairOptions) {
  // The repair is the one that the user asked for, in the job that they named.
  claim before job_file.change(path, _) { path == file.path() }
  claim before repairs.make(_, given, now) { given == names and now == options.now }

  (job, planned) = job_file.change(file.path(), (edit job) => {
    first_retest = job.entries.size
    repairs.make(edit job, names, options.now) catch e { fail refusal(file, e.message()) }
    describe_plan(job.entries[first_retest..])
  })

  Console.print("{job.board}: repair {job.repairs.size}, {planned}")
}

// Returns the exit code.
fn print_report(file: cli.File) -> u8 {
  claim if succeeds {
    last job_file.load(from) returned job
      and from == file.path()
      and io.printed() == report.report_of(job)
      and (result == 0)
        == (job.repairs.is_empty() and job.entries.all(entry => entry.status is :passed))
      and (result == 3) == job.entries.any(entry => entry.status is :waiting)
      and (result == 4) == verdicts.is_repaired(job)
      and result is 0 | 1 | 3 | 4
  }

  job = job_file.load(file.path())
  io.write_stdout(report.full(job))
  report.exit_code(verdicts.verdict(job))
}

// Returns the exit code.
fn run(command: Command) -> u8 {
  // Each command does its own job, and nothing else.
  claim plan.calls.size
      + print_tests.calls.size
      + record.calls.size
      + repair.calls.size
      + print_report.calls.size
    == 1
  claim if succeeds {
    match command {
      :plan(file, options) => plan(file, options) returned _ and result == 0
      :tests(file) => print_tests(file) returned _ and result == 0
      :record(file, results) => record(file, results) returned _ and result == 0
      :repair(file, names, options) => repair(file, names, options) returned _ and result == 0
      :report(file) => last print_report(file) returned code and result == code
    }
  }

  match command {
    :plan(file, options) => plan(file, options)
    :tests(file) => print_tests(file)
    :record(file, results) => record(file, results)
    :repair(file, names, options) => repair(file, names, options)
    :report(file) => return print_report(file)
  }

  0
}

fn main() -> u8 {
  claim before run(command) { last cli.read<Command> returned given and given == command }
  claim every run returned code { result == code }

  command = cli.read<Command>("shorts") catch e { return cli.report(e) }
  run(command) catch e {
    message = match e {
      Refusal(refused) => refused.message
      job_file.NotAJob(reason) => refusal(command.job(), "{reason}").message
      io.Error(reason) => "{reason.unquoted()}"
    }

    io.report(2, "shorts: {system.unquoted_line(message)}")
  }
}
