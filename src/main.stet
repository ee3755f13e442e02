import cli
import io
import system
import ./allowance { Allowance, Doubt }
import ./mistakes { SheetError }
import ./question { Groups, Question }
import ./report
import ./runs { Run }
import ./sheets
import ./spreadsheet
import ./study { Findings }

// Works out how many riders must, and might, have traveled between stops, from door counts alone.
// The counts may also have a date column and a sequence column.
data Options {
  counts: cli.FileOrDash,  // a CSV file with the columns run, stop, on and off, or - for stdin
  from: Names,  // a stop or group where the riders boarded
  to: Names,  // a stop or group where they got off
  both_ways: Bool,  // count the trips in the opposite direction too
  groups: cli.File?,  // a CSV file with the columns group and stop
  max_repair: Allowance = :share(100),  // set aside a run that needs more changes, as in 4 or 5%
  doubt: Doubt?,  // allow for this many miscounts in each run, as in 4 or 5%
  csv: Bool,  // print a CSV row for each run, in place of the report
}

type Names = List<Text> where it.size > 0, "name at least one stop or group"

Options is cli.Cli {
  counts as "COUNTS",
  from as "--from NAME",
  to as "--to NAME",
  max_repair as "--max-repair LIMIT",
  doubt as "--doubt LIMIT"
}

type Failure = all_set_aside | bad_input(Text) | write_failed(Text)

// Reads standard input if there's no path.
fn read_sheet<T: Owned>(path: Path?, name: Str, parse: fn(Str) -> T fails SheetError) -> T {
  contents = io.reader_or_stdin(path).read_all() catch e { fail Failure.bad_input("{e}") }
  text = contents.utf8() else fail Failure.bad_input("{name}: the file isn't UTF-8 text")
  parse(text) catch e { fail Failure.bad_input("{name}: {e.message()}") }
}

fn read_groups(file: cli.File?) -> Groups {
  // The groups are those in the sheet, and there are none only if no sheet was named.
  claim if succeeds {
    if file is none {
      result.is_empty()
    } else {
      last sheets.read_groups returned listed and identical(listed, result)
    }
  }

  named = file else return Map()
  read_sheet(named.path(), named.text(), sheets.read_groups)
}

// Standard error has taken all of these warnings, if there are any.
spec fn was_delivered(warnings: Str) -> Bool {
  warnings.is_empty()
    or any Stderr.write(bytes) returned outcome {
      outcome is :done and bytes == warnings.trim().bytes + "\n".bytes
    }
}

spec fn are_runs_read(all: [Run]) -> Bool {
  last sheets.read_runs returned counted and counted == all
}

// These are what the study found for this question, and no mistake was passed over on the way.
spec fn are_findings_for(asked: Question, found: Findings) -> Bool {
  sheets.read_runs never failed
    and sheets.read_groups never failed
    and question.ask never failed
    and any study.study(_, posed, _, _) returned answer {
      identical(posed, asked) and answer == found
    }
}

fn run(options: Options) {
  // The study is of the question that was asked, under the limits that were given.
  claim before question.ask(searched, known, from, to, both_ways) {
    are_runs_read(searched)
      and (last read_groups returned listed and identical(listed, known))
      and from == options.from
      and to == options.to
      and both_ways == options.both_ways
  }

  claim before study.study(studied, posed, limit, doubt) {
    are_runs_read(studied)
      and (last question.ask returned resolved and identical(resolved, posed))
      and limit == options.max_repair
      and doubt == options.doubt
  }

  // The report gives the study's findings, and nothing of it gets among the rows.
  claim before report.write(reported, found, _) {
    not options.csv and are_findings_for(reported, found)
  }

  // The rows give those findings too, and never come without all of their warnings.
  claim before spreadsheet.write(found) {
    options.csv and any report.warnings(asked_about, warned_of) returned text {
      are_findings_for(asked_about, found) and warned_of == found and was_delivered(text)
    }
  }

  // Nor is anything else printed until then.
  claim before io.with_stdout(_) {
    if options.csv { last report.warnings returned text and was_delivered(text) }
  }

  claim never uses Stdout except [io.with_stdout]

  all = read_sheet(options.counts.path(), options.counts.text(), sheets.read_runs)
  groups = read_groups(options.groups)
  asked = question.ask(all, groups, options.from, options.to, options.both_ways) catch e {
    fail Failure.bad_input(e.message())
  }

  findings = study.study(all, asked, options.max_repair, options.doubt)
  if options.csv { print_warnings(report.warnings(asked, findings)) }
  io.with_stdout(print => {
    if options.csv {
      print(spreadsheet.write(findings))
    } else {
      report.write(asked, findings, print)
    }
  }) catch e {
    fail Failure.write_failed("the output is incomplete: {e.text()}")
  }

  if findings.solved.is_empty() { fail Failure.all_set_aside }
}

// io.print_error won't do, since it ignores a write that fails. The report has already replaced any
// control characters.
fn print_warnings(text: Str) {
  if text.is_empty() { return }
  if Stderr.write("{text.trim()}\n") is :failed(reason) {
    fail Failure.write_failed("the warnings are incomplete, so there are no rows: {reason}")
  }
}

fn report_error(exit_code: u8, message: Str) -> u8 {
  io.report(exit_code, "trips: {system.unquoted_line(message)}")
}

fn main() -> u8 {
  options = cli.read<Options>("trips", reject_repeats: true) catch e { return cli.report(e) }
  run(options) catch failure {
    return match failure {
      :all_set_aside => report_error(1, "every run needs more repair than --max-repair allows")
      :bad_input(message) => report_error(2, message)
      :write_failed(message) => report_error(3, message)
    }
  }

  0
}
