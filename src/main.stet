// The command: reads the files, and prints the report.
import cli
import io
import system
import ./chart
import ./findings
import ./gaps
import ./records
import ./report
import ./sheet { BadLine }
import ./timetable

// Finds where buses ran nose to tail, and traces each bunch back to where it began.
data Options {
  timetable: cli.File,  // CSV with route, trip, stop, arrival and departure
  records: cli.File,    // CSV with trip, bus, stop, arrival and departure
}

Options is cli.Cli { timetable as "TIMETABLE", records as "RECORDS" }

type BadInput { message: Text }

fn load<T: Owned>(file: cli.File, parse: fn(Str) -> T fails BadLine) -> T {
  text = io.read_text(file.path()) catch e { fail BadInput { message: "{e}" } }
  parse(text) catch e { fail BadInput { message: at_line(file, e) } }
}

fn at_line(file: cli.File, problem: BadLine) -> Text {
  "{file.text()}:{problem.line}: {problem.message}"
}

fn run(options: Options) -> u8 {
  trips = load(options.timetable, text => timetable.parse(text))
  day = load(options.records, text => records.parse(text, trips))
  for problem in day.set_aside {
    io.print_error("bunched: {at_line(options.records, problem)}")
  }

  found = findings.investigate(day.runs, 120)
  recorded = Set.of(day.runs.map(each => each.trip.name)).size
  Console.print(report.summary(found, day.runs, recorded, trips.size).trim_end())
  measured = gaps.measure(day.runs)
  if not found.is_empty() { Console.print("\n{chart.key}") }
  for index, finding in found {
    Console.print("\n{report.account(index + 1, finding, day.runs)}")
    Console.print(chart.draw(finding, day.runs, measured).trim_end())
  }

  if day.set_aside.is_empty() { 0 } else { 1 }
}

fn main() -> u8 {
  options = cli.read<Options>("bunched") catch e { return cli.report(e) }
  run(options) catch e { io.report(2, "bunched: {system.unquoted_line(e.message)}") }
}
