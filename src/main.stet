// The command: reads the files, and prints the report.
import cli
import io
import system
import ./cancellations { Cancelled, Listing }
import ./chart
import ./cover_search
import ./depot
import ./duties
import ./findings { Finding }
import ./gaps
import ./records
import ./report
import ./runs { Run }
import ./sheet { BadLine }
import ./sightings
import ./timetable { Timetable, Trip }

// Finds where buses ran nose to tail, and traces each bunch back to where it began.
data Options {
  timetable: cli.File,   // CSV with route, trip, stop, arrival and departure
  records: cli.File,     // CSV with trip, bus, stop, arrival and departure
  cancelled: cli.File?,  // CSV with each trip that didn't run, and depot: yes, no or blank
  route: Text?,          // show only this route's episodes
  stop: Text?,           // list each time that a bunch passed this stop, by its timetabled name
  gap: Nearness = 2m,    // buses this close are nose to tail
  brief: Bool,           // list the episodes, without their accounts and charts
}

type Nearness = Duration where it >= 0s, "can't be negative"

Options is cli.Cli {
  timetable as "TIMETABLE",
  records as "RECORDS",
  cancelled as "--cancelled FILE",
  route as "--route NAME",
  stop as "--stop NAME"
}

fn Options.shows(self, trip: Trip) -> Bool { @route is none or @route == trip.line.route }

type BadInput { message: Text }

fn load<T: Owned>(file: cli.File, parse: fn(Str) -> T fails BadLine) -> T {
  text = io.read_text(file.path()) catch e { fail BadInput { message: "{e}" } }
  parse(text) catch e { fail BadInput { message: at_line(file, e) } }
}

fn at_line(file: cli.File, problem: BadLine) -> Text {
  "{file.text()}:{problem.line}: {problem.message}"
}

fn run(options: Options) -> u8 {
  trips = load(options.timetable, text => timetable.parse(text))
  if options.route is some(route) and not trips.any((_, trip) => options.shows(trip)) {
    fail BadInput { message: "route {route} isn't in the timetable" }
  }

  if options.stop is some(stop) and not trips.any((_, trip) => trip.serves(stop)) {
    fail BadInput { message: "stop {stop} isn't in the timetable" }
  }

  day = load(options.records, text => records.parse(text, trips))
  print_set_aside(options.records, day.set_aside)

  var listing = Listing {}
  if options.cancelled is some(file) {
    listing = load(file, text => cancellations.parse(text, trips, day.runs))
    print_set_aside(file, listing.set_aside)
  }

  print_report(day.runs, trips, listing.cancelled, options)
  if day.set_aside.is_empty() and listing.set_aside.is_empty() { 0 } else { 1 }
}

fn print_set_aside(file: cli.File, problems: [BadLine]) {
  for problem in problems { io.print_error("bunched: {at_line(file, problem)}") }
}

// Every route is worked out even if only one is shown, since a bus may bring a delay from another.
fn print_report(day: [Run], trips: Timetable, cancelled: Cancelled, options: Options) {
  proved require duties.is_linked(day)
  proved require cancellations.are_unrecorded(cancelled, day)

  // What's proved of findings holds of each one that's reported, and of the day that it's read
  // with.
  claim before report.summary(listed, runs, _, _, _) {
    every finding in listed.found { is_fit_to_print(finding, runs, trips, cancelled, options) }
  }

  claim before report.account(_, finding, runs) {
    is_fit_to_print(finding, runs, trips, cancelled, options)
  }

  near = options.gap.seconds()
  var found = findings.investigate(day, near)
    .filter(finding => finding.episode.gaps().any(gap => options.shows(day[gap.leader.run].trip)))
  if not cancelled.is_empty() {
    found = cover_search.with_cancellations(found, cancelled, trips, day, near)
  }

  shown = match options.stop {
    some(stop) => sightings.at_stop(stop, found, day, near, trip => options.shows(trip))
    none => sightings.anywhere(found)
  }

  recorded = Set.of(day.filter(each => options.shows(each.trip)).map(each => each.trip.name)).size
  timetabled = trips.count((_, trip) => options.shows(trip))
  not_run = options.cancelled.map(_ => cancelled.count((name, _) => options.shows(trips[name])))
  Console.print(report.summary(shown, day, recorded, timetabled, not_run).trim_end())
  if options.brief or shown.found.is_empty() { return }

  Console.print("\n{chart.key}")
  measured = gaps.measure(day)
  for index, finding in shown.found {
    Console.print("\n{report.account(index + 1, finding, day)}")
    Console.print(chart.draw(finding, day, measured).trim_end())
  }
}

spec fn is_fit_to_print(
  finding: Finding,
  day: [Run],
  trips: Timetable,
  cancelled: Cancelled,
  options: Options,
) -> Bool {
  finding.is_borne_out(day, options.gap.seconds())
    and depot.is_treated_fairly(finding, day)
    and cover_search.has_real_covers(finding, cancelled, trips, day, options.gap.seconds())
}

fn main() -> u8 {
  options = cli.read<Options>("bunched") catch e { return cli.report(e) }
  run(options) catch e { io.report(2, "bunched: {system.unquoted_line(e.message)}") }
}
