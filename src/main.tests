// These tests run the real main on a simulated machine, to try its files, options and exit codes.
// The command_*.tests files use the same helpers to try what it reports.
import server/scenarios { CommandResult, run_command, write_file }
import ./fixtures { Bus, bus, record_rows, rows_along, timetable_rows, two_trips }

pub const small_trips = "7,out,a,Mill,,7:00\n7,out,a,Park,7:05,\n"
pub const small_seen = "a,1,Mill,,7:01\n"

// The scene begins with a day of one trip.
pub fn with_tool(scene: fn()) {
  scenarios.run(main, autostart: false, () => {
    write_day(small_trips, small_seen)
    scene()
  })
}

// Writes the timetable and the records, from their rows.
pub fn write_day(trips: Str, seen: Str, has_pullouts: Bool = false) {
  write_file("timetable.csv", fixtures.timetable_csv(trips, has_pullouts))
  write_file("records.csv", fixtures.records_csv(seen))
}

pub fn write_list(rows: Str) { write_file("cancelled.csv", "trip,depot\n{rows}") }

pub fn run_on_day(options: Str = "") -> CommandResult {
  run_command("timetable.csv records.csv {options}")
}

pub fn run_with_list(rows: Str, options: Str = "--brief") -> CommandResult {
  write_list(rows)
  run_on_day("--cancelled cancelled.csv {options}")
}

// The report on a day that has no fault in its files.
pub fn report_on_rows(trips: Str, seen: Str, options: Str = "--brief") -> Text {
  write_day(trips, seen)
  result = run_on_day(options)
  expect result.exit_code == 0 and result.stderr == ""
  result.stdout
}

pub fn report_on(buses: [Bus], options: Str = "") -> Text {
  report_on_rows(timetable_rows(buses), record_rows(buses), options)
}

test "a quiet morning says so" with scenarios {
  with_tool(() => {
    expect run_on_day()
      == CommandResult { stdout: "No bunching found (1 of 1 timetabled trip recorded).\n" }
  })
}

test "a file that can't be used exits with 2, and says where" with scenarios {
  with_tool(() => {
    expect run_command("timetable.csv x")
      == CommandResult { exit_code: 2, stderr: "bunched: \"x\": no such file or folder\n" }
    write_file("bad.csv", fixtures.timetable_csv(small_trips + "7,out,a,,7:09,\n"))
    expect run_command("bad.csv records.csv")
      == CommandResult { exit_code: 2, stderr: "bunched: bad.csv:4: the stop is blank\n" }
  })
}

test "a record that's set aside is named, and the run goes on to exit with 1" with scenarios {
  with_tool(() => {
    write_day(small_trips, small_seen + "z,1,Mill,,7:01\n")
    result = run_on_day()
    expect result.exit_code == 1 and result.stdout.starts_with("No bunching")
    expect result.stderr == "bunched: records.csv:3: set aside: trip z isn't in the timetable\n"
  })
}

test "a tracker's clock may wrap at midnight, and a wild time there is set aside" with scenarios {
  with_tool(() => {
    midnight = 17 * 60
    trips = rows_along("1,out,a1", "PQRS", midnight - 10) + rows_along("1,out,b1", "PQRS", midnight)
    seen = "a1,A,P,23:59,23:59\na1,A,Q,0:04,0:04\na1,A,R,0:09,0:09\na1,A,S,0:14,0:14\n"
      + "b1,B,P,0:00,0:00\nb1,B,Q,0:05,0:05\nb1,B,R,0:10,3:10\nb1,B,S,0:15,0:15\n"
    write_day(trips, seen)
    result = run_on_day("--brief")
    expect result.exit_code == 1 and result.stderr.starts_with("bunched: records.csv:8: set aside")
    expect result.stdout == """
      1 episode of bunching (2 of 2 timetabled trips recorded).
      The depot started 1.

      #  Route  Bunched   Buses  Stops  Depot?  Origin
      1  1 out  24:00:00      2      4  yes     late pullout at P

      """
  })
}

test "records of two dates are refused at the first row of the second" with scenarios {
  with_tool(() => {
    write_day(two_trips("PQR"), "")
    seen = "2027-01-07,a1,A,P,,7:09\n2027-01-08,b1,B,P,,7:10\n"
    write_file("records.csv", "date,{fixtures.records_csv(seen)}")
    expect run_on_day() == CommandResult {
      exit_code: 2,
      stderr: "bunched: records.csv:3: the date changes. Give one day at a time\n",
    }
  })
}

test "a row of only commas is skipped in both files, and counts as a line" with scenarios {
  with_tool(() => {
    trips = "7,out,a,P,7:00,7:00\n7,out,a,Q,7:05,7:05\n7,out,a,R,7:10,7:10\n,,,,,\n"
      + "7,out,b,P,7:10,7:10\n7,out,b,Q,7:15,7:15\n7,out,b,R,7:20,7:20\n,,,,,\n"
    seen = "a,1,P,,07:09:00\na,1,Q,07:14:00,07:14:00\na,1,R,07:19:00,\n , ,,,\n"
      + "b,2,P,,07:10:00\nb,2,Q,07:15:00,07:15:00\nb,2,R,07:20:00,\n,,,,\n"
    expect report_on_rows(trips, seen) == """
      1 episode of bunching (2 of 2 timetabled trips recorded).
      The depot started 1.

      #  Route  Bunched   Buses  Stops  Depot?  Origin
      1  7 out  07:10:00      2      3  yes     late pullout at P

      """
    write_day(trips, small_seen + ",,,,\nz,1,Mill,,7:01\n,1,,,\n")
    expect run_on_day()
      == CommandResult { exit_code: 2, stderr: "bunched: records.csv:5: the trip is blank\n" }
  })
}

test "--brief stops after the list, and --gap says how close is bunched" with scenarios {
  with_tool(() => {
    buses = [bus("a", 0).starts_late(1020).unseen_at(0, 0), bus("b", 20)]
    expect report_on(buses).starts_with("No bunching")
    expect report_on(buses, "--brief --gap 3m") == """
      1 episode of bunching (2 of 2 timetabled trips recorded).
      The depot started none. For 1, the records can't tell.

      #  Route       Bunched   Buses  Stops  Depot?      Origin
      1  7 outbound  07:25:00      2      7  can't tell  cause not established (before S1)

      """
    expect run_on_day("--gap=-1s").exit_code == 2
  })
}
