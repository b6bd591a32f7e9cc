// These tests run the real main on a simulated machine.
import server/scenarios { CommandResult, run_command, write_file }
import ./fixtures { Bus, bus, record_rows, rows_along, timetable_rows }

const small_trips = "7,out,a,Mill,,7:00\n7,out,a,Park,7:05,\n"
const small_seen = "a,1,Mill,,7:01\n"

// The scene begins with a day of one trip.
fn with_tool(scene: fn()) {
  scenarios.run(main, autostart: false, () => {
    write_day(small_trips, small_seen)
    scene()
  })
}

// Writes the timetable and the records, from their rows.
fn write_day(trips: Str, seen: Str, has_pullouts: Bool = false) {
  write_file("timetable.csv", fixtures.timetable_csv(trips, has_pullouts))
  write_file("records.csv", fixtures.records_csv(seen))
}

fn write_list(rows: Str) { write_file("cancelled.csv", "trip,depot\n{rows}") }

fn run_on_day(options: Str = "") -> CommandResult {
  run_command("timetable.csv records.csv {options}")
}

fn run_with_list(rows: Str, options: Str = "--brief") -> CommandResult {
  write_list(rows)
  run_on_day("--cancelled cancelled.csv {options}")
}

// The report on a day that has no fault in its files.
fn report_on_rows(trips: Str, seen: Str, options: Str = "--brief") -> Text {
  write_day(trips, seen)
  result = run_on_day(options)
  expect result.exit_code == 0 and result.stderr == ""
  result.stdout
}

fn report_on(buses: [Bus], options: Str = "") -> Text {
  report_on_rows(timetable_rows(buses), record_rows(buses), options)
}

test "a quiet morning says so" with scenarios {
  with_tool(() => {
    expect run_on_day()
      == CommandResult { stdout: "No bunching found (1 of 1 timetabled trip recorded).\n" }
  })
}

test "a file that can't be used exits with 2, and says where" with scenarios {
  with_tool(() => {
    expect run_command("timetable.csv x")
      == CommandResult { exit_code: 2, stderr: "bunched: \"x\": no such file or folder\n" }
    write_file("bad.csv", fixtures.timetable_csv(small_trips + "7,out,a,,7:09,\n"))
    expect run_command("bad.csv records.csv")
      == CommandResult { exit_code: 2, stderr: "bunched: bad.csv:4: the stop is blank\n" }
  })
}

test "a record that's set aside is named, and the run goes on to exit with 1" with scenarios {
  with_tool(() => {
    write_day(small_trips, small_seen + "z,1,Mill,,7:01\n")
    result = run_on_day()
    expect result.exit_code == 1 and result.stdout.starts_with("No bunching")
    expect result.stderr == "bunched: records.csv:3: set aside: trip z isn't in the timetable\n"
  })
}

test "three buses at once are one episode, with the cause of each meeting" with scenarios {
  with_tool(() => {
    buses = [
      bus("a", 0).waits_at(5, 540),
      bus("b", 10),
      bus("c", 20).starts_late(-90).slow_to(6, -200).slow_to(7, -250),
    ]
    expect report_on(buses).starts_with("""
      1 episode of bunching (3 of 3 timetabled trips recorded).
      The depot started none.

      #  Route       Bunched   Buses  Stops  Depot?  Origin
      1  7 outbound  07:35:00      3      3  no      long stop at S5

      In a chart, the first bus to pass is on the left. = is a collapsed gap, + is a bus outside the
      episode, and a small letter or ~ is an estimate.

      Episode 1: route 7 outbound, 07:35:00 to 07:46:00

        Bunched   bus b was 1m00s behind bus a at S5
        Origin    long stop at S5
                  Bus a on trip a0 stood from 07:25:00 to 07:34:00, 9m00s longer than timetabled.
                  The gap went from 10m00s to 1m00s.
        Joined    bus c was 1m00s behind bus b at S7
          due to  early follower from the depot at S0
                  Bus c on trip c20 left at 07:18:30, 1m30s early.
                  The gap went from 10m00s to 8m30s.
                  More was lost later: early follower between S6 and S7.
                  Bus c on trip c20 gained 4m10s from 07:45:10 to 07:46:00.
        Depot?    no, but a pullout did bring in another bus
      """)
  })
}

test "--brief stops after the list, and --gap says how close is bunched" with scenarios {
  with_tool(() => {
    buses = [bus("a", 0).starts_late(1020).unseen_at(0, 0), bus("b", 20)]
    expect report_on(buses).starts_with("No bunching")
    expect report_on(buses, "--brief --gap 3m") == """
      1 episode of bunching (2 of 2 timetabled trips recorded).
      The depot started none. For 1, the records can't tell.

      #  Route       Bunched   Buses  Stops  Depot?      Origin
      1  7 outbound  07:25:00      2      7  can't tell  cause not established (before S1)

      """
    expect run_on_day("--gap=-1s").exit_code == 2
  })
}

test "--route shows one route, and refuses one that doesn't exist" with scenarios {
  with_tool(() => {
    buses = [bus("a", 0).starts_late(540), bus("b", 10)]
    expect report_on(buses, "--route 7").contains("The depot started 1.")
    write_day(timetable_rows(buses) + "8,,z,S0,,7:00\n", record_rows(buses))
    expect run_on_day("--route 8")
      == CommandResult { stdout: "No bunching found (0 of 1 timetabled trip recorded).\n" }
    expect run_on_day("--route 9")
      == CommandResult { exit_code: 2, stderr: "bunched: route 9 isn't in the timetable\n" }
  })
}

// Two buses bunch on route 7, and stay together as they come back on route 8.
fn write_change_of_route() {
  (a, b) = (bus("a", 0).waits_at(6, 540), bus("b", 10))
  buses = [a, b, a.trip_back().starts_late(540), b.trip_back()]
  write_day(timetable_rows(buses).replace("7,inbound", "8,inbound"), record_rows(buses))
}

test "a bunch that goes on to another route is counted whole, and shown for both" with scenarios {
  with_tool(() => {
    write_change_of_route()
    expect run_on_day("--brief --route {each(7, 8)}").stdout
      .ends_with("\n1  7 outbound  07:40:00      2     10  no      long stop at S6\n")
  })
}

// Bus 1 works trip a1 from P to S, a2 back again and perhaps a3. Bus 2 is due ten minutes behind it
// on b2 or b3, and keeps to time.
fn shuttle_report(later_trips: Str, seen: Str, options: Str) -> Text {
  trips = rows_along("7,out,a1", "PQRS", 0) + rows_along("7,in,a2", "SRQP", 20) + later_trips
  report_on_rows(trips, seen, options)
}

// After these records of a1, bus 1 leaves S nine minutes late, just ahead of bus 2.
fn bunch_at_terminal(first_trip: Str, options: Str = "--brief") -> Text {
  seen = "a2,1,S,,7:29\na2,1,R,7:34,7:34\na2,1,Q,7:39,7:39\na2,1,P,7:44,\n"
    + "b2,2,S,,7:30\nb2,2,R,7:35,7:35\nb2,2,Q,7:40,7:40\nb2,2,P,7:45,\n"
  shuttle_report(rows_along("7,in,b2", "SRQP", 30), first_trip + seen, options)
}

// The same, but bus 1 runs a2 alone, and bunches as it leaves P on a3.
fn bunch_a_trip_later(first_trip: Str, options: Str = "--brief") -> Text {
  seen = "a2,1,S,,7:29\na2,1,R,7:35,7:35\na2,1,Q,7:41,7:41\na2,1,P,7:47,\n"
    + "a3,1,P,,7:49\na3,1,Q,7:54,7:54\na3,1,R,7:59,7:59\na3,1,S,8:04,\n"
    + "b3,2,P,,7:50\nb3,2,Q,7:55,7:55\nb3,2,R,8:00,8:00\nb3,2,S,8:05,\n"
  trips = rows_along("7,out,a3", "PQRS", 40) + rows_along("7,out,b3", "PQRS", 50)
  shuttle_report(trips, first_trip + seen, options)
}

const late_as_far_as_r = "a1,1,P,,7:13\na1,1,Q,7:18,7:18\na1,1,R,7:23,7:23\n"
const on_time_as_far_as_r = "a1,1,P,,7:00\na1,1,Q,7:05,7:05\na1,1,R,7:10,7:10\n"

test "a missed arrival at the terminal doesn't clear the depot" with scenarios {
  with_tool(() => {
    unseen_pullout = "a1,1,Q,7:18,7:18\na1,1,R,7:23,7:23\n"
    expect bunch_at_terminal(each(late_as_far_as_r, unseen_pullout)) == """
      1 episode of bunching (3 of 3 timetabled trips recorded).
      The depot started none. For 1, the records can't tell.

      #  Route  Bunched   Buses  Stops  Depot?      Origin
      1  7 in   07:30:00      2      4  can't tell  cause not established (at S)

      """
  })
}

test "nor does one that's found by tracing back" with scenarios {
  with_tool(() => {
    expect bunch_a_trip_later(late_as_far_as_r) == """
      1 episode of bunching (4 of 4 timetabled trips recorded).
      The depot started none. For 1, the records can't tell.

      #  Route  Bunched   Buses  Stops  Depot?      Origin
      1  7 out  07:50:00      2      4  can't tell  late from its last trip at P

      """
  })
}

test "a missed arrival hides the cause, but a pullout on time clears the depot" with scenarios {
  with_tool(() => {
    long_stop = "a1,1,P,,7:00\na1,1,Q,7:05,7:18\na1,1,R,7:23,7:23\n"
    expect bunch_at_terminal(each(on_time_as_far_as_r, long_stop)) == """
      1 episode of bunching (3 of 3 timetabled trips recorded).
      The depot started none.

      #  Route  Bunched   Buses  Stops  Depot?  Origin
      1  7 in   07:30:00      2      4  no      cause not established (at S)

      """
  })
}

test "a bus that's recorded on its last trip for half the delay is late from it" with scenarios {
  with_tool(() => {
    came_in = late_as_far_as_r + "a1,1,S,7:28,\n"
    just_half = "a1,1,P,,7:14:30\na1,1,Q,7:19:30,7:19:30\na1,1,R,7:24:30,7:24:30\n"
    expect bunch_at_terminal(each(came_in, just_half)) == """
      1 episode of bunching (3 of 3 timetabled trips recorded).
      The depot started 1.

      #  Route  Bunched   Buses  Stops  Depot?  Origin
      1  7 in   07:30:00      2      4  yes     late from its last trip at S

      """
  })
}

test "a bus that's recorded coming in with time enough made a late start" with scenarios {
  with_tool(() => {
    expect bunch_at_terminal(on_time_as_far_as_r + "a1,1,S,7:15,\n") == """
      1 episode of bunching (3 of 3 timetabled trips recorded).
      The depot started none.

      #  Route  Bunched   Buses  Stops  Depot?  Origin
      1  7 in   07:30:00      2      4  no      late start at S

      """
  })
}

test "the account of a missed arrival says what was recorded on either side of it" with scenarios {
  with_tool(() => {
    at_terminal = bunch_at_terminal(late_as_far_as_r, "")
    expect at_terminal.contains("ORIGIN A: cause not established\n")
    expect at_terminal.contains("""
      Episode 1: route 7 in, 07:30:00 to 07:45:00

        Bunched   bus 2 was 1m00s behind bus 1 at S
        Origin    cause not established (at S)
                  Bus 1 on trip a2 left at 07:29:00, 9m00s late.
                  It wasn't recorded coming in.
                  It was last recorded at R on trip a1, at 07:23:00, 13m00s late.
                  The gap went from 10m00s to 1m00s.
        Depot?    can't tell
      """)
    expect bunch_a_trip_later(late_as_far_as_r, "").contains("""
      Episode 1: route 7 out, 07:50:00 to 08:05:00

        Bunched   bus 2 was 1m00s behind bus 1 at P
        Origin    late from its last trip at P
                  Bus 1 on trip a3 left at 07:49:00, 9m00s late.
                  The gap went from 10m00s to 1m00s.
                  Behind that: cause not established (at S).
                  Bus 1 on trip a2 left at 07:29:00, 9m00s late.
                  It wasn't recorded coming in.
                  It was last recorded at R on trip a1, at 07:23:00, 13m00s late.
        Depot?    can't tell
      """)
  })
}

// The same shuttle with its stops two minutes apart. Bus 1 turns short between a1 and a2.
fn short_turn_report(later_trips: Str, seen: Str, options: Str = "--brief") -> Text {
  trips =
    rows_along("7,out,a1", "PQRS", 0, spacing: 2) + rows_along("7,in,a2", "SRQP", 7, spacing: 2)
  report_on_rows(trips + later_trips, seen, options)
}

const late_through_turn = "a1,1,P,,7:13\na1,1,Q,7:15,7:15\na1,1,R,7:17,\n"
  + "a2,1,R,,7:18\na2,1,Q,7:20,7:20\na2,1,P,7:22,\n"

const punctual_b2 = "b2,2,S,,7:17\nb2,2,R,7:19,7:19\nb2,2,Q,7:21,7:21\nb2,2,P,7:23,\n"

test "turning a late bus short doesn't clear the depot" with scenarios {
  with_tool(() => {
    b2 = rows_along("7,in,b2", "SRQP", 17, spacing: 2)
    expect short_turn_report(b2, late_through_turn + punctual_b2) == """
      1 episode of bunching (3 of 3 timetabled trips recorded).
      The depot started 1.

      #  Route  Bunched   Buses  Stops  Depot?  Origin
      1  7 in   07:19:00      2      3  yes     early turnaround at R

      """
    expect short_turn_report(b2, late_through_turn + punctual_b2, "").contains("""
      Episode 1: route 7 in, 07:19:00 to 07:23:00

        Bunched   bus 2 was 1m00s behind bus 1 at R
        Origin    early turnaround at R
                  Bus 1 on trip a2 had turned short, and joined the route at 07:18:00, 9m00s late.
                  The gap went from 10m00s to 1m00s.
                  Behind that: late pullout at P.
                  Bus 1 on trip a1 left at 07:13:00, 13m00s late.
        Depot?    yes
      """)
  })
}

test "nor does a turn that's found by tracing back" with scenarios {
  with_tool(() => {
    trips = rows_along("7,out,a3", "PQRS", 15, spacing: 2)
      + rows_along("7,out,b3", "PQRS", 24, spacing: 2)
    seen = "a3,1,P,,7:23\na3,1,Q,7:25,7:25\na3,1,R,7:27,7:27\na3,1,S,7:29,\n"
      + "b3,2,P,,7:24\nb3,2,Q,7:26,7:26\nb3,2,R,7:28,7:28\nb3,2,S,7:30,\n"
    expect short_turn_report(trips, late_through_turn + seen) == """
      1 episode of bunching (4 of 4 timetabled trips recorded).
      The depot started 1.

      #  Route  Bunched   Buses  Stops  Depot?  Origin
      1  7 out  07:24:00      2      4  yes     late from its last trip at P

      """
  })
}

test "a bus that was held where it turned isn't late because of the depot" with scenarios {
  with_tool(() => {
    seen = "a1,1,P,,7:05\na1,1,Q,7:07,7:07\na1,1,R,7:09,\n"
      + "a2,1,R,7:10,7:18\na2,1,Q,7:20,7:20\na2,1,P,7:22,\n"
    expect short_turn_report(rows_along("7,in,b2", "SRQP", 17, spacing: 2), seen + punctual_b2)
      == """
        1 episode of bunching (3 of 3 timetabled trips recorded).
        The depot started none.

        #  Route  Bunched   Buses  Stops  Depot?  Origin
        1  7 in   07:19:00      2      3  no      early turnaround at R

        """
  })
}

test "a late bus that's next recorded beyond its turn leaves the depot in doubt" with scenarios {
  with_tool(() => {
    seen = "a1,1,P,,7:09\na1,1,Q,7:11,7:11\na1,1,R,7:13,\na2,1,Q,,7:17\na2,1,P,7:19,\n"
      + "b2,2,S,,7:14\nb2,2,R,7:16,7:16\nb2,2,Q,7:18,7:18\nb2,2,P,7:20,\n"
    expect short_turn_report(rows_along("7,in,b2", "SRQP", 14, spacing: 2), seen) == """
      1 episode of bunching (3 of 3 timetabled trips recorded).
      The depot started none. For 1, the records can't tell.

      #  Route  Bunched   Buses  Stops  Depot?      Origin
      1  7 in   07:18:00      2      2  can't tell  early turnaround at Q

      """
  })
}

// Each bus runs from P to R, five minutes a stop. It has the minute at which it's due to start, and
// the seconds that it loses at P and at Q.
fn three_stop_report(buses: [(Int, Int, Int)]) -> Text {
  var trips = "", seen = ""
  for name, (minute, at_p, at_q) in buses {
    trips.add(rows_along("7,out,t{name}", "PQR", minute))
    seen.add(rows_along("t{name},{name}", "PQR", minute, late: at_p, waits: [0, at_q]))
  }

  report_on_rows(trips, seen)
}

test "on a two-minute headway, bunches twenty minutes apart are two episodes" with scenarios {
  with_tool(() => {
    punctual = List.filled_by(14, index => (2 * index + 2, 0, 0))
    expect three_stop_report([(0, 0, 210)] + punctual + [(30, -210, 0)]) == """
      2 episodes of bunching (16 of 16 timetabled trips recorded).
      The depot started 1.

      #  Route  Bunched   Buses  Stops  Depot?  Origin
      1  7 out  07:09:00      2      2  no      long stop at Q
      2  7 out  07:26:30      2      3  yes     early follower from the depot at P

      """
  })
}

test "a planned string joins two collapsed gaps that are exactly --gap apart" with scenarios {
  with_tool(() => {
    ahead = [(0, 540, 0), (10, 0, 0), (11, 0, 0)]
    expect three_stop_report(ahead + [(12, 0, 0), (20, -420, 0)]) == """
      1 episode of bunching (5 of 5 timetabled trips recorded).
      The depot started 1.

      #  Route  Bunched   Buses  Stops  Depot?  Origin
      1  7 out  07:10:00      4      3  yes     late pullout at P

      """
    expect three_stop_report(ahead + [(12, 1, 0), (20, -420, 0)]).starts_with("2 episodes")
  })
}

test "a bunch is one episode when a bus is replaced, and the new bus joins it" with scenarios {
  with_tool(() => {
    trips = rows_along("7,out,a", "PQRSTU", 0) + rows_along("7,out,b", "PQRSTU", 10)
    seen = "a,1,P,,7:09\na,1,Q,7:14,7:14\na,1,R,7:19,\n"
      + "a,3,R,,7:19\na,3,S,7:24,7:24\na,3,T,7:29,7:29\na,3,U,7:34,\n"
      + "b,2,P,,7:10\nb,2,Q,7:15,7:15\nb,2,R,7:20,7:20\n"
      + "b,2,S,7:25,7:25\nb,2,T,7:30,7:30\nb,2,U,7:35,\n"
    expect report_on_rows(trips, seen) == """
      1 episode of bunching (2 of 2 timetabled trips recorded).
      The depot started 1.

      #  Route  Bunched   Buses  Stops  Depot?  Origin
      1  7 out  07:10:00      3      6  yes     late pullout at P

      """
    expect report_on_rows(trips, seen, "")
      .contains("  Joined    bus 2 was 1m00s behind bus 3 at R\n")
  })
}

test "a row of only commas is skipped in both files, and counts as a line" with scenarios {
  with_tool(() => {
    trips = "7,out,a,P,7:00,7:00\n7,out,a,Q,7:05,7:05\n7,out,a,R,7:10,7:10\n,,,,,\n"
      + "7,out,b,P,7:10,7:10\n7,out,b,Q,7:15,7:15\n7,out,b,R,7:20,7:20\n,,,,,\n"
    seen = "a,1,P,,07:09:00\na,1,Q,07:14:00,07:14:00\na,1,R,07:19:00,\n , ,,,\n"
      + "b,2,P,,07:10:00\nb,2,Q,07:15:00,07:15:00\nb,2,R,07:20:00,\n,,,,\n"
    expect report_on_rows(trips, seen) == """
      1 episode of bunching (2 of 2 timetabled trips recorded).
      The depot started 1.

      #  Route  Bunched   Buses  Stops  Depot?  Origin
      1  7 out  07:10:00      2      3  yes     late pullout at P

      """
    write_day(trips, small_seen + ",,,,\nz,1,Mill,,7:01\n,1,,,\n")
    expect run_on_day()
      == CommandResult { exit_code: 2, stderr: "bunched: records.csv:5: the trip is blank\n" }
  })
}

test "the first line counts the cancelled trips of the routes that are shown" with scenarios {
  with_tool(() => {
    write_day(small_trips + "8,out,b,Mill,,7:10\n8,out,b,Park,7:15,\n", small_seen)
    (rows, options, counts) = each(
      ("b,no\n", "", "1 of 2 timetabled trips recorded, 1 cancelled"),
      ("", "", "1 of 2 timetabled trips recorded, 0 cancelled"),
      ("b,no\n", "--route 7", "1 of 1 timetabled trip recorded, 0 cancelled"),
      ("b,no\n", "--route 8", "0 of 1 timetabled trip recorded, 1 cancelled"),
    )
    expect run_with_list(rows, options)
      == CommandResult { stdout: "No bunching found ({counts}).\n" }
  })
}

test "a cancellation that's set aside exits with 1, and a bad list with 2" with scenarios {
  with_tool(() => {
    expect run_with_list("a,yes\n") == CommandResult {
      exit_code: 1,
      stdout: "No bunching found (1 of 1 timetabled trip recorded, 0 cancelled).\n",
      stderr: "bunched: cancelled.csv:2: set aside: trip a was recorded in service\n",
    }

    expect run_with_list("b,yes\nb,no\n") == CommandResult {
      exit_code: 2,
      stderr: "bunched: cancelled.csv:3: trip b has two different answers\n",
    }
  })
}

fn report_with_list(buses: [Bus], rows: Str) -> Text {
  write_list(rows)
  report_on(buses, "--cancelled cancelled.csv")
}

test "a cancellation that brings in another bus is mentioned, unless a pullout did too"
    with scenarios {
  with_tool(() => {
    buses = [
      bus("x", -10).unseen(),
      bus("z", 0).waits_at(5, 1080),
      bus("a", 10).slow_to(1, 540),
      bus("b", 20),
    ]
    expect report_with_list(buses, "x-10,yes")
      .contains("  Depot?    no, but a cancellation did bring in another bus\n")
    expect report_with_list(buses, "x-10,").contains("  Depot?    no\n")
    expect report_with_list(buses + [bus("c", 30).starts_late(-300).slow_to(6, -240)], "x-10,yes")
      .contains("  Depot?    no, but a pullout did bring in another bus\n")
  })
}

test "a cancellation is named last, for the origin and for a bus that joins" with scenarios {
  with_tool(() => {
    buses = [
      bus("x", -10).unseen(),
      bus("z", 0).waits_at(5, 1080),
      bus("y", 5).unseen(),
      bus("a", 10).waits_at(1, 100).slow_to(2, 440),
      bus("b", 20),
    ]
    expect report_with_list(buses, "x-10,yes\ny5,").contains("""
        Origin    long stop at S1, after trip y5 was cancelled
                  Bus a on trip a10 stood from 07:15:00 to 07:16:40, 1m40s longer than timetabled.
                  The gap went from 10m00s to 8m20s.
                  More was lost later: slow running between S1 and S2.
                  Bus a on trip a10 lost 7m20s from 07:16:40 to 07:29:00.
                  Trip y5 was due to leave S1 at 07:10:00, and bus a was the next to leave, at 07:16:40.
        Joined    bus a was 1m00s behind bus z at S5
          due to  long stop at S5, after trip x-10 was cancelled
                  Bus z on trip z0 stood from 07:25:00 to 07:43:00, 18m00s longer than timetabled.
                  The gap went from 19m00s to 1m00s.
                  Trip x-10 was due to leave S5 at 07:15:00, and bus z was the next to leave, at 07:43:00.
        Depot?    can't tell, but a cancellation did bring in another bus
      """)
  })
}

// Trips a to d leave P ten minutes apart. Trip b doesn't run, and d catches c after its stop at Q.
const punctual_a = "a,1,P,,7:00\na,1,Q,7:05,7:05\na,1,R,7:10,7:10\na,1,S,7:15,\n"

const c_caught_by_d = "c,3,P,,7:20\nc,3,Q,7:25,7:34\nc,3,R,7:39,7:39\nc,3,S,7:44,\n"
  + "d,4,P,,7:30\nd,4,Q,7:35,7:35\nd,4,R,7:40,7:40\nd,4,S,7:45,\n"

fn four_trips() -> Text {
  List.filled_by(4, i => rows_along("7,out,{["a", "b", "c", "d"][i]}", "PQRS", 10 * i)).join("")
}

// The Depot? and Origin columns of the only episode.
fn answer_without_b(seen: Str, rows: Str = "b,yes", other_trips: Str = "") -> Text {
  write_day(four_trips() + other_trips, seen)
  result = run_with_list(rows)
  expect result.exit_code == 0 and result.stdout.starts_with("1 episode")
  result.stdout.lines()[4].words().list()[6..].join(" ")
}

test "a bunch is traced back to a cancelled trip, and its chart doesn't change" with scenarios {
  with_tool(() => {
    write_day(four_trips(), punctual_a + c_caught_by_d)
    expect run_with_list("b,yes", options: "").stdout == """
      1 episode of bunching (3 of 4 timetabled trips recorded, 1 cancelled).
      The depot started 1.

      #  Route  Bunched   Buses  Stops  Depot?  Origin
      1  7 out  07:35:00      2      3  yes     long stop at Q, after trip b was cancelled

      In a chart, the first bus to pass is on the left. = is a collapsed gap, + is a bus outside the
      episode, and a small letter or ~ is an estimate.

      Episode 1: route 7 out, 07:35:00 to 07:45:00

        Bunched   bus 4 was 1m00s behind bus 3 at Q
        Origin    long stop at Q, after trip b was cancelled
                  Bus 3 on trip c stood from 07:25:00 to 07:34:00, 9m00s longer than timetabled.
                  The gap went from 10m00s to 1m00s.
                  Trip b was due to leave Q at 07:15:00, and bus 3 was the next to leave, at 07:34:00.
        Depot?    yes

        Route 7 out
        A is bus 3 on trip c
        B is bus 4 on trip d

        Stop  First bus  Spacing (25s a column)     Gaps
        P     07:20:00   A.......................B  A 10m00s B
        Q     07:34:00   A=B                        A 1m00s B   ORIGIN A: long stop
        R     07:39:00   A=B                        A 1m00s B
        S     07:44:00   A=B                        A 1m00s B

      """
  })
}

test "the list's own answer is given, but not for slow running" with scenarios {
  with_tool(() => {
    seen = punctual_a + c_caught_by_d
    expect answer_without_b(seen, "b,no") == "no long stop at Q, after trip b was cancelled"
    expect answer_without_b(seen, "b,") == "can't tell long stop at Q, after trip b was cancelled"
    expect answer_without_b(seen.replace("7:25", "7:34")) == "no slow running between P and Q"
  })
}

test "a trip isn't covered if a bus left exactly --gap before it was due" with scenarios {
  with_tool(() => {
    expect answer_without_b("a,1,P,,7:08\na,1,Q,7:13,7:13\n" + c_caught_by_d) == "no long stop at Q"
    expect run_with_list("b,yes", "--gap 119s").stdout.contains("The depot started 1.")
    expect answer_without_b("a,1,P,,7:07:59\na,1,Q,7:12:59,7:12:59\n" + c_caught_by_d)
      == "yes long stop at Q, after trip b was cancelled"
  })
}

test "a cover that's in doubt isn't named, and doesn't blame the depot" with scenarios {
  with_tool(() => {
    seen = punctual_a + c_caught_by_d
    expect answer_without_b(seen.replace("7:05", "")) == "can't tell long stop at Q"
    expect answer_without_b(seen, other_trips: rows_along("7,out,e", "PQRS", 15))
      == "can't tell long stop at Q"
    expect answer_without_b(seen.replace("7:25,7:34", ","))
      == "can't tell cause not established (between P and R)"
    expect answer_without_b(seen.replace("7:05", ""), "b,no") == "no long stop at Q"
  })
}

test "a listed trip that was recorded in service isn't blamed, but one on the stand is"
    with scenarios {
  with_tool(() => {
    expect answer_without_b(punctual_a + c_caught_by_d + "b,2,P,7:05,\n")
      == "yes long stop at Q, after trip b was cancelled"
    write_day(four_trips(), punctual_a + c_caught_by_d + "b,2,P,,7:10\n")
    result = run_with_list("b,yes\nghost,no")
    expect result.exit_code == 1 and result.stdout.ends_with("  no      long stop at Q\n")
  })
}

test "drift behind three cancelled trips names the latest that's the depot's fault" with scenarios {
  with_tool(() => {
    var e = bus("e", 20)
    for call in 1..7 { e = e.waits_at(call, 40) }
    gone = [bus("b", 5), bus("c", 10), bus("d", 15)].map(each => each.unseen())
    expect report_with_list(
      gone + [bus("a", 0), e, bus("f", 25)],
      "b5,yes\nc10,YES\nd15,no\nb5,yes",
    )
      .starts_with("""
        1 episode of bunching (3 of 6 timetabled trips recorded, 3 cancelled).
        The depot started 1.

        #  Route       Bunched   Buses  Stops  Depot?  Origin
        1  7 outbound  07:55:00      2      2  yes     gradual drift, beginning at S2, after trip c10 was cancelled
        """)
  })
}

test "a bus that crept late behind a cancelled trip takes that into its next" with scenarios {
  with_tool(() => {
    var c = bus("c", 20)
    for call in 1..5 { c = c.waits_at(call, 60) }
    back = [bus("c", 55).inbound().starts_late(240), bus("d", 60).inbound()]
    expect report_with_list([bus("a", 0), bus("b", 10).unseen(), c] + back, "b10,yes").contains("""
        Origin    late from its last trip at S7, after trip b10 was cancelled
                  Bus c on trip c55 left at 07:59:00, 4m00s late.
                  The gap went from 5m00s to 1m00s.
                  Trip b10 was due to leave S2 at 07:20:00, and bus c was the next to leave, at 07:32:00.
        Depot?    yes
      """)
  })
}

test "--stop gives the time and the buses at that stop, and the rest from the episode"
    with scenarios {
  with_tool(() => {
    trips = rows_along("7,out,a", "PQRST", 0, spacing: 10)
      + rows_along("7,out,b", "PQRST", 10, spacing: 10)
      + rows_along("7,out,c", "PQRST", 20, spacing: 10)
    seen = rows_along("a,1", "PQRST", 9, spacing: 10)
      + rows_along("b,2", "PQRST", 10, spacing: 10)
      + "c,3,P,7:20,7:20\nc,3,Q,7:30,7:30\nc,3,R,7:36,7:36\nc,3,S,7:41,7:41\nc,3,T,7:51,7:51\n"
    (stop, time, buses) = each(("R", "07:30:00", 2), ("T", "07:50:00", 3))
    expect report_on_rows(trips, seen, "--stop {stop} --brief") == """
      1 episode of bunching at {stop} (3 of 3 timetabled trips recorded).
      The depot started 1.

      #  Route  Bunched   Buses  Stops  Depot?  Origin
      1  7 out  {time}      {buses}      5  yes     late pullout at P

      """
  })
}

// Each route has a bunch. Routes 7 and 9 cross at R.
fn three_route_report(options: Str) -> Text {
  trips = rows_along("7,out,a", "PQRS", 0, spacing: 10)
    + rows_along("7,out,b", "PQRS", 10, spacing: 10)
    + rows_along("9,out,c", "URV", 0)
    + rows_along("9,out,d", "URV", 10)
    + rows_along("5,out,e", "XYZ", 0)
    + rows_along("5,out,f", "XYZ", 10)
  seen = rows_along("a,1", "PQRS", 9, spacing: 10)
    + rows_along("b,2", "PQRS", 10, spacing: 10)
    + "c,3,U,7:00,7:00\nc,3,R,7:05,7:14\nc,3,V,7:19,7:19\n"
    + rows_along("d,4", "URV", 10)
    + rows_along("e,5", "XYZ", 8)
    + rows_along("f,6", "XYZ", 10)
  report_on_rows(trips, seen, options)
}

test "the bunches at a stop are numbered in the order that they passed it" with scenarios {
  with_tool(() => {
    expect three_route_report("--stop R --brief") == """
      2 episodes of bunching at R (6 of 6 timetabled trips recorded).
      The depot started 1.

      #  Route  Bunched   Buses  Stops  Depot?  Origin
      1  9 out  07:15:00      2      2  no      long stop at R
      2  7 out  07:30:00      2      4  yes     late pullout at P

      """
    expect three_route_report("--stop R").lines().filter(line => line.starts_with("Episode")) == [
      "Episode 1: route 9 out, 07:15:00 to 07:20:00",
      "Episode 2: route 7 out, 07:10:00 to 07:40:00",
    ]
  })
}

test "an episode that's listed at a stop has its whole account and chart" with scenarios {
  with_tool(() => {
    expect three_route_report("--stop V") == """
      1 episode of bunching at V (6 of 6 timetabled trips recorded).
      The depot started none.

      #  Route  Bunched   Buses  Stops  Depot?  Origin
      1  9 out  07:20:00      2      2  no      long stop at R

      In a chart, the first bus to pass is on the left. = is a collapsed gap, + is a bus outside the
      episode, and a small letter or ~ is an estimate.

      Episode 1: route 9 out, 07:15:00 to 07:20:00

        Bunched   bus 4 was 1m00s behind bus 3 at R
        Origin    long stop at R
                  Bus 3 on trip c stood from 07:05:00 to 07:14:00, 9m00s longer than timetabled.
                  The gap went from 10m00s to 1m00s.
        Depot?    no

        Route 9 out
        A is bus 3 on trip c
        B is bus 4 on trip d

        Stop  First bus  Spacing (25s a column)     Gaps
        U     07:00:00   A.......................B  A 10m00s B
        R     07:14:00   A=B                        A 1m00s B   ORIGIN A: long stop
        V     07:19:00   A=B                        A 1m00s B

      """
  })
}

test "a stop with no bunch says so, and one that doesn't exist is refused" with scenarios {
  with_tool(() => {
    expect three_route_report("--stop U")
      == "No bunching found at U (6 of 6 timetabled trips recorded).\n"
    expect three_route_report("--stop R --gap 59s")
      == "No bunching found at R (6 of 6 timetabled trips recorded).\n"
    expect run_on_day("--stop r")
      == CommandResult { exit_code: 2, stderr: "bunched: stop r isn't in the timetable\n" }
  })
}

test "with --route, a bunch has to be on that route as it passes the stop" with scenarios {
  with_tool(() => {
    expect three_route_report("--stop R --route 5")
      == "No bunching found at R (2 of 2 timetabled trips recorded).\n"

    write_change_of_route()
    expect run_on_day("--stop S2 --route 7").stdout
      == "No bunching found at S2 (2 of 2 timetabled trips recorded).\n"
    expect run_on_day("--stop S6 --route 8 --brief").stdout
      .ends_with("Origin\n1  8 inbound  07:55:00      2     10  no      long stop at S6\n")
  })
}

test "a bunch that's estimated at a stop keeps a cancellation from the other direction"
    with scenarios {
  with_tool(() => {
    seen = rows_along("a,1", "PQRS", 0)
      + "c,3,P,7:20,7:20\nc,3,Q,7:25,7:25\nc,3,R,7:30,7:39\nc,3,S,7:44,7:44\n"
      + rows_along("d,4", "PQRS", 30)
      + rows_along("e,3", "SRQP", 44)
      + "f,4,S,7:45,7:45\nf,4,R,7:50,7:50\nf,4,P,8:00,8:00\n"
    write_day(
      four_trips() + rows_along("7,in,e", "SRQP", 35) + rows_along("7,in,f", "SRQP", 45),
      seen,
    )
    expect run_with_list("b,yes\n", "--stop Q --brief").stdout == """
      1 episode of bunching at Q (5 of 6 timetabled trips recorded, 1 cancelled).
      The depot started 1.

      #  Route  Bunched   Buses  Stops  Depot?  Origin
      1  7 in   07:55:00      2      6  yes     long stop at R, after trip b was cancelled

      """
  })
}

test "a bunch that passes a stop both ways has two rows, but counts once" with scenarios {
  with_tool(() => {
    (a, b) = (bus("a", 0).starts_late(540), bus("b", 10))
    text = report_on([a, b, a.trip_back().starts_late(540), b.trip_back()], "--stop S4")
    expect text.count("\nEpisode ") == 1
    expect text.starts_with("""
      1 episode of bunching at S4 (4 of 4 timetabled trips recorded).
      The depot started 1.

      #  Route       Bunched   Buses  Stops  Depot?  Origin
      1  7 outbound  07:30:00      2     16  yes     late pullout at S0
      1  7 inbound   08:05:00      2     16  yes     late pullout at S0

      In a chart
      """)
  })
}

// Bus A goes out, in and out again, and bus B is due ten minutes behind it.
fn three_trips_each(route_of_b2: Str = "1") -> Text {
  rows_along("1,out,a1", "PQR", 0)
    + rows_along("1,in,a2", "RQP", 12)
    + rows_along("1,out,a3", "PQR", 24)
    + rows_along("1,out,b1", "PQR", 10)
    + rows_along("{route_of_b2},in,b2", "RQP", 22)
    + rows_along("1,out,b3", "PQR", 34)
}

// The records of one of those trips for each bus, with A nine minutes late.
fn close_on(trip: Int) -> (Text, Text) {
  (stops, minute) = (if trip == 2 { "RQP" } else { "PQR" }, 12 * (trip - 1))
  (rows_along("a{trip},A", stops, minute + 9), rows_along("b{trip},B", stops, minute + 10))
}

fn one_late_pullout(coverage: Str) -> Text {
  """
    1 episode of bunching ({coverage} timetabled trips recorded).
    The depot started 1.

    #  Route  Bunched   Buses  Stops  Depot?  Origin
    1  1 out  07:10:00      2      6  yes     late pullout at P

    """
}

test "a bunch counts once across a trip that's unrecorded, or on another route" with scenarios {
  with_tool(() => {
    ((a1, b1), (a2, b2), (a3, b3)) = (close_on(1), close_on(2), close_on(3))
    expect report_on_rows(three_trips_each(), a1 + b1 + each(a2, b2) + a3 + b3)
      == one_late_pullout("5 of 6")
    expect report_on_rows(three_trips_each(route_of_b2: "8"), a1 + b1 + a2 + b2 + a3 + b3)
      == one_late_pullout("6 of 6")
  })
}

test "and across a stray record between trips" with scenarios {
  with_tool(() => {
    ((a1, b1), (a2, b2)) = (close_on(1), close_on(2))
    trips = three_trips_each() + rows_along("9,out,z", "RXY", 0)
    expect report_on_rows(trips, a1 + b1 + "z,B,R,,7:21\n" + a2 + b2) == one_late_pullout("5 of 7")
  })
}

test "buses that are apart after an unrecorded trip may bunch anew" with scenarios {
  with_tool(() => {
    trips = rows_along("1,out,a1", "PQR", 0)
      + rows_along("1,in,a2", "RQP", 22)
      + rows_along("1,out,a3", "PQR", 40)
      + rows_along("1,out,b1", "PQR", 10)
      + rows_along("1,in,b2", "RQP", 32)
      + rows_along("1,out,b3", "PQR", 50)
    (a1, b1) = close_on(1)
    seen = rows_along("a2,A", "RQP", 22)
      + "a3,A,P,7:40,7:40\na3,A,Q,7:45,7:54\na3,A,R,7:59,7:59\n"
      + rows_along("b3,B", "PQR", 50)
    expect report_on_rows(trips, a1 + b1 + seen) == """
      2 episodes of bunching (5 of 6 timetabled trips recorded).
      The depot started 1.

      #  Route  Bunched   Buses  Stops  Depot?  Origin
      1  1 out  07:10:00      2      3  yes     late pullout at P
      2  1 out  07:55:00      2      2  no      long stop at Q

      """
  })
}

// Bus A pulls out seven minutes late and is caught at Q. It later stands for nine minutes at R.
fn caught_at_q(a_leaves_q: Str, b_leaves_q: Str) -> Text {
  seen = "a1,A,P,7:07,7:07\na1,A,Q,7:14,{a_leaves_q}\na1,A,R,7:19,7:28\na1,A,S,7:33,7:33\n"
    + "b1,B,P,7:10,7:10\nb1,B,Q,7:15,{b_leaves_q}\nb1,B,R,7:29,7:29\nb1,B,S,7:34,7:34\n"
  report_on_rows(rows_along("7,out,a1", "PQRS", 0) + rows_along("7,out,b1", "PQRS", 10), seen)
}

test "a missed departure doesn't put a bunch down to a stop that came after it" with scenarios {
  with_tool(() => {
    expect caught_at_q("7:14", "7:15")
      .ends_with("07:15:00      2      3  yes     late pullout at P\n")
    expect each(caught_at_q("", "7:15"), caught_at_q("7:14", "")) == """
      1 episode of bunching (2 of 2 timetabled trips recorded).
      The depot started none. For 1, the records can't tell.

      #  Route  Bunched   Buses  Stops  Depot?      Origin
      1  7 out  07:15:00      2      3  can't tell  cause not established (first seen in estimated times)

      """
  })
}

// Bus A works trip w, has only times on the stands on trip y, and then leaves nine minutes late.
fn seen_on_stands(w_minute: Int, y_minute: Int, stand_rows: Str) -> Text {
  (a1, b1) = close_on(1)
  trips = rows_along("1,out,w", "PQR", w_minute) + rows_along("1,in,y", "RQP", y_minute)
  seen = rows_along("w,A", "PQR", w_minute) + stand_rows + a1 + b1
  report_on_rows(trips + three_trips_each(), seen)
}

test "a bus that was seen on the stands of another trip didn't come from the depot" with scenarios {
  with_tool(() => {
    expect seen_on_stands(-70, -30, "y,A,R,6:30,\ny,A,P,,6:40\n") == """
      1 episode of bunching (3 of 8 timetabled trips recorded).
      The depot started none.

      #  Route  Bunched   Buses  Stops  Depot?  Origin
      1  1 out  07:10:00      2      3  no      late start at P

      """
    expect seen_on_stands(-80, -62, "y,A,R,5:58,\ny,A,P,,6:08\n")
      .ends_with("  yes     late pullout at P\n")
  })
}

// Bus A isn't recorded until Q, where it's nine minutes late and just ahead of bus B.
const first_seen_at_q = "a1,A,Q,7:14,7:14\na1,A,R,7:19,7:19\n"

fn before_q(answer: Str) -> Text { "  {answer}  cause not established (before Q)\n" }

test "a missed first stop leaves in doubt only a depot that may be at fault" with scenarios {
  with_tool(() => {
    // The minutes at which A's earlier trip is due and recorded.
    (due, seen, answer) =
      each((-20, -20, "no    "), (-12, -6, "can't tell"), (-90, -90, "can't tell"))
    trips = three_trips_each() + rows_along("1,in,x", "RQP", due)
    rows = first_seen_at_q + close_on(1).1
    expect report_on_rows(trips, rows_along("x,A", "RQP", seen) + rows).ends_with(before_q(answer))
    expect report_on_rows(trips, rows).ends_with(before_q("can't tell"))
  })
}

test "on a trip that isn't a pullout, only a cancellation leaves it in doubt" with scenarios {
  with_tool(() => {
    var trips = ""
    for (name, minute) in [("c", -20), ("d", -10), ("a1", 0), ("b1", 10)] {
      pullout = if name == "c" { "yes" } else { "" }
      trips.add(rows_along("1,out,{name}", "PQR", minute).replace("\n", ",{pullout}\n"))
    }

    seen = rows_along("c,C", "PQR", -20) + first_seen_at_q + close_on(1).1
    write_day(trips, seen, has_pullouts: true)
    (rows, answer) =
      each(("", "no    "), ("d,no", "no    "), ("d,yes", "can't tell"), ("d,", "can't tell"))
    expect run_with_list(rows).stdout.ends_with(before_q(answer))
  })
}

test "a shuttle that's one trip for over twelve hours has no invented bunch" with scenarios {
  with_tool(() => {
    laps = each(12, 13)
    stops = "PQR".repeat(laps)
    trips =
      rows_along("1,out,a1", stops, 0, spacing: 20) + rows_along("1,out,b1", stops, 10, spacing: 20)
    a1 = "a1,A,P,7:00,7:00\na1,A,Q,7:20,7:29\n" + rows_along("a1,A", stops[2..], 49, spacing: 20)
    expect report_on_rows(trips, a1 + rows_along("b1,B", stops, 10, spacing: 20)) == """
      1 episode of bunching (2 of 2 timetabled trips recorded).
      The depot started none.

      #  Route  Bunched   Buses  Stops  Depot?  Origin
      1  1 out  07:30:00      2     {3 * laps - 1}  no      long stop at Q

      """
  })
}
