// Runs the command with --route and --stop.
import server/scenarios { CommandResult }
import ./fixtures { Bus, bus, record_rows, rows_along, timetable_rows }
import ./main { report_on, report_on_rows, run_on_day, with_tool, write_day }

test "--route shows one route, and refuses one that doesn't exist" with scenarios {
  with_tool(() => {
    buses = [bus("a", 0).starts_late(540), bus("b", 10)]
    expect report_on(buses, "--route 7").contains("The depot started 1.")
    write_day(timetable_rows(buses) + "8,,z,S0,,7:00\n", record_rows(buses))
    expect run_on_day("--route 8")
      == CommandResult { stdout: "No bunching found (0 of 1 timetabled trip recorded).\n" }
    expect run_on_day("--route 9")
      == CommandResult { exit_code: 2, stderr: "bunched: route 9 isn't in the timetable\n" }
  })
}

// Two buses bunch on route 7, and stay together as they come back on route 8.
fn write_change_of_route() {
  (a, b) = (bus("a", 0).waits_at(6, 540), bus("b", 10))
  buses = [a, b, a.trip_back().starts_late(540), b.trip_back()]
  write_day(timetable_rows(buses).replace("7,inbound", "8,inbound"), record_rows(buses))
}

test "a bunch that goes on to another route is counted whole, and shown for both" with scenarios {
  with_tool(() => {
    write_change_of_route()
    expect run_on_day("--brief --route {each(7, 8)}").stdout
      .ends_with("\n1  7 outbound  07:40:00      2     10  no      long stop at S6\n")
  })
}

test "--stop gives the time and the buses at that stop, and the rest from the episode"
    with scenarios {
  with_tool(() => {
    trips = rows_along("7,out,a", "PQRST", 0, spacing: 10)
      + rows_along("7,out,b", "PQRST", 10, spacing: 10)
      + rows_along("7,out,c", "PQRST", 20, spacing: 10)
    seen = rows_along("a,1", "PQRST", 9, spacing: 10)
      + rows_along("b,2", "PQRST", 10, spacing: 10)
      + "c,3,P,7:20,7:20\nc,3,Q,7:30,7:30\nc,3,R,7:36,7:36\nc,3,S,7:41,7:41\nc,3,T,7:51,7:51\n"
    (stop, time, buses) = each(("R", "07:30:00", 2), ("T", "07:50:00", 3))
    expect report_on_rows(trips, seen, "--stop {stop} --brief") == """
      1 episode of bunching at {stop} (3 of 3 timetabled trips recorded).
      The depot started 1.

      #  Route  Bunched   Buses  Stops  Depot?  Origin
      1  7 out  {time}      {buses}      5  yes     late pullout at P

      """
  })
}

// Each route has a bunch. Routes 7 and 9 cross at R.
fn three_route_report(options: Str) -> Text {
  trips = rows_along("7,out,a", "PQRS", 0, spacing: 10)
    + rows_along("7,out,b", "PQRS", 10, spacing: 10)
    + rows_along("9,out,c", "URV", 0)
    + rows_along("9,out,d", "URV", 10)
    + rows_along("5,out,e", "XYZ", 0)
    + rows_along("5,out,f", "XYZ", 10)
  seen = rows_along("a,1", "PQRS", 9, spacing: 10)
    + rows_along("b,2", "PQRS", 10, spacing: 10)
    + "c,3,U,7:00,7:00\nc,3,R,7:05,7:14\nc,3,V,7:19,7:19\n"
    + rows_along("d,4", "URV", 10)
    + rows_along("e,5", "XYZ", 8)
    + rows_along("f,6", "XYZ", 10)
  report_on_rows(trips, seen, options)
}

test "the bunches at a stop are numbered in the order that they passed it" with scenarios {
  with_tool(() => {
    expect three_route_report("--stop R --brief") == """
      2 episodes of bunching at R (6 of 6 timetabled trips recorded).
      The depot started 1.

      #  Route  Bunched   Buses  Stops  Depot?  Origin
      1  9 out  07:15:00      2      2  no      long stop at R
      2  7 out  07:30:00      2      4  yes     late pullout at P

      """
    expect three_route_report("--stop R").lines().filter(line => line.starts_with("Episode")) == [
      "Episode 1: route 9 out, 07:15:00 to 07:20:00",
      "Episode 2: route 7 out, 07:10:00 to 07:40:00",
    ]
  })
}

test "an episode that's listed at a stop has its whole account and chart" with scenarios {
  with_tool(() => {
    expect three_route_report("--stop V") == """
      1 episode of bunching at V (6 of 6 timetabled trips recorded).
      The depot started none.

      #  Route  Bunched   Buses  Stops  Depot?  Origin
      1  9 out  07:20:00      2      2  no      long stop at R

      In a chart, the first bus to pass is on the left. = is a collapsed gap, + is a bus outside the
      episode, and a small letter or ~ is an estimate.

      Episode 1: route 9 out, 07:15:00 to 07:20:00

        Bunched   bus 4 was 1m00s behind bus 3 at R
        Origin    long stop at R
                  Bus 3 on trip c stood from 07:05:00 to 07:14:00, 9m00s longer than timetabled.
                  The gap went from 10m00s to 1m00s.
        Depot?    no

        Route 9 out
        A is bus 3 on trip c
        B is bus 4 on trip d

        Stop  First bus  Spacing (25s a column)     Gaps
        U     07:00:00   A.......................B  A 10m00s B
        R     07:14:00   A=B                        A 1m00s B   ORIGIN A: long stop
        V     07:19:00   A=B                        A 1m00s B

      """
  })
}

test "a stop with no bunch says so, and one that doesn't exist is refused" with scenarios {
  with_tool(() => {
    expect three_route_report("--stop U")
      == "No bunching found at U (6 of 6 timetabled trips recorded).\n"
    expect three_route_report("--stop R --gap 59s")
      == "No bunching found at R (6 of 6 timetabled trips recorded).\n"
    expect run_on_day("--stop r")
      == CommandResult { exit_code: 2, stderr: "bunched: stop r isn't in the timetable\n" }
  })
}

test "with --route, a bunch has to be on that route as it passes the stop" with scenarios {
  with_tool(() => {
    expect three_route_report("--stop R --route 5")
      == "No bunching found at R (2 of 2 timetabled trips recorded).\n"

    write_change_of_route()
    expect run_on_day("--stop S2 --route 7").stdout
      == "No bunching found at S2 (2 of 2 timetabled trips recorded).\n"
    expect run_on_day("--stop S6 --route 8 --brief").stdout
      .ends_with("Origin\n1  8 inbound  07:55:00      2     10  no      long stop at S6\n")
  })
}

test "a bunch that passes a stop both ways has two rows, but counts once" with scenarios {
  with_tool(() => {
    (a, b) = (bus("a", 0).starts_late(540), bus("b", 10))
    text = report_on([a, b, a.trip_back().starts_late(540), b.trip_back()], "--stop S4")
    expect text.count("\nEpisode ") == 1
    expect text.starts_with("""
      1 episode of bunching at S4 (4 of 4 timetabled trips recorded).
      The depot started 1.

      #  Route       Bunched   Buses  Stops  Depot?  Origin
      1  7 outbound  07:30:00      2     16  yes     late pullout at S0
      1  7 inbound   08:05:00      2     16  yes     late pullout at S0

      In a chart
      """)
  })
}
