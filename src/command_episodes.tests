// Runs the command, to see what it counts as one episode.
import server/scenarios
import ./fixtures { Bus, bus, close_on, rows_along, three_trips_each, two_trips }
import ./main { report_on, report_on_rows, with_tool }

test "three buses at once are one episode, with the cause of each meeting" with scenarios {
  with_tool(() => {
    buses = [
      bus("a", 0).waits_at(5, 540),
      bus("b", 10),
      bus("c", 20).starts_late(-90).slow_to(6, -200).slow_to(7, -250),
    ]
    expect report_on(buses).starts_with("""
      1 episode of bunching (3 of 3 timetabled trips recorded).
      The depot started none.

      #  Route       Bunched   Buses  Stops  Depot?  Origin
      1  7 outbound  07:35:00      3      3  no      long stop at S5

      In a chart, the first bus to pass is on the left. = is a collapsed gap, + is a bus outside the
      episode, and a small letter or ~ is an estimate.

      Episode 1: route 7 outbound, 07:35:00 to 07:46:00

        Bunched   bus b was 1m00s behind bus a at S5
        Origin    long stop at S5
                  Bus a on trip a0 stood from 07:25:00 to 07:34:00, 9m00s longer than timetabled.
                  The gap went from 10m00s to 1m00s.
        Joined    bus c was 1m00s behind bus b at S7
          due to  early follower from the depot at S0
                  Bus c on trip c20 left at 07:18:30, 1m30s early.
                  The gap went from 10m00s to 8m30s.
                  More was lost later: early follower between S6 and S7.
                  Bus c on trip c20 gained 4m10s from 07:45:10 to 07:46:00.
        Depot?    no, but a pullout did bring in another bus
      """)
  })
}

// Each bus runs from P to R, five minutes a stop. It has the minute at which it's due to start, and
// the seconds that it loses at P and at Q.
fn three_stop_report(buses: [(Int, Int, Int)]) -> Text {
  var trips = "", seen = ""
  for name, (minute, at_p, at_q) in buses {
    trips.add(rows_along("7,out,t{name}", "PQR", minute))
    seen.add(rows_along("t{name},{name}", "PQR", minute, late: at_p, waits: [0, at_q]))
  }

  report_on_rows(trips, seen)
}

test "on a two-minute headway, bunches twenty minutes apart are two episodes" with scenarios {
  with_tool(() => {
    punctual = List.filled_by(14, index => (2 * index + 2, 0, 0))
    expect three_stop_report([(0, 0, 210)] + punctual + [(30, -210, 0)]) == """
      2 episodes of bunching (16 of 16 timetabled trips recorded).
      The depot started 1.

      #  Route  Bunched   Buses  Stops  Depot?  Origin
      1  7 out  07:09:00      2      2  no      long stop at Q
      2  7 out  07:26:30      2      3  yes     early follower from the depot at P

      """
  })
}

test "a planned string joins two collapsed gaps that are exactly --gap apart" with scenarios {
  with_tool(() => {
    ahead = [(0, 540, 0), (10, 0, 0), (11, 0, 0)]
    expect three_stop_report(ahead + [(12, 0, 0), (20, -420, 0)]) == """
      1 episode of bunching (5 of 5 timetabled trips recorded).
      The depot started 1.

      #  Route  Bunched   Buses  Stops  Depot?  Origin
      1  7 out  07:10:00      4      3  yes     late pullout at P

      """
    expect three_stop_report(ahead + [(12, 1, 0), (20, -420, 0)]).starts_with("2 episodes")
  })
}

test "a bunch is one episode when a bus is replaced, and the new bus joins it" with scenarios {
  with_tool(() => {
    trips = rows_along("7,out,a", "PQRSTU", 0) + rows_along("7,out,b", "PQRSTU", 10)
    seen = "a,1,P,,7:09\na,1,Q,7:14,7:14\na,1,R,7:19,\n"
      + "a,3,R,,7:19\na,3,S,7:24,7:24\na,3,T,7:29,7:29\na,3,U,7:34,\n"
      + "b,2,P,,7:10\nb,2,Q,7:15,7:15\nb,2,R,7:20,7:20\n"
      + "b,2,S,7:25,7:25\nb,2,T,7:30,7:30\nb,2,U,7:35,\n"
    expect report_on_rows(trips, seen) == """
      1 episode of bunching (2 of 2 timetabled trips recorded).
      The depot started 1.

      #  Route  Bunched   Buses  Stops  Depot?  Origin
      1  7 out  07:10:00      3      6  yes     late pullout at P

      """
    expect report_on_rows(trips, seen, "")
      .contains("  Joined    bus 2 was 1m00s behind bus 3 at R\n")
  })
}

fn one_late_pullout(coverage: Str) -> Text {
  """
    1 episode of bunching ({coverage} timetabled trips recorded).
    The depot started 1.

    #  Route  Bunched   Buses  Stops  Depot?  Origin
    1  1 out  07:10:00      2      6  yes     late pullout at P

    """
}

test "a bunch counts once across a trip that's unrecorded, or on another route" with scenarios {
  with_tool(() => {
    ((a1, b1), (a2, b2), (a3, b3)) = (close_on(1), close_on(2), close_on(3))
    expect report_on_rows(three_trips_each(), a1 + b1 + each(a2, b2) + a3 + b3)
      == one_late_pullout("5 of 6")
    expect report_on_rows(three_trips_each(route_of_b2: "8"), a1 + b1 + a2 + b2 + a3 + b3)
      == one_late_pullout("6 of 6")
  })
}

test "and across a stray record between trips" with scenarios {
  with_tool(() => {
    ((a1, b1), (a2, b2)) = (close_on(1), close_on(2))
    trips = three_trips_each() + rows_along("9,out,z", "RXY", 0)
    expect report_on_rows(trips, a1 + b1 + "z,B,R,,7:21\n" + a2 + b2) == one_late_pullout("5 of 7")
  })
}

test "buses that are apart after an unrecorded trip may bunch anew" with scenarios {
  with_tool(() => {
    trips = rows_along("1,out,a1", "PQR", 0)
      + rows_along("1,in,a2", "RQP", 22)
      + rows_along("1,out,a3", "PQR", 40)
      + rows_along("1,out,b1", "PQR", 10)
      + rows_along("1,in,b2", "RQP", 32)
      + rows_along("1,out,b3", "PQR", 50)
    (a1, b1) = close_on(1)
    seen = rows_along("a2,A", "RQP", 22)
      + "a3,A,P,7:40,7:40\na3,A,Q,7:45,7:54\na3,A,R,7:59,7:59\n"
      + rows_along("b3,B", "PQR", 50)
    expect report_on_rows(trips, a1 + b1 + seen) == """
      2 episodes of bunching (5 of 6 timetabled trips recorded).
      The depot started 1.

      #  Route  Bunched   Buses  Stops  Depot?  Origin
      1  1 out  07:10:00      2      3  yes     late pullout at P
      2  1 out  07:55:00      2      2  no      long stop at Q

      """
  })
}

test "trips that are scheduled together end a bunch only if it's recorded apart" with scenarios {
  with_tool(() => {
    // Each trip's stops, the minute at which it's due, and how late it runs on each route.
    duties = [
      ("a", "PQR", 0, [9, 9]),
      ("b", "PQR", 10, [0, 0]),
      ("c", "RQP", 21, [0, 0]),
      ("d", "RQP", 22, [0, 5]),
      ("e", "PQR", 33, [9, 9]),
      ("f", "PQR", 43, [0, 0]),
    ]
    var trips = "", seen = ""
    for route, buses in [["A", "B"], ["C", "D"]] {
      for index, (name, stops, minute, late) in duties {
        (trip, due) = ("{name}{route + 1}", 120 * route + minute)
        direction = if stops == "PQR" { "out" } else { "in" }
        trips.add(rows_along("{route + 1},{direction},{trip}", stops, due))
        seen.add(rows_along("{trip},{buses[index % 2]}", stops, due + late[route]))
      }
    }

    expect report_on_rows(trips, seen) == """
      3 episodes of bunching (12 of 12 timetabled trips recorded).
      The depot started 2.

      #  Route  Bunched   Buses  Stops  Depot?  Origin
      1  1 out  07:10:00      2      6  yes     late pullout at P
      2  2 out  09:10:00      2      3  yes     late pullout at P
      3  2 out  09:43:00      2      3  no      late start at P

      """
  })
}

test "two buses that are due to meet at their last stop aren't bunched before it" with scenarios {
  with_tool(() => {
    trips = rows_along("1,out,a1", "PQR", 0, spacing: 9) + rows_along("1,out,b1", "PQR", 10)
    expect report_on_rows(trips, rows_along("a1,A", "PQR", 9) + rows_along("b1,B", "PQR", 10), "")
      == "No bunching found (2 of 2 timetabled trips recorded).\n"
  })
}

test "a shuttle that's one trip for over twelve hours has no invented bunch" with scenarios {
  with_tool(() => {
    laps = each(12, 13)
    stops = "PQR".repeat(laps)
    trips = two_trips(stops, spacing: 20)
    a1 = "a1,A,P,7:00,7:00\na1,A,Q,7:20,7:29\n" + rows_along("a1,A", stops[2..], 49, spacing: 20)
    expect report_on_rows(trips, a1 + rows_along("b1,B", stops, 10, spacing: 20)) == """
      1 episode of bunching (2 of 2 timetabled trips recorded).
      The depot started none.

      #  Route  Bunched   Buses  Stops  Depot?  Origin
      1  1 out  07:30:00      2     {3 * laps - 1}  no      long stop at Q

      """
  })
}
