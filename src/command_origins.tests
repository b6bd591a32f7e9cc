// Runs the command, to see which origin it names and what it answers for the depot.
import server/scenarios { CommandResult }
import ./fixtures { Bus, close_on, rows_along, three_trips_each, two_trips }
import ./main { report_on_rows, run_on_day, run_with_list, with_tool, write_day }

test "a small late pullout is the origin, and the long stop after it is named too" with scenarios {
  with_tool(() => {
    seen = "a1,A,P,7:02,7:02\na1,A,Q,7:07,7:14\na1,A,S,7:24,7:26\na1,A,T,7:31,7:31\n"
      + rows_along("b1,B", "PQRST", 10)
    expect report_on_rows(two_trips("PQRST"), seen, "") == """
      1 episode of bunching (2 of 2 timetabled trips recorded).
      The depot started 1.

      #  Route  Bunched   Buses  Stops  Depot?  Origin
      1  1 out  07:15:00      2      4  yes     late pullout at P

      In a chart, the first bus to pass is on the left. = is a collapsed gap, + is a bus outside the
      episode, and a small letter or ~ is an estimate.

      Episode 1: route 1 out, 07:15:00 to 07:31:00

        Bunched   bus B was 1m00s behind bus A at Q
        Origin    late pullout at P
                  Bus A on trip a1 left at 07:02:00, 2m00s late.
                  The gap went from 10m00s to 8m00s.
                  More was lost later: long stop at Q.
                  Bus A on trip a1 stood from 07:07:00 to 07:14:00, 7m00s longer than timetabled.
        Depot?    yes

        Route 1 out
        A is bus A on trip a1
        B is bus B on trip b1

        Stop  First bus  Spacing (20s a column)     Gaps
        P     07:02:00   A.......................B  A 8m00s B   ORIGIN A: late pullout
        Q     07:14:00   A==B                       A 1m00s B
        R     07:19:00~  a==B                       a ~1m00s B
        S     07:25:00   B==A                       B 1m00s A   B passes A
        T     07:30:00   B==A                       B 1m00s A

      """
  })
}

test "a follower that gains time is early only if it gets ahead of its time" with scenarios {
  with_tool(() => {
    trips = two_trips("PQR", spacing: 15)
      + rows_along("2,out,a2", "PQR", 60, spacing: 15)
      + rows_along("2,out,b2", "PQR", 70, spacing: 15)
    seen = rows_along("a1,A", "PQR", 9, spacing: 15)
      + "b1,B,P,7:19,7:19\n"
      + rows_along("b1,B", "QR", 25, spacing: 15)
      + rows_along("a2,C", "PQR", 60, spacing: 15)
      + "b2,D,P,8:10,8:10\n"
      + rows_along("b2,D", "QR", 76, spacing: 15)
    expect report_on_rows(trips, seen) == """
      2 episodes of bunching (4 of 4 timetabled trips recorded).
      The depot started none.

      #  Route  Bunched   Buses  Stops  Depot?  Origin
      1  1 out  07:25:00      2      2  no      follower making up time between P and Q
      2  2 out  08:16:00      2      2  no      early follower between P and Q

      """
  })
}

test "two possible origins establish no cause, and nor do estimates alone" with scenarios {
  with_tool(() => {
    trips =
      two_trips("PQRS") + rows_along("2,out,a2", "PQR", 60) + rows_along("2,out,b2", "PQR", 70)
    seen = rows_along("a1,A", "PQRS", 5, waits: [0, 540])
      + rows_along("b1,B", "RS", 25)
      + "a2,C,P,8:00,8:00\na2,C,R,8:28,8:28\n"
      + rows_along("b2,D", "PQR", 70)
    expect report_on_rows(trips, seen) == """
      2 episodes of bunching (4 of 4 timetabled trips recorded).
      The depot started none. For 2, the records can't tell.

      #  Route  Bunched   Buses  Stops  Depot?      Origin
      1  1 out  07:25:00      2      2  can't tell  cause not established (at P)
      2  2 out  08:15:00      2      1  can't tell  cause not established (seen only in estimated times)

      """
  })
}

// Bus 1 works trip a1 from P to S, a2 back again and perhaps a3. Bus 2 is due ten minutes behind it
// on b2 or b3, and keeps to time.
fn shuttle_report(later_trips: Str, seen: Str, options: Str) -> Text {
  trips = rows_along("7,out,a1", "PQRS", 0) + rows_along("7,in,a2", "SRQP", 20) + later_trips
  report_on_rows(trips, seen, options)
}

// After these records of a1, bus 1 leaves S nine minutes late, just ahead of bus 2.
fn bunch_at_terminal(first_trip: Str, options: Str = "--brief") -> Text {
  seen = "a2,1,S,,7:29\na2,1,R,7:34,7:34\na2,1,Q,7:39,7:39\na2,1,P,7:44,\n"
    + "b2,2,S,,7:30\nb2,2,R,7:35,7:35\nb2,2,Q,7:40,7:40\nb2,2,P,7:45,\n"
  shuttle_report(rows_along("7,in,b2", "SRQP", 30), first_trip + seen, options)
}

// The same, but bus 1 runs a2 alone, and bunches as it leaves P on a3.
fn bunch_a_trip_later(first_trip: Str, options: Str = "--brief") -> Text {
  seen = "a2,1,S,,7:29\na2,1,R,7:35,7:35\na2,1,Q,7:41,7:41\na2,1,P,7:47,\n"
    + "a3,1,P,,7:49\na3,1,Q,7:54,7:54\na3,1,R,7:59,7:59\na3,1,S,8:04,\n"
    + "b3,2,P,,7:50\nb3,2,Q,7:55,7:55\nb3,2,R,8:00,8:00\nb3,2,S,8:05,\n"
  trips = rows_along("7,out,a3", "PQRS", 40) + rows_along("7,out,b3", "PQRS", 50)
  shuttle_report(trips, first_trip + seen, options)
}

const late_as_far_as_r = "a1,1,P,,7:13\na1,1,Q,7:18,7:18\na1,1,R,7:23,7:23\n"
const on_time_as_far_as_r = "a1,1,P,,7:00\na1,1,Q,7:05,7:05\na1,1,R,7:10,7:10\n"

test "a missed arrival at the terminal doesn't clear the depot" with scenarios {
  with_tool(() => {
    unseen_pullout = "a1,1,Q,7:18,7:18\na1,1,R,7:23,7:23\n"
    expect bunch_at_terminal(each(late_as_far_as_r, unseen_pullout)) == """
      1 episode of bunching (3 of 3 timetabled trips recorded).
      The depot started none. For 1, the records can't tell.

      #  Route  Bunched   Buses  Stops  Depot?      Origin
      1  7 in   07:30:00      2      4  can't tell  cause not established (at S)

      """
  })
}

test "nor does one that's found by tracing back" with scenarios {
  with_tool(() => {
    expect bunch_a_trip_later(late_as_far_as_r) == """
      1 episode of bunching (4 of 4 timetabled trips recorded).
      The depot started none. For 1, the records can't tell.

      #  Route  Bunched   Buses  Stops  Depot?      Origin
      1  7 out  07:50:00      2      4  can't tell  late from its last trip at P

      """
  })
}

test "a missed arrival hides the cause, but a pullout on time clears the depot" with scenarios {
  with_tool(() => {
    long_stop = "a1,1,P,,7:00\na1,1,Q,7:05,7:18\na1,1,R,7:23,7:23\n"
    expect bunch_at_terminal(each(on_time_as_far_as_r, long_stop)) == """
      1 episode of bunching (3 of 3 timetabled trips recorded).
      The depot started none.

      #  Route  Bunched   Buses  Stops  Depot?  Origin
      1  7 in   07:30:00      2      4  no      cause not established (at S)

      """
  })
}

test "a bus that's recorded on its last trip for half the delay is late from it" with scenarios {
  with_tool(() => {
    came_in = late_as_far_as_r + "a1,1,S,7:28,\n"
    just_half = "a1,1,P,,7:14:30\na1,1,Q,7:19:30,7:19:30\na1,1,R,7:24:30,7:24:30\n"
    expect bunch_at_terminal(each(came_in, just_half)) == """
      1 episode of bunching (3 of 3 timetabled trips recorded).
      The depot started 1.

      #  Route  Bunched   Buses  Stops  Depot?  Origin
      1  7 in   07:30:00      2      4  yes     late from its last trip at S

      """
  })
}

test "a bus that's recorded coming in with time enough made a late start" with scenarios {
  with_tool(() => {
    expect bunch_at_terminal(on_time_as_far_as_r + "a1,1,S,7:15,\n") == """
      1 episode of bunching (3 of 3 timetabled trips recorded).
      The depot started none.

      #  Route  Bunched   Buses  Stops  Depot?  Origin
      1  7 in   07:30:00      2      4  no      late start at S

      """
  })
}

test "the account of a missed arrival says what was recorded on either side of it" with scenarios {
  with_tool(() => {
    at_terminal = bunch_at_terminal(late_as_far_as_r, "")
    expect at_terminal.contains("ORIGIN A: cause not established\n")
    expect at_terminal.contains("""
      Episode 1: route 7 in, 07:30:00 to 07:45:00

        Bunched   bus 2 was 1m00s behind bus 1 at S
        Origin    cause not established (at S)
                  Bus 1 on trip a2 left at 07:29:00, 9m00s late.
                  It wasn't recorded coming in.
                  It was last recorded at R on trip a1, at 07:23:00, 13m00s late.
                  The gap went from 10m00s to 1m00s.
        Depot?    can't tell
      """)
    expect bunch_a_trip_later(late_as_far_as_r, "").contains("""
      Episode 1: route 7 out, 07:50:00 to 08:05:00

        Bunched   bus 2 was 1m00s behind bus 1 at P
        Origin    late from its last trip at P
                  Bus 1 on trip a3 left at 07:49:00, 9m00s late.
                  The gap went from 10m00s to 1m00s.
                  Behind that: cause not established (at S).
                  Bus 1 on trip a2 left at 07:29:00, 9m00s late.
                  It wasn't recorded coming in.
                  It was last recorded at R on trip a1, at 07:23:00, 13m00s late.
        Depot?    can't tell
      """)
  })
}

// The same shuttle with its stops two minutes apart. Bus 1 turns short between a1 and a2.
fn short_turn_report(later_trips: Str, seen: Str, options: Str = "--brief") -> Text {
  trips =
    rows_along("7,out,a1", "PQRS", 0, spacing: 2) + rows_along("7,in,a2", "SRQP", 7, spacing: 2)
  report_on_rows(trips + later_trips, seen, options)
}

const late_through_turn = "a1,1,P,,7:13\na1,1,Q,7:15,7:15\na1,1,R,7:17,\n"
  + "a2,1,R,,7:18\na2,1,Q,7:20,7:20\na2,1,P,7:22,\n"

const punctual_b2 = "b2,2,S,,7:17\nb2,2,R,7:19,7:19\nb2,2,Q,7:21,7:21\nb2,2,P,7:23,\n"

test "turning a late bus short doesn't clear the depot" with scenarios {
  with_tool(() => {
    b2 = rows_along("7,in,b2", "SRQP", 17, spacing: 2)
    expect short_turn_report(b2, late_through_turn + punctual_b2) == """
      1 episode of bunching (3 of 3 timetabled trips recorded).
      The depot started 1.

      #  Route  Bunched   Buses  Stops  Depot?  Origin
      1  7 in   07:19:00      2      3  yes     early turnaround at R

      """
    expect short_turn_report(b2, late_through_turn + punctual_b2, "").contains("""
      Episode 1: route 7 in, 07:19:00 to 07:23:00

        Bunched   bus 2 was 1m00s behind bus 1 at R
        Origin    early turnaround at R
                  Bus 1 on trip a2 had turned short, and joined the route at 07:18:00, 9m00s late.
                  The gap went from 10m00s to 1m00s.
                  Behind that: late pullout at P.
                  Bus 1 on trip a1 left at 07:13:00, 13m00s late.
        Depot?    yes
      """)
  })
}

test "nor does a turn that's found by tracing back" with scenarios {
  with_tool(() => {
    trips = rows_along("7,out,a3", "PQRS", 15, spacing: 2)
      + rows_along("7,out,b3", "PQRS", 24, spacing: 2)
    seen = "a3,1,P,,7:23\na3,1,Q,7:25,7:25\na3,1,R,7:27,7:27\na3,1,S,7:29,\n"
      + "b3,2,P,,7:24\nb3,2,Q,7:26,7:26\nb3,2,R,7:28,7:28\nb3,2,S,7:30,\n"
    expect short_turn_report(trips, late_through_turn + seen) == """
      1 episode of bunching (4 of 4 timetabled trips recorded).
      The depot started 1.

      #  Route  Bunched   Buses  Stops  Depot?  Origin
      1  7 out  07:24:00      2      4  yes     late from its last trip at P

      """
  })
}

test "a bus that was held where it turned isn't late because of the depot" with scenarios {
  with_tool(() => {
    seen = "a1,1,P,,7:05\na1,1,Q,7:07,7:07\na1,1,R,7:09,\n"
      + "a2,1,R,7:10,7:18\na2,1,Q,7:20,7:20\na2,1,P,7:22,\n"
    expect short_turn_report(rows_along("7,in,b2", "SRQP", 17, spacing: 2), seen + punctual_b2)
      == """
        1 episode of bunching (3 of 3 timetabled trips recorded).
        The depot started none.

        #  Route  Bunched   Buses  Stops  Depot?  Origin
        1  7 in   07:19:00      2      3  no      early turnaround at R

        """
  })
}

test "a late bus that's next recorded beyond its turn leaves the depot in doubt" with scenarios {
  with_tool(() => {
    seen = "a1,1,P,,7:09\na1,1,Q,7:11,7:11\na1,1,R,7:13,\na2,1,Q,,7:17\na2,1,P,7:19,\n"
      + "b2,2,S,,7:14\nb2,2,R,7:16,7:16\nb2,2,Q,7:18,7:18\nb2,2,P,7:20,\n"
    expect short_turn_report(rows_along("7,in,b2", "SRQP", 14, spacing: 2), seen) == """
      1 episode of bunching (3 of 3 timetabled trips recorded).
      The depot started none. For 1, the records can't tell.

      #  Route  Bunched   Buses  Stops  Depot?      Origin
      1  7 in   07:18:00      2      2  can't tell  early turnaround at Q

      """
  })
}

// Bus A pulls out seven minutes late and is caught at Q. It later stands for nine minutes at R.
fn caught_at_q(a_leaves_q: Str, b_leaves_q: Str) -> Text {
  seen = "a1,A,P,7:07,7:07\na1,A,Q,7:14,{a_leaves_q}\na1,A,R,7:19,7:28\na1,A,S,7:33,7:33\n"
    + "b1,B,P,7:10,7:10\nb1,B,Q,7:15,{b_leaves_q}\nb1,B,R,7:29,7:29\nb1,B,S,7:34,7:34\n"
  report_on_rows(rows_along("7,out,a1", "PQRS", 0) + rows_along("7,out,b1", "PQRS", 10), seen)
}

test "a missed departure doesn't put a bunch down to a stop that came after it" with scenarios {
  with_tool(() => {
    expect caught_at_q("7:14", "7:15")
      .ends_with("07:15:00      2      3  yes     late pullout at P\n")
    expect each(caught_at_q("", "7:15"), caught_at_q("7:14", "")) == """
      1 episode of bunching (2 of 2 timetabled trips recorded).
      The depot started none. For 1, the records can't tell.

      #  Route  Bunched   Buses  Stops  Depot?      Origin
      1  7 out  07:15:00      2      3  can't tell  cause not established (first seen in estimated times)

      """
  })
}

// Bus A works trip w, has only times on the stands on trip y, and then leaves nine minutes late.
fn seen_on_stands(w_minute: Int, y_minute: Int, stand_rows: Str) -> Text {
  (a1, b1) = close_on(1)
  trips = rows_along("1,out,w", "PQR", w_minute) + rows_along("1,in,y", "RQP", y_minute)
  seen = rows_along("w,A", "PQR", w_minute) + stand_rows + a1 + b1
  report_on_rows(trips + three_trips_each(), seen)
}

test "a bus that was seen on the stands of another trip didn't come from the depot" with scenarios {
  with_tool(() => {
    expect seen_on_stands(-70, -30, "y,A,R,6:30,\ny,A,P,,6:40\n") == """
      1 episode of bunching (3 of 8 timetabled trips recorded).
      The depot started none.

      #  Route  Bunched   Buses  Stops  Depot?  Origin
      1  1 out  07:10:00      2      3  no      late start at P

      """
    expect seen_on_stands(-80, -62, "y,A,R,5:58,\ny,A,P,,6:08\n")
      .ends_with("  yes     late pullout at P\n")
  })
}

// Trip x ends at P nearly two hours before trip a leaves there, and its bus stands there in
// between. Returns the timetable's rows, with their pullouts marked, and the records.
fn long_stand(route: Int, buses: (Text, Text), is_a_marked: Bool) -> (Text, Text) {
  minute = 60 * (route - 1)
  trips = with_pullout(rows_along("{route},in,x{route}", "RQP", minute - 120), true)
    + with_pullout(rows_along("{route},out,a{route}", "PQR", minute), is_a_marked)
    + with_pullout(rows_along("{route},out,b{route}", "PQR", minute + 10), true)
  seen = rows_along("x{route},{buses.0}", "RQP", minute - 120)
    + rows_along("a{route},{buses.0}", "PQR", minute - 108, waits: [117 * 60])
    + rows_along("b{route},{buses.1}", "PQR", minute + 10)
  (trips, seen)
}

// Adds the pullout column to one trip's rows.
fn with_pullout(rows: Str, is_marked: Bool) -> Text {
  (first, rest) = rows.cut('\n')
  "{first},{if is_marked { "yes" } else { "" }}\n{(rest else "").replace("\n", ",\n")}"
}

test "a long stand is taken for the depot's only before a marked pullout" with scenarios {
  with_tool(() => {
    marked = long_stand(1, ("A", "B"), is_a_marked: true)
    unmarked = long_stand(2, ("C", "D"), is_a_marked: false)
    write_day(marked.0 + unmarked.0, marked.1 + unmarked.1, has_pullouts: true)
    expect run_on_day("--brief") == CommandResult {
      stdout: """
        2 episodes of bunching (6 of 6 timetabled trips recorded).
        The depot started 1.

        #  Route  Bunched   Buses  Stops  Depot?  Origin
        1  1 out  07:10:00      2      3  yes     late pullout at P
        2  2 out  08:10:00      2      3  no      late start at P

        """,
    }
  })
}

// Bus A isn't recorded until Q, where it's nine minutes late and just ahead of bus B.
const first_seen_at_q = "a1,A,Q,7:14,7:14\na1,A,R,7:19,7:19\n"

fn before_q(answer: Str) -> Text { "  {answer}  cause not established (before Q)\n" }

test "a missed first stop leaves in doubt only a depot that may be at fault" with scenarios {
  with_tool(() => {
    // The minutes at which A's earlier trip is due and recorded.
    (due, seen, answer) =
      each((-20, -20, "no    "), (-12, -6, "can't tell"), (-90, -90, "can't tell"))
    trips = three_trips_each() + rows_along("1,in,x", "RQP", due)
    rows = first_seen_at_q + close_on(1).1
    expect report_on_rows(trips, rows_along("x,A", "RQP", seen) + rows).ends_with(before_q(answer))
    expect report_on_rows(trips, rows).ends_with(before_q("can't tell"))
  })
}

test "on a trip that isn't a pullout, only a cancellation leaves it in doubt" with scenarios {
  with_tool(() => {
    var trips = ""
    for (name, minute) in [("c", -20), ("d", -10), ("a1", 0), ("b1", 10)] {
      trips.add(with_pullout(rows_along("1,out,{name}", "PQR", minute), name == "c"))
    }

    seen = rows_along("c,C", "PQR", -20) + first_seen_at_q + close_on(1).1
    write_day(trips, seen, has_pullouts: true)
    (rows, answer) =
      each(("", "no    "), ("d,no", "no    "), ("d,yes", "can't tell"), ("d,", "can't tell"))
    expect run_with_list(rows).stdout.ends_with(before_q(answer))
  })
}
