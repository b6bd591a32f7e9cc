// Runs the command with --cancelled.
import server/scenarios { CommandResult }
import ./fixtures { Bus, bus, rows_along }
import ./main {
  report_on, run_with_list, small_seen, small_trips, with_tool, write_day, write_list,
}

test "the first line counts the cancelled trips of the routes that are shown" with scenarios {
  with_tool(() => {
    write_day(small_trips + "8,out,b,Mill,,7:10\n8,out,b,Park,7:15,\n", small_seen)
    (rows, options, counts) = each(
      ("b,no\n", "", "1 of 2 timetabled trips recorded, 1 cancelled"),
      ("", "", "1 of 2 timetabled trips recorded, 0 cancelled"),
      ("b,no\n", "--route 7", "1 of 1 timetabled trip recorded, 0 cancelled"),
      ("b,no\n", "--route 8", "0 of 1 timetabled trip recorded, 1 cancelled"),
    )
    expect run_with_list(rows, options)
      == CommandResult { stdout: "No bunching found ({counts}).\n" }
  })
}

test "a cancellation that's set aside exits with 1, and a bad list with 2" with scenarios {
  with_tool(() => {
    expect run_with_list("a,yes\n") == CommandResult {
      exit_code: 1,
      stdout: "No bunching found (1 of 1 timetabled trip recorded, 0 cancelled).\n",
      stderr: "bunched: cancelled.csv:2: set aside: trip a was recorded in service\n",
    }

    expect run_with_list("b,yes\nb,no\n") == CommandResult {
      exit_code: 2,
      stderr: "bunched: cancelled.csv:3: trip b has two different answers\n",
    }
  })
}

fn report_with_list(buses: [Bus], rows: Str) -> Text {
  write_list(rows)
  report_on(buses, "--cancelled cancelled.csv")
}

test "a cancellation that brings in another bus is mentioned, unless a pullout did too"
    with scenarios {
  with_tool(() => {
    buses = [
      bus("x", -10).unseen(),
      bus("z", 0).waits_at(5, 1080),
      bus("a", 10).slow_to(1, 540),
      bus("b", 20),
    ]
    expect report_with_list(buses, "x-10,yes")
      .contains("  Depot?    no, but a cancellation did bring in another bus\n")
    expect report_with_list(buses, "x-10,").contains("  Depot?    no\n")
    expect report_with_list(buses + [bus("c", 30).starts_late(-300).slow_to(6, -240)], "x-10,yes")
      .contains("  Depot?    no, but a pullout did bring in another bus\n")
  })
}

test "a cancellation is named last, for the origin and for a bus that joins" with scenarios {
  with_tool(() => {
    buses = [
      bus("x", -10).unseen(),
      bus("z", 0).waits_at(5, 1080),
      bus("y", 5).unseen(),
      bus("a", 10).waits_at(1, 100).slow_to(2, 440),
      bus("b", 20),
    ]
    expect report_with_list(buses, "x-10,yes\ny5,").contains("""
        Origin    long stop at S1, after trip y5 was cancelled
                  Bus a on trip a10 stood from 07:15:00 to 07:16:40, 1m40s longer than timetabled.
                  The gap went from 10m00s to 8m20s.
                  More was lost later: slow running between S1 and S2.
                  Bus a on trip a10 lost 7m20s from 07:16:40 to 07:29:00.
                  Trip y5 was due to leave S1 at 07:10:00, and bus a was the next to leave, at 07:16:40.
        Joined    bus a was 1m00s behind bus z at S5
          due to  long stop at S5, after trip x-10 was cancelled
                  Bus z on trip z0 stood from 07:25:00 to 07:43:00, 18m00s longer than timetabled.
                  The gap went from 19m00s to 1m00s.
                  Trip x-10 was due to leave S5 at 07:15:00, and bus z was the next to leave, at 07:43:00.
        Depot?    can't tell, but a cancellation did bring in another bus
      """)
  })
}

// Trips a to d leave P ten minutes apart. Trip b doesn't run, and d catches c after its stop at Q.
const punctual_a = "a,1,P,,7:00\na,1,Q,7:05,7:05\na,1,R,7:10,7:10\na,1,S,7:15,\n"

const c_caught_by_d = "c,3,P,,7:20\nc,3,Q,7:25,7:34\nc,3,R,7:39,7:39\nc,3,S,7:44,\n"
  + "d,4,P,,7:30\nd,4,Q,7:35,7:35\nd,4,R,7:40,7:40\nd,4,S,7:45,\n"

fn four_trips() -> Text {
  List.filled_by(4, i => rows_along("7,out,{["a", "b", "c", "d"][i]}", "PQRS", 10 * i)).join("")
}

// The Depot? and Origin columns of the only episode.
fn answer_without_b(seen: Str, rows: Str = "b,yes", other_trips: Str = "") -> Text {
  write_day(four_trips() + other_trips, seen)
  result = run_with_list(rows)
  expect result.exit_code == 0 and result.stdout.starts_with("1 episode")
  result.stdout.lines()[4].words().list()[6..].join(" ")
}

test "a bunch is traced back to a cancelled trip, and its chart doesn't change" with scenarios {
  with_tool(() => {
    write_day(four_trips(), punctual_a + c_caught_by_d)
    expect run_with_list("b,yes", options: "").stdout == """
      1 episode of bunching (3 of 4 timetabled trips recorded, 1 cancelled).
      The depot started 1.

      #  Route  Bunched   Buses  Stops  Depot?  Origin
      1  7 out  07:35:00      2      3  yes     long stop at Q, after trip b was cancelled

      In a chart, the first bus to pass is on the left. = is a collapsed gap, + is a bus outside the
      episode, and a small letter or ~ is an estimate.

      Episode 1: route 7 out, 07:35:00 to 07:45:00

        Bunched   bus 4 was 1m00s behind bus 3 at Q
        Origin    long stop at Q, after trip b was cancelled
                  Bus 3 on trip c stood from 07:25:00 to 07:34:00, 9m00s longer than timetabled.
                  The gap went from 10m00s to 1m00s.
                  Trip b was due to leave Q at 07:15:00, and bus 3 was the next to leave, at 07:34:00.
        Depot?    yes

        Route 7 out
        A is bus 3 on trip c
        B is bus 4 on trip d

        Stop  First bus  Spacing (25s a column)     Gaps
        P     07:20:00   A.......................B  A 10m00s B
        Q     07:34:00   A=B                        A 1m00s B   ORIGIN A: long stop
        R     07:39:00   A=B                        A 1m00s B
        S     07:44:00   A=B                        A 1m00s B

      """
  })
}

test "the list's own answer is given, but not for slow running" with scenarios {
  with_tool(() => {
    seen = punctual_a + c_caught_by_d
    expect answer_without_b(seen, "b,no") == "no long stop at Q, after trip b was cancelled"
    expect answer_without_b(seen, "b,") == "can't tell long stop at Q, after trip b was cancelled"
    expect answer_without_b(seen.replace("7:25", "7:34")) == "no slow running between P and Q"
  })
}

test "a trip isn't covered if a bus left exactly --gap before it was due" with scenarios {
  with_tool(() => {
    expect answer_without_b("a,1,P,,7:08\na,1,Q,7:13,7:13\n" + c_caught_by_d) == "no long stop at Q"
    expect run_with_list("b,yes", "--gap 119s").stdout.contains("The depot started 1.")
    expect answer_without_b("a,1,P,,7:07:59\na,1,Q,7:12:59,7:12:59\n" + c_caught_by_d)
      == "yes long stop at Q, after trip b was cancelled"
  })
}

test "a cover that's in doubt isn't named, and doesn't blame the depot" with scenarios {
  with_tool(() => {
    seen = punctual_a + c_caught_by_d
    expect answer_without_b(seen.replace("7:05", "")) == "can't tell long stop at Q"
    expect answer_without_b(seen, other_trips: rows_along("7,out,e", "PQRS", 15))
      == "can't tell long stop at Q"
    expect answer_without_b(seen.replace("7:25,7:34", ","))
      == "can't tell cause not established (between P and R)"
    expect answer_without_b(seen.replace("7:05", ""), "b,no") == "no long stop at Q"
  })
}

test "a listed trip that was recorded in service isn't blamed, but one on the stand is"
    with scenarios {
  with_tool(() => {
    expect answer_without_b(punctual_a + c_caught_by_d + "b,2,P,7:05,\n")
      == "yes long stop at Q, after trip b was cancelled"
    write_day(four_trips(), punctual_a + c_caught_by_d + "b,2,P,,7:10\n")
    result = run_with_list("b,yes\nghost,no")
    expect result.exit_code == 1 and result.stdout.ends_with("  no      long stop at Q\n")
  })
}

test "drift behind three cancelled trips names the latest that's the depot's fault" with scenarios {
  with_tool(() => {
    var e = bus("e", 20)
    for call in 1..7 { e = e.waits_at(call, 40) }
    gone = [bus("b", 5), bus("c", 10), bus("d", 15)].map(each => each.unseen())
    expect report_with_list(
      gone + [bus("a", 0), e, bus("f", 25)],
      "b5,yes\nc10,YES\nd15,no\nb5,yes",
    )
      .starts_with("""
        1 episode of bunching (3 of 6 timetabled trips recorded, 3 cancelled).
        The depot started 1.

        #  Route       Bunched   Buses  Stops  Depot?  Origin
        1  7 outbound  07:55:00      2      2  yes     gradual drift, beginning at S2, after trip c10 was cancelled
        """)
  })
}

test "a bus that crept late behind a cancelled trip takes that into its next" with scenarios {
  with_tool(() => {
    var c = bus("c", 20)
    for call in 1..5 { c = c.waits_at(call, 60) }
    back = [bus("c", 55).inbound().starts_late(240), bus("d", 60).inbound()]
    expect report_with_list([bus("a", 0), bus("b", 10).unseen(), c] + back, "b10,yes").contains("""
        Origin    late from its last trip at S7, after trip b10 was cancelled
                  Bus c on trip c55 left at 07:59:00, 4m00s late.
                  The gap went from 5m00s to 1m00s.
                  Trip b10 was due to leave S2 at 07:20:00, and bus c was the next to leave, at 07:32:00.
        Depot?    yes
      """)
  })
}

test "a bunch that's estimated at a stop keeps a cancellation from the other direction"
    with scenarios {
  with_tool(() => {
    seen = rows_along("a,1", "PQRS", 0)
      + "c,3,P,7:20,7:20\nc,3,Q,7:25,7:25\nc,3,R,7:30,7:39\nc,3,S,7:44,7:44\n"
      + rows_along("d,4", "PQRS", 30)
      + rows_along("e,3", "SRQP", 44)
      + "f,4,S,7:45,7:45\nf,4,R,7:50,7:50\nf,4,P,8:00,8:00\n"
    write_day(
      four_trips() + rows_along("7,in,e", "SRQP", 35) + rows_along("7,in,f", "SRQP", 45),
      seen,
    )
    expect run_with_list("b,yes\n", "--stop Q --brief").stdout == """
      1 episode of bunching at Q (5 of 6 timetabled trips recorded, 1 cancelled).
      The depot started 1.

      #  Route  Bunched   Buses  Stops  Depot?  Origin
      1  7 in   07:55:00      2      6  yes     long stop at R, after trip b was cancelled

      """
  })
}
