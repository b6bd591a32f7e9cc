// These tests run the real main on a simulated machine.
import server/scenarios { CommandResult, run_command, write_file }
import ./fixtures { Bus, bus }

const small_timetable = "route,trip,stop,arrival,departure\n7,a,Mill,,7:00\n7,a,Park,7:05,\n"
const small_records = "trip,bus,stop,arrival,departure\na,1,Mill,,7:01\n"

fn with_tool(scene: fn()) {
  scenarios.run(main, autostart: false, () => {
    write_file("timetable.csv", small_timetable)
    write_file("records.csv", small_records)
    scene()
  })
}

test "a quiet morning says so" with scenarios {
  with_tool(() => {
    expect run_command("timetable.csv records.csv")
      == CommandResult { stdout: "No bunching found (1 of 1 timetabled trip recorded).\n" }
  })
}

test "a file that can't be used exits with 2, and says where" with scenarios {
  with_tool(() => {
    expect run_command("timetable.csv x")
      == CommandResult { exit_code: 2, stderr: "bunched: \"x\": no such file or folder\n" }
    write_file("bad.csv", small_timetable + "7,a,,7:09,\n")
    expect run_command("bad.csv records.csv")
      == CommandResult { exit_code: 2, stderr: "bunched: bad.csv:4: the stop is blank\n" }
  })
}

test "a record that's set aside is named, and the run goes on to exit with 1" with scenarios {
  with_tool(() => {
    write_file("records.csv", small_records + "z,1,Mill,,7:01\n")
    result = run_command("timetable.csv records.csv")
    expect result.exit_code == 1 and result.stdout.starts_with("No bunching")
    expect result.stderr == "bunched: records.csv:3: set aside: trip z isn't in the timetable\n"
  })
}

fn report_on(buses: [Bus], options: Str = "") -> Text {
  write_file("timetable.csv", fixtures.timetable_csv(buses))
  write_file("records.csv", fixtures.records_csv(buses))
  result = run_command("timetable.csv records.csv {options}")
  expect result.exit_code == 0 and result.stderr == ""
  result.stdout
}

test "three buses at once are one episode, with the cause of each meeting" with scenarios {
  with_tool(() => {
    buses = [
      bus("a", 0).waits_at(5, 540),
      bus("b", 10),
      bus("c", 20).starts_late(-90).slow_to(6, -200).slow_to(7, -250),
    ]
    expect report_on(buses).starts_with("""
      1 episode of bunching (3 of 3 timetabled trips recorded).
      The depot started none.

      #  Route       Bunched   Buses  Stops  Depot?  Origin
      1  7 outbound  07:35:00      3      3  no      long stop at S5

      In a chart, the first bus to pass is on the left. = is a collapsed gap, + is a bus outside the
      episode, and a small letter or ~ is an estimate.

      Episode 1: route 7 outbound, 07:35:00 to 07:46:00

        Bunched   bus b was 1m00s behind bus a at S5
        Origin    long stop at S5
                  Bus a on trip a0 stood from 07:25:00 to 07:34:00, 9m00s longer than timetabled.
                  The gap went from 10m00s to 1m00s.
        Joined    bus c was 1m00s behind bus b at S7
          due to  early follower from the depot at S0
                  Bus c on trip c20 left at 07:18:30, 1m30s early.
                  The gap went from 10m00s to 8m30s.
                  More was lost later: early follower between S6 and S7.
                  Bus c on trip c20 gained 4m10s from 07:45:10 to 07:46:00.
        Depot?    no, but a pullout did bring in another bus
      """)
  })
}

test "--brief stops after the list, and --gap says how close is bunched" with scenarios {
  with_tool(() => {
    buses = [bus("a", 0).starts_late(1020).unseen_at(0, 0), bus("b", 20)]
    expect report_on(buses).starts_with("No bunching")
    expect report_on(buses, "--brief --gap 3m") == """
      1 episode of bunching (2 of 2 timetabled trips recorded).
      The depot started none. For 1, the records can't tell.

      #  Route       Bunched   Buses  Stops  Depot?      Origin
      1  7 outbound  07:25:00      2      7  can't tell  cause not established (before S1)

      """
    expect run_command("timetable.csv records.csv --gap=-1s").exit_code == 2
  })
}

test "--route shows one route, and refuses one that doesn't exist" with scenarios {
  with_tool(() => {
    buses = [bus("a", 0).starts_late(540), bus("b", 10)]
    expect report_on(buses, "--route 7").contains("The depot started 1.")
    write_file("timetable.csv", fixtures.timetable_csv(buses) + "8,,z,S0,,7:00\n")
    expect run_command("timetable.csv records.csv --route 8")
      == CommandResult { stdout: "No bunching found (0 of 1 timetabled trip recorded).\n" }
    expect run_command("timetable.csv records.csv --route 9")
      == CommandResult { exit_code: 2, stderr: "bunched: route 9 isn't in the timetable\n" }
  })
}
