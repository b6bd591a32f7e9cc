// These tests run the real main on a simulated machine.
import server/scenarios { CommandResult, run_command, write_file }

const small_timetable = "route,trip,stop,arrival,departure\n7,a,Mill,,7:00\n7,a,Park,7:05,\n"
const small_records = "trip,bus,stop,arrival,departure\na,1,Mill,,7:01\n"

fn with_tool(scene: fn()) {
  scenarios.run(main, autostart: false, () => {
    write_file("timetable.csv", small_timetable)
    write_file("records.csv", small_records)
    scene()
  })
}

test "both files are read" with scenarios {
  with_tool(() => {
    expect run_command("timetable.csv records.csv") == CommandResult { stdout: "1 trip\n" }
  })
}

test "a file that can't be used exits with 2, and says where" with scenarios {
  with_tool(() => {
    expect run_command("timetable.csv x")
      == CommandResult { exit_code: 2, stderr: "bunched: \"x\": no such file or folder\n" }
    write_file("bad.csv", small_timetable + "7,a,,7:09,\n")
    expect run_command("bad.csv records.csv")
      == CommandResult { exit_code: 2, stderr: "bunched: bad.csv:4: the stop is blank\n" }
  })
}

test "a record that's set aside is named, and the run goes on to exit with 1" with scenarios {
  with_tool(() => {
    write_file("records.csv", small_records + "z,1,Mill,,7:01\n")
    result = run_command("timetable.csv records.csv")
    expect result.exit_code == 1 and result.stdout.contains("1 trip")
    expect result.stderr == "bunched: records.csv:3: set aside: trip z isn't in the timetable\n"
  })
}
