// These tests run the real main on a simulated machine.
import server/scenarios { CommandResult, run_command, write_file }

const small_timetable = "route,trip,stop,arrival,departure\n7,a,Mill,,7:00\n7,a,Park,7:05,\n"

fn with_tool(scene: fn()) {
  scenarios.run(main, autostart: false, files: [("timetable.csv", small_timetable)], scene)
}

test "the timetable is read" with scenarios {
  with_tool(() => {
    expect run_command("timetable.csv") == CommandResult { stdout: "1 trip\n" }
  })
}

test "a file that can't be used exits with 2, and says where" with scenarios {
  with_tool(() => {
    expect run_command("x")
      == CommandResult { exit_code: 2, stderr: "bunched: \"x\": no such file or folder\n" }
    write_file("bad.csv", small_timetable + "7,a,,7:09,\n")
    expect run_command("bad.csv")
      == CommandResult { exit_code: 2, stderr: "bunched: bad.csv:4: the stop is blank\n" }
  })
}
