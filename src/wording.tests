import ./findings
import ./fixtures { Bus, bus, runs_of }

fn told(buses: [Bus]) -> Text {
  day = runs_of(buses)
  origin = findings.investigate(day, 120)[0].first.origin() else panic("the bunch is recorded")
  "{headline(origin.began, day)}: {evidence(origin.began, day).join(" ")}"
}

test "each kind of incident gives its place and its recorded times" {
  (a, b) = (bus("a", 0), bus("b", 10))
  expect told([a.starts_late(540), b])
    == "late pullout at S0: Bus a on trip a0 left at 07:09:00, 9m00s late."
  expect told([a.waits_at(3, 540), b])
    == "long stop at S3: Bus a on trip a0 stood from 07:15:00 to 07:24:00, 9m00s longer than "
      + "timetabled."
  expect told([a, b.slow_to(2, -250).slow_to(3, -250)])
    == "early follower between S1 and S2: Bus b on trip b10 gained 4m10s from 07:15:00 to 07:15:50."

  turned = [bus("t", -25).inbound().unseen_at(5, 7), bus("t", 15).unseen_at(0, 2).starts_late(-960)]
  expect told(turned + [a])
    == "early turnaround at S3: Bus t on trip t15 had turned short, and joined the route at "
      + "07:14:00, 16m00s early."
}

test "a hole in the records is owned up to" {
  (a, b) = (bus("a", 0), bus("b", 10))
  expect told([a.starts_late(540).unseen_at(0, 0), b])
    == "cause not established (before S1): Bus a on trip a0 wasn't recorded until 07:14:00, "
      + "9m00s late."
  expect told([a.waits_at(3, 540).unseen_at(3, 3), b])
    == "cause not established (between S2 and S4): Bus a on trip a0 lost 9m00s from 07:10:00 to "
      + "07:29:00, and times are missing in between."
  expect told([a.starts_late(300).waits_at(2, 540), b.starts_late(300).unseen_at(0, 2)])
    == "cause not established (at S0): Bus a on trip a0 left at 07:05:00, 5m00s late. Times are "
      + "missing that would show whether that began it."
}

test "a bus that wasn't recorded coming in is given where and how late it was last recorded" {
  (seconds, when) =
    each((200, "06:48:20, 3m20s late"), (0, "06:45:00, on time"), (-30, "06:44:30, 30s early"))
  came = bus("a", -40).inbound().starts_late(seconds).unseen_at(6, 7)
  expect told([came, bus("a", 0).starts_late(540), bus("b", 10)])
    == "cause not established (at S0): Bus a on trip a0 left at 07:09:00, 9m00s late. It wasn't "
      + "recorded coming in. It was last recorded at S2 on trip a-40, at {when}."
}
