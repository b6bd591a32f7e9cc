import ./fixtures { Bus, bus, runs_from, runs_of }

// The first episode's chart, without its indent.
fn first_chart(day: [Run]) -> Text {
  drawn = draw(findings.investigate(day, 120)[0], day, gaps.measure(day))
  drawn.lines().map(line => line.trim_prefix("  ")).join("\n")
}

test "a chart runs from before the origin to after the bunch, and marks estimates" {
  a = bus("a", 0).waits_at(2, 300).slow_to(4, 240).waits_at(5, 120)
  expect first_chart(runs_of([a, bus("b", 10).unseen_at(3, 3).slow_to(6, -280)])) == """
    Route 7 outbound
    A is bus a on trip a0
    B is bus b on trip b10

    Stop  First bus  Spacing (25s a column)     Gaps
    S1    07:05:00   A.......................B  A 10m00s B
    S2    07:15:00   A...........B              A 5m00s B   ORIGIN A: long stop
    S3    07:20:00   A...........b              A ~5m00s b
    S4    07:29:00   A=B                        A 1m00s B
    S5    07:35:00   B=A                        B 1m00s A   B passes A
    S6    07:35:20   B.............A            B 5m40s A
    """
}

test "a bus that passed in between is shown, so that each gap is a real one" {
  buses = [bus("a", 0).waits_at(2, 1140), bus("b", 10), bus("c", 20).waits_at(3, 600)]
  expect first_chart(runs_of(buses)) == """
    Route 7 outbound
    A is bus a on trip a0
    B is bus c on trip c20

    Stop  First bus  Spacing (45s a column)        Gaps
    S1    07:05:00   A............+.............B  A 10m00s + 10m00s B
    S2    07:29:00   A=B                           A 1m00s B            ORIGIN A: long stop
    S3    07:34:00   A..............B              A 11m00s B
    """
}

test "trips with different stops share one chart" {
  trips = "route,trip,stop,arrival,departure\n7,a,P,,7:00\n7,a,R,,7:10\n7,a,S,7:15,\n"
    + "7,b,P,,7:10\n7,b,Q,,7:15\n7,b,R,,7:20\n7,b,S,7:25,\n"
  seen = "a,1,P,,7:05\na,1,R,,7:19\na,1,S,7:24,\n"
    + "b,2,P,,7:10\nb,2,Q,,7:15\nb,2,R,,7:20\nb,2,S,7:25,\n"
  expect first_chart(runs_from(trips, seen)) == """
    Route 7
    A is bus 1 on trip a
    B is bus 2 on trip b

    Stop  First bus  Spacing (15s a column)  Gaps
    P     07:05:00   A...................B   A 5m00s B  ORIGIN A: late pullout
    Q     07:15:00   B                       B
    R     07:19:00   A===B                   A 1m00s B
    S     07:24:00   A===B                   A 1m00s B
    """
}

expect [0, 25, 26].map(number => letter(number)) == ["A", "Z", "A1"]
