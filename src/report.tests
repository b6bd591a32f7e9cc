// Runs everything from the files to the charts on networks that no planner would draw.
import random
import ./chart
import ./gaps
import ./records
import ./timetable

data Files { timetable: Text, records: List<Text> }

// Trips wander among five stops, so they loop, skip and cross. Buses are shared between trips, and
// some records are missing, doubled or wild.
fn tangled(seed: u32) -> Files {
  var rng = random.new(seed), rows = List<Text>()
  var trips = "route,trip,stop,arrival,departure\n"
  step = [1, 30, 60][rng.below(3)]
  for trip in 0..rng.between(2, 9) {
    route = rng.below(5) / 4
    var due = 25200 + trip * 300 + rng.below(3) * 60, stop = rng.below(2)
    var seen = due + rng.between(-300, 600) / step * step, bus = rng.below(7)
    for _ in 0..rng.between(1, 7) {
      wait = if rng.chance(0.2) { rng.below(5) * 60 } else { 0 }
      trips.add("{route},{trip},{stop},{clock.show(due)},{clock.show(due + wait)}\n")
      stood = if rng.chance(0.3) { rng.below(400) / step * step } else { 0 }
      for _ in 0..[0, 1, 1, 1, 1, 1, 1, 2][rng.below(8)] {
        if rng.chance(0.03) { bus = rng.below(7) }
        rows.push("{trip},{bus},{stop},{cell(seen, edit rng)},{cell(seen + stood, edit rng)}")
      }

      due += wait + rng.below(4) * 60
      seen += stood + rng.below(240) / step * step
      stop = if rng.chance(0.8) { (stop + 1) % 5 } else { rng.below(5) }
    }
  }

  Files { timetable: trips, records: rows }
}

fn cell(time: Int, edit rng: random.Rng) -> Text {
  if rng.chance(0.1) {
    ""
  } else {
    clock.show(if rng.chance(0.02) { rng.below(99 * 3600) } else { time })
  }
}

fn whole_report(files: Files, near: Size) -> Text {
  trips = timetable.parse(files.timetable)
  day = records.parse("trip,bus,stop,arrival,departure\n" + files.records.join("\n"), trips).runs
  found = findings.investigate(day, near)

  // Every collapsed gap is in exactly one episode.
  measured = gaps.measure(day)
  collapsed =
    measured.values().flat_map(here => here.filter(gap => gap.closeness(day, near) is :collapsed))
  reported = found.flat_map(finding => finding.episode.gaps())
  expect reported.size == collapsed.size and Set.of(reported) == Set.of(collapsed)

  var text = summary(found, day, 0, trips.size)
  for finding in found {
    text.add(account(1, finding, day) + chart.draw(finding, day, measured))
  }

  text
}

test "any day gets a report, and the order of its records doesn't matter" (seed: u32) {
  var rng = random.new(seed)
  for _ in 0..20 {
    var files = tangled(u32(rng.below(1 << 32)))
    near = [0, 30, 120, 120, 240][rng.below(5)]
    in_order = whole_report(files, near)
    rng.shuffle(edit files.records)
    expect whole_report(files, near) == in_order
  }
}

test "a damaged file is read or refused" (seed: u32, position: u16, byte: u8) {
  var files = tangled(seed)
  var text = files.timetable.into_bytes()
  text[Int(position) % text.size] = byte
  files.timetable = text.utf8_lossy()
  _ = whole_report(files, 120) catch problem {
    expect problem.line >= 1 and not problem.message.is_empty()
  }
}
