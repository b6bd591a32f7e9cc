import random

// Each row's line and stop.
fn stops(text: Str) -> List<(Int, Text)> {
  var rows = Sheet(text, ["stop"]), found = List<(Int, Text)>()
  while rows.next() { found.push((rows.line(), rows.name("stop"))) }
  found
}

test "blank rows of any width are skipped anywhere, and the others keep their lines" (seed: u32) {
  var rng = random.new(seed), lines = List<Text>(), expected = List<(Int, Text)>()
  for row in 0..5 {
    for _ in 0..rng.below(3) {
      cells = List.filled_by(rng.between(1, 5), _ => ["", "", " ", "\t", `""`][rng.below(5)])
      lines.push(cells.join(","))
    }

    if row == 0 {
      lines.push("trip,stop,note")
    } else if rng.chance(0.7) {
      lines.push(",S{row},")
      expected.push((lines.size, "S{row}"))
    }
  }

  expect stops(lines.join(["\n", "\r\n"][rng.below(2)])) == expected
}

test "a row with anything in it isn't skipped, even if that's in a column that's ignored" {
  expect stops("stop,note\n,\n,x\n") fails BadLine { line: 3, message: "the stop is blank" }
  expect stops("stop,note\n,\n{each("P", ",,x")}\n") fails BadLine {
    line: 3,
    message: "a row has a different number of cells than the header",
  }
}

test "a header that follows a blank row is refused at its own line" {
  expect stops(",\ntrip,bus\n") fails BadLine { line: 2, message: "there's no column named stop" }
  expect stops(",\nstop, Stop\n") fails BadLine {
    line: 2,
    message: "two columns have the same name",
  }

  expect stops(each("", ",\n,\n")) fails BadLine {
    line: 1,
    message: "there's no column named stop",
  }
}

test "several columns may have no name" { expect stops(",stop,\n,P,\n") == [(2, "P")] }
