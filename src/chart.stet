// Draws an episode: a row for each stop, with the buses spaced out in the order that they passed.
import unicode
import ./clock
import ./episodes { Stretch }
import ./findings { Finding }
import ./gaps { Gap, Pass }
import ./remarks
import ./runs { Run }
import ./timetable { Place }

pub const key = """
  In a chart, the first bus to pass is on the left. = is a collapsed gap, + is a bus outside the
  episode, and a small letter or ~ is an estimate.
  """

// The columns that the widest row spans, unless its buses need more to stay apart.
const strip_width = 28

// Each of the episode's buses, numbered in the order that their trips were due.
type Letters = Map<Text, Size>

// One stop of a chart. `passes` runs from the episode's first bus there to its last.
data Row { place: Place, stop: Text, passes: List<Pass> }

// `measured` has the day's gaps at each place.
pub fn draw(finding: Finding, day: [Run], measured: Map<Place, List<Gap>>) -> Text {
  var letters = Letters()
  for run in runs_in(finding.episode.gaps()) {
    _ = letters.get_or_insert(day[run].bus, letters.size)
  }

  finding.episode.stretches
    .map(stretch => draw_stretch(stretch, finding, letters, day, measured))
    .join("\n")
}

fn runs_in(collapsed: [Gap]) -> List<Size> {
  Set.of(collapsed.flat_map(gap => [gap.leader.run, gap.follower.run])).keys().sorted()
}

fn draw_stretch(
  stretch: Stretch,
  finding: Finding,
  letters: Letters,
  day: [Run],
  measured: Map<Place, List<Gap>>,
) -> Text {
  members = runs_in(stretch.gaps)
  var names = Map<Size, Text>()
  for run in members { names[run] = letter(letters[day[run].bus]) }

  var rows = List<Row>()
  for place, stop in stops_shown(stretch, finding, members, day) {
    rows.push(Row { place, stop, passes: passes_at(place, members, day, measured) })
  }

  widest = rows.map(row => span(row.passes)).max() else panic("a stretch has a stop")
  scale = max(widest.ceil_div(strip_width * 5), 1) * 5
  collapsed = Set.of(stretch.gaps.map(gap => gap.leader))
  beside = remarks.collect(finding, names, day)
  var cells: List<List<Text>> = [
    ["Stop", "First bus", "Spacing ({clock.show_length(scale)} a column)", "Gaps"],
  ]
  for row in rows {
    cells.push([
      row.stop,
      first_time(row.passes),
      strip(row.passes, names, collapsed, scale),
      gap_list(row.passes, names),
      (beside.get(row.place) else Set()).keys().join("; "),
    ])
  }

  var text = "  Route {day[members[0]].trip.line.title()}\n"
  for run in members {
    text.add("  {names[run]} is bus {day[run].bus} on trip {day[run].trip.name}\n")
  }

  text.add("\n")
  for line in unicode.format_table(cells, []).lines() { text.add("  {line}\n") }
  text
}

// A to Z, and then A1 to Z1, and so on.
fn letter(number: Size) -> Text {
  "{Char(u8(65 + number % 26))}{if number < 26 { "" } else { "{number / 26}" }}"
}

// From the stop before the earliest origin to the stop after the last collapsed gap.
fn stops_shown(
  stretch: Stretch,
  finding: Finding,
  members: [Size],
  day: [Run],
) -> Map<Place, Text> {
  var needed = Set.of(stretch.gaps.map(gap => day[gap.leader.run].trip.places[gap.leader.call]))
  for meeting in finding.meetings() {
    leg = meeting.origin()?.began.leg else continue
    if members.has(leg.run) {
      needed.add(day[leg.run].trip.places[timetable.call_of(leg.to)])
    }
  }

  stops = stops_in_order(members, day)
  first = stops.find_where(stop => needed.has(stop.0)) else panic("a gap is at a member's stop")
  last = stops.find_last_where(stop => needed.has(stop.0)) else panic("a gap is at a member's stop")
  Map.of_pairs(stops[max(first - 1, 0)..min(last + 2, stops.size)])
}

// Trips may skip stops or take branches, so each new stop goes after the one that its trip came
// from.
fn stops_in_order(members: [Size], day: [Run]) -> List<(Place, Text)> {
  var stops = List<(Place, Text)>()
  for run in members {
    var position = 0
    for call, place in day[run].trip.places {
      if stops.find_where(stop => stop.0 == place) is some(known) {
        position = known
      } else {
        stops.insert(position, (place, day[run].trip.calls[call].stop))
      }

      position += 1
    }
  }

  stops
}

fn passes_at(
  place: Place,
  members: [Size],
  day: [Run],
  measured: Map<Place, List<Gap>>,
) -> List<Pass> {
  own = members.filter_map(run => gaps.pass_at(day, run, try day[run].trip.call_at.get(place)))
  first = own.min_by(pass => pass.order()) else return []
  last = own.max_by(pass => pass.order()) else return []

  here = measured[place]
  var passes: List<Pass> = [first]
  var next = here.partition_point(gap => gap.leader.order() < first.order())
  while passes[passes.size - 1] != last {
    passes.push(here[next].follower)
    next += 1
  }

  passes
}

fn span(passes: [Pass]) -> Int {
  if passes.is_empty() { 0 } else { passes[passes.size - 1].time - passes[0].time }
}

fn first_time(passes: [Pass]) -> Text {
  first = passes.first() else return ""
  "{clock.show(first.time)}{if first.is_recorded { "" } else { "~" }}"
}

fn symbol(pass: Pass, names: Map<Size, Text>) -> Text {
  name = names.get(pass.run) else return "+"
  if pass.is_recorded { name } else { name.lower_ascii() }
}

// There's always a column between two buses, to show whether their gap has collapsed.
fn strip(passes: [Pass], names: Map<Size, Text>, collapsed: Set<Pass>, scale: Int) -> Text {
  var text = ""
  for index, pass in passes {
    if index > 0 {
      column = (pass.time - passes[0].time + scale / 2) / scale
      filler = if collapsed.has(passes[index - 1]) { "=" } else { "." }
      text.add(filler.repeat(max(column - text.size, 1)))
    }

    text.add(symbol(pass, names))
  }

  text
}

fn gap_list(passes: [Pass], names: Map<Size, Text>) -> Text {
  var text = ""
  for index, pass in passes {
    if index > 0 {
      gap = Gap { leader: passes[index - 1], follower: pass }
      text.add(" {if gap.is_recorded() { "" } else { "~" }}{clock.show_length(gap.seconds())} ")
    }

    text.add(symbol(pass, names))
  }

  text
}
