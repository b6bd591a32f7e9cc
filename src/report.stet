// Writes the report: the answer about the depot, a list of the episodes, and an account of each.
import unicode
import ./clock
import ./depot
import ./episodes { Episode }
import ./findings { Finding, Meeting }
import ./gaps { Gap }
import ./runs { Run }
import ./sightings { Selection }
import ./timetable { Line }
import ./wording

// `recorded` of the timetable's `timetabled` trips have records. `cancelled` is none if no list was
// given.
pub fn summary(
  shown: Selection,
  day: [Run],
  recorded: Int,
  timetabled: Int,
  cancelled: Int? = none,
) -> Text {
  trips = timetabled.with_noun("timetabled trip", "timetabled trips")
  var coverage = "{recorded.with_commas()} of {trips} recorded"
  if cancelled is some(not_run) { coverage.add(", {not_run.with_commas()} cancelled") }
  at_stop = if shown.stop is some(stop) { " at {stop}" } else { "" }
  if shown.found.is_empty() { return "No bunching found{at_stop} ({coverage}).\n" }

  var rows: List<List<Text>> = [["#", "Route", "Bunched", "Buses", "Stops", "Depot?", "Origin"]]
  for sighting in shown.sightings {
    finding = shown.found[sighting.finding]
    rows.push([
      "{sighting.finding + 1}",
      line_of(sighting.gap, day).title(),
      clock.show(sighting.gap.follower.time),
      "{sighting.bus_count}",
      "{stop_count(finding.episode, day)}",
      depot.verdict_on(finding.first).answer,
      headline(finding.first, finding.episode, day),
    ])
  }

  count = shown.found.size.with_noun("episode", "episodes")
  listing = unicode.format_table(rows, [:right, :left, :left, :right, :right])
  "{count} of bunching{at_stop} ({coverage}).\n{depot_tally(shown.found)}\n\n{listing}"
}

fn depot_tally(found: [Finding]) -> Text {
  at_fault = found.count(finding => depot.verdict_on(finding.first) is :at_fault)
  unclear = found.count(finding => depot.verdict_on(finding.first) is :unclear)
  doubt = if unclear == 0 { "" } else { " For {unclear.with_commas()}, the records can't tell." }
  "The depot started {if at_fault == 0 { "none" } else { at_fault.with_commas() }}.{doubt}"
}

fn line_of(gap: Gap, day: [Run]) -> Line { day[gap.leader.run].trip.line }

fn stop_count(episode: Episode, day: [Run]) -> Int {
  episode.stretches.sum(stretch => {
    Set.of(stretch.gaps.map(gap => day[gap.leader.run].trip.places[gap.leader.call])).size
  })
}

fn headline(meeting: Meeting, episode: Episode, day: [Run]) -> Text {
  if meeting.trace is :found(origin) {
    began = wording.headline(origin.began, day)
    cover = meeting.named_cover() else return began
    return "{began}, after trip {cover.missed.trip} was cancelled"
  }

  // The words go by the whole episode, since other buses in it may have been recorded together.
  seen = if episode.gaps().any(gap => gap.is_recorded()) { "first seen" } else { "seen only" }
  wording.not_established("{seen} in estimated times")
}

pub fn account(number: Int, finding: Finding, day: [Run]) -> Text {
  first = finding.episode.first_gap()
  end = finding.episode.gaps().map(gap => gap.follower.time).max() else panic("it has a gap")
  when = "{clock.show(first.follower.time)} to {clock.show(end)}"
  var text = "Episode {number}: route {line_of(first, day).title()}, {when}\n\n"
  text.add(labeled("Bunched", [came_together(first, day)]))
  text.add(labeled("Origin", story(finding.first, finding.episode, day)))
  for join in finding.joins {
    text.add(labeled("Joined", [came_together(join.gap, day)]))
    text.add(labeled("  due to", story(join, finding.episode, day)))
  }

  text + labeled("Depot?", [depot_answer(finding)])
}

fn came_together(gap: Gap, day: [Run]) -> Text {
  behind = "{clock.show_length(gap.seconds())} behind bus {day[gap.leader.run].bus}"
  basis = if gap.is_recorded() { "" } else { " (estimated)" }
  "bus {day[gap.follower.run].bus} was {behind} at {gap.stop(day)}{basis}"
}

fn story(meeting: Meeting, episode: Episode, day: [Run]) -> List<Text> {
  var lines: List<Text> = [headline(meeting, episode, day)]
  origin = meeting.origin() else return lines
  lines.append(wording.evidence(origin.began, day))
  if origin.began.cause is not :gradual {
    before = clock.show_length(origin.gap_before)
    lines.push("The gap went from {before} to {clock.show_length(origin.gap_after)}.")
  }

  for (lead_in, other) in [
    ("Behind that", origin.inherited),
    ("More was lost later", origin.larger),
  ] {
    incident = other else continue
    lines.push("{lead_in}: {wording.headline(incident, day)}.")
    lines.append(wording.evidence(incident, day))
  }

  if meeting.named_cover() is some(cover) { lines.push(wording.next_to_leave(cover, day)) }
  lines
}

fn depot_answer(finding: Finding) -> Text {
  verdict = depot.verdict_on(finding.first)
  is_involved =
    verdict is not :at_fault and finding.joins.any(join => depot.verdict_on(join) is :at_fault)
  if not is_involved { return verdict.answer }

  is_pullout = finding.joins.any(join => depot.verdict_by_pullout(join) is :at_fault)
  fault = if is_pullout { "pullout" } else { "cancellation" }
  "{verdict.answer}, but a {fault} did bring in another bus"
}

fn labeled(label: Str, lines: [Text]) -> Text {
  var text = ""
  for index, line in lines {
    text.add("  {(if index == 0 { label } else { "" }).pad_end(10)}{line}\n")
  }

  text
}
