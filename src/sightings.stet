// Chooses what the report lists: each episode, or each time that a bunch passed one stop.
import ./episodes
import ./findings { Finding }
import ./gaps { Gap }
import ./runs { Run }
import ./timetable { Trip }

// A row of the report's list.
pub data Sighting {
  finding: Size,  // an index in the findings that it comes with
  gap: Gap,       // between the first two buses
  bus_count: Size,
}

// Whether this is a gap of its own episode, and at that stop.
spec fn Sighting.is_at(self, stop: Str, found: [Finding], day: [Run]) -> Bool {
  finding = found.get(@finding) else return false
  finding.episode.has(@gap) and @gap.leader.is_at_stop(stop, day)
}

// An episode may pass a stop several times. It has a sighting for each, but is in `found` only
// once, since one bunch counts once.
pub data Selection {
  stop: Text?,
  sightings: List<Sighting>,  // in order of time
  found: List<Finding>,       // in order of their first sightings
}

// Each episode is sighted where it began, with all the buses that were ever in it.
pub fn anywhere(take found: List<Finding>) -> Selection {
  sightings = List.filled_by(found.size, index => Sighting {
    finding: index,
    gap: found[index].episode.first_gap(),
    bus_count: found[index].buses.size,
  })

  Selection { stop: none, sightings, found }
}

// Sightings that tie keep the order of `found`. `shows` says which trips' bunches are wanted.
pub fn at_stop(
  stop: Str,
  found: [Finding],
  day: [Run],
  near: Size,
  shows: fn(Trip) -> Bool,
) -> Selection {
  // Choosing a stop changes nothing about an episode, so not its origin or the depot's answer.
  claim every finding in result.found { found.has(finding) }
  claim every sighting in result.sightings { sighting.is_at(stop, result.found, day) }

  // Nor is the depot ever charged twice for one.
  claim if has_no_repeats(found) { has_no_repeats(result.found) }

  in_time_order = find(stop, found, day, near)
    .filter(sighting => shows(day[sighting.gap.leader.run].trip))
    .sorted_by(sighting => sighting.gap.follower.time)

  var listed = Selection { stop, sightings: [], found: [] }, new_index = Map<Size, Size>()
  for sighting in in_time_order {
    invariant every from, to in new_index {
      from < found.size and to < listed.found.size and listed.found[to] == found[from]
    }

    invariant every finding in listed.found {
      any from in 0..found.size { new_index.has(from) and found[from] == finding }
    }

    if not new_index.has(sighting.finding) {
      new_index[sighting.finding] = listed.found.size
      listed.found.push(found[sighting.finding])
    }

    listed.sightings.push(Sighting { ..sighting, finding: new_index[sighting.finding] })
  }

  listed
}

spec fn has_no_repeats(found: [Finding]) -> Bool {
  every j in 0..found.size {
    every i in 0..j { found[i] != found[j] }
  }
}

fn find(stop: Str, found: [Finding], day: [Run], near: Size) -> List<Sighting> {
  claim every sighting in result { sighting.is_at(stop, found, day) }

  by_first_gap = episodes.bunches_at(stop, day, near)
  var sightings = List<Sighting>()
  for index, finding in found {
    invariant every each in sightings { each.is_at(stop, found, day) }

    for gap in finding.episode.gaps() {
      bunch = by_first_gap.get(gap) else continue
      sightings.push(Sighting { finding: index, gap, bus_count: bus_count(bunch, day) })
    }
  }

  sightings
}

fn bus_count(collapsed: [Gap], day: [Run]) -> Size {
  Set.of(collapsed.flat_map(gap => [day[gap.leader.run].bus, day[gap.follower.run].bus])).size
}
