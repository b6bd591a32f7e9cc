// Chooses what the report lists: each episode, or each time that a bunch passed one stop.
import ./episodes
import ./findings { Finding }
import ./gaps { Gap }
import ./runs { Run }
import ./timetable { Trip }

// A row of the report's list.
pub data Sighting {
  finding: Size,  // an index in the findings that it comes with
  gap: Gap,       // between the first two buses
  bus_count: Size,
}

// An episode may pass a stop several times. It has a sighting for each, but is in `found` only
// once, since one bunch counts once.
pub data Selection {
  stop: Text?,
  sightings: List<Sighting>,  // in order of time
  found: List<Finding>,       // in order of their first sightings
}

// Each episode is sighted where it began, with all the buses that were ever in it.
pub fn anywhere(take found: List<Finding>) -> Selection {
  sightings = List.filled_by(found.size, index => Sighting {
    finding: index,
    gap: found[index].episode.first_gap(),
    bus_count: found[index].buses.size,
  })

  Selection { stop: none, sightings, found }
}

// Sightings that tie keep the order of `found`. `shows` says which trips' bunches are wanted.
pub fn at_stop(
  stop: Str,
  found: [Finding],
  day: [Run],
  near: Size,
  shows: fn(Trip) -> Bool,
) -> Selection {
  in_time_order = find(stop, found, day, near)
    .filter(sighting => shows(day[sighting.gap.leader.run].trip))
    .sorted_by(sighting => sighting.gap.follower.time)

  var listed = Selection { stop, sightings: [], found: [] }, new_index = Map<Size, Size>()
  for sighting in in_time_order {
    if not new_index.has(sighting.finding) {
      new_index[sighting.finding] = listed.found.size
      listed.found.push(found[sighting.finding])
    }

    listed.sightings.push(Sighting { ..sighting, finding: new_index[sighting.finding] })
  }

  listed
}

fn find(stop: Str, found: [Finding], day: [Run], near: Size) -> List<Sighting> {
  by_first_gap = Map.of(episodes.bunches_at(stop, day, near), bunch => (bunch[0], bunch))
  var sightings = List<Sighting>()
  for index, finding in found {
    for gap in finding.episode.gaps() {
      bunch = by_first_gap.get(gap) else continue
      sightings.push(Sighting { finding: index, gap, bus_count: bus_count(bunch, day) })
    }
  }

  sightings
}

fn bus_count(collapsed: [Gap], day: [Run]) -> Size {
  Set.of(collapsed.flat_map(gap => [day[gap.leader.run].bus, day[gap.follower.run].bus])).size
}
