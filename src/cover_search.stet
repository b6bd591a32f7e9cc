// Looks for a cancelled trip behind each of the findings' origins.
import ./cancellations { Cancelled }
import ./covers { Service }
import ./depot
import ./duties
import ./findings { Finding, Meeting }
import ./runs { Run }
import ./timetable { Timetable }

// Whether each cancelled trip that's behind a finding was really covered, and by a bus of the pair
// unless that's in doubt.
pub spec fn has_real_covers(
  finding: Finding,
  cancelled: Cancelled,
  trips: Timetable,
  day: [Run],
  near: Int,
) -> Bool {
  has_real_cover(finding.first, cancelled, trips, day, near)
    and every join in finding.joins { has_real_cover(join, cancelled, trips, day, near) }
}

spec fn has_real_cover(
  meeting: Meeting,
  cancelled: Cancelled,
  trips: Timetable,
  day: [Run],
  near: Int,
) -> Bool {
  if meeting.cover is some(cover) {
    cover.is_borne_out(cancelled, trips, day, near)
      and if not cover.is_in_doubt {
        meeting.gap.has_bus_of(cover.departure.run, day)
          and meeting.trace is :found(origin)
          and origin.ends_in_stop_or_drift()
      }
  }
}

pub fn with_cancellations(
  found: [Finding],
  cancelled: Cancelled,
  trips: Timetable,
  day: [Run],
  near: Size,
) -> List<Finding> {
  proved require duties.is_linked(day), cancellations.are_unrecorded(cancelled, day)
  proved require every finding in found { finding.is_borne_out(day, near) }

  claim result.size == found.size
    and every index, finding in result { is_same_but_for_covers(finding, found[index]) }
  claim every finding in result {
    finding.is_borne_out(day, near)
      and depot.is_treated_fairly(finding, day)
      and has_real_covers(finding, cancelled, trips, day, near)
  }

  service = Service(cancelled, trips, day)
  var covered = List<Finding>()
  for finding in found {
    invariant every each in covered { has_real_covers(each, cancelled, trips, day, near) }

    covered.push(with_covers(finding, service, near))
  }

  covered
}

spec fn is_same_but_for_covers(finding: Finding, other: Finding) -> Bool {
  finding.episode == other.episode
    and finding.buses == other.buses
    and is_same_but_for_cover(finding.first, other.first)
    and finding.joins.size == other.joins.size
    and every index, join in finding.joins { is_same_but_for_cover(join, other.joins[index]) }
}

pub fn with_covers(finding: Finding, service: Service, near: Size) -> Finding {
  claim is_same_but_for_covers(result, finding)
  claim if duties.is_linked(service.day) and finding.is_borne_out(service.day, near) {
    result.is_borne_out(service.day, near)
      and has_real_covers(result, service.cancelled, service.trips, service.day, near)
  }

  Finding {
    ..finding,
    first: with_cover(finding.first, service, near),
    joins: finding.joins.map(join => with_cover(join, service, near)),
  }
}

spec fn is_same_but_for_cover(meeting: Meeting, other: Meeting) -> Bool {
  meeting.gap == other.gap and meeting.trace == other.trace
}

fn with_cover(meeting: Meeting, service: Service, near: Size) -> Meeting {
  claim is_same_but_for_cover(result, meeting)
  claim if duties.is_linked(service.day)
      and (if meeting.trace is :found(origin) { origin.has_fair_spots(meeting.gap, service.day) }) {
    has_real_cover(result, service.cancelled, service.trips, service.day, near)
  }

  origin = meeting.origin() else return Meeting { ..meeting, cover: none }
  found = origin.spots.filter_map(
    spot => service.cover(try spot.departure(service.day), spot.is_in_doubt, near)
  )
  Meeting { ..meeting, cover: found.max_by(cover => cover.depot().blame) }
}
