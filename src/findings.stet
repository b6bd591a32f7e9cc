// Gives each episode its origin, and answers whether the depot was at fault.
import ./episodes { Episode }
import ./gaps { Gap }
import ./origins { Incident, Origin }
import ./runs { Run }

// How two buses came together. There's no origin if their gap collapsed only on estimated times.
pub data Meeting { gap: Gap, origin: Origin? }

pub data Finding {
  episode: Episode,
  buses: List<Text>,     // in the order that they came into it
  first: Meeting,        // its origin is the episode's
  joins: List<Meeting>,  // each brought in another bus
}

pub fn Finding.meetings(self) -> List<Meeting> { [@first] + @joins }

pub fn investigate(day: [Run], near: Size) -> List<Finding> {
  episodes.find(day, near).map(episode => explain(episode, day, near))
}

fn explain(episode: Episode, day: [Run], near: Size) -> Finding {
  collapsed = episode.gaps()
  var buses = Set<Text>(), meetings = List<Meeting>()
  for index, gap in collapsed {
    is_new_leader = buses.add(day[gap.leader.run].bus)
    is_new_follower = buses.add(day[gap.follower.run].bus)
    if is_new_leader or is_new_follower {
      meetings.push(meeting(gap, collapsed[index..], day, near))
    }
  }

  first = meetings.remove(0)
  Finding { episode, buses: buses.keys(), first, joins: meetings }
}

fn meeting(gap: Gap, collapsed: [Gap], day: [Run], near: Size) -> Meeting {
  // Estimated times alone give no origin.
  claim if result.origin is not none {
    any each in collapsed { each.is_recorded() }
  }

  recorded = collapsed.first_where(each => each.is_recorded() and is_same_pair(each, gap))
    else return Meeting { gap, origin: none }
  Meeting { gap, origin: origins.trace_back(recorded, day, near) }
}

fn is_same_pair(a: Gap, b: Gap) -> Bool {
  pair = (a.leader.run, a.follower.run)
  pair == (b.leader.run, b.follower.run) or pair == (b.follower.run, b.leader.run)
}

pub table Verdict | answer: Str {
  at_fault        | "yes"
  not_at_fault    | "no"
  unclear         | "can't tell"
}

pub fn Meeting.depot(self) -> Verdict {
  // The depot is blamed only for a pullout, and never across an arrival that hides the cause.
  claim (result is :at_fault)
    == (@origin is some(traced)
      and (traced.inherited else traced.began).cause is :late_pullout | :early_pullout)

  origin = @origin else return :unclear
  verdict = depot_part(origin.inherited else origin.began)

  // Lateness from before an unrecorded arrival can only leave the depot in doubt.
  is_suspected = origin.suspected is some(earlier) and depot_part(earlier) is not :not_at_fault
  if verdict is :not_at_fault and is_suspected { :unclear } else { verdict }
}

fn depot_part(incident: Incident) -> Verdict {
  match incident.cause {
    :late_pullout | :early_pullout => :at_fault
    :unknown => if incident.leg.from is none { :unclear } else { :not_at_fault }
    :late_inbound | :late_start | :long_stop | :slow_run | :gradual => :not_at_fault
    :early_follower | :fast_follower | :early_turnaround | :unseen_inbound => :not_at_fault
  }
}
