// Answers whether the depot was at fault.
import ./duties
import ./episodes { Episode }
import ./findings { Finding, Meeting }
import ./runs { Run }
import ./verdicts { Verdict }

pub fn verdict_on(meeting: Meeting) -> Verdict {
  // A cancellation blames the depot just when it's listed with "yes", and its cover isn't in doubt.
  claim (result is :at_fault)
    == (verdict_by_pullout(meeting) is :at_fault
      or (meeting.cover is some(found)
        and found.missed.depot is :at_fault
        and not found.is_in_doubt))

  // It never moves an answer towards "no".
  claim if result is :not_at_fault { verdict_by_pullout(meeting) is :not_at_fault }
  claim if meeting.cover is none { result == verdict_by_pullout(meeting) }

  verdict = verdict_by_pullout(meeting)
  if meeting.cover is some(cover) and cover.depot().blame > verdict.blame {
    cover.depot()
  } else {
    verdict
  }
}

// The answer if no trip is known to have been cancelled.
pub fn verdict_by_pullout(meeting: Meeting) -> Verdict {
  // The depot is blamed only for a pullout, and never across an arrival that hides the cause.
  claim (result is :at_fault)
    == (meeting.trace is :found(traced)
      and (traced.inherited else traced.began).cause is :late_pullout | :early_pullout)

  origin = match meeting.trace {
    :found(origin) => origin
    :unknown(doubt) => return doubt.depot
  }

  verdict = (origin.inherited else origin.began).cause.depot()

  // What missing times may be hiding can only leave the depot in doubt.
  is_suspected = origin.suspected.any(incident => incident.cause.depot() is not :not_at_fault)
  if verdict is :not_at_fault and is_suspected { :unclear } else { verdict }
}

pub spec fn is_treated_fairly(finding: Finding, day: [Run]) -> Bool {
  is_fair(finding.first, day) and every join in finding.joins { is_fair(join, day) }
}

// The harm to rule out is a "yes" that the depot could disprove from the records. So whatever the
// trace did, one of the two buses was recorded leaving a first stop off its time, on a trip that
// may start from the depot, after an hour in which it wasn't recorded in service. It may have been
// recorded on a stand in that hour.
spec fn is_fair(meeting: Meeting, day: [Run]) -> Bool {
  if meeting.trace is :found(origin)
      and (origin.inherited else origin.began).cause is :late_pullout | :early_pullout {
    any run in day {
      (day.get(meeting.gap.leader.run)?.bus == run.bus
          or day.get(meeting.gap.follower.run)?.bus == run.bus)
        and run.trip.pullout is not :ruled_out
        and run.recorded[1] is some(left)
        and left != run.trip.calls[0].departure
        and duties.is_unseen_in_hour_before(run.bus, left, day)
    }
  }
}

proof fn borne_out_is_fair(meeting: Meeting, episode: Episode, day: [Run]) {
  about is_fair(meeting, day), meeting.is_borne_out(episode, day)

  require duties.is_linked(day), meeting.is_borne_out(episode, day)

  claim is_fair(meeting, day)
}

// So that goes for all that findings.investigate returns.
pub proof fn borne_out_findings_are_fair(finding: Finding, day: [Run], near: Size) {
  require duties.is_linked(day), finding.is_borne_out(day, near)

  claim is_treated_fairly(finding, day)
}
