// Reads the list of trips that didn't run.
import ./runs { Run }
import ./sheet { BadLine, Sheet }
import ./timetable { Timetable }
import ./verdicts { Verdict }

// Whether the depot was at fault for each cancelled trip, by its name and in the order listed.
pub type Cancelled = Map<Text, Verdict>

pub data Listing { cancelled: Cancelled = Map(), set_aside: List<BadLine> = [] }

pub spec fn are_unrecorded(cancelled: Cancelled, day: [Run]) -> Bool {
  every run in day { not cancelled.has(run.trip.name) }
}

// A malformed file fails. A row that the timetable or the records contradict is set aside.
pub fn parse(text: Str, trips: Timetable, day: [Run]) -> Listing {
  claim if succeeds { are_unrecorded(result.cancelled, day) }

  recorded = Set.of(day.map(run => run.trip.name))
  var rows = Sheet(text, ["trip", "depot"]), answers = Map<Text, Verdict>(), listing = Listing {}
  while rows.next() {
    name = rows.name("trip")
    answer = read_answer(rows)
    if answers.put(name, answer) is some(earlier) {
      if earlier != answer { fail rows.error("trip {name} has two different answers") }
    } else if not trips.has(name) {
      listing.set_aside.push(rows.error("set aside: trip {name} isn't in the timetable"))
    } else if recorded.has(name) {
      listing.set_aside.push(rows.error("set aside: trip {name} was recorded in service"))
    } else {
      listing.cancelled[name] = answer
    }
  }

  listing
}

fn read_answer(rows: Sheet) -> Verdict {
  if rows.text("depot").is_empty() { return :unclear }
  if rows.is_yes("depot") { :at_fault } else { :not_at_fault }
}
