// Every reason that a cause may not be established, and what each gives the depot.
import ./verdicts { Verdict }

pub const title = "cause not established"

// `depot` is the answer from the doubt alone. A "no" becomes "can't tell" if the depot may be
// behind something that's hidden, which is a rival origin, or whatever the last two columns allow.
// - `is_in_hole`: the time went in a hole in the trip's own records, or before the first of them.
// - `hides_last_trip`: the bus may have brought its lateness from its last trip.
// - `hides_cover`: it may have lost the time by covering a cancelled trip.
pub table Doubt      | depot: Verdict | is_in_hole: Bool | hides_last_trip: Bool | hides_cover: Bool {
  // The bus lost or gained time between two records, and times are missing in between.
  lost_in_hole       | :not_at_fault  | true             | false                 | true
  gained_in_hole     | :not_at_fault  | true             | false                 | false

  // It came from the depot, its start was missed, and it was off its time at its first record.
  unseen_pullout     | :unclear       | true             | false                 | false

  // The start of any other trip was missed, and it was late or early at its first record.
  unseen_late_start  | :not_at_fault  | true             | true                  | true
  unseen_early_start | :not_at_fault  | true             | false                 | false

  // It left late, and wasn't recorded coming in from its last trip.
  unseen_inbound     | :not_at_fault  | false            | true                  | false

  // The origin depends on when time was lost in a hole, or on which two buses met first.
  two_origins        | :not_at_fault  | false            | false                 | false

  // The last two leave no origin at all. The pair's gap collapsed only in estimates.
  only_estimated     | :unclear       | false            | false                 | false

  // It collapsed first in an estimate, and the records show only a delay that came after that.
  delay_came_after   | :unclear       | false            | false                 | false
}
