// What each bus did on each of its trips.
import ./clock { Time }
import ./timetable { Trip }

// One bus working one trip. If a bus is replaced on the road, the trip has two runs.
pub data Run {
  trip: Frozen<Trip>,
  bus: Text,
  recorded: List<Time?>,  // by mark, never going back in time, and not all none
}
