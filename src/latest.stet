// Choosing the boats that were at an anchorage most recently.
import time { Date }

pub const boats_per_question = 3

// The end of one visit. Visits' ids are in the order that they were logged.
pub data Departure { skipper_id: Text, day: Date, visit_id: Text }

// Returns the last departure of each of the three latest visitors, with the latest first.
pub fn latest_visitors(departures: [Departure]) -> List<Departure> {
  claim result.size <= 3
  claim every chosen in result { departures.has(chosen) }
  claim every i, chosen in result {
    every j in 0..i { result[j].skipper_id != chosen.skipper_id }
  }

  // A visitor is only left out for three others, none of whom left before they did.
  claim every other in departures {
    result.any(chosen => chosen.skipper_id == other.skipper_id)
      or (result.size == 3
        and result.all(chosen => chosen.day.day_number() >= other.day.day_number()))
  }

  var latest = List<Departure>()
  for departure in reverse departures.sorted_by(it => (it.day.day_number(), it.visit_id[..])) {
    is_counted = latest.any(chosen => chosen.skipper_id == departure.skipper_id)
    if latest.size < boats_per_question and not is_counted { latest.push(departure) }
  }

  latest
}
