// Choosing the boats that were at an anchorage most recently.
import time { Date }

pub const boats_per_question = 3

// The end of one visit. Visits' ids are in the order that they were logged.
pub data Departure { skipper_id: Text, day: Date, visit_id: Text }

// Returns the last departure of each of the three latest visitors, with the latest first.
pub fn latest_visitors(departures: [Departure]) -> List<Departure> {
  claim result.size <= 3
  claim every chosen in result { departures.has(chosen) }
  claim every i, chosen in result {
    every j in 0..i { result[j].skipper_id != chosen.skipper_id }
  }

  claim every departure in departures { is_fairly_treated(departure, result) }

  in_order = departures.sorted_by(it => (it.day.day_number(), it.visit_id[..])).reversed()
  var latest = List<Departure>()
  for done, departure in in_order {
    invariant every chosen in latest {
      every i in done..in_order.size { chosen.day.day_number() >= in_order[i].day.day_number() }
    }

    invariant every i in 0..done { is_fairly_treated(in_order[i], latest) }

    is_counted = latest.any(chosen => chosen.skipper_id == departure.skipper_id)
    if latest.size < boats_per_question and not is_counted { latest.push(departure) }
  }

  latest
}

// A visitor is only left out for three others, none of whom left before they did.
spec fn is_fairly_treated(visitor: Departure, latest: [Departure]) -> Bool {
  (any chosen in latest { chosen.skipper_id == visitor.skipper_id })
    or (latest.size == 3
      and every chosen in latest { chosen.day.day_number() >= visitor.day.day_number() })
}
