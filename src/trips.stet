// Logging a whole trip at once. Only its visits are saved, and nothing says that they were a trip.
import calls { CallError }
import time { Date }
import server/backend { Tx, User }
import ../share/days
import ../share/stops { max_stops }
import ./state { State }
import ./visits { Dates }

// `nights` has no `where`, since that would refuse a later stop ahead of an earlier one.
pub data Stop { anchorage_id: Text, nights: Int }

pub data Trip { first_day: Date, stops: List<Stop> }

spec fn Trip.has_stop(self, at: Int, anchorage_id: Text, dates: Dates) -> Bool {
  @stops.get(at)?.anchorage_id == anchorage_id
    and dates.arrived.day_number() == @day_after(at)
    and dates.departed.day_number() == @day_after(at + 1)
}

// The number of the day that it is after this many stops.
spec fn Trip.day_after(self, count: Int) -> Int {
  @first_day.day_number() + @stops[..count].sum(stop => stop.nights)
}

// `question_count` is of those in the user's inbox that are about the trip's anchorages.
pub data LoggedTrip { visit_count: Int, question_count: Int }

// A mutation that fails saves nothing, so a refused stop takes back those before it.
export mutation add(user: User, edit db: State, edit tx: Tx, trip: Trip) -> LoggedTrip {
  // It logs the stops in order, just as "Log a visit" would, and succeeds only if they all do.
  claim before visits.add(skipper, _, _, anchorage_id, dates) {
    skipper.id == user.id and trip.has_stop(visits.add.calls.size, anchorage_id, dates)
  }

  claim if succeeds {
    visits.add.calls.size == trip.stops.size and not visits.add failed _
  }

  claim if succeeds {
    1 <= trip.stops.size <= 30 and result.visit_count == trip.stops.size
  }

  claim identical(db.answers, old db.answers)

  if not (1 <= trip.stops.size <= max_stops) {
    fail calls.invalid("A trip has from 1 to {max_stops} stops.")
  }

  today = days.today(tx.now)
  if visits.arrival_refusal(trip.first_day, today) is some(reason) {
    fail calls.invalid("Stop 1: {reason}", field: "first_day")
  }

  var arrived = trip.first_day
  spec start = db
  for at, stop in trip.stops {
    invariant visits.add.calls.size == at and arrived.day_number() == trip.day_after(at)
    invariant db.has_logged_past_visits(start, user, today)

    if stop.nights < 0 { fail refusal(at, "nights", too_few_nights) }
    departed = arrived.plus_days(stop.nights) else fail refusal(at, "nights", too_many_nights)
    dates = Dates { arrived, departed }
    visits.add(user, edit db, edit tx, stop.anchorage_id, dates) catch CallError(reason) {
      fail as_refusal_of_stop(at, reason)
    }

    arrived = departed
  }

  kept_ids = trip.stops.map(stop => db.kept_id(stop.anchorage_id))
  waiting = db.questions.get_all(db.inbox(user, today))
  LoggedTrip {
    visit_count: trip.stops.size,
    question_count: waiting.count(((_, it)) => kept_ids.has(db.kept_id(it.anchorage_id))),
  }
}

const too_few_nights = "Give 0 nights or more."
const too_many_nights = "It would end after today. If you're still there, give the nights so far."
const repeated = "Your log or an earlier stop already has a visit there that ends on that day."

// A visit's reasons speak of its two dates and the log, but a stop has nights, and stops before it.
fn as_refusal_of_stop(at: Size, reason: CallError) -> CallError {
  if reason.field == "departed" { return refusal(at, "nights", too_many_nights) }
  refusal(
    at,
    "anchorage_id",
    if reason.code == visits.repeat_code { repeated } else { reason.message },
  )
}

fn refusal(at: Size, field: Str, reason: Str) -> CallError {
  calls.invalid("Stop {at + 1}: {reason}", field: "stops[{at}].{field}")
}
