// A skipper's own log. No export takes a skipper's id, so there's no way to ask for another's.
import calls { Edit, Seen }
import fields
import time { Date }
import server/backend { Tx, User }
import ../share/days
import ./anchorages { Place }
import ./state { State, Visit }

pub data Dates { arrived: Date, departed: Date }

fn Dates.new(visit: Visit) -> Dates { Dates { arrived: visit.arrived, departed: visit.departed } }

pub data LoggedVisit { key id: Text, place: Place, dates: Dates }

pub LoggedVisit is fields.Fields

// The latest visit comes first.
export query mine(user: User, db: State) -> List<LoggedVisit> {
  log = db.own_log(user).map(((id, visit)) => {
    LoggedVisit { id, place: Place(db, visit.anchorage_id), dates: Dates(visit) }
  })

  log.sorted_by(it => (it.dates.departed.day_number(), it.dates.arrived.day_number())).reversed()
}

export mutation add(user: User, edit db: State, edit tx: Tx, anchorage_id: Text, dates: Dates) {
  claim db.has_logged_past_visits(old db, user, days.today(old tx.now))
  claim identical(db.answers, old db.answers)

  id = tx.new_id()
  visit = checked_visit(db.anchorage_to_use(anchorage_id), dates, days.today(tx.now))
  check_is_new(db, user, id, visit)
  db.save_visit(user, id, visit)
}

export mutation change(
  user: User,
  edit db: State,
  edit tx: Tx,
  id: Text,
  change: Edit<Dates>,
) -> Dates {
  claim db.has_logged_past_visits(old db, user, days.today(old tx.now))
  claim identical(db.answers, old db.answers)

  saved = db.own_visit(user, id)
  visit = checked_visit(saved.anchorage_id, change.over(Dates(saved)), days.today(tx.now))
  check_is_new(db, user, id, visit)
  db.save_visit(user, id, visit)
  Dates(visit)
}

export mutation remove(user: User, edit db: State, id: Text, seen: Seen<Dates>) {
  claim identical(db.answers, old db.answers)

  seen.check_unchanged(Dates(db.own_visit(user, id)))
  db.remove_visit(user, id)
}

fn checked_visit(anchorage_id: Str, dates: Dates, today: Date) -> Visit {
  // Any visit that could have happened is accepted, as it was typed.
  claim succeeds == (dates.arrived.year >= 1970 and dates.arrived <= dates.departed <= today)
  claim if succeeds {
    Dates(result) == dates and result.anchorage_id == anchorage_id
  }

  Dates { arrived, departed } = dates
  if arrival_refusal(arrived, today) is some(reason) {
    fail calls.invalid(reason, field: "arrived")
  }

  if departed < arrived {
    fail calls.invalid("You can't have left before you arrived.", field: "departed")
  }

  if departed > today {
    fail calls.invalid("That day hasn't come. If you're still there, put today.", field: "departed")
  }

  Visit { anchorage_id, arrived, departed }
}

// Returns why nobody can have arrived on this day, or none if they can.
pub fn arrival_refusal(day: Date, today: Date) -> Str? {
  if day.year < 1970 { return "Check the year." }
  if day > today { "Log a visit once you've arrived." } else { none }
}

pub const repeat_code = "repeated_visit"

// One skipper has at most one visit to a bay that ends on each day. Finding the latest boats reads
// back through a bay's visits, and without this, one log could put any number in the way.
fn check_is_new(db: State, user: User, id: Str, visit: Visit) {
  if db.own_departures(user, visit.anchorage_id, visit.departed).any(other_id => other_id != id) {
    fail calls.invalid("A visit there that ended on that day is already in your log.")
      .with_code(repeat_code)
  }
}
