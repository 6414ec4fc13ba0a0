// Reading and changing a skipper's own log. Whatever is `pub` here goes by the user's own id, so it
// can't reach another's.
part of state

// A visit's skipper and its id. Visits' ids are in the order that they were logged.
type VisitKey = (Text, Text)

// Anyone's visit. Only a claim can call this.
spec fn State.saved_visit(self, key: VisitKey) -> Visit? {
  stored = try @visits.row(key)
  stored.read(private_rows.read_as(stored.owner))
}

// The keys of a skipper's visits under one name, or of the first few.
fn State.visits_under(self, skipper_id: Str, name: Str, limit: u32? = none) -> List<VisitKey> {
  claim every id: Text {
    if @saved_visit((skipper_id, id))?.anchorage_id == name {
      result.has((skipper_id, id)) or (limit is some(count) and result.size == count)
    }
  }

  walk = @visits.all_by(it => it.visitor).under((skipper_id, name))
  keys = if limit is some(count) { walk.limit(count).keys() } else { walk.keys() }
  prove every key: VisitKey {
    if @saved_visit(key) is some(visit) {
      entry = (key.0, visit.anchorage_id, visit.departed)
      @visits.rows_with(it => it.visitor, entry).get(key) is not none
    }
  }

  keys
}

// ## Reading

// The user's visits, with their ids, in the order that they were logged.
pub fn State.own_log(self, user: User) -> List<(Text, Visit)> {
  claim every (id, visit) in result { @own_row(user, id) == visit }
  claim every id: Text {
    if @own_row(user, id) is some(visit) { result.has((id, visit)) }
  }

  claim every i in 1..result.size { result[i - 1].0 < result[i].0 }

  var log = List<(Text, Visit)>()
  rows = @visits.all().under(user.id).to_list()

  for done, (key, stored) in rows {
    invariant every (id, _) in log {
      every i in done..rows.size { id < rows[i].0.1 }
    }

    invariant every i in 0..done {
      if rows[i].1.read(reader_for(user)) is some(visit) { log.has((rows[i].0.1, visit)) }
    }

    if stored.read(reader_for(user)) is some(visit) { log.push((key.1, visit)) }
  }

  log
}

pub spec fn State.own_row(self, user: User, id: Text) -> Visit? {
  stored = try @visits.row((user.id, id))
  stored.read(reader_for(user))
}

pub fn State.own_visit(self, user: User, id: Str) -> Visit {
  if @visits.get((user.id, id)) is some(stored) and stored.read(reader_for(user)) is some(visit) {
    return visit
  }

  fail calls.not_found("That visit is no longer in your log.")
}

// The ids of the user's visits that ended on this day at this anchorage, under any of its names.
pub fn State.own_departures(self, user: User, anchorage_id: Str, day: Date) -> List<Text> {
  @all_ids(anchorage_id).flat_map(name => {
    @visits.all_with_key(it => it.visitor, (user.id, name, day)).keys().map(key => key.1)
  })
}

// ## Changing

pub fn State.save_visit(edit self, user: User, id: Str, take visit: Visit) {
  @visits.put((user.id, id), Private(user.id, visit))
}

pub fn State.remove_visit(edit self, user: User, id: Str) { @visits.remove((user.id, id)) }

// Whether each visit that's changed since `start` is the user's and is over, and is at a known
// anchorage or the one that it was at.
pub spec fn State.has_logged_past_visits(self, start: State, user: User, today: Date) -> Bool {
  every key: VisitKey {
    identical(@visits.row(key), start.visits.row(key))
      or (key.0 == user.id
        and @visits.row(key) is some(stored)
        and stored.owner == user.id
        and @saved_visit(key) is some(visit)
        and visit.departed <= today
        and (@anchorages.row(visit.anchorage_id) is not none
          or start.own_row(user, key.1)?.anchorage_id == visit.anchorage_id))
  }
}
