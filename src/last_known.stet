// Finding an anchorage's last known visit. Everyone's answers count, but only the user's own log,
// since even without a name, a day from another's would tell where a boat has been.
part of state

// ## What the claims mean by "last known visit"

// It's the latest day that the user knows a boat to have been there, or none if there's no such
// day.
pub spec fn State.is_last_known(self, last: Date?, user: User, anchorage_id: Str) -> Bool {
  (if last is some(day) { @is_known_day(day, user, anchorage_id) }) and every other: Date {
    if @is_known_day(other, user, anchorage_id) { last is some(day) and other <= day }
  }
}

spec fn State.is_known_day(self, day: Date, user: User, anchorage_id: Str) -> Bool {
  any name: Text {
    @is_name_for(name, anchorage_id)
      and (@has_left_on(day, user, name) or @has_stamp_under(day, name))
  }
}

spec fn State.is_name_for(self, name: Text, anchorage_id: Str) -> Bool {
  kept_id = @kept_id(anchorage_id)
  name == kept_id or @anchorages.row(name)?.standing == Standing.merged(kept_id)
}

spec fn State.has_left_on(self, day: Date, user: User, name: Str) -> Bool {
  any visit_id: Text {
    @own_row(user, visit_id) is some(visit) and visit.anchorage_id == name and visit.departed == day
  }
}

spec fn State.has_stamp_under(self, day: Date, name: Str) -> Bool {
  any key: (Text, Text) {
    @answers.row(key)?.last_there == day and @questions.row(key.0)?.anchorage_id == name
  }
}

// ## Finding it

pub fn State.last_known_visit(self, user: User, anchorage_id: Str) -> Date? {
  claim @is_last_known(result, user, anchorage_id)

  names = @all_ids(anchorage_id)
  own_days = names.filter_map(name => @own_last_day_under(user, name))
  stamps = names.filter_map(name => @latest_stamp_under(name))
  (own_days + stamps).max()
}

// This reads only the visits under one name. `last_there` would read the whole log for each.
fn State.own_last_day_under(self, user: User, name: Str) -> Date? {
  claim if result is some(day) { @has_left_on(day, user, name) }
  claim every other: Date {
    if @has_left_on(other, user, name) { result is some(day) and other <= day }
  }

  keys = @visits.all_by(it => it.visitor).under((user.id, name)).keys()
  prove every key: VisitKey {
    if @saved_visit(key) is some(visit) {
      entry = (key.0, visit.anchorage_id, visit.departed)
      @visits.rows_with(it => it.visitor, entry).get(key) is not none
    }
  }

  prove every id: Text {
    if @own_row(user, id)?.anchorage_id == name { keys.has((user.id, id)) }
  }

  // A proof doesn't know that a prefix of two parts leaves out all else, so this tests both again.
  days_left = keys.filter_map(key => {
    stored = try @visits.get((user.id, key.1))
    visit = try stored.read(reader_for(user))
    if visit.anchorage_id == name { some(visit.departed) } else { none }
  })

  days_left.max()
}

fn State.latest_stamp_under(self, name: Str) -> Date? {
  claim if result is some(day) { @has_stamp_under(day, name) }
  claim every other: Date {
    if @has_stamp_under(other, name) { result is some(day) and other <= day }
  }

  question_ids = @questions.all_with_key(it => it.anchorage, name).keys()
  prove every id: Text {
    question_ids.has(id) == (@questions.row(id)?.anchorage_id == name)
  }

  stamps = question_ids.filter_map(id => @latest_stamp_on(id))
  prove every day in stamps { @has_stamp_under(day, name) }
  stamps.max()
}

fn State.latest_stamp_on(self, question_id: Str) -> Date? {
  claim if result is some(day) {
    any key: (Text, Text) {
      key.0 == question_id and @answers.row(key)?.last_there == day
    }
  }

  claim every key: (Text, Text) {
    if key.0 == question_id and @answers.row(key) is some(answer) {
      result is some(day) and answer.last_there <= day
    }
  }

  @answers.all().under(question_id).to_list().map(((_, it)) => it.last_there).max()
}
