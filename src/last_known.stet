// Finding an anchorage's last known visit. Everyone's answers count, but only the user's own log,
// since even without a name, a day from another's would tell where a boat has been.
part of state

// ## What the claims mean by "last known visit"

// It's the latest day that the user knows a boat to have been there, or none if there's no such
// day.
pub spec fn State.is_last_known(self, last: Date?, user: User, anchorage_id: Str) -> Bool {
  (if last is some(day) { @is_known_day(day, user, anchorage_id) }) and every other: Date {
    if @is_known_day(other, user, anchorage_id) { last is some(day) and other <= day }
  }
}

spec fn State.is_known_day(self, day: Date, user: User, anchorage_id: Str) -> Bool {
  @has_left_on(day, reader_for(user), anchorage_id) or any name: Text {
    @is_name_for(name, anchorage_id) and @has_stamp_under(day, name)
  }
}

spec fn State.has_stamp_under(self, day: Date, name: Str) -> Bool {
  any key: (Text, Text) {
    @answers.row(key)?.last_there == day and @questions.row(key.0)?.anchorage_id == name
  }
}

// ## Finding it

pub fn State.last_known_visit(self, user: User, anchorage_id: Str) -> Date? {
  claim @is_last_known(result, user, anchorage_id)

  var known_days = @all_ids(anchorage_id).filter_map(name => @latest_stamp_under(name))
  if @last_there(reader_for(user), anchorage_id) is some(day) { known_days.push(day) }
  known_days.max()
}

fn State.latest_stamp_under(self, name: Str) -> Date? {
  claim if result is some(day) { @has_stamp_under(day, name) }
  claim every other: Date {
    if @has_stamp_under(other, name) { result is some(day) and other <= day }
  }

  question_ids = @questions.all_with_key(it => it.anchorage, name).keys()
  prove every id: Text {
    question_ids.has(id) == (@questions.row(id)?.anchorage_id == name)
  }

  stamps = question_ids.filter_map(id => @latest_stamp_on(id))
  prove every day in stamps { @has_stamp_under(day, name) }
  stamps.max()
}

fn State.latest_stamp_on(self, question_id: Str) -> Date? {
  claim if result is some(day) {
    any key: (Text, Text) {
      key.0 == question_id and @answers.row(key)?.last_there == day
    }
  }

  claim every key: (Text, Text) {
    if key.0 == question_id and @answers.row(key) is some(answer) {
      result is some(day) and answer.last_there <= day
    }
  }

  @answers.all().under(question_id).to_list().map(((_, it)) => it.last_there).max()
}
