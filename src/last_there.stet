// The day that a skipper was last at an anchorage, from their own log. It's what their answer is
// stamped with, what their screens show them, and their part of a last known visit.
part of state

// ## What the claims mean by "last there"

// It's the latest day that one of the reader's visits ended there, under any of its names, or none
// if they've logged no such visit.
pub spec fn State.is_last_there(self, last: Date?, reader: Reader, anchorage_id: Str) -> Bool {
  (if last is some(day) { @has_left_on(day, reader, anchorage_id) }) and every other: Date {
    if @has_left_on(other, reader, anchorage_id) { last is some(day) and other <= day }
  }
}

spec fn State.has_left_on(self, day: Date, reader: Reader, anchorage_id: Str) -> Bool {
  any name: Text {
    @is_name_for(name, anchorage_id) and @has_left_under(day, reader, name)
  }
}

spec fn State.has_left_under(self, day: Date, reader: Reader, name: Str) -> Bool {
  any visit_id: Text {
    @visits.row((reader.owner, visit_id)) is some(stored)
      and stored.read(reader) is some(visit)
      and visit.anchorage_id == name
      and visit.departed == day
  }
}

// ## Finding it

pub fn State.last_there(self, reader: Reader, anchorage_id: Str) -> Date? {
  // The rule and the code both call this, so only this claim would notice a mistake in it.
  claim @is_last_there(result, reader, anchorage_id)

  @all_ids(anchorage_id).filter_map(name => @last_there_under(reader, name)).max()
}

fn State.last_there_under(self, reader: Reader, name: Str) -> Date? {
  claim if result is some(day) { @has_left_under(day, reader, name) }
  claim every other: Date {
    if @has_left_under(other, reader, name) { result is some(day) and other <= day }
  }

  // A proof doesn't know that a prefix of two parts leaves out all else, so this tests both again.
  days_left = @visits_under(reader.owner, name).filter_map(key => {
    stored = try @visits.get((reader.owner, key.1))
    visit = try stored.read(reader)
    if visit.anchorage_id == name { some(visit.departed) } else { none }
  })

  days_left.max()
}
