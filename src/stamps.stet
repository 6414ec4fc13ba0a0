// Finding the date that an answer is stamped with.
part of state

// The last day that the reader's owner was at this anchorage, or none if they've logged no visit.
fn State.last_there(self, reader: Reader, anchorage_id: Str) -> Date? {
  // The rule and the code both call this, so only these claims would notice a mistake in it.
  claim if result is some(day) {
    any key in @visits.keys_in(:under(reader.owner)) {
      @left_on(reader, key.1, anchorage_id) == day
    }
  }

  claim every id: Text {
    if @left_on(reader, id, anchorage_id) is some(left) { result is some(day) and left <= day }
  }

  days_left = @visits.keys_in(:under(reader.owner)).filter_map(key => {
    stored = try @visits.get(key)
    visit = try stored.read(reader)
    if @kept_id(visit.anchorage_id) == @kept_id(anchorage_id) { some(visit.departed) } else { none }
  })

  days_left.max()
}

// The day that one of the reader's visits ended, if it was to this anchorage by any of its names.
spec fn State.left_on(self, reader: Reader, visit_id: Text, anchorage_id: Str) -> Date? {
  stored = try @visits.row((reader.owner, visit_id))
  visit = try stored.read(reader)
  if @kept_id(visit.anchorage_id) == @kept_id(anchorage_id) { visit.departed } else { none }
}
