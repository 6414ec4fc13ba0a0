// Finding the date that an answer is stamped with.
part of state

// The last day that the reader's owner was at this anchorage, or none if they've logged no visit.
fn State.last_there(self, reader: Reader, anchorage_id: Str) -> Date? {
  var latest: Date? = none
  for stored in @visits.all().under(reader.owner).values() {
    visit = stored.read(reader) else continue
    if @kept_id(visit.anchorage_id) != @kept_id(anchorage_id) { continue }
    if latest is some(day) and day >= visit.departed { continue }
    latest = visit.departed
  }

  latest
}
