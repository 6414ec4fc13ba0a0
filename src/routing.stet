// Whose inboxes a question is in. That's worked out from the logs each time and never saved, so it
// can't fall behind when a visit is logged, corrected or removed, or when names are merged.
part of state

// The ids of the skippers that a question is put to, including any who have answered it.
fn State.recipients(self, question_id: Str, today: Date) -> List<Text> {
  claim result.size <= 3
  claim every id in result { @questions.row(question_id)?.asker_id != id }

  question = @questions.get(question_id) else return []
  if not question.is_open(today) { return [] }

  departures = @all_ids(question.anchorage_id).flat_map(id => @last_departures(id, question_id))
  latest.latest_visitors(departures).map(departure => departure.skipper_id)
}

fn State.can_ask(self, skipper_id: Str, question_id: Str) -> Bool {
  @questions.get(question_id)?.asker_id != skipper_id
    and not @passes.has((question_id, skipper_id))
    and @skippers.get(skipper_id)?.is_disabled == false
}

// Reads back through the visits under one name until it has found enough skippers who can be asked.
// The index has all that this needs, so it opens nobody's log.
fn State.last_departures(self, anchorage_id: Str, question_id: Str) -> List<Departure> {
  claim every departure in result { @can_ask(departure.skipper_id, question_id) }

  var found = List<Departure>()
  for row in @visits.all_by(it => it.departure).under(anchorage_id).reversed() {
    if found.size == latest.boats_per_question { break }
    ((skipper_id, _), (_, day, visit_id)) = (row.key(), row.walk_key())
    if @can_ask(skipper_id, question_id) and not found.any(it => it.skipper_id == skipper_id) {
      found.push(Departure { skipper_id, day, visit_id })
    }
  }

  found
}

// The ids of the skippers whose inboxes a question is in.
fn State.waiting_on(self, question_id: Str, today: Date) -> List<Text> {
  writer_ids = @answers.all().under(question_id).values().map(answer => answer.writer_id)
  @recipients(question_id, today).filter(id => not writer_ids.has(id))
}

pub fn State.add_question(edit self, edit tx: saved_state.Tx, id: Str, take question: Question) {
  @questions.insert(id, question)
  @tell_inboxes(edit tx, id, already_told: [])
}

fn State.tell_inboxes(self, edit tx: saved_state.Tx, question_id: Str, already_told: [Text]) {
  for skipper_id in @waiting_on(question_id, days.today(tx.now)) {
    if not already_told.has(skipper_id) {
      notices.tell_of_question(edit tx, skipper_id, question_id)
    }
  }
}
