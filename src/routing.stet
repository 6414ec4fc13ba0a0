// Whose inboxes a question is in. That's worked out from the logs each time and never saved, so it
// can't fall behind when a visit is logged, corrected or removed, or when names are merged.
part of state

// The last visits of the skippers that a question is put to, including any who have answered it.
fn State.recipients(self, question_id: Str, today: Date) -> List<VisitKey> {
  claim if not @is_open(question_id, today) { result.is_empty() }
  claim are_three_boats_at_most(result)
  claim every key in result { @questions.row(question_id)?.asker_id != key.0 }
  claim if @is_open(question_id, today) and @has_direct_merges() {
    (every key in result { @counts_for(key, question_id) }) and every key: VisitKey {
      if @counts_for(key, question_id) { @is_fairly_treated(key, result) }
    }
  }

  question = @questions.get(question_id) else return []
  if not question.is_open(today) { return [] }
  @latest_visitors(@all_ids(question.anchorage_id), question_id)
}

spec fn State.is_open(self, question_id: Str, today: Date) -> Bool {
  @questions.row(question_id) is some(question) and question.is_open(today)
}

// Whether this is a saved visit to the question's anchorage, under any of its names, by someone who
// didn't ask it, hasn't passed on it and isn't disabled.
spec fn State.counts_for(self, key: VisitKey, question_id: Str) -> Bool {
  @saved_visit(key) is some(visit)
    and @questions.row(question_id) is some(question)
    and @kept_id(visit.anchorage_id) == @kept_id(question.anchorage_id)
    and key.0 != question.asker_id
    and @passes.row((question_id, key.0)) is none
    and @skippers.row(key.0) is some(skipper)
    and not skipper.is_disabled
}

fn State.can_ask(self, skipper_id: Str, question_id: Str) -> Bool {
  @questions.get(question_id)?.asker_id != skipper_id
    and not @passes.has((question_id, skipper_id))
    and @skippers.get(skipper_id)?.is_disabled == false
}

// The ids of the skippers whose inboxes a question is in.
fn State.waiting_on(self, question_id: Str, today: Date) -> List<Text> {
  writer_ids = @answers.all().under(question_id).values().map(answer => answer.writer_id)
  @recipients(question_id, today).map(key => key.0).filter(id => not writer_ids.has(id))
}

pub fn State.add_question(edit self, edit tx: saved_state.Tx, id: Str, take question: Question) {
  @questions.insert(id, question)
  @tell_inboxes(edit tx, id, already_told: [])
}

fn State.tell_inboxes(self, edit tx: saved_state.Tx, question_id: Str, already_told: [Text]) {
  for skipper_id in @waiting_on(question_id, days.today(tx.now)) {
    if not already_told.has(skipper_id) {
      notices.tell_of_question(edit tx, skipper_id, question_id)
    }
  }
}
