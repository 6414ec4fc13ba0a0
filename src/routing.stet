// Whose inboxes a question is in. That's worked out from the logs each time and never saved, so it
// can't fall behind when a visit is logged, corrected or removed, or when names are merged.
part of state

// ## Who has a question

// The skippers whose inboxes a question is in, each by the key of their last visit there. Inboxes,
// passes and mail all go by this, and due.stet says what it has to give.
fn State.waiting_visits(self, question_id: Str, today: Date) -> List<VisitKey> {
  // No question bothers more than three skippers, or goes unheard while someone could answer it.
  claim result.size <= 3
  claim if @has_direct_merges() and @is_open(question_id, today) and result.is_empty() {
    (every key: VisitKey { not @counts_for(key, question_id) })
      or any id: Text { @has_answered(id, question_id) }
  }

  claim if @has_direct_merges() {
    every key in result {
      @is_due(key.0, question_id, today, wins_ties: true) and @is_last_visit(key, question_id)
    }
  }

  claim if @has_direct_merges() {
    every id: Text {
      if @is_due(id, question_id, today, wins_ties: false) { result.any(key => key.0 == id) }
    }
  }

  stamps = @stamps_on(question_id)
  chosen = @recipients(question_id, today)
  proof {
    if @has_direct_merges() and @is_open(question_id, today) {
      just_the_latest_are_chosen(self, chosen, question_id)
    }
  }

  prove every key in chosen {
    if @has_direct_merges() {
      @is_covered_by(key, stamps) == @has_answered(key.0, question_id)
    }
  } by {
    the_last_visit_decides(self, key, stamps, question_id)
  }

  waiting = chosen.filter(key => not @is_stamped(key, stamps))
  prove if @has_direct_merges() and waiting.is_empty() and not chosen.is_empty() {
    @has_answered(chosen[0].0, question_id)
  }

  waiting
}

// The last visits of the skippers that a question is put to, including any who have answered it.
fn State.recipients(self, question_id: Str, today: Date) -> List<VisitKey> {
  claim if not @is_open(question_id, today) { result.is_empty() }
  claim are_three_boats_at_most(result)
  claim every key in result { @questions.row(question_id)?.asker_id != key.0 }
  claim if @has_direct_merges() {
    every key in result { @is_last_visit(key, question_id) }
  }

  claim if @is_open(question_id, today) and @has_direct_merges() {
    (every key in result { @counts_for(key, question_id) }) and every key: VisitKey {
      if @counts_for(key, question_id) { @is_fairly_treated(key, result) }
    }
  }

  question = @questions.get(question_id) else return []
  if not question.is_open(today) { return [] }
  @latest_visitors(@all_ids(question.anchorage_id), question_id)
}

// Whether a skipper can be asked because of this visit. If so, they can because of their last one.
fn State.can_ask(self, key: VisitKey, question_id: Str) -> Bool {
  claim if @saved_visit(key) is not none { result == @is_askable(key, question_id) }

  if @questions.get(question_id)?.asker_id == key.0 { return false }
  pass = @passes.get((question_id, key.0)) else return true
  pass.last_there is some(day) and @day_left(key) > day
}

// Each answer's writer and stamp.
fn State.stamps_on(self, question_id: Str) -> List<(Text, Date)> {
  claim every it: (Text, Date) { result.has(it) == @has_stamp(it.0, question_id, it.1) }

  @answers.all().under(question_id).to_list().map(((_, it)) => (it.writer_id, it.last_there))
}

// Whether a visit's skipper has a stamp from its last day or later.
fn State.is_stamped(self, key: VisitKey, stamps: [(Text, Date)]) -> Bool {
  claim result == @is_covered_by(key, stamps)

  stamps.any(((writer_id, day)) => writer_id == key.0 and @day_left(key) <= day)
}

// ## One skipper's inbox

// The ids of the questions that are waiting for the user.
pub fn State.inbox(self, user: User, today: Date) -> List<Text> {
  claim if @has_direct_merges() {
    every id in result { @is_due(user.id, id, today, wins_ties: true) }
  }

  claim if @has_direct_merges() {
    every id: Text {
      if @is_due(user.id, id, today, wins_ties: false) { result.has(id) }
    }
  }

  // Finding a bay's latest boats can mean reading a long way back, so that's left to its visitors.
  @open_question_ids(today).filter(id => {
    @has_been_to_bay_of(user.id, id) and @waiting_visits(id, today).any(key => key.0 == user.id)
  })
}

fn State.has_been_to_bay_of(self, skipper_id: Str, question_id: Str) -> Bool {
  claim if @has_direct_merges() and not result {
    every visit_id: Text { not @counts_for((skipper_id, visit_id), question_id) }
  }

  question = @questions.get(question_id) else return false
  @all_ids(question.anchorage_id)
    .any(name => not @visits_under(skipper_id, name, limit: 1).is_empty())
}
