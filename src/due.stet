// The board's main rule, in terms of the saved rows alone. None of this runs. The claims on the
// routing and the inboxes are proved against it.
part of state

// Whether a question should be in this skipper's inbox.
//
// Two skippers only tie if their visits have the same day and the same id. `tx.new_id` never
// repeats an id, but a proof doesn't know that, so the claims allow a tie to go either way.
pub spec fn State.is_due(
  self,
  skipper_id: Text,
  question_id: Str,
  today: Date,
  wins_ties: Bool,
) -> Bool {
  @is_open(question_id, today)
    and not @has_answered(skipper_id, question_id)
    and any visit_id: Text {
      @counts_for((skipper_id, visit_id), question_id)
        and not @has_three_ahead((skipper_id, visit_id), question_id, wins_ties)
    }
}

spec fn State.is_open(self, question_id: Str, today: Date) -> Bool {
  @questions.row(question_id) is some(question) and question.is_open(today)
}

// Whether this is a saved visit to the question's anchorage, under any of its names, by someone who
// didn't ask it and has no pass that covers them. Nothing about their account may come into this,
// or whoever can change the account could watch a question move, and learn where that skipper has
// been.
spec fn State.counts_for(self, key: VisitKey, question_id: Str) -> Bool {
  @saved_visit(key) is some(visit)
    and @questions.row(question_id) is some(question)
    and @kept_id(visit.anchorage_id) == @kept_id(question.anchorage_id)
    and key.0 != question.asker_id
    and not @has_passed(key.0, question_id)
}

// Whether they have a pass that covers their last day there. Being passed over counts as one.
pub spec fn State.has_passed(self, skipper_id: Text, question_id: Str) -> Bool {
  pass = @passes.row((question_id, skipper_id)) else return false
  if pass.last_there is some(day) { @had_left_by(skipper_id, question_id, day) } else { true }
}

// Whether they have an answer that covers their last day there.
spec fn State.has_answered(self, skipper_id: Text, question_id: Str) -> Bool {
  any day: Date {
    @has_stamp(skipper_id, question_id, day) and @had_left_by(skipper_id, question_id, day)
  }
}

spec fn State.has_stamp(self, skipper_id: Text, question_id: Str, day: Date) -> Bool {
  any key: (Text, Text) {
    key.0 == question_id
      and @answers.row(key) is some(answer)
      and answer.writer_id == skipper_id
      and answer.last_there == day
  }
}

// Whether their last day at the question's anchorage is no later than this one.
spec fn State.had_left_by(self, skipper_id: Text, question_id: Str, day: Date) -> Bool {
  every visit_id: Text {
    if @day_there((skipper_id, visit_id), question_id) is some(left) { left <= day }
  }
}

spec fn State.was_last_there(self, skipper_id: Text, question_id: Str, day: Date) -> Bool {
  @had_left_by(skipper_id, question_id, day)
    and any visit_id: Text { @day_there((skipper_id, visit_id), question_id) == day }
}

spec fn State.is_last_visit(self, key: VisitKey, question_id: Str) -> Bool {
  @day_there(key, question_id) is some(day) and @had_left_by(key.0, question_id, day)
}

// The day that a visit ended, if it was to the question's anchorage under any of its names.
spec fn State.day_there(self, key: VisitKey, question_id: Str) -> Date? {
  (visit, question) = (try @saved_visit(key), try @questions.row(question_id))
  if @kept_id(visit.anchorage_id) == @kept_id(question.anchorage_id) {
    visit.departed
  } else {
    none
  }
}

// Whether three other skippers who count have left since this visit.
spec fn State.has_three_ahead(self, visit: VisitKey, question_id: Str, wins_ties: Bool) -> Bool {
  any a: VisitKey {
    any b: VisitKey {
      any c: VisitKey {
        a.0 != b.0
          and a.0 != c.0
          and b.0 != c.0
          and @is_ahead(a, visit, question_id, wins_ties)
          and @is_ahead(b, visit, question_id, wins_ties)
          and @is_ahead(c, visit, question_id, wins_ties)
      }
    }
  }
}

spec fn State.is_ahead(
  self,
  other: VisitKey,
  visit: VisitKey,
  question_id: Str,
  wins_ties: Bool,
) -> Bool {
  other.0 != visit.0
    and @counts_for(other, question_id)
    and @is_as_late(other, visit)
    and not (wins_ties and @is_as_late(visit, other))
}

// Takes the claims of `recipients` to those of `waiting_visits`.
proof fn just_the_latest_are_chosen(db: State, chosen: [VisitKey], question_id: Str) {
  require are_three_boats_at_most(chosen)
  require every key in chosen { db.counts_for(key, question_id) }
  require every key: VisitKey {
    if db.counts_for(key, question_id) { db.is_fairly_treated(key, chosen) }
  }

  claim every key in chosen { not db.has_three_ahead(key, question_id, wins_ties: true) }
  claim every key: VisitKey {
    if db.counts_for(key, question_id) and not chosen.any(it => it.0 == key.0) {
      db.has_three_ahead(key, question_id, wins_ties: false)
    }
  }
}

spec fn State.is_covered_by(self, key: VisitKey, stamps: [(Text, Date)]) -> Bool {
  @saved_visit(key) is some(visit) and any it in stamps { it.0 == key.0 and visit.departed <= it.1 }
}

// So the routing only has to compare a skipper's stamps with one visit.
proof fn the_last_visit_decides(
  db: State,
  key: VisitKey,
  stamps: [(Text, Date)],
  question_id: Str,
) {
  require db.is_last_visit(key, question_id)
  require every it: (Text, Date) { stamps.has(it) == db.has_stamp(it.0, question_id, it.1) }
  claim db.is_covered_by(key, stamps) == db.has_answered(key.0, question_id)

  prove every day: Date {
    stamps.has((key.0, day)) == db.has_stamp(key.0, question_id, day)
  }

  prove every day: Date {
    db.had_left_by(key.0, question_id, day)
      == (db.saved_visit(key) is some(visit) and visit.departed <= day)
  }
}
