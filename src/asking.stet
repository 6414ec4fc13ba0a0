// What happens to a question: it's asked, passed on or moved on, and removed. routing.stet works
// out whose inboxes it's in at each point.
part of state

// ## Asking and removing

pub fn State.add_question(edit self, edit tx: saved_state.Tx, id: Str, take question: Question) {
  @questions.insert(id, question)
  @tell_inboxes(edit tx, id, already_told: [])
}

pub fn State.remove_question(edit self, id: Str) {
  @questions.remove(id)
  _ = @answers.remove_range(:under(id))
  _ = @passes.remove_range(:under(id))
  @moves.remove(id)
}

fn State.tell_inboxes(self, edit tx: saved_state.Tx, question_id: Str, already_told: [Text]) {
  claim before notices.tell_of_question(_, told_id, about) {
    about == question_id
      and if @has_direct_merges() {
        @is_due(told_id, question_id, days.today(old tx.now), wins_ties: true)
      }
  }

  for (skipper_id, _) in @waiting_visits(question_id, days.today(tx.now)) {
    if not already_told.has(skipper_id) {
      notices.tell_of_question(edit tx, skipper_id, question_id)
    }
  }
}

// ## Open questions

pub fn State.open_question_ids(self, today: Date) -> List<Text> {
  claim every id: Text { result.has(id) == @is_open(id, today) }

  @questions.all_by(it => it.open_until).from(today.day_number()).keys()
}

// The ids of the user's open questions, with the oldest first.
pub fn State.open_questions_of(self, user: User, today: Date) -> List<Text> {
  asked = @questions.all_with_key(it => it.asker, user.id).to_list()
  asked.filter(((_, question)) => question.is_open(today)).map(((id, _)) => id)
}

// ## Passes

pub fn State.pass(edit self, user: User, edit tx: saved_state.Tx, question_id: Str) {
  claim if (old @passes).row((question_id, user.id)) is not none {
    notices.tell_of_question never called
  }

  waiting = @waiting_visits(question_id, days.today(tx.now))
  last_visit = waiting.first_where(key => key.0 == user.id)
    else fail calls.not_found("That question is no longer in your inbox.")

  // Otherwise they could pester the next boat, by moving their dates on and passing again.
  is_first = not @passes.has((question_id, user.id))
  @passes.put((question_id, user.id), Pass { at: tx.now, last_there: @day_left(last_visit) })
  if is_first {
    @tell_inboxes(edit tx, question_id, already_told: waiting.map(key => key.0))
  }
}

// ## "Ask the next boats"

// When the user can next move a question on, or none if it isn't theirs or will have closed. This
// doesn't depend on the logs, so that only a press tells whether there's a further boat.
pub fn State.next_move(self, user: User, question_id: Str, now: Moment) -> Moment? {
  question = @question(question_id)
  if @question_refusal(user, question_id, :move_on) is not none { return none }
  at = (@moves.get(question_id) else question.asked_at) + 24h
  if question.is_open(days.today(if at > now { at } else { now })) { at } else { none }
}

// Passes for everyone whose inbox the question is in.
pub fn State.move_on(edit self, user: User, edit tx: saved_state.Tx, question_id: Str) {
  today = days.today(tx.now)
  if not @question_to(user, question_id, :move_on).is_open(today) {
    fail calls.invalid("This question has closed, so it's in nobody's inbox.")
  }

  if not (@next_move(user, question_id, tx.now) is some(at) and at <= tx.now) {
    fail calls.invalid("It's too soon. These boats have 24 hours to answer.")
  }

  waiting = @waiting_visits(question_id, today)
  if waiting.is_empty() { fail calls.invalid("This question is in nobody's inbox.") }
  last_days = waiting.map(key => (key.0, @day_left(key)))
  spec start = self
  @pass_over(question_id, last_days, tx.now)
  @moves.put(question_id, tx.now)
  proof {
    if start.has_direct_merges() { passes_cover_last_days(start, self, question_id, last_days) }
  }

  // A mutation that fails saves nothing, so this takes the passes and the move back.
  next_boats = @waiting_visits(question_id, today)
  if next_boats.is_empty() {
    fail calls.invalid("There's no further boat to ask, so it stays where it is.")
  }

  prove if @has_direct_merges() {
    @is_due(next_boats[0].0, question_id, today, wins_ties: true)
  }

  @tell_inboxes(edit tx, question_id, already_told: [])
}

// Saves a pass for each of these skippers, with their last day there.
fn State.pass_over(edit self, question_id: Str, last_days: [(Text, Date)], at: Moment) {
  claim identical(self, State { ..old self, passes: @passes })
  claim @passes.has_same_origin(old @passes)
  claim every key: (Text, Text) {
    if key.0 == question_id and last_days.any(it => it.0 == key.1) {
      @passes.row(key)?.last_there is some(day) and last_days.has((key.1, day))
    } else {
      @passes.row(key) == (old @passes).row(key)
    }
  }

  spec start = self
  for done, (skipper_id, last_there) in last_days {
    invariant every key: (Text, Text) {
      if key.0 == question_id and last_days[..done].any(it => it.0 == key.1) {
        @passes.row(key)?.last_there is some(day) and last_days.has((key.1, day))
      } else {
        @passes.row(key) == start.passes.row(key)
      }
    }

    @passes.put((question_id, skipper_id), Pass { at, last_there })
  }
}

// Passes change no log, so one that holds its skipper's last day covers them.
proof fn passes_cover_last_days(
  start: State,
  db: State,
  question_id: Str,
  last_days: [(Text, Date)],
) {
  require identical(db, State { ..start, passes: db.passes, moves: db.moves })
  require every (id, day) in last_days { start.had_left_by(id, question_id, day) }
  require every (id, _) in last_days {
    db.passes.row((question_id, id))?.last_there is some(day) and last_days.has((id, day))
  }

  claim every (id, _) in last_days { db.has_passed(id, question_id) }
}
