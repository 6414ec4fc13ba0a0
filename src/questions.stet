// Asking a question, reading its thread, moving it on, and closing it.
import calls
import time
import time { Date }
import server/backend { Now, Tx, User }
import ../share/days
import ../share/topics { Topic }
import ./state { Question, State, reader_for }
import ./threads { ShownAnswer, Summary }

pub type QuestionText = state.QuestionText

// Returns the new question's id.
export mutation ask(
  user: User,
  edit db: State,
  edit tx: Tx,
  anchorage_id: Text,
  topic: Topic,
  text: QuestionText,
  arriving: Date?,
) -> Text {
  today = days.today(tx.now)
  db.check_may_ask(user, today)
  if arriving is some(day) and not (0 <= time.days_between(today, day) <= 366) {
    fail calls.invalid("Choose a day from today to a year ahead.", field: "arriving")
  }

  question = Question {
    asker_id: user.id,
    anchorage_id: db.anchorage_to_use(anchorage_id),
    topic,
    text,
    asked_at: tx.now,
    arriving,
  }

  db.count_post(user, today)
  id = tx.new_id()
  db.add_question(edit tx, id, question)
  id
}

// Whether the user may press "Ask the next boats".
pub type NextBoats = ready | not_until(Moment) | not_offered

// The user can only answer if they have a `my_last_there`, which would be the answer's stamp.
pub data Thread {
  question: Summary,
  answers: List<ShownAnswer>,
  my_last_there: Date?,
  boats_asked: Int?,  // Only its asker is told.
  next_boats: NextBoats,
  last_day: Date,
  is_bay_retired: Bool,  // Nobody can then log a visit to it.
  may_settle: Bool,
  may_remove: Bool,
}

export query thread(user: User, db: State, now: Now, id: Text) -> Thread {
  claim succeeds == db.questions.has(id)
  claim if succeeds { threads.is_thread(result.answers, db, id) }

  (question, today) = (db.question(id), days.today(now))
  Thread {
    question: Summary(db, id, question, today),
    answers: threads.answers_to(db, user, id),
    my_last_there: db.last_there(reader_for(user), question.anchorage_id),
    boats_asked: db.boats_asked(user, id, today),
    next_boats: match db.next_move(user, id, now) {
      some(at) if at <= now => :ready
      some(at) => :not_until(at)
      none => :not_offered
    },
    last_day: question.last_day(),
    is_bay_retired: db.is_retired(question.anchorage_id),
    may_settle: question.is_open(today) and db.question_refusal(user, id, :settle) is none,
    may_remove: db.question_refusal(user, id, :remove) is none,
  }
}

// A question's words never change, so its id is all that these decisions need.
export mutation ask_next_boats(user: User, edit db: State, edit tx: Tx, id: Text) {
  // It passes over just those whose inboxes it was in, and never leaves it in nobody's.
  spec today = days.today(old tx.now)
  claim if succeeds and (old db).has_direct_merges() {
    every skipper_id: Text {
      if (old db).is_due(skipper_id, id, today, wins_ties: false) { db.has_passed(skipper_id, id) }
    }
  }

  claim if succeeds and (old db).has_direct_merges() {
    every skipper_id: Text {
      if db.has_passed(skipper_id, id) and not (old db).has_passed(skipper_id, id) {
        (old db).is_due(skipper_id, id, today, wins_ties: true)
      }
    }
  }

  claim if succeeds and db.has_direct_merges() {
    any skipper_id: Text { db.is_due(skipper_id, id, today, wins_ties: true) }
  }

  db.move_on(user, edit tx, id)
}

export mutation settle(user: User, edit db: State, id: Text) {
  db.questions.put(id, Question { ..db.question_to(user, id, :settle), is_settled: true })
}

export mutation remove(user: User, edit db: State, id: Text) {
  _ = db.question_to(user, id, :remove)
  db.remove_question(id)
}
