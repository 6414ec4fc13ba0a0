// The questions that are waiting for a skipper's answer.
import time { Date }
import server/backend { Now, Tx, User }
import ../share/days
import ./state { State, reader_for }
import ./threads { Summary }

pub data EarlierAnswer { text: Text, last_there: Date }

// If the user has an answer, they've been back since they wrote it.
pub data Waiting { question: Summary, my_last_there: Date, my_answer: EarlierAnswer? }

// The newest question comes first.
export query list(user: User, db: State, now: Now) -> List<Waiting> {
  claim succeeds
  claim if succeeds and db.has_direct_merges() {
    every it in result {
      db.is_due(user.id, it.question.id, days.today(now), wins_ties: true)
    }
  }

  claim if succeeds and db.has_direct_merges() {
    every id: Text {
      if db.is_due(user.id, id, days.today(now), wins_ties: false) {
        result.any(it => it.question.id == id)
      }
    }
  }

  today = days.today(now)
  db.inbox(user, today).sorted().reversed().map(id => waiting(db, user, id, today))
}

pub fn waiting(db: State, user: User, id: Str, today: Date) -> Waiting {
  claim result.question.id == id

  question = db.questions.get(id) else panic("only a saved question is in an inbox")
  my_last_there =
    db.last_there(reader_for(user), question.anchorage_id) else panic("only a visitor is asked")
  Waiting {
    question: Summary(db, id, question, today),
    my_last_there,
    my_answer: freshest_own_answer(db, user, id),
  }
}

// The first of theirs in the thread's order.
fn freshest_own_answer(db: State, user: User, question_id: Str) -> EarlierAnswer? {
  own = db.answers.all().under(question_id).to_list().filter(it => it.1.writer_id == user.id)
  (_, answer) = try own.max_by(((key, it)) => (it.last_there.day_number(), key.1))
  EarlierAnswer { text: answer.text, last_there: answer.last_there }
}

export query count(user: User, db: State, now: Now) -> Int { db.inbox(user, days.today(now)).size }

// Sends the question on to the next latest visitor, if there is one.
export mutation pass(user: User, edit db: State, edit tx: Tx, question_id: Text) {
  // It's accepted just if the question is due to them, so a refusal says no more than their inbox.
  claim if (old db).has_direct_merges() {
    today = days.today(old tx.now)
    if succeeds {
      (old db).is_due(user.id, question_id, today, wins_ties: true)
    } else {
      not (old db).is_due(user.id, question_id, today, wins_ties: false)
    }
  }

  db.pass(user, edit tx, question_id)
}
