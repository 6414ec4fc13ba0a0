// Writing an answer, rewording it and removing it.
import calls { Edit, Seen }
import time { Date }
import server/backend { Tx, User }
import ../share/days
import ./notices
import ./state { Answer, State, reader_for }

pub type AnswerText = state.AnswerText

// The stamp always comes from the log. `seen_stamp` is only compared with it, so that words which
// were written before a later visit was logged don't go out under that visit's date unnoticed.
export mutation write(
  user: User,
  edit db: State,
  edit tx: Tx,
  question_id: Text,
  seen_stamp: Seen<Date>,
  text: AnswerText,
) {
  question = db.question(question_id)
  last_there = db.last_there(reader_for(user), question.anchorage_id)
    else fail calls.forbidden("Only someone with a logged visit to this anchorage can answer.")
  seen_stamp.check_unchanged(
    last_there,
    message: "Your log has changed, and so has this answer's date. Check it, and post again.",
  )

  db.count_post(user, days.today(tx.now))
  answer = Answer { writer_id: user.id, text, last_there, written_at: tx.now }
  id = tx.new_id()
  db.answers.insert((question_id, id), answer)
  if question.asker_id != user.id {
    notices.tell_of_answer(edit tx, question.asker_id, question_id, id)
  }
}

export mutation reword(
  user: User,
  edit db: State,
  question_id: Text,
  id: Text,
  change: Edit<AnswerText>,
) -> AnswerText {
  saved = db.answer_to(user, question_id, id, :reword)
  text = change.over(saved.text)
  if text != saved.text {
    db.answers.put((question_id, id), Answer { ..saved, text, is_reworded: true })
  }

  text
}

export mutation remove(
  user: User,
  edit db: State,
  question_id: Text,
  id: Text,
  seen: Seen<AnswerText>,
) {
  seen.check_unchanged(db.answer_to(user, question_id, id, :remove).text)
  db.answers.remove((question_id, id))
}
