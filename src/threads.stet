// A question and its answers, as a skipper is shown them.
import time { Date }
import server/backend { User }
import ../share/topics { Topic }
import ./anchorages { Place }
import ./state { Question, State }

pub data Byline { name: Text, boat: Text }

pub fn Byline.new(db: State, skipper_id: Str) -> Byline {
  skipper = db.skipper(skipper_id)
  Byline { name: skipper.name, boat: skipper.boat }
}

// A question has lapsed if its time ran out before its asker settled it.
pub type Progress = open | settled | lapsed

pub data Summary {
  key id: Text,
  place: Place,
  topic: Topic,
  text: Text,
  asker: Byline,
  asked_at: Moment,
  arriving: Date?,
  progress: Progress,
}

pub fn Summary.new(db: State, id: Str, question: Question, today: Date) -> Summary {
  Summary {
    id,
    place: Place(db, question.anchorage_id),
    topic: question.topic,
    text: question.text,
    asker: Byline(db, question.asker_id),
    asked_at: question.asked_at,
    arriving: question.arriving,
    progress: progress_of(question, today),
  }
}

fn progress_of(question: Question, today: Date) -> Progress {
  if question.is_settled { return :settled }
  if question.is_open(today) { :open } else { :lapsed }
}

pub data ShownAnswer {
  key id: Text,
  writer: Byline,
  text: state.AnswerText,
  last_there: Date,
  written_at: Moment,
  is_reworded: Bool,
  may_reword: Bool,
  may_remove: Bool,
}

// A question's answers, in the order of its thread.
pub fn answers_to(db: State, user: User, question_id: Str) -> List<ShownAnswer> {
  newest_first = db.answers.all().under(question_id).reversed().map(row => {
    answer = row.value()
    ShownAnswer {
      id: row.key().1,
      writer: Byline(db, answer.writer_id),
      text: answer.text,
      last_there: answer.last_there,
      written_at: answer.written_at,
      is_reworded: answer.is_reworded,
      may_reword: state.answer_refusal(user, answer, :reword) is none,
      may_remove: state.answer_refusal(user, answer, :remove) is none,
    }
  })

  latest_visit_first(newest_first)
}

// Answers with the same stamp stay in the order that they came in.
fn latest_visit_first(answers: [ShownAnswer]) -> List<ShownAnswer> {
  claim is_permutation(result, answers)
  claim every i in 1..result.size {
    result[i - 1].last_there.day_number() >= result[i].last_there.day_number()
  }

  answers.sorted_by(answer => -answer.last_there.day_number())
}
