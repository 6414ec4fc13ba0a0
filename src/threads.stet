// A question and its answers, as a skipper is shown them.
import time { Date }
import server/backend { User }
import ../share/topics { Topic }
import ./anchorages { Place }
import ./state { Question, State }

pub data Byline { name: Text, boat: Text }

pub fn Byline.new(db: State, skipper_id: Str) -> Byline {
  skipper = db.skipper(skipper_id)
  Byline { name: skipper.name, boat: skipper.boat }
}

// A question has lapsed if its time ran out before its asker settled it.
pub type Progress = open | settled | lapsed

pub data Summary {
  key id: Text,
  place: Place,
  topic: Topic,
  text: Text,
  asker: Byline,
  asked_at: Moment,
  arriving: Date?,
  progress: Progress,
}

pub fn Summary.new(db: State, id: Str, question: Question, today: Date) -> Summary {
  Summary {
    id,
    place: Place(db, question.anchorage_id),
    topic: question.topic,
    text: question.text,
    asker: Byline(db, question.asker_id),
    asked_at: question.asked_at,
    arriving: question.arriving,
    progress: progress_of(question, today),
  }
}

fn progress_of(question: Question, today: Date) -> Progress {
  if question.is_settled { return :settled }
  if question.is_open(today) { :open } else { :lapsed }
}

pub data ShownAnswer {
  key id: Text,
  writer: Byline,
  text: state.AnswerText,
  last_there: Date,
  written_at: Moment,
  is_reworded: Bool,
  may_reword: Bool,
  may_remove: Bool,
}

// A question's answers, in the order of its thread.
pub fn answers_to(db: State, user: User, question_id: Str) -> List<ShownAnswer> {
  claim is_thread(result, db, question_id)

  saved = db.answers.all().under(question_id).to_list()
  shown = saved.map(((key, answer)) => ShownAnswer {
    id: key.1,
    writer: Byline(db, answer.writer_id),
    text: answer.text,
    last_there: answer.last_there,
    written_at: answer.written_at,
    is_reworded: answer.is_reworded,
    may_reword: state.answer_refusal(user, answer, :reword) is none,
    may_remove: state.answer_refusal(user, answer, :remove) is none,
  })

  prove every (key, _) in saved { key.0 == question_id }
  prove every it in shown { is_as_saved(it, db, question_id) }

  in_order = shown.sorted_by(it => (it.last_there.day_number(), it.id[..]))
  prove in_order.all_distinct(it => it.id)
  prove every i in 0..in_order.size {
    every j in i + 1..in_order.size { comes_before(in_order[j], in_order[i]) }
  }

  in_order.reversed()
}

// It has every saved answer to the question, once and as it was saved, and nothing else.
pub spec fn is_thread(shown: [ShownAnswer], db: State, question_id: Str) -> Bool {
  has_only_saved = every it in shown { is_as_saved(it, db, question_id) }
  has_all_saved = every key: (Text, Text) {
    if key.0 == question_id and db.answers.row(key) is not none {
      any it in shown { it.id == key.1 }
    }
  }

  is_in_order = every i in 0..shown.size {
    every j in i + 1..shown.size { comes_before(shown[i], shown[j]) }
  }

  has_only_saved and has_all_saved and is_in_order
}

pub spec fn is_as_saved(shown: ShownAnswer, db: State, question_id: Str) -> Bool {
  saved = db.answers.row((question_id, shown.id)) else return false
  writer = db.skippers.row(saved.writer_id) else return false
  shown.last_there == saved.last_there
    and shown.text == saved.text
    and shown.written_at == saved.written_at
    and shown.is_reworded == saved.is_reworded
    and shown.writer == Byline { name: writer.name, boat: writer.boat }
}

// A rule keeps a thread's ids in the order that its answers were written.
spec fn comes_before(a: ShownAnswer, b: ShownAnswer) -> Bool {
  a.last_there > b.last_there or (a.last_there == b.last_there and a.id > b.id)
}
