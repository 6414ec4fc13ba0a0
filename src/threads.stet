// A question, as every skipper is shown it.
import time { Date }
import ../share/topics { Topic }
import ./anchorages { Place }
import ./state { Question, State }

pub data Byline { name: Text, boat: Text }

pub fn Byline.new(db: State, skipper_id: Str) -> Byline {
  skipper = db.skipper(skipper_id)
  Byline { name: skipper.name, boat: skipper.boat }
}

// A question has lapsed if its time ran out before its asker settled it.
pub type Progress = open | settled | lapsed

pub data Summary {
  key id: Text,
  place: Place,
  topic: Topic,
  text: Text,
  asker: Byline,
  asked_at: Moment,
  arriving: Date?,
  progress: Progress,
}

pub fn Summary.new(db: State, id: Str, question: Question, today: Date) -> Summary {
  Summary {
    id,
    place: Place(db, question.anchorage_id),
    topic: question.topic,
    text: question.text,
    asker: Byline(db, question.asker_id),
    asked_at: question.asked_at,
    arriving: question.arriving,
    progress: progress_of(question, today),
  }
}

fn progress_of(question: Question, today: Date) -> Progress {
  if question.is_settled { return :settled }
  if question.is_open(today) { :open } else { :lapsed }
}
