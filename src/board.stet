// Lists of questions: everyone's, one anchorage's and a skipper's own.
import time { Date }
import server/backend { Now, User }
import ../share/days
import ../share/islands { Island }
import ../share/searching { BayNames, Word }
import ../share/topics { Topic }
import ./anchorages { ListedAnchorage, Place }
import ./state { State }
import ./threads { ShownAnswer, Summary }

// `freshest` is the answer at the top of the thread.
pub data Card { question: Summary, answer_count: Int, freshest: ShownAnswer? }

fn card_for(db: State, user: User, id: Str, today: Date) -> Card {
  // No card puts old advice in front of newer.
  claim if succeeds and result.freshest is some(shown) { threads.is_as_saved(shown, db, id) }
  claim every key: (Text, Text) {
    if succeeds and key.0 == id and db.answers.row(key) is some(saved) {
      result.freshest is some(shown) and shown.last_there >= saved.last_there
    }
  }

  answers = threads.answers_to(db, user, id)
  Card {
    question: Summary(db, id, db.question(id), today),
    answer_count: answers.size,
    freshest: answers.first(),
  }
}

// Each of its words is looked for in every thread, so its length needs a limit.
pub type Search = Text where it.char_count() <= 400, "Search for up to 400 characters."

pub data Filter {
  anchorage_id: Text? = none,
  island: Island? = none,
  topic: Topic? = none,
  search: Search = "",
}

// `before` is what was passed for this page, and `next` is what to pass for the following one, if
// there is one.
pub data CardPage { cards: List<Card>, before: Text?, next: Text? }

const page_size = 20

// The newest question comes first.
export query page(user: User, db: State, now: Now, filter: Filter, before: Text?) -> CardPage {
  (today, wanted) = (days.today(now), Wanted(db, user, filter))
  found = db.questions.all().reversed().page(before else "", page_size, (id, question) => {
    if is_match(db, Summary(db, id, question, today), wanted) { some(Text(id)) } else { none }
  })

  CardPage { cards: found.items.map(id => card_for(db, user, id, today)), before, next: found.next }
}

// A filter, with the work done that would be the same for every question.
data Wanted {
  kept_id: Text?,
  island: Island?,
  topic: Topic?,
  words: List<Word>,
  bay_names: Map<Text, BayNames>,  // by kept id, if there are words
}

fn Wanted.new(db: State, user: User, filter: Filter) -> Wanted {
  Filter { anchorage_id, island, topic, search } = filter
  words = searching.words_of(search)
  bays: List<ListedAnchorage> = if words.is_empty() { [] } else { anchorages.list(user, db) }
  bay_names = Map.of(bays, it => (it.id, BayNames(it.name, it.other_names, it.island)))
  Wanted { kept_id: anchorage_id.map(id => db.kept_id(id)), island, topic, words, bay_names }
}

fn is_match(db: State, question: Summary, wanted: Wanted) -> Bool {
  if wanted.kept_id is some(id) and id != question.place.id { return false }
  if wanted.island is some(island) and island != question.place.island { return false }
  if wanted.topic is some(topic) and topic != question.topic { return false }
  if wanted.words.is_empty() { return true }

  answers = db.answers.all().under(question.id).values().map(answer => Text(answer.text))
  bay = wanted.bay_names.get(question.place.id) else panic("every kept anchorage is in the list")
  searching.finds(wanted.words, bay, "{question.text} {answers.join(" ")}")
}

// The user's own open questions, with the newest first.
export query mine(user: User, db: State, now: Now) -> List<Card> {
  today = days.today(now)
  db.open_questions_of(user, today).reversed().map(id => card_for(db, user, id, today))
}

// For each topic that has an answer at this anchorage, the question with the freshest one. Of two
// with the same stamp, that's the one that was written later.
export query latest_word(user: User, db: State, now: Now, anchorage_id: Text) -> List<Card> {
  question_ids = db.all_ids(anchorage_id)
    .flat_map(id => { db.questions.all_with_key(it => it.anchorage, id).keys() })

  cards = question_ids.map(id => card_for(db, user, id, days.today(now)))
  Topic.all.filter_map(topic => {
    answered = cards.filter(card => card.question.topic == topic and card.answer_count > 0)
    answered.max_by(card => freshness(card))
  })
}

fn freshness(card: Card) -> (Int, Int) {
  answer = card.freshest else panic("only answered questions are compared")
  (answer.last_there.day_number(), answer.written_at.ms())
}

// The number of open questions on each island, in the order of `Island.all`.
export query open_counts(_user: User, db: State, now: Now) -> List<Int> {
  open_ids = db.open_question_ids(days.today(now))
  islands = open_ids.map(id => Place(db, db.question(id).anchorage_id).island)
  Island.all.map(island => islands.count(it => it == island))
}
