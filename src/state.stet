// What the server saves. access.stet says who may see and do what, and rules.stet has what every
// change must leave true.
part access
part asking
part due
part last_known
part last_there
part latest
part logs
part merging
part routing
part rules
part secrets

import calls
import error
import time { Date }
import server/backend { Staff, User }
import server/members
import server/private_rows { Private, Reader }
import server/saved_state
import server/store
import ../share/days
import ../share/islands { Island }
import ../share/merges { merged_code }
import ../share/names
import ../share/topics { Topic }
import ./notices
import ./roles { Role }
import ./signature_keys

// ## Skippers

// A form shows the message that follows each `where`.
pub type UserName = Text
  where not it.is_blank() and it.char_count() <= 100, "Enter a name of up to 100 characters."

pub type BoatName = Text where it.char_count() <= 60, "Keep the boat's name to 60 characters."

// `is_disabled` follows their account, so that someone who can't sign in gets no mail.
pub data Skipper {
  name: UserName,
  boat: BoatName = "",
  wants_mail: Bool = true,
  is_disabled: Bool = false,
}

fn Skipper.signature_key(self) -> Text { signature_keys.of(@name, @boat) }

// This isn't unique, since invitations and older accounts may share a signature.
pub data SkipperIndexes { signature: store.Index<Text> }

pub SkipperIndexes is store.Indexes<Text, Skipper> {
  fn add_keys(edit self, _id: Text, skipper: Skipper) { @signature.add(skipper.signature_key()) }
}

// ## Anchorages

pub type AnchorageName = Text
  where not names.plain(it).is_empty() and it.char_count() <= 60,
    "Enter its name as it's on the chart, in up to 60 characters."

pub type About = Text where it.char_count() <= 300, "Keep this to 300 characters."

// An anchorage is never removed, since logs and questions refer to it. A suggestion holds the id of
// the skipper who made it, and a merged name holds that of the anchorage that was kept.
pub type Standing = suggested(Text) | listed | retired | merged(Text)

pub data Anchorage { name: AnchorageName, island: Island, about: About, standing: Standing }

// Two anchorages with the same key have the same name, however each is spelled.
fn name_key(island: Island, name: Str) -> Text { "{island.name}/{names.plain(name)}" }

pub data AnchorageIndexes {
  name: store.Index<Text>,
  suggester: store.Index<Text>,
  merged_name: store.Index<Text>,
  merged_into: store.Index<Text>,
}

pub AnchorageIndexes is store.Indexes<Text, Anchorage> {
  fn add_keys(edit self, _id: Text, anchorage: Anchorage) {
    key = name_key(anchorage.island, anchorage.name)
    if anchorage.standing is :suggested(skipper_id) { @suggester.add(skipper_id) }
    if anchorage.standing is :merged(kept_id) {
      @merged_name.add(key)
      @merged_into.add(kept_id)
    } else {
      @name.add_unique(key)
    }
  }
}

// ## Logs

pub data Visit { anchorage_id: Text, arrived: Date, departed: Date } where arrived <= departed

pub data VisitIndexes {
  departure: store.Index<(Text, Date, Text)>,  // a visit's anchorage, its last day and its id
  visitor: store.Index<(Text, Text, Date)>,    // its skipper, its anchorage and its last day
  last_day: store.Index<(Text, Date)>,         // its id and its last day
}

pub VisitIndexes is store.Indexes<(Text, Text), Private<Visit>> {
  fn add_keys(edit self, key: (Text, Text), stored: Private<Visit>) {
    visit = stored.read_for_index(@departure)
    @departure.add((visit.anchorage_id, visit.departed, key.1))
    @visitor.add((key.0, visit.anchorage_id, visit.departed))
    @last_day.add((key.1, visit.departed))
  }
}

// ## Questions

pub type QuestionText = Text
  where not it.is_blank() and it.char_count() <= 400, "Ask in up to 400 characters."

pub data Question {
  asker_id: Text,
  anchorage_id: Text,
  topic: Topic,
  text: QuestionText,
  asked_at: Moment,
  arriving: Date?,
  is_settled: Bool = false,
}

// The last day that it's open, unless it's settled before then.
pub fn Question.last_day(self) -> Date {
  two_weeks_on = days.today(@asked_at + 24h * 14)
  if @arriving is some(day) and day > two_weeks_on { day } else { two_weeks_on }
}

pub fn Question.is_open(self, today: Date) -> Bool { not @is_settled and today <= @last_day() }

pub data QuestionIndexes {
  anchorage: store.Index<Text>,
  asker: store.Index<Text>,
  open_until: store.Index<Int>,  // A day's number, since a proof can't follow `from` on a Date.
}

pub QuestionIndexes is store.Indexes<Text, Question> {
  fn add_keys(edit self, _id: Text, question: Question) {
    @anchorage.add(question.anchorage_id)
    @asker.add(question.asker_id)
    if not question.is_settled { @open_until.add(question.last_day().day_number()) }
  }
}

// `last_there` is the skipper's last day at the bay when they passed or were passed over. It's none
// for a pass from before that was saved, which covers every day.
data Pass { at: Moment, last_there: Date? }

Pass is store.Row {
  version = 2
  fn upgrade(take old: Moment) -> Pass { Pass { at: old, last_there: none } }
}

// ## Answers

pub type AnswerText = Text
  where not it.is_blank() and it.char_count() <= 2_000, "Answer in up to 2,000 characters."

// `last_there` is its stamp. That's a copy of a date in the writer's log, and not a reference to
// the visit, so nothing that later happens to the log can move it.
pub data Answer {
  writer_id: Text,
  text: AnswerText,
  last_there: Date,
  written_at: Moment,
  is_reworded: Bool = false,
}

// ## Posts
// A post is a question or an answer. Each is shown to everyone and sends mail, so they're limited.

const max_posts_a_day = 100

// How many a skipper made on the last day that they made any, including those that have been
// removed.
pub data Tally { day: Date, posts: Int }

fn State.posts_on(self, skipper_id: Str, day: Date) -> Int {
  if @tallies.get(skipper_id) is some(tally) and tally.day == day { tally.posts } else { 0 }
}

// ## The store

pub type State {
  // By user id.
  pub skippers: store.Table<Text, Skipper, store.InMemory, SkipperIndexes> = store.Table(),
  pub anchorages: store.Table<Text, Anchorage, store.InMemory, AnchorageIndexes> = store.Table(),
  pub questions: store.Table<Text, Question, store.InMemory, QuestionIndexes> = store.Table(),
  pub answers: store.Table<(Text, Text), Answer> = store.Table(),  // by question and id
  tallies: store.Table<Text, Tally> = store.Table(),               // by user id

  // Even the keys of these two tell who has been where, so they aren't `pub`. Visits are by skipper
  // and id. Passes are by question and skipper, and include those who were passed over.
  visits: store.Table<(Text, Text), Private<Visit>, store.InMemory, VisitIndexes> = store.Table(),
  passes: store.Table<(Text, Text), Pass> = store.Table(),

  // When each question's asker last moved it on. That tells that its bay had further visitors.
  moves: store.Table<Text, Moment> = store.Table(),
}

pub State is store.Tables

pub const database = saved_state.Database<State>.new()

// Users sign in with an email address that they've shown is theirs. Their session is in a cookie.
pub const store_options: saved_state.Options = saved_state.Options {
  members: members.Options {
    token_transport: :cookie,
    names: :confirmed_emails,
    top_role: Role.admin.rank(),  // so that an admin who leaves can be removed by another
  },
}
