// Who may see and do what. Queries and mutations ask these functions, and don't test the user
// themselves.
part of state

pub fn is_moderator(user: User) -> Bool { user.role >= Role.moderator.rank() }

// ## Skippers
// Every skipper may see the others' names and boats. Only a moderator sees their email addresses.

pub fn State.skipper(self, id: Str) -> Skipper {
  @skippers.get(id) else panic("every account has a profile")
}

// Saves what someone has chosen for themselves, as they join or later. An account that already
// shares its signature may keep it.
pub fn State.save_profile(edit self, id: Str, take skipper: Skipper) {
  key = skipper.signature_key()
  if @skippers.get(id)?.signature_key() != key and @is_signature_taken(key) {
    fail error.bad_request(
      "Another skipper already signs that way. Add a surname or a boat to tell you apart."
    )
  }

  @skippers.put(id, skipper)
}

fn State.is_signature_taken(self, key: Str) -> Bool {
  // The rule and the code both call this, so only this claim would notice a mistake in it.
  claim result == any id: Text { @skippers.row(id)?.signature_key() == key }

  not @skippers.all_with_key(it => it.signature, key).limit(1).keys().is_empty()
}

// ## Anchorages
// Every skipper may read them all.

pub fn State.anchorage(self, id: Str) -> Anchorage {
  @anchorages.get(id) else fail calls.not_found("There's no such anchorage.")
}

pub fn State.is_retired(self, id: Str) -> Bool {
  @anchorages.get(@kept_id(id))?.standing is some(:retired)
}

// Returns the id to file a new visit or question under.
pub fn State.anchorage_to_use(self, id: Str) -> Text {
  kept_id = @kept_id(id)
  anchorage = @anchorage(kept_id)
  if @is_retired(id) { fail calls.invalid("{anchorage.name} has been retired.") }
  kept_id
}

pub fn State.anchorage_to_change(self, _moderator: Staff, id: Str) -> Anchorage {
  anchorage = @anchorage(id)
  if anchorage.standing is :merged(kept_id) {
    merge = "{anchorage.name} has been merged into {@anchorage(kept_id).name}."
    fail calls.invalid("That wasn't saved, because this has changed since you opened it. {merge}")
      .with_code(merged_code)
  }

  anchorage
}

const max_suggestions = 10

// The standing of an anchorage that `user` adds. A skipper's is only a suggestion.
pub fn State.standing_to_add(self, user: User) -> Standing {
  if is_moderator(user) { return :listed }
  if @anchorages.count_by(it => it.suggester, user.id) >= max_suggestions {
    fail calls.forbidden("You have ten suggestions waiting. A moderator has to check those first.")
  }

  :suggested(user.id)
}

// ## Logs
// Only its skipper may read or change a log, by way of logs.stet. Moderators and admins are no
// exception.

// What it takes to look inside the user's own visits.
pub fn reader_for(user: User) -> Reader {
  claim result.owner == user.id

  private_rows.read_as(user.id)
}

// ## Posts

// Counts a question or an answer that the user is about to post, or refuses it.
pub fn State.count_post(edit self, user: User, today: Date) {
  posts = @posts_on(user.id, today)
  if posts >= max_posts_a_day {
    fail calls.forbidden("You've posted 100 times today. You can post again tomorrow.")
  }

  @tallies.put(user.id, Tally { day: today, posts: posts + 1 })
}

// ## Questions
// Every skipper may read them all.

pub fn State.question(self, id: Str) -> Question {
  @questions.get(id) else fail calls.not_found("That question has been removed.")
}

const max_open_questions = 10

pub fn State.check_may_ask(self, user: User, today: Date) {
  if @open_questions_of(user, today).size >= max_open_questions {
    fail calls.forbidden("You have ten questions open. Settle one before you ask another.")
  }
}

pub type QuestionAction = settle | move_on | remove

// The first row that matches wins.
table question_rules(
  action: QuestionAction,
  is_asker: Bool,
  is_moderating: Bool,
  is_answered: Bool,
) -> Str? {
  :remove | _     | true | _    => none
  _       | false | _    | _    => "That isn't your question."
  :remove | true  | _    | true => "It has been answered, so it stays for the next boat."
  _       | true  | _    | _    => none
}

// Returns why `user` may not do `action` to this question, or none if they may. A thread asks this
// too, so the page offers only what the server would allow.
pub fn State.question_refusal(self, user: User, id: Str, action: QuestionAction) -> Str? {
  is_asker = @question(id).asker_id == user.id
  question_rules(action, is_asker, is_moderator(user), is_answered: @answers.count_under(id) > 0)
}

pub fn State.question_to(self, user: User, id: Str, action: QuestionAction) -> Question {
  if @question_refusal(user, id, action) is some(reason) { fail calls.forbidden(reason) }
  @question(id)
}

// How many boats have a question, or none if it isn't the user's. To know who was asked is to know
// who was there, so not even its asker is told which.
pub fn State.boats_asked(self, user: User, question_id: Str, today: Date) -> Int? {
  claim if succeeds and result is some(count) {
    @questions.row(question_id)?.asker_id == user.id and count <= 3
  }

  if @question(question_id).asker_id != user.id { return none }
  @recipients(question_id, today).size
}

// ## Answers
// Every skipper may read them all.

pub type AnswerAction = reword | remove

// Returns why `user` may not do `action` to this answer, or none if they may.
pub fn answer_refusal(user: User, answer: Answer, action: AnswerAction) -> Str? {
  if answer.writer_id == user.id or (action is :remove and is_moderator(user)) { return none }
  "That isn't your answer."
}

pub fn State.answer_to(
  self,
  user: User,
  question_id: Str,
  id: Str,
  action: AnswerAction,
) -> Answer {
  answer =
    @answers.get((question_id, id)) else fail calls.not_found("That answer has been removed.")
  if answer_refusal(user, answer, action) is some(reason) { fail calls.forbidden(reason) }
  answer
}
