// Who may see and do what. Queries and mutations ask these functions, and don't test the user
// themselves.
part of state

pub fn is_moderator(user: User) -> Bool { user.role >= Role.moderator.rank() }

// ## Skippers
// Every skipper may see the others' names and boats, but not their email addresses.

pub fn State.skipper(self, id: Str) -> Skipper {
  @skippers.get(id) else panic("every account has a profile")
}

// ## Anchorages
// Every skipper may read them all.

pub fn State.anchorage(self, id: Str) -> Anchorage {
  @anchorages.get(id) else fail calls.not_found("There's no such anchorage.")
}

// Returns the id to file a new visit or question under.
pub fn State.anchorage_to_use(self, id: Str) -> Text {
  anchorage = @anchorage(id)
  if anchorage.standing is :retired { fail calls.invalid("{anchorage.name} has been retired.") }
  id
}

const max_suggestions = 10

// The standing of an anchorage that `user` adds. A skipper's is only a suggestion.
pub fn State.standing_to_add(self, user: User) -> Standing {
  if is_moderator(user) { return :listed }
  if @anchorages.count_by(it => it.suggester, user.id) >= max_suggestions {
    fail calls.forbidden("You have ten suggestions waiting. A moderator has to check those first.")
  }

  :suggested(user.id)
}

// ## Logs
// Only its skipper may read or change a log. Moderators and admins are no exception.

// Returns none if the visit is someone else's.
pub fn open_visit(user: User, stored: Private<Visit>) -> read Visit? {
  from stored

  claim (result is not none) == (stored.owner == user.id)

  stored.read(private_rows.read_as(user.id))
}

// The user's visits, by id.
pub fn State.own_log(self, user: User) -> Map<Text, Visit> {
  var log = Map<Text, Visit>()
  for row in @visits.all().under(user.id) {
    stored = row.value()
    if open_visit(user, stored) is some(visit) { log[row.key().1] = visit }
  }

  log
}

pub fn State.own_visit(self, user: User, id: Str) -> Visit {
  if @visits.get((user.id, id)) is some(stored) and open_visit(user, stored) is some(visit) {
    return visit
  }

  fail calls.not_found("That visit is no longer in your log.")
}

pub fn State.save_visit(edit self, user: User, id: Str, take visit: Visit) {
  @visits.put((user.id, id), Private(user.id, visit))
}

pub fn State.remove_visit(edit self, user: User, id: Str) { @visits.remove((user.id, id)) }

// ## Questions
// Every skipper may read them all.

pub fn State.question(self, id: Str) -> Question {
  @questions.get(id) else fail calls.not_found("That question has been removed.")
}

const max_open_questions = 10

pub fn State.check_may_ask(self, user: User, today: Date) {
  asked = @questions.all_with_key(it => it.asker, user.id).values()
  if asked.count(question => question.is_open(today)) >= max_open_questions {
    fail calls.forbidden("You have ten questions open. Settle one before you ask another.")
  }
}

pub type QuestionAction = settle | remove

// The first row that matches wins.
table question_rules(action: QuestionAction, is_asker: Bool, is_moderating: Bool) -> Str? {
  :remove | _     | true => none
  _       | false | _    => "That isn't your question."
  _       | true  | _    => none
}

// Returns why `user` may not do `action` to this question, or none if they may. A thread asks this
// too, so the page offers only what the server would allow.
pub fn State.question_refusal(self, user: User, id: Str, action: QuestionAction) -> Str? {
  question_rules(action, @question(id).asker_id == user.id, is_moderator(user))
}

pub fn State.question_to(self, user: User, id: Str, action: QuestionAction) -> Question {
  if @question_refusal(user, id, action) is some(reason) { fail calls.forbidden(reason) }
  @question(id)
}
