// Who may see and do what. Queries and mutations ask these functions, and don't test the user
// themselves.
part of state

pub fn is_moderator(user: User) -> Bool { user.role >= Role.moderator.rank() }

// ## Skippers
// Every skipper may see the others' names and boats. Only a moderator sees their email addresses.

pub fn State.skipper(self, id: Str) -> Skipper {
  @skippers.get(id) else panic("every account has a profile")
}

// Saves what someone has chosen for themselves, as they join or later. An account that already
// shares its signature may keep it.
pub fn State.save_profile(edit self, id: Str, take skipper: Skipper) {
  key = skipper.signature_key()
  if @skippers.get(id)?.signature_key() != key and @is_signature_taken(key) {
    fail error.bad_request(
      "Another skipper already signs that way. Add a surname or a boat to tell you apart."
    )
  }

  @skippers.put(id, skipper)
}

fn State.is_signature_taken(self, key: Str) -> Bool {
  // The rule and the code both call this, so only this claim would notice a mistake in it.
  claim result == any id: Text { @skippers.row(id)?.signature_key() == key }

  not @skippers.all_with_key(it => it.signature, key).limit(1).keys().is_empty()
}

// ## Anchorages
// Every skipper may read them all.

pub fn State.anchorage(self, id: Str) -> Anchorage {
  @anchorages.get(id) else fail calls.not_found("There's no such anchorage.")
}

pub fn State.is_retired(self, id: Str) -> Bool {
  @anchorages.get(@kept_id(id))?.standing is some(:retired)
}

// Returns the id to file a new visit or question under.
pub fn State.anchorage_to_use(self, id: Str) -> Text {
  kept_id = @kept_id(id)
  anchorage = @anchorage(kept_id)
  if @is_retired(id) { fail calls.invalid("{anchorage.name} has been retired.") }
  kept_id
}

pub fn State.anchorage_to_change(self, _moderator: Staff, id: Str) -> Anchorage {
  anchorage = @anchorage(id)
  if anchorage.standing is :merged(kept_id) {
    merge = "{anchorage.name} has been merged into {@anchorage(kept_id).name}."
    fail calls.invalid("That wasn't saved, because this has changed since you opened it. {merge}")
      .with_code(merged_code)
  }

  anchorage
}

const max_suggestions = 10

// The standing of an anchorage that `user` adds. A skipper's is only a suggestion.
pub fn State.standing_to_add(self, user: User) -> Standing {
  if is_moderator(user) { return :listed }
  if @anchorages.count_by(it => it.suggester, user.id) >= max_suggestions {
    fail calls.forbidden("You have ten suggestions waiting. A moderator has to check those first.")
  }

  :suggested(user.id)
}

// ## Logs
// Only its skipper may read or change a log. Moderators and admins are no exception.

// What it takes to look inside the user's own visits.
pub fn reader_for(user: User) -> Reader {
  claim result.owner == user.id

  private_rows.read_as(user.id)
}

// Whether two states are the same but for what's hidden from the user: the others' logs, who
// has passed, and the moves of the others' questions. privacy.stet compares two such states.
pub spec fn State.differs_only_in_secrets(self, other: State, user: User) -> Bool {
  identical(other, State { ..self, visits: other.visits, passes: other.passes, moves: other.moves })
    and (every id: Text {
      if @questions.row(id)?.asker_id == user.id { @moves.row(id) == other.moves.row(id) }
    })
    and every key: VisitKey {
      if key.0 == user.id { identical(@visits.row(key), other.visits.row(key)) }
    }
}

// The user's visits, with their ids, in the order that they were logged.
pub fn State.own_log(self, user: User) -> List<(Text, Visit)> {
  claim every (id, visit) in result { @own_row(user, id) == visit }
  claim every id: Text {
    if @own_row(user, id) is some(visit) { result.has((id, visit)) }
  }

  claim every i in 1..result.size { result[i - 1].0 < result[i].0 }

  var log = List<(Text, Visit)>()
  rows = @visits.all().under(user.id).to_list()

  for done, (key, stored) in rows {
    invariant every (id, _) in log {
      every i in done..rows.size { id < rows[i].0.1 }
    }

    invariant every i in 0..done {
      if rows[i].1.read(reader_for(user)) is some(visit) { log.has((rows[i].0.1, visit)) }
    }

    if stored.read(reader_for(user)) is some(visit) { log.push((key.1, visit)) }
  }

  log
}

pub spec fn State.own_row(self, user: User, id: Text) -> Visit? {
  stored = try @visits.row((user.id, id))
  stored.read(reader_for(user))
}

pub fn State.own_visit(self, user: User, id: Str) -> Visit {
  if @visits.get((user.id, id)) is some(stored) and stored.read(reader_for(user)) is some(visit) {
    return visit
  }

  fail calls.not_found("That visit is no longer in your log.")
}

// The ids of the user's visits that ended on this day at this anchorage, under any of its names.
pub fn State.own_departures(self, user: User, anchorage_id: Str, day: Date) -> List<Text> {
  @all_ids(anchorage_id).flat_map(name => {
    @visits.all_with_key(it => it.visitor, (user.id, name, day)).keys().map(key => key.1)
  })
}

// The date that an answer by `user` would be stamped with, or none if they may not answer.
pub fn State.stamp_for(self, user: User, anchorage_id: Str) -> Date? {
  @last_there(reader_for(user), anchorage_id)
}

pub fn State.save_visit(edit self, user: User, id: Str, take visit: Visit) {
  @visits.put((user.id, id), Private(user.id, visit))
}

// Whether each visit that's changed since `start` is the user's and is over, and is at a known
// anchorage or the one that it was at.
pub spec fn State.has_logged_past_visits(self, start: State, user: User, today: Date) -> Bool {
  every key: VisitKey {
    identical(@visits.row(key), start.visits.row(key))
      or (key.0 == user.id
        and @visits.row(key) is some(stored)
        and stored.owner == user.id
        and @saved_visit(key) is some(visit)
        and visit.departed <= today
        and (@anchorages.row(visit.anchorage_id) is not none
          or start.own_row(user, key.1)?.anchorage_id == visit.anchorage_id))
  }
}

pub fn State.remove_visit(edit self, user: User, id: Str) { @visits.remove((user.id, id)) }

// ## Posts

// Counts a question or an answer that the user is about to post, or refuses it.
pub fn State.count_post(edit self, user: User, today: Date) {
  posts = @posts_on(user.id, today)
  if posts >= max_posts_a_day {
    fail calls.forbidden("You've posted 100 times today. You can post again tomorrow.")
  }

  @tallies.put(user.id, Tally { day: today, posts: posts + 1 })
}

// ## Questions
// Every skipper may read them all.

pub fn State.question(self, id: Str) -> Question {
  @questions.get(id) else fail calls.not_found("That question has been removed.")
}

const max_open_questions = 10

// The ids of the user's open questions, with the oldest first.
pub fn State.open_questions_of(self, user: User, today: Date) -> List<Text> {
  asked = @questions.all_with_key(it => it.asker, user.id).to_list()
  asked.filter(((_, question)) => question.is_open(today)).map(((id, _)) => id)
}

pub fn State.check_may_ask(self, user: User, today: Date) {
  if @open_questions_of(user, today).size >= max_open_questions {
    fail calls.forbidden("You have ten questions open. Settle one before you ask another.")
  }
}

pub type QuestionAction = settle | move_on | remove

// The first row that matches wins.
table question_rules(
  action: QuestionAction,
  is_asker: Bool,
  is_moderating: Bool,
  is_answered: Bool,
) -> Str? {
  :remove | _     | true | _    => none
  _       | false | _    | _    => "That isn't your question."
  :remove | true  | _    | true => "It has been answered, so it stays for the next boat."
  _       | true  | _    | _    => none
}

// Returns why `user` may not do `action` to this question, or none if they may. A thread asks this
// too, so the page offers only what the server would allow.
pub fn State.question_refusal(self, user: User, id: Str, action: QuestionAction) -> Str? {
  is_asker = @question(id).asker_id == user.id
  question_rules(action, is_asker, is_moderator(user), is_answered: @answers.count_under(id) > 0)
}

pub fn State.question_to(self, user: User, id: Str, action: QuestionAction) -> Question {
  if @question_refusal(user, id, action) is some(reason) { fail calls.forbidden(reason) }
  @question(id)
}

// ## Inboxes
// To know who was asked is to know who was there, so each skipper learns only about themselves.

// The ids of the questions that are waiting for the user.
pub fn State.inbox(self, user: User, today: Date) -> List<Text> {
  claim if @has_direct_merges() {
    every id in result { @is_due(user.id, id, today, wins_ties: true) }
  }

  claim if @has_direct_merges() {
    every id: Text {
      if @is_due(user.id, id, today, wins_ties: false) { result.has(id) }
    }
  }

  // Finding a bay's latest boats can mean reading a long way back, so that's left to its visitors.
  @open_question_ids(today).filter(id => {
    @has_been_to_bay_of(user.id, id) and @waiting_on(id, today).has(user.id)
  })
}

// How many boats have a question, or none if it isn't the user's.
pub fn State.boats_asked(self, user: User, question_id: Str, today: Date) -> Int? {
  claim if succeeds and result is some(count) {
    @questions.row(question_id)?.asker_id == user.id and count <= 3
  }

  if @question(question_id).asker_id != user.id { return none }
  @recipients(question_id, today).size
}

pub fn State.pass(edit self, user: User, edit tx: saved_state.Tx, question_id: Str) {
  claim if (old @passes).row((question_id, user.id)) is not none {
    notices.tell_of_question never called
  }

  waiting = @waiting_since(question_id, days.today(tx.now))
  (_, last_there) = waiting.first_where(it => it.0 == user.id)
    else fail calls.not_found("That question is no longer in your inbox.")

  // Otherwise they could pester the next boat, by moving their dates on and passing again.
  is_first = not @passes.has((question_id, user.id))
  @passes.put((question_id, user.id), Pass { at: tx.now, last_there })
  if is_first {
    @tell_inboxes(edit tx, question_id, already_told: waiting.map(it => it.0))
  }
}

// When the user can next move a question on, or none if it isn't theirs or will have closed. This
// doesn't depend on the logs, so that only a press tells whether there's a further boat.
pub fn State.next_move(self, user: User, question_id: Str, now: Moment) -> Moment? {
  question = @question(question_id)
  if @question_refusal(user, question_id, :move_on) is not none { return none }
  at = (@moves.get(question_id) else question.asked_at) + 24h
  if question.is_open(days.today(if at > now { at } else { now })) { at } else { none }
}

// Passes for everyone whose inbox the question is in.
pub fn State.move_on(edit self, user: User, edit tx: saved_state.Tx, question_id: Str) {
  today = days.today(tx.now)
  if not @question_to(user, question_id, :move_on).is_open(today) {
    fail calls.invalid("This question has closed, so it's in nobody's inbox.")
  }

  if not (@next_move(user, question_id, tx.now) is some(at) and at <= tx.now) {
    fail calls.invalid("It's too soon. These boats have 24 hours to answer.")
  }

  waiting = @waiting_since(question_id, today)
  if waiting.is_empty() { fail calls.invalid("This question is in nobody's inbox.") }
  spec start = self
  @pass_over(question_id, waiting, tx.now)
  @moves.put(question_id, tx.now)
  proof {
    if start.has_direct_merges() { passes_cover_last_days(start, self, question_id, waiting) }
  }

  // A mutation that fails saves nothing, so this takes the passes and the move back.
  next_boats = @waiting_on(question_id, today)
  if next_boats.is_empty() {
    fail calls.invalid("There's no further boat to ask, so it stays where it is.")
  }

  prove if @has_direct_merges() { @is_due(next_boats[0], question_id, today, wins_ties: true) }
  @tell_inboxes(edit tx, question_id, already_told: [])
}

fn State.pass_over(edit self, question_id: Str, waiting: [(Text, Date)], at: Moment) {
  claim identical(self, State { ..old self, passes: @passes })
  claim @passes.has_same_origin(old @passes)
  claim every key: (Text, Text) {
    if key.0 == question_id and waiting.any(it => it.0 == key.1) {
      @passes.row(key)?.last_there is some(day) and waiting.has((key.1, day))
    } else {
      @passes.row(key) == (old @passes).row(key)
    }
  }

  spec start = self
  for done, (skipper_id, last_there) in waiting {
    invariant every key: (Text, Text) {
      if key.0 == question_id and waiting[..done].any(it => it.0 == key.1) {
        @passes.row(key)?.last_there is some(day) and waiting.has((key.1, day))
      } else {
        @passes.row(key) == start.passes.row(key)
      }
    }

    @passes.put((question_id, skipper_id), Pass { at, last_there })
  }
}

// ## Answers
// Every skipper may read them all.

pub type AnswerAction = reword | remove

// Returns why `user` may not do `action` to this answer, or none if they may.
pub fn answer_refusal(user: User, answer: Answer, action: AnswerAction) -> Str? {
  if answer.writer_id == user.id or (action is :remove and is_moderator(user)) { return none }
  "That isn't your answer."
}

pub fn State.answer_to(
  self,
  user: User,
  question_id: Str,
  id: Str,
  action: AnswerAction,
) -> Answer {
  answer =
    @answers.get((question_id, id)) else fail calls.not_found("That answer has been removed.")
  if answer_refusal(user, answer, action) is some(reason) { fail calls.forbidden(reason) }
  answer
}
