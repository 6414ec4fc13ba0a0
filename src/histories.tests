// Plays generated histories through the exports and the rules, beside a plain model of NOTES.md.
// After each step, they have to agree on whether it was allowed, on every inbox and thread, and on
// the questions and the last known visit under each name.
import time { Date }
import ./anchorages
import ./board { Filter }
import ./helpers { february }
import ./history_helpers { App, Bay, Day, FirstDay, Step, Which, Who, bay_names, opening, user }
import ./inbox
import ./questions

// ## The model
// It has no ids, indexes or merged names. A merge just rewrites its visits and questions.

data ModelVisit { who: Who, bay: Bay, day: Day }
data ModelPass { who: Who, last_day: Day }
data ModelAnswer { who: Who, stamp: Day }

data ModelQuestion {
  asker: Who,
  bay: Bay,
  days_old: Int = 0,
  may_move_on_day: Int = 1,
  is_settled: Bool = false,
  passes: List<ModelPass> = [],
  answers: List<ModelAnswer> = [],
}

// Each list has its oldest first. `homes` has the bay that each name now stands for.
data Model {
  visits: List<ModelVisit> = [],
  questions: List<ModelQuestion> = [],
  homes: List<Bay> = [0, 1, 2],
}

// Returns whether the step is allowed.
fn Model.apply(edit self, step: Step) -> Bool {
  match step {
    :visit(who, bay, day) => {
      visit = ModelVisit { who, bay: @homes[bay], day }
      if @visits.has(visit) { return false }
      @visits.push(visit)
    }
    :trip(who, first_day, stops) => {
      var after = copy self, day: Day = first_day
      for (bay, nights) in stops {
        day += nights
        if not after.apply(:visit(who, bay, day)) { return false }
      }

      self = after
    }
    :change_visit(who, which, day) => {
      at = @visit_at(who, which) else return false
      visit = ModelVisit { ..@visits[at], day }
      if (@visits[..at] + @visits[at + 1..]).has(visit) { return false }
      @visits[at] = visit
    }
    :remove_visit(who, which) => _ = @visits.remove(@visit_at(who, which) else return false)
    :ask(who, bay) => {
      if @questions.count(it => it.asker == who and it.is_open()) == 10 { return false }
      @questions.push(ModelQuestion { asker: who, bay: @homes[bay] })
    }
    :answer(who, which) => {
      at = which % @questions.size
      stamp = @last_there(who, @questions[at].bay) else return false
      @questions[at].answers.push(ModelAnswer { who, stamp })
    }
    :remove_answer(who, which) => {
      edit question = @questions[which % @questions.size]
      _ = question.answers.remove(
        question.answers.find_where(it => it.who == who) else return false
      )
    }
    :pass(who, which) => {
      at = which % @questions.size
      if not @is_in_inbox(@questions[at], who) { return false }
      pass = @pass_by(who, @questions[at].bay)
      @questions[at].passes.push(pass)
    }
    :move_on(who, which) => return @move_on(who, which % @questions.size)
    :move_own_on(which) => {
      at = which % @questions.size
      return @move_on(copy @questions[at].asker, at)
    }
    :settle(which) => @questions[which % @questions.size].is_settled = true
    :merge(duplicate, kept) => {
      (gone, home) = (copy @homes[duplicate], copy @homes[kept])
      if gone == home { return false }
      @homes = @homes.map(bay => if bay == gone { home } else { bay })
      for edit visit in @visits {
        if visit.bay == gone { visit.bay = home }
      }

      for edit question in @questions {
        if question.bay == gone { question.bay = home }
      }
    }
    :set_disabled(_, _) => {}  // It moves no question.
    :wait_a_day => for edit question in @questions { question.days_old += 1 }
    :wait_a_week => for edit question in @questions { question.days_old += 7 }
  }

  true
}

fn Model.move_on(edit self, who: Who, at: Int) -> Bool {
  var question = copy @questions[at]
  if who != question.asker or question.days_old < question.may_move_on_day { return false }
  passed_over = @inboxes_with(question)
  question.passes.extend(passed_over.map(it => @pass_by(it, @questions[at].bay)))
  if passed_over.is_empty() or @inboxes_with(question).is_empty() { return false }
  question.may_move_on_day = question.days_old + 1
  @questions[at] = question
  true
}

fn ModelQuestion.is_open(self) -> Bool { not @is_settled and @days_old <= 14 }

fn Model.visit_at(self, who: Who, which: Which) -> Int? {
  var own = List<Int>()
  for at, visit in @visits {
    if visit.who == who { own.push(at) }
  }

  if own.is_empty() { none } else { own[which % own.size] }
}

fn Model.last_there(self, who: Who, bay: Bay) -> Day? {
  @visits.filter(it => it.who == who and it.bay == bay).map(it => it.day).max()
}

fn Model.last_known_visit(self, who: Who, bay: Bay) -> Day? {
  for day in reverse 1..=6 {
    is_stamped = @questions.any(it => it.bay == bay and it.answers.any(said => said.stamp == day))
    if is_stamped or @visits.has(ModelVisit { who, bay, day }) { return day }
  }

  none
}

fn Model.pass_by(self, who: Who, bay: Bay) -> ModelPass {
  ModelPass { who, last_day: @last_there(who, bay) else panic("only a visitor is asked") }
}

fn Model.boats_asked(self, question: ModelQuestion) -> List<Who> {
  if not question.is_open() { return [] }
  covered = question.passes.filter(it => (@last_there(it.who, question.bay) else 1) <= it.last_day)
  left_out = covered.map(it => it.who) + [question.asker]
  var asked = List<Who>()
  for day in reverse 1..=6 {
    for visit in reverse @visits {
      is_new = not left_out.has(visit.who) and not asked.has(visit.who)
      if visit.day == day and visit.bay == question.bay and is_new { asked.push(visit.who) }
    }
  }

  asked.truncate(3)
  asked
}

fn Model.is_in_inbox(self, question: ModelQuestion, who: Who) -> Bool {
  last_day = @last_there(who, question.bay) else return false
  is_covered = question.answers.any(it => it.who == who and it.stamp >= last_day)
  @boats_asked(question).has(who) and not is_covered
}

fn Model.inboxes_with(self, question: ModelQuestion) -> List<Who> {
  @boats_asked(question).filter(who => @is_in_inbox(question, who))
}

// What a thread says of "Ask the next boats".
fn ModelQuestion.next_boats(self, who: Who) -> Str {
  if who != @asker or not @is_open() or @may_move_on_day > 14 { return "not_offered" }
  if @days_old < @may_move_on_day { "not_until" } else { "ready" }
}

// Each answer's writer, and the day of the month on its stamp.
fn ModelQuestion.thread(self) -> List<Text> {
  var shown = List<Text>()
  for day in reverse 1..=6 {
    for answer in reverse @answers {
      if answer.stamp == day { shown.push("{answer.who} {day}") }
    }
  }

  shown
}

// ## Comparing them

fn expect_the_same_screens(app: App, model: Model) {
  ids = app.question_ids()
  expect ids.size == model.questions.size
  for who in 0..=5 {
    var waiting = List<(Text, Int, Date?)>()
    for at, question in reverse model.questions {
      (thread, stamp) =
        (questions.thread(user(who), app.db, app.now, ids[at]), model.last_there(who, question.bay))
      count = model.boats_asked(question).size
      expect thread.boats_asked == if who == question.asker { some(count) } else { none }
      expect thread.next_boats.name == question.next_boats(who)
      expect thread.my_last_there == stamp.map(day => february(day))
      expect thread.answers.map(it => "{it.writer.name} {it.last_there.day}") == question.thread()
      if model.is_in_inbox(question, who) {
        freshest = question.answers.filter(it => it.who == who).map(it => february(it.stamp)).max()
        waiting.push((ids[at], stamp else 0, freshest))
      }
    }

    listed = inbox.list(user(who), app.db, app.now)
    expect listed.map(it => (it.question.id, Int(it.my_last_there.day), it.my_answer?.last_there))
      == waiting
    expect inbox.count(user(who), app.db, app.now) == waiting.size
  }
}

// Each name, whether it's searched for or linked to, finds the questions of the bay it stands for.
fn expect_the_same_board(app: App, model: Model) {
  ids = app.question_ids()
  for bay, home in model.homes {
    var newest = List<Text>()
    for at, question in reverse model.questions {
      if question.bay == home and newest.size < 20 { newest.push(ids[at]) }
    }

    for filter in [Filter { search: bay_names[bay] }, Filter { anchorage_id: "{bay}" }] {
      cards = board.page(user(0), app.db, app.now, filter, none).cards
      expect cards.map(it => it.question.id) == newest
    }
  }
}

fn expect_the_same_last_visits(app: App, model: Model) {
  for who in 0..=5 {
    var listed = List<(Text, Date?)>()
    for bay, home in model.homes {
      day = model.last_known_visit(who, home).map(it => february(it))
      expect anchorages.last_known_visit(user(who), app.db, "{bay}") == day
      if bay == home { listed.push(("{bay}", day)) }
    }

    rows = anchorages.dated_list(user(who), app.db)
    expect rows.map(it => (it.anchorage.id, it.last_known_visit)) == listed
  }
}

fn play_both(steps: [Step]) {
  var app = App(), model = Model {}
  for step in steps {
    expect app.apply(step) == model.apply(step)
    expect_the_same_screens(app, model)
    expect_the_same_board(app, model)
    expect_the_same_last_visits(app, model)
  }
}

type Steps = List<Step> where it.size <= 40

test "every inbox and thread matches the model" (days_left: [Day; 9], steps: Steps) {
  set_time_limit(2m)
  play_both(opening(days_left) + steps)
}

// Generated histories are too short for one boat's visits to bury the others'.
test "a boat that's always there doesn't keep a question from the others" {
  later_days: [Day] = [2, 3, 4, 5, 6]
  regular = later_days.flat_map(day => {
    [Step.visit(1, 0, day), :visit(1, 1, day), :visit(1, 2, day), :visit(0, 0, day)]
  })

  others = [Step.visit(2, 0, 1), :visit(3, 0, 1), :visit(4, 1, 1), :ask(0, 0)]
  play_both(others + regular + [Step.merge(1, 0), :merge(0, 2), :pass(1, 0), :pass(4, 0)])
}

// Nor do they often last long enough for a question to be moved on more than once.
test "a question that's moved on day after day matches the model" (
  days_left: [Day; 9],
  days: [Step; 6],
) {
  set_time_limit(2m)
  daily = days.flat_map(step => [copy step, :wait_a_day, :move_own_on(0), :move_own_on(1)])
  play_both(opening(days_left) + daily)
}

type Turn = log(Day) | redate(Which, Day) | unlog(Which) | answer | unanswer | pass | be_passed_over

// Nor does one skipper often answer or pass, and then change their log at that same bay.
test "a skipper who keeps going back matches the model" (left: [FirstDay; 4], turns: [Turn; 10]) {
  set_time_limit(2m)
  var steps = opening([left[0], left[1], left[2], left[3], 1, 1, 5, 1, 1])
  for turn in turns {
    match turn {
      :log(day) => steps.push(:visit(1, 0, day))
      :redate(which, day) => steps.push(:change_visit(1, which, day))
      :unlog(which) => steps.push(:remove_visit(1, which))
      :answer => steps.push(:answer(1, 0))
      :unanswer => steps.push(:remove_answer(1, 0))
      :pass => steps.push(:pass(1, 0))
      :be_passed_over => steps.extend([Step.wait_a_day, :move_own_on(0)])
    }
  }

  play_both(steps + [Step.merge(1, 0), :pass(1, 0)])
}
