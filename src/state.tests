// These tests break each rule in rules.stet on purpose. The mutations never do, so nothing else
// would notice if a rule were weakened or removed.
import ./helpers { february }

// For history_helpers.tests, which can't make a State, since some of its tables are private.
pub fn empty_state() -> State { State {} }

// It's 20 February. Bo has asked two questions about Chatham Bay. Ann answered the second after
// she left on the 3rd, and has since been back until the 10th. Cy has passed on the first.
// Bo last moved the second on just 24 hours ago. Mo has logged the bay under a name that was merged
// into it, and Flo under its own. Di has made 99 posts today, and Ed 100. Flo has answered the
// second too, and has always had Bo's signature.
fn sample_state() -> State {
  var sample = State {}
  for id in ["bo", "flo"] {
    sample.skippers.insert(id, Skipper { name: "Bo", boat: "Sea Lark" })
  }

  for (id, name) in [("cy", "Cy"), ("mo", "Mo")] { sample.skippers.insert(id, Skipper { name }) }
  sample.anchorages.insert("chatham", bay("Chatham Bay"))
  sample.anchorages.insert("chatam", bay("Chatam", :merged("chatham")))
  for day in [3, 10] { force_visit(edit sample, "ann", "chatham", day) }
  force_visit(edit sample, "mo", "chatam", 5)
  force_visit(edit sample, "flo", "chatham", 2)
  for id in ["rolly", "water"] { sample.questions.insert(id, question_by("bo")) }
  sample.answers.insert(("water", "old"), answer_by("ann", 3))
  sample.answers.insert(("water", "first"), answer_by("flo", 2))
  sample.passes.insert(("rolly", "cy"), pass_on(1))
  sample.moves.insert("water", noon() - 24h)
  for (id, posts) in [("di", 99), ("ed", 100)] {
    force_visit(edit sample, id, "chatham", 1)
    sample.tallies.insert(id, Tally { day: february(20), posts })
  }

  sample
}

fn noon() -> Moment { february(20).start_of_day() + 12h }

fn bay(name: AnchorageName, standing: Standing = :listed) -> Anchorage {
  Anchorage { name, island: :union, about: "", standing }
}

fn question_by(asker_id: Str, anchorage_id: Str = "chatham") -> Question {
  asked_at = february(19).start_of_day()
  Question { asker_id, anchorage_id, topic: :swell, text: "Rolly?", asked_at, arriving: none }
}

fn answer_by(writer_id: Str, day: Int) -> Answer {
  Answer { writer_id, text: "Calm.", last_there: february(day), written_at: Moment.epoch() }
}

fn pass_on(day: Int?) -> Pass { Pass { at: noon(), last_there: day.map(it => february(it)) } }

fn force_visit(edit db: State, skipper_id: Str, anchorage_id: Str, day: Int) {
  visit = Visit { anchorage_id, arrived: february(1), departed: february(day) }
  db.visits.put((skipper_id, "{day}"), Private(skipper_id, visit))
}

// Whether the rules let `user_id` make this edit to the sample. Mo is a moderator. The edit is
// counted as a post, so that it's only refused by the rule that a test is about.
fn is_allowed(user_id: Str, make_edit: fn(edit State)) -> Bool {
  is_allowed_as_it_is(user_id, db => {
    force_tally(edit db, user_id, db.posts_on(user_id, february(20)) + 1)
    make_edit(edit db)
  })
}

fn force_tally(edit db: State, skipper_id: Str, posts: Int, day: Int = 20) {
  db.tallies.put(skipper_id, Tally { day: february(day), posts })
}

fn is_allowed_as_it_is(user_id: Str, now: Moment = noon(), make_edit: fn(edit State)) -> Bool {
  before = sample_state()
  role: Role = match user_id {
    "mo" => :moderator
    "admin" => :admin
    else => :skipper
  }

  var after = copy before, tx = saved_state.fake_tx(user_id, now, role.rank())
  make_edit(edit after)
  saved_state.run_rules(before, after, edit tx)
  tx.broken_rule is none
}

test "only a moderator can change another's profile" {
  expect is_allowed(each("ann", "mo"), db => db.skippers.put("ann", Skipper { name: "Ann" }))
  expect not is_allowed("bo", db => db.skippers.put("ann", Skipper { name: "Ann" }))
}

test "nobody takes another's signature" {
  (id, namesake) = (each("cy", "mo", "new"), Skipper { name: "bo", boat: "SEA-LARK" })
  expect not is_allowed(id, db => db.skippers.put(id, namesake))
  expect is_allowed(id, db => db.skippers.put(id, Skipper { ..namesake, boat: "Sea Lark II" }))
  expect is_allowed("flo", db => db.skippers.put("flo", Skipper { ..namesake, wants_mail: false }))
  expect is_allowed("mo", db => db.skippers.put("invited", namesake))
  expect is_allowed("admin", db => db.skippers.put("admin", namesake))
}

test "only a moderator keeps the anchorages" {
  id = each("chatham", "new")
  expect is_allowed("mo", db => db.anchorages.put(id, bay("Clifton")))
  expect not is_allowed("ann", db => db.anchorages.put(id, bay("Clifton")))
}

test "a skipper can suggest an anchorage, in their own name, but not in place of another" {
  suggestion = bay("Clifton", :suggested("ann"))
  expect is_allowed("ann", db => db.anchorages.put("new", suggestion))
  expect not is_allowed("bo", db => db.anchorages.put("new", suggestion))
  expect not is_allowed("ann", db => db.anchorages.put("chatham", suggestion))
}

test "an anchorage is never removed" {
  expect not is_allowed("mo", db => db.anchorages.remove("chatham"))
}

test "only its skipper can change a log" {
  expect is_allowed("ann", db => force_visit(edit db, "ann", "chatham", 12))
  expect is_allowed("ann", db => db.visits.remove(("ann", "10")))
  expect not is_allowed(each("bo", "mo"), db => force_visit(edit db, "ann", "chatham", 12))
  expect not is_allowed(each("bo", "mo"), db => db.visits.remove(("ann", "10")))
}

test "a visit is to a known anchorage, on days that have come" {
  expect is_allowed("ann", db => force_visit(edit db, "ann", "chatham", 20))
  expect not is_allowed("ann", db => force_visit(edit db, "ann", "chatham", 21))
  expect not is_allowed("ann", db => force_visit(edit db, "ann", "atlantis", 20))
}

test "a question is its asker's, though a moderator can remove it" {
  settled = Question { ..question_by("bo"), is_settled: true }
  expect is_allowed("bo", db => db.questions.put(each("rolly", "new"), settled))
  expect not is_allowed(each("ann", "mo"), db => db.questions.put(each("rolly", "new"), settled))
  expect is_allowed(each("bo", "mo"), db => db.questions.remove("rolly"))
  expect not is_allowed("ann", db => db.questions.remove("rolly"))
}

test "a question never changes, except to be settled" {
  reworded = Question { ..question_by("bo"), text: "Calm?", is_settled: each(true, false) }
  expect not is_allowed("bo", db => db.questions.put("rolly", reworded))
  expect not is_allowed("ann", db => db.questions.put("rolly", question_by("ann")))
}

test "a question is about a known anchorage" {
  expect not is_allowed("bo", db => db.questions.put("new", question_by("bo", "atlantis")))
}

test "an answer is its writer's, though a moderator can remove it" {
  reworded = Answer { ..answer_by("ann", 3), text: "Flat calm." }
  expect is_allowed("ann", db => db.answers.put(("water", "old"), reworded))
  expect not is_allowed(each("bo", "mo"), db => db.answers.put(("water", "old"), reworded))
  expect not is_allowed("ann", db => db.answers.put(("rolly", "new"), answer_by("bo", 10)))
  expect is_allowed(each("ann", "mo"), db => db.answers.remove(("water", "old")))
  expect not is_allowed("bo", db => db.answers.remove(("water", "old")))
}

test "a new answer is stamped with its writer's last visit" {
  key = ("rolly", "new")
  expect is_allowed("ann", db => db.answers.put(key, answer_by("ann", 10)))
  expect not is_allowed("ann", db => db.answers.put(key, answer_by("ann", each(3, 11))))
  expect not is_allowed("bo", db => db.answers.put(key, answer_by("bo", 10)))
  expect not is_allowed("ann", db => db.answers.put(("gone", "new"), answer_by("ann", 10)))
}

test "an answer keeps its stamp and its writer" {
  expect not is_allowed("ann", db => db.answers.put(("water", "old"), answer_by("ann", 10)))
  expect not is_allowed("bo", db => db.answers.put(("water", "old"), answer_by("bo", 3)))
  redated = Answer { ..answer_by("ann", 3), written_at: february(20).start_of_day() }
  expect not is_allowed("ann", db => db.answers.put(("water", "old"), redated))
}

test "a new answer replaces no other" {
  is_replacing = each(false, true)
  expect is_replacing != is_allowed("ann", db => {
    if is_replacing { db.answers.remove(("water", "old")) }
    db.answers.put(("water", "recent"), answer_by("ann", 10))
  })
}

test "a new answer's id is its thread's last" {
  expect is_allowed("ann", db => db.answers.put(("water", "recent"), answer_by("ann", 10)))
  expect not is_allowed("ann", db => db.answers.put(("water", "new"), answer_by("ann", 10)))
}

test "a question's answers are removed with it" {
  expect not is_allowed("mo", db => db.questions.remove("water"))
}

test "a pass is its skipper's or part of a move, and lasts as long as its question" {
  expect is_allowed("ann", db => db.passes.put(("rolly", "ann"), pass_on(10)))
  expect not is_allowed(each("bo", "mo"), db => db.passes.put(("rolly", "ann"), pass_on(10)))
  expect not is_allowed("bo", db => db.passes.remove(("rolly", "cy")))
  expect is_allowed("bo", db => db.remove_question("rolly"))
}

test "a pass holds its skipper's last day there, and takes a question from their inbox" {
  for day in [none, some(3), some(11)] {
    expect not is_allowed("ann", db => db.passes.put(("rolly", "ann"), pass_on(day)))
  }

  expect not is_allowed("di", db => db.passes.put(("rolly", "di"), pass_on(1)))
}

// The second question is with Ann, who has been back, Mo, and Flo, who has answered, but not Di.
test "a move passes only for those whose inbox has that question" {
  id = each("water", "rolly")
  (skipper_id, day) = each(("mo", 5), ("flo", 2), ("ann", 10), ("di", 1), ("cy", 2))
  is_waiting = id == "water" and skipper_id is "mo" | "ann"
  expect is_waiting == is_allowed("bo", db => {
    db.moves.put("water", noon())
    db.passes.put((id, skipper_id), pass_on(day))
  })
}

test "only its asker moves a question on" {
  expect is_allowed("bo", db => db.moves.put(each("rolly", "water"), noon()))
  expect not is_allowed(each("ann", "mo"), db => db.moves.put(each("rolly", "water"), noon()))
  expect not is_allowed("bo", db => db.moves.put("gone", noon()))
}

test "a move comes at least 24 hours after the asking, and after the last move" {
  (id, due) = each(("rolly", noon() - 12h), ("water", noon()))
  now = due - each(0ms, 1ms)
  expect (now == due) == is_allowed_as_it_is("bo", now: now, db => db.moves.put(id, now))
}

test "a move is saved with its own time, and lasts as long as its question" {
  expect not is_allowed("bo", db => db.moves.put("rolly", noon() - 1ms))
  expect not is_allowed(each("bo", "mo"), db => db.moves.remove("water"))
  expect is_allowed("mo", db => db.remove_question("water"))
}

test "a merged name leads straight to an anchorage that was kept" {
  expect is_allowed("mo", db => db.anchorages.put("chattam", bay("Chattam", :merged("chatham"))))
  astray = bay("Chattam", :merged(each("chatam", "chattam", "atlantis")))
  expect not is_allowed("mo", db => db.anchorages.put("chattam", astray))
  expect not is_allowed("mo", db => {
    db.anchorages.put("clifton", bay("Clifton"))
    db.anchorages.put("chatham", bay("Chatham Bay", :merged("clifton")))
  })
}

test "a merged name stays with its anchorage" {
  standing = each(Standing.listed, :retired, :suggested("mo"), :merged("clifton"))
  expect not is_allowed("mo", db => {
    db.anchorages.put("clifton", bay("Clifton"))
    db.anchorages.put("chatam", bay("Chatam", standing))
  })
}

test "a merged name isn't renamed, but follows its anchorage into another merge" {
  expect not is_allowed("mo", db => db.anchorages.put("chatam", bay("Cove", :merged("chatham"))))
  expect is_allowed("mo", db => merge_into_clifton(edit db))
  expect not is_allowed("mo", db => {
    merge_into_clifton(edit db)
    db.anchorages.put("ashton", bay("Ashton"))
    db.anchorages.put("chatam", bay("Chatam", :merged("ashton")))
  })
}

fn merge_into_clifton(edit db: State) {
  db.anchorages.put("clifton", bay("Clifton"))
  db.merge("chatham", "clifton")
}

test "a merge loses nothing" {
  loss = each("visit", "question", "answer")
  is_merging = each(false, true)
  expect is_merging != is_allowed("mo", db => {
    if is_merging { merge_into_clifton(edit db) }
    match loss {
      "visit" => db.visits.remove(("mo", "5"))
      "question" => db.remove_question("rolly")
      else => db.answers.remove(("water", "old"))
    }
  })
}

fn force_post(edit db: State, skipper_id: Str, is_question: Bool) {
  if is_question {
    db.questions.put("new", question_by(skipper_id))
  } else {
    db.answers.put(("rolly", "new"), answer_by(skipper_id, 1))
  }
}

test "every post counts toward its skipper's limit for the day" {
  is_question = each(true, false)
  expect is_allowed("di", db => force_post(edit db, "di", is_question))
  expect not is_allowed_as_it_is("di", db => force_post(edit db, "di", is_question))
  expect not is_allowed("ed", db => force_post(edit db, "ed", is_question))
}

test "nobody lowers a tally, or changes another's" {
  expect not is_allowed_as_it_is("ed", db => force_tally(edit db, "ed", 1, day: each(19, 20, 21)))
  expect not is_allowed_as_it_is("ed", db => db.tallies.remove("ed"))
  expect not is_allowed(each("ann", "mo"), db => force_tally(edit db, "di", 100))
}
