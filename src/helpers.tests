// The helpers that scenes share. A scene runs inside `play`, which main.tests has because only that
// file can see `main`. history_helpers.tests has the helpers for tests that need no server.
//
// `Server.FILE.NAME(…)` makes the call that the page would. A client's `send` sends it and returns
// the result, or fails as it would on the page. `post_call` returns the whole reply.
import calls { Edit, Seen }
import test_tabs { BrowserTab }
import time { Date }
import server/scenarios {
  Checkpoint, Reply, TestClient, anonymous, as_user, becomes_true, checkpoint, last_as_reply, wait,
}
import ../share/islands { Island }
import ../share/joining { anyone_may_join }
import ./account { BoatName, Profile, UserName }
import ./anchorages { Details, Entry, Status }
import ./answers { AnswerText }
import ./board { Filter }
import ./inbox
import ./moderation
import ./people
import ./questions { QuestionText, Thread }
import ./reset
import ./roles { Role }
import ./threads { ShownAnswer }
import ./visits { Dates, LoggedVisit }

// ## Accounts

pub fn joined(name: Str) -> TestClient {
  if not anyone_may_join { return invited(name).0 }
  since = checkpoint()
  _ = post_join(name, none)
  as_user(name).with_login(post_join(name, mailed_code(name, since)))
}

// Ann, Bo and the others, by name.
pub fn crew(size: Size = 5) -> Map<Text, TestClient> {
  names = ["ann", "bo", "cy", "di", "ed", "flo", "gus"]
  Map.of(names[..size], name => (Text(name), joined(name)))
}

// The settings in `play` add an admin, who is `signed_in("admin")`.
pub fn signed_in(name: Str) -> TestClient {
  signing_in = Server.account.sign_in("{name}@example.com", "a-password")
  as_user(name).with_login(anonymous().post_call(signing_in))
}

// Returns someone whom the admin has invited, and their account's id.
pub fn invited(name: Str, role: Role = :skipper) -> (TestClient, Text) {
  (admin, since) = (signed_in("admin"), checkpoint())
  admin.send(Server.people.invite(name, "{name}@example.com", role))
  anonymous().send(Server.reset.set_password(mailed_code(name, since), "a-password"))
  (signed_in(name), id_of(admin, name))
}

pub fn moderator() -> TestClient { invited("mo", :moderator).0 }

pub fn id_of(staff: TestClient, name: Str) -> Text {
  everyone = staff.send(Server.people.list())
  copy (everyone.first_where(it => it.email == "{name}@example.com") else panic("not listed")).id
}

pub fn post_join(name: Str, code: Text?) -> Reply {
  anonymous().post_call(Server.account.join(name, "", "{name}@example.com", "a-password", code))
}

// Returns the code in the newest mail to them, which starts with that or with a link that ends in
// it.
pub fn mailed_code(name: Str, since: Checkpoint) -> Text {
  to_them: Text = "MAIL {name.lower_ascii()}@example.com"
  expect becomes_true(20s, () => not since.outgoing_calls(to_them).is_empty())
  line = copy last_as_reply(since.outgoing_calls(to_them)).body.lines()[0]
  Text(line.cut('#').1 else line)
}

pub fn join_by_form(tab: BrowserTab, name: Str) {
  if not anyone_may_join {
    _ = invited(name)
    return sign_in_by_form(tab, name, "a-password")
  }

  tab.click("Create an account")
  tab.type("Email", "{name}@example.com")
  tab.type("Name", name)
  tab.type("Boat", "Sea Grape")
  tab.type("Password", "a-password")
  since = checkpoint()
  tab.click("Join")
  tab.type("Code", mailed_code(name, since))
  tab.click("Join")
}

pub fn sign_in_by_form(tab: BrowserTab, name: Str, password: Str) {
  tab.type("Email", "{name}@example.com")
  tab.type("Password", password)
  tab.click("Sign in")
}

pub fn sign_as(skipper: TestClient, name: UserName, boat: BoatName) {
  saved = skipper.send(Server.account.me()).profile
  _ = skipper.send(Server.account.change_profile(Edit.of(saved, Profile { ..saved, name, boat })))
}

// ## Anchorages

// Returns the new anchorage's id.
pub fn add_bay(skipper: TestClient, name: Str, island: Island = :union) -> Text {
  skipper.send(Server.anchorages.add(Details { name, island, about: "" }))
}

// Adds the usual anchorages, and returns their ids by name.
pub fn usual_bays(staff: TestClient) -> Map<Text, Text> {
  staff.send(Server.moderation.add_usual_anchorages())
  Map.of(staff.send(Server.anchorages.list()), it => (it.name, it.id))
}

pub fn seen_bay(skipper: TestClient, id: Str) -> Seen<Entry> {
  Seen.of(skipper.send(Server.anchorages.one(id)).entry)
}

// Nothing makes an anchorage unchecked again, so that leaves a suggestion as it is.
pub fn set_status(staff: TestClient, id: Str, status: Status) {
  match status {
    :unchecked => {}
    :listed => staff.send(Server.moderation.approve(seen_bay(staff, id)))
    :retired => staff.send(Server.moderation.retire(seen_bay(staff, id)))
  }
}

pub fn merge(skipper: TestClient, duplicate_id: Str, kept_id: Str) {
  skipper.send(Server.moderation.merge(seen_bay(skipper, duplicate_id), seen_bay(skipper, kept_id)))
}

// ## Logs
// A scene starts on 1 March 2027, so a visit's dates are given as days of February.

pub fn date(text: Str) -> Date { Date.parse(text) else panic("that isn't a date") }

pub fn february(day: Int) -> Date { Date.of(2027, 2, day) else panic("February has no such day") }

pub fn stay(arrived: Int, departed: Int) -> Dates {
  Dates { arrived: february(arrived), departed: february(departed) }
}

pub fn log_visit(skipper: TestClient, anchorage_id: Str, arrived: Int, departed: Int) {
  skipper.send(Server.visits.add(anchorage_id, stay(arrived, departed)))
}

pub fn latest_visit(skipper: TestClient) -> LoggedVisit {
  copy skipper.send(Server.visits.mine())[0]
}

pub fn change_latest_visit(skipper: TestClient, arrived: Int, departed: Int) {
  visit = latest_visit(skipper)
  _ = skipper.send(Server.visits.change(visit.id, Edit.of(visit.dates, stay(arrived, departed))))
}

pub fn remove_latest_visit(skipper: TestClient) {
  visit = latest_visit(skipper)
  skipper.send(Server.visits.remove(visit.id, Seen.of(visit.dates)))
}

pub fn log_of(skipper: TestClient) -> List<Text> {
  log = skipper.send(Server.visits.mine())
  log.map(it => "{it.place.name} {it.dates.arrived.day}-{it.dates.departed.day}")
}

// ## Questions and answers

// Returns the new question's id.
pub fn ask_about(skipper: TestClient, anchorage_id: Str, text: QuestionText = "Rolly?") -> Text {
  skipper.send(Server.questions.ask(anchorage_id, :swell, text, none))
}

pub fn thread_of(skipper: TestClient, id: Str) -> Thread {
  skipper.send(Server.questions.thread(id))
}

pub fn answer(writer: TestClient, question_id: Str, text: AnswerText = "Calm.") {
  stamp = thread_of(writer, question_id).my_last_there else panic("they haven't been there")
  writer.send(Server.answers.write(question_id, Seen.of(stamp), text))
}

pub fn first_answer(reader: TestClient, question_id: Str) -> ShownAnswer {
  copy thread_of(reader, question_id).answers[0]
}

// Each answer's writer, and the day of the month on its stamp.
pub fn stamps_in(reader: TestClient, question_id: Str) -> List<Text> {
  thread_of(reader, question_id).answers.map(it => "{it.writer.name} {it.last_there.day}")
}

// The words of each question on the board's first page.
pub fn on_board(skipper: TestClient, filter: Filter) -> List<Text> {
  skipper.send(Server.board.page(filter, none)).cards.map(card => card.question.text)
}

// ## A fleet with a question

pub data Fleet { chatham: Text, question_id: Text, boats: Map<Text, TestClient> }

// The crew log these stays in order, each with its first and last day, and then Ann asks.
pub fn Fleet.new(bay_name: Str, stays: [(Str, Int, Int)]) -> Fleet {
  boats = crew()
  chatham = add_bay(boats["ann"], bay_name)
  for (name, arrived, departed) in stays { log_visit(boats[name], chatham, arrived, departed) }
  Fleet { chatham, question_id: ask_about(boats["ann"], chatham), boats }
}

// Ann has asked about Chatham. Bo, Cy, Di and Ed were there, and left in the opposite order.
pub fn fleet() -> Fleet {
  // Neither the order of logging nor the order of arrival is the order of leaving.
  Fleet("Chatham", [("cy", 14, 15), ("bo", 1, 20), ("di", 9, 10), ("ed", 4, 5)])
}

// The names of those whose inbox has the question.
pub fn Fleet.asked(self) -> List<Text> {
  @boats.keys().filter(name => {
    @boats[name].send(Server.inbox.list()).any(it => it.question.id == @question_id)
  })
}

pub fn Fleet.pass(self, name: Str) { @boats[name].send(Server.inbox.pass(@question_id)) }

pub fn Fleet.boats_asked(self, name: Str) -> Int? {
  thread_of(@boats[name], @question_id).boats_asked
}

// The names of those who have had mail, once for each message.
pub fn mailed(scene: Fleet, since: Checkpoint) -> List<Text> {
  wait(30s)
  scene.boats.keys().flat_map(name => {
    List.filled(since.outgoing_calls("MAIL {name}@example.com").size, name)
  })
}
