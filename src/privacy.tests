// privacy.stet covers the queries' own code. These scenes also cover the writes, the refusals and
// all else that the server sends, at a bay where the routing has a choice to make.
import server/scenarios { TestClient, move_clock }
import server/two_worlds
import ./helpers {
  add_bay, answer, ask_about, change_latest_visit, crew, february, fleet, invited, joined,
  log_visit, merge, moderator, signed_in, stay, thread_of,
}
import ./main { play }
import ./people
import ./trips { Stop, Trip }

with scenarios

// ## What stays hidden

// Ann has asked about Chatham, and Chatam has been merged into it. Flo left last, but has passed.
// So it's with Bo, Cy and Di, of whom Di has answered, and Ed and Gus are next. Nobody has been to
// Clifton but Ed.
data Harbour {
  chatham: Text,
  clifton: Text,
  question_id: Text,
  admin: TestClient,
  boats: Map<Text, TestClient>,
}

fn busy_harbour() -> Harbour {
  admin = signed_in("admin")
  boats = crew(7)
  (chatham, chatam) = (add_bay(admin, "Chatham"), add_bay(admin, "Chatam"))
  clifton = add_bay(admin, "Clifton")
  for (name, day) in [("flo", 27), ("cy", 20), ("ed", 9)] { log_visit(boats[name], chatam, 1, day) }
  for (name, day) in [("bo", 22), ("di", 15), ("gus", 5)] {
    log_visit(boats[name], chatham, 1, day)
  }

  log_visit(boats["ed"], clifton, 1, 2)

  question_id = ask_about(boats["ann"], chatham)
  merge(admin, chatam, chatham)
  boats["flo"].send(Server.inbox.pass(question_id))
  answer(boats["di"], question_id)
  Harbour { chatham, clifton, question_id, admin, boats }
}

fn Harbour.outsiders(self, names: [Str]) -> List<TestClient> {
  names.map(name => copy @boats[name]) + [copy @admin]
}

// two_worlds can't make up a merge, so each scene ends with one.
fn Harbour.merge_clifton(self) { merge(@admin, @clifton, @chatham) }

test "nobody can tell which of the latest three left last, or when" {
  set_time_limit(5m)
  two_worlds.run(play, worlds => {
    harbour = busy_harbour()
    cy = copy harbour.boats["cy"]
    _ = worlds.secretly(
      owner: cy,
      outsiders: harbour.outsiders(["ann", "bo", "ed"]),
      () => cy.post_call(Server.visits.add(harbour.clifton, stay(24, 25))),
    )

    harbour.merge_clifton()
  })
}

test "nobody can tell of a visit that's behind the latest three" {
  set_time_limit(5m)
  two_worlds.run(play, worlds => {
    harbour = busy_harbour()
    hal = joined("hal")
    _ = worlds.secretly(
      owner: hal,
      outsiders: harbour.outsiders(["ann", "ed"]),
      () => hal.post_call(Server.visits.add(harbour.chatham, stay(3, 4))),
    )

    harbour.merge_clifton()
  })
}

test "nobody but the next boat can tell that someone has passed" {
  set_time_limit(5m)
  two_worlds.run(play, worlds => {
    harbour = busy_harbour()
    bo = copy harbour.boats["bo"]
    _ = worlds.secretly(
      owner: bo,
      outsiders: harbour.outsiders(["ann", "cy", "gus"]),
      () => bo.post_call(Server.inbox.pass(harbour.question_id)),
    )

    harbour.merge_clifton()
  })
}

test "the next boat can't tell who passed" {
  set_time_limit(5m)
  two_worlds.run(play, worlds => {
    harbour = busy_harbour()
    (bo, cy) = (copy harbour.boats["bo"], copy harbour.boats["cy"])
    _ = worlds.secretly_either(
      owner: bo,
      outsiders: harbour.outsiders(["ed"]),
      () => bo.post_call(Server.inbox.pass(harbour.question_id)),
      () => cy.post_call(Server.inbox.pass(harbour.question_id)),
    )

    harbour.merge_clifton()
  })
}

// Either Bo, Hal and Cy are passed over for Ed and Gus, or Bo and Cy are for Ed and Hal.
test "an asker can't tell who was passed over, or who was asked next" {
  set_time_limit(5m)
  two_worlds.run(play, worlds => {
    (harbour, hal) = (busy_harbour(), joined("hal"))
    _ = worlds.secretly_either(
      owner: hal,
      outsiders: harbour.outsiders(["ann"]),
      () => hal.post_call(Server.visits.add(harbour.chatham, stay(20, 21))),
      () => hal.post_call(Server.visits.add(harbour.chatham, stay(6, 7))),
    )

    move_clock(24h)
    harbour.boats["ann"].send(Server.questions.ask_next_boats(harbour.question_id))
    harbour.merge_clifton()
  })
}

test "nobody whose inbox stays the same can tell that a question has been moved on" {
  set_time_limit(5m)
  two_worlds.run(play, worlds => {
    harbour = busy_harbour()
    ann = copy harbour.boats["ann"]
    move_clock(24h)
    _ = worlds.secretly(
      owner: ann,
      outsiders: harbour.outsiders(["di", "flo"]),
      () => ann.post_call(Server.questions.ask_next_boats(harbour.question_id)),
    )

    harbour.merge_clifton()
  })
}

test "nobody can tell which of two who answered has been back, or that it was on a trip" {
  set_time_limit(5m)
  two_worlds.run(play, worlds => {
    harbour = busy_harbour()
    (cy, di) = (copy harbour.boats["cy"], copy harbour.boats["di"])
    answer(cy, harbour.question_id)
    stops = List.filled(2, Stop { anchorage_id: harbour.chatham, nights: 1 })
    _ = worlds.secretly_either(
      owner: cy,
      outsiders: harbour.outsiders(["ann", "ed"]),
      () => cy.post_call(Server.trips.add(Trip { first_day: february(23), stops })),
      () => di.post_call(Server.visits.add(harbour.chatham, stay(24, 25))),
    )

    harbour.merge_clifton()
  })
}

// ## What gets out
// NOTES.md lists these for the owner. If a change stops one, take it out of there too.

// The prober moves their own visit about, and watches their inbox. This returns the earliest day of
// February that keeps the question there.
fn probe(prober: TestClient, question_id: Str) -> Int {
  var low = 1, high = 28
  while low < high {
    day = (low + high) / 2
    change_latest_visit(prober, 1, day)
    has_it = prober.send(Server.inbox.list()).any(it => it.question.id == question_id)
    if has_it { high = day } else { low = day + 1 }
  }

  low
}

fn with_visit(take skipper: TestClient, anchorage_id: Str, day: Int) -> TestClient {
  log_visit(skipper, anchorage_id, 1, day)
  skipper
}

test "a skipper can find the day that the third-latest boat left, but not its earlier days" {
  play(() => {
    scene = fleet()
    spy = with_visit(joined("spy"), scene.chatham, 1)
    expect probe(spy, scene.question_id) == 10

    change_latest_visit(scene.boats["di"], 2, 10)
    log_visit(scene.boats["di"], scene.chatham, 1, 1)
    expect probe(spy, scene.question_id) == 10
  })
}

test "by a tie, a skipper can tell whether that boat's visit was logged before their own" {
  play(() => {
    scene = fleet()

    // Ed logged his after Di did, so her day is enough for him. For Cy, it takes the day after.
    expect probe(scene.boats["ed"], scene.question_id) == 10
    change_latest_visit(scene.boats["ed"], 1, 28)
    expect probe(scene.boats["cy"], scene.question_id) == 11
  })
}

test "each extra account finds the day of one later boat" {
  play(() => {
    scene = fleet()
    spy = with_visit(joined("spy"), scene.chatham, 1)
    for (name, day) in [("second", 15), ("third", 20)] {
      log_visit(joined(name), scene.chatham, 28, 28)
      expect probe(spy, scene.question_id) == day
    }
  })
}

test "an asker is left out of their own question, which can put their name to a day" {
  play(() => {
    scene = fleet()
    spy = with_visit(joined("spy"), scene.chatham, 1)
    for name in ["second", "third"] { log_visit(joined(name), scene.chatham, 28, 28) }
    expect probe(spy, scene.question_id) == 20
    expect probe(spy, ask_about(scene.boats["bo"], scene.chatham)) == 15
  })
}

test "an asker can count a quiet bay's visitors, and see one of them pass" {
  play(() => {
    ann = joined("ann")
    chatham = add_bay(ann, "Chatham")
    bo = with_visit(joined("bo"), chatham, 12)
    id = ask_about(ann, chatham)
    expect thread_of(ann, id).boats_asked == 1
    bo.send(Server.inbox.pass(id))
    expect thread_of(ann, id).boats_asked == 0
  })
}

test "by pressing, an asker can count a bay's earlier visitors, and see another log it" {
  play(() => {
    scene = fleet()
    (ann, id) = (scene.boats["ann"], scene.question_id)
    move_clock(24h)
    ann.send(Server.questions.ask_next_boats(id))
    expect thread_of(ann, id).boats_asked == 1

    for name in ["gus", "hal"] { log_visit(joined(name), scene.chatham, 1, 2) }
    move_clock(24h)
    expect ann.send(Server.questions.ask_next_boats(id)) fails _
    log_visit(joined("flo"), scene.chatham, 1, 1)
    expect ann.send(Server.questions.ask_next_boats(id)) succeeds
  })
}

test "with an extra account, each press brings the days of earlier boats into reach" {
  play(() => {
    scene = fleet()
    for name in ["flo", "gus"] { log_visit(joined(name), scene.chatham, 1, 3) }
    spy = with_visit(joined("spy"), scene.chatham, 1)
    move_clock(24h)
    scene.boats["ann"].send(Server.questions.ask_next_boats(scene.question_id))
    expect probe(spy, scene.question_id) == 3
  })
}

test "a refused press tells an asker that those who answered are still the latest three" {
  play(() => {
    scene = fleet()
    (ann, id) = (scene.boats["ann"], scene.question_id)
    for name in ["bo", "cy", "di"] { answer(scene.boats[name], id) }
    move_clock(24h)
    pressing = Server.questions.ask_next_boats(id)
    expect ann.send(pressing) fails e and e.message.contains("nobody's inbox")
    log_visit(scene.boats["ed"], scene.chatham, 26, 27)
    expect ann.send(pressing) fails e and e.message.contains("no further boat")
  })
}

test "at a quiet bay, an asker can tell that the one who answered has been back, and passed" {
  play(() => {
    ann = joined("ann")
    chatham = add_bay(ann, "Chatham")
    (bo, id) = (with_visit(joined("bo"), chatham, 12), ask_about(ann, chatham))
    answer(bo, id)
    move_clock(24h)
    pressing = Server.questions.ask_next_boats(id)
    expect ann.send(pressing) fails e and e.message.contains("nobody's inbox")
    log_visit(bo, chatham, 26, 27)
    expect ann.send(pressing) fails e and e.message.contains("no further boat")
    expect thread_of(ann, id).boats_asked == 1
    bo.send(Server.inbox.pass(id))
    expect thread_of(ann, id).boats_asked == 0
  })
}

test "with a second question, an asker can tell that someone who passed has been back" {
  play(() => {
    ann = joined("ann")
    chatham = add_bay(ann, "Chatham")
    bo = with_visit(joined("bo"), chatham, 12)
    ids = [ask_about(ann, chatham), ask_about(ann, chatham)]
    bo.send(Server.inbox.pass(ids[0]))
    expect ids.filter_map(id => thread_of(ann, id).boats_asked) == [0, 1]
    log_visit(bo, chatham, 26, 27)
    expect ids.filter_map(id => thread_of(ann, id).boats_asked) == [1, 1]
  })
}

// ## What a moderator can't add to that

test "whatever an admin does to an account, they can't tell whose a visit is" {
  set_time_limit(5m)
  two_worlds.run(play, worlds => {
    (admin, (bo, bo_id), (cy, _)) = (signed_in("admin"), invited("bo"), invited("cy"))
    chatham = add_bay(admin, "Chatham")
    id = ask_about(admin, chatham)
    _ = worlds.secretly_either(
      owner: cy,
      outsiders: [copy admin],
      () => bo.post_call(Server.visits.add(chatham, stay(10, 12))),
      () => cy.post_call(Server.visits.add(chatham, stay(10, 12))),
    )

    for change in [
      Server.people.set_role(bo_id, :moderator),
      Server.people.set_disabled(bo_id, true),
      Server.people.set_disabled(bo_id, false),
    ] {
      admin.send(change)
      _ = thread_of(admin, id)
    }
  })
}

test "by disabling a skipper, a moderator can't tell whether they've been to a quiet bay" {
  play(() => {
    (mo, (bo, bo_id), (_, cy_id)) = (moderator(), invited("bo"), invited("cy"))
    chatham = add_bay(mo, "Chatham")
    log_visit(bo, chatham, 10, 12)
    id = ask_about(mo, chatham)
    for skipper_id in [cy_id, bo_id] {
      mo.send(Server.people.set_disabled(skipper_id, true))
      expect thread_of(mo, id).boats_asked == 1
    }
  })
}

test "with extra accounts, a moderator finds the same day whoever is disabled" {
  play(() => {
    mo = moderator()
    chatham = add_bay(mo, "Chatham")
    skipper_ids = [("bo", 20), ("cy", 15), ("di", 10), ("ed", 5)].map(((name, day)) => {
      (skipper, id) = invited(name)
      log_visit(skipper, chatham, 1, day)
      id
    })

    for name in ["second", "third"] { log_visit(joined(name), chatham, 28, 28) }
    (spy, question_id) = (with_visit(joined("spy"), chatham, 1), ask_about(mo, chatham))
    for id in skipper_ids { mo.send(Server.people.set_disabled(id, true)) }
    for id in skipper_ids {
      mo.send(Server.people.set_disabled(id, false))
      expect probe(spy, question_id) == 20
      mo.send(Server.people.set_disabled(id, true))
    }
  })
}
