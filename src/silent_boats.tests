// "Ask the next boats", by which an asker gets past boats that never answer.
import calls { Seen }
import tasks
import test_tabs { css }
import server/scenarios { TestClient, becomes_true, checkpoint, kill, move_clock, start, wait }
import ./answers
import ./helpers {
  Fleet, add_bay, answer, ask_about, crew, date, fleet, id_of, joined, mailed, moderator, signed_in,
  stamps_in, thread_of,
}
import ./inbox
import ./main { play }
import ./people
import ./questions
import ./visits { Dates }

with scenarios

// A scene starts on 1 March.
fn log_days_ago(skipper: TestClient, anchorage_id: Str, day_count: Int) {
  day = date("2027-03-01").plus_days(-day_count) else panic("that's too long ago")
  skipper.send(Server.visits.add(anchorage_id, Dates { arrived: day, departed: day }))
}

// Xa, Xb and Xc left Chatham today, Bo yesterday, and Cy, Di and Ed each a day before the last.
// Ann has never been there, and has just asked. The fleet leaves out the first three.
fn behind_three_silent_boats(are_disabled: Bool) -> Fleet {
  boats = crew()
  (chatham, admin) = (add_bay(boats["ann"], "Chatham"), signed_in("admin"))
  for name in ["xa", "xb", "xc"] {
    log_days_ago(joined(name), chatham, 0)
    if are_disabled {
      admin.send(Server.people.set_disabled(id_of(admin, name), true))
    }
  }

  for i, name in ["bo", "cy", "di", "ed"] { log_days_ago(boats[name], chatham, i + 1) }
  Fleet { chatham, question_id: ask_about(boats["ann"], chatham), boats }
}

// Returns why the press was refused, or none if it was accepted.
fn ask_next_boats(skipper: TestClient, question_id: Str) -> Text? {
  skipper.send(Server.questions.ask_next_boats(question_id)) catch e { return e.message }
  none
}

const too_soon = "It's too soon. These boats have 24 hours to answer."
const no_further_boat = "There's no further boat to ask, so it stays where it is."

test "each day an asker can move on to the next boats, until there are none" {
  are_disabled = each(true, false)
  play(() => {
    scene = behind_three_silent_boats(are_disabled)
    (ann, id) = (scene.boats["ann"], scene.question_id)
    wait(23h + 59m)
    expect ask_next_boats(ann, id) == too_soon and scene.asked().is_empty()
    wait(1m)
    first = checkpoint()
    expect ask_next_boats(ann, id) is none and ask_next_boats(ann, id) == too_soon
    expect scene.asked() == ["bo", "cy", "di"] and thread_of(ann, id).boats_asked == 3
    expect mailed(scene, first) == ["bo", "cy", "di"] and first.outgoing_calls("MAIL").size == 3

    // Cy keeps his place, and Bo can answer though he was passed over.
    answer(scene.boats["cy"], id)
    wait(24h)
    second = checkpoint()
    expect ask_next_boats(ann, id) is none
    expect scene.asked() == ["ed"] and thread_of(ann, id).boats_asked == 2
    expect mailed(scene, second) == ["ed"] and second.outgoing_calls("MAIL").size == 1
    answer(scene.boats["bo"], id)
    expect stamps_in(ann, id) == ["bo 28", "cy 27"]

    kill()
    start([])
    expect ask_next_boats(ann, id) == too_soon
    wait(24h)
    expect ask_next_boats(ann, id) == no_further_boat and scene.asked() == ["ed"]
    flo = joined("flo")
    log_days_ago(flo, scene.chatham, 7)  // It's now 4 March, so that's ten days ago.
    expect has_question(flo) and scene.asked() == ["ed"] and thread_of(ann, id).boats_asked == 3
  })
}

test "only its asker can move a question on" {
  play(() => {
    (scene, mo) = (fleet(), moderator())
    wait(24h)
    for other in [copy scene.boats["bo"], mo, signed_in("admin")] {
      expect ask_next_boats(other, scene.question_id) == "That isn't your question."
      expect thread_of(other, scene.question_id).next_boats is :not_offered
    }

    expect scene.asked() == ["bo", "cy", "di"]
  })
}

test "a question that's in nobody's inbox isn't moved on" {
  play(() => {
    scene = fleet()
    (ann, id) = (scene.boats["ann"], scene.question_id)
    (settled, lapsing) = (ask_about(ann, scene.chatham), ask_about(ann, scene.chatham))
    wait(24h)
    for name in ["bo", "cy", "di"] { answer(scene.boats[name], id) }
    expect ask_next_boats(ann, id) == "This question is in nobody's inbox."

    closed = "This question has closed, so it's in nobody's inbox."
    ann.send(Server.questions.settle(settled))
    expect ask_next_boats(ann, settled) == closed
      and thread_of(ann, settled).next_boats is :not_offered
    move_clock(24h * 14)
    expect ask_next_boats(ann, lapsing) == closed
      and thread_of(ann, lapsing).next_boats is :not_offered
  })
}

test "a boat that has already answered isn't a further one to ask, and a refusal costs no day" {
  play(() => {
    scene = fleet()
    (ann, ed, id) = (scene.boats["ann"], scene.boats["ed"], scene.question_id)
    answer(ed, id)
    wait(24h)
    expect ask_next_boats(ann, id) == no_further_boat and scene.asked() == ["bo", "cy", "di"]
    ed.send(Server.answers.remove(id, thread_of(ed, id).answers[0].id, Seen.of("Calm.")))
    expect ask_next_boats(ann, id) is none and scene.asked() == ["ed"]
  })
}

test "a thread promises no press for after its question has closed" {
  play(() => {
    scene = behind_three_silent_boats(are_disabled: false)
    (ann, id) = (scene.boats["ann"], scene.question_id)
    move_clock(24h * 14)
    expect ask_next_boats(ann, id) is none
    expect thread_of(ann, id).next_boats is :not_offered and ask_next_boats(ann, id) == too_soon
  })
}

test "two presses at once move a question once, and an answer keeps or misses its place" {
  play(() => {
    scene = behind_three_silent_boats(are_disabled: false)
    (ann, xa, id) = (scene.boats["ann"], signed_in("xa"), scene.question_id)
    move_clock(24h)
    write = Server.answers.write(id, Seen.of(date("2027-03-01")), "Calm.")
    simulate(only: [], () => {
      (first, second, _) = tasks.all(
        () => ask_next_boats(ann, id),
        () => ask_next_boats(ann, id),
        () => xa.send(write),
      )
      expect [first, second].count(it => it is none) == 1 and (first else second) == too_soon
      expect scene.asked() == ["bo", "cy"] or scene.asked() == ["bo", "cy", "di"]
      expect thread_of(ann, id).boats_asked == 3 and stamps_in(ann, id) == ["xa 1"]
    })
  })
}

// ## Through the page

test "a thread says when its asker can press, and why a press is refused" with test_tabs {
  play(() => {
    scene = fleet()
    address = "/questions/{scene.question_id}"
    expect not scene.boats["bo"].open_tab(address).is_visible("Ask the next boats")
    tab = scene.boats["ann"].open_tab(address)
    expect tab.is_disabled("Ask the next boats")
    expect tab.texts(css(".next-boats p"))
      == ["You can ask the next boats from Mar 2, 2027, 9:00 AM."]

    move_clock(25h)
    expect becomes_true(15s, () => tab.is_enabled("Ask the next boats"))
    wait(1s)
    tab.click("Ask the next boats")
    expect tab.is_visible("With the one boat that can be asked, until Mar 15.")
    expect tab.is_disabled("Ask the next boats")
    expect tab.texts(css(".next-boats p"))
      == ["You can ask the next boats from Mar 3, 2027, 10:00 AM."]

    move_clock(25h)
    expect becomes_true(15s, () => tab.is_enabled("Ask the next boats"))
    wait(1s)
    tab.click("Ask the next boats")
    expect tab.is_visible(no_further_boat) and scene.asked() == ["ed"]
  })
}

test "three dead accounts don't swallow a question" with test_tabs {
  play(() => {
    scene = behind_three_silent_boats(are_disabled: true)
    expect scene.asked().is_empty()
    wait(24h)
    scene.boats["ann"].open_tab("/questions/{scene.question_id}").click("Ask the next boats")
    expect scene.asked() == ["bo", "cy", "di"]
  })
}

type Manner = is_disabled | never_looks | answers | passes
type Crowd = List<Manner> where it.size <= 7

// The crowd left Chatham after Bo. Each day they do as their manner is, and then Ann presses.
test "whoever is ahead of a skipper, the asker reaches them or gets three answers" (crowd: Crowd)
    with test_tabs {
  set_time_limit(2m)
  play(() => {
    (ann, bo, admin) = (joined("ann"), joined("bo"), signed_in("admin"))
    chatham = add_bay(ann, "Chatham")
    log_days_ago(bo, chatham, 10)
    boats = List.filled_by(crowd.size, i => joined("x{i}"))
    for i, manner in crowd {
      log_days_ago(boats[i], chatham, i)
      if manner is :is_disabled {
        admin.send(Server.people.set_disabled(id_of(admin, "x{i}"), true))
      }
    }

    id = ask_about(ann, chatham)
    for _ in 0..=crowd.size {
      for i, manner in crowd {
        if manner is :answers and has_question(boats[i]) { answer(boats[i], id) }
        if manner is :passes and has_question(boats[i]) { boats[i].send(Server.inbox.pass(id)) }
      }

      if has_question(bo) or thread_of(ann, id).answers.size == 3 { break }
      wait(24h)
      tab = ann.open_tab("/questions/{id}")
      tab.click("Ask the next boats")
      tab.close()
    }

    expect has_question(bo) == (crowd.count(manner => manner is :answers) < 3)
  })
}

fn has_question(skipper: TestClient) -> Bool { skipper.send(Server.inbox.count()) > 0 }
