// "Ask the next boats", by which an asker gets past boats that never answer.
import test_tabs
import server/scenarios { TestClient, wait }
import ./account { joined, signed_in }
import ./anchorages { add_bay }
import ./answers { answer }
import ./inbox { Fleet }
import ./main { play }
import ./people { id_of }
import ./questions { ask_about, thread_of }
import ./visits { Dates, date }

with scenarios

// A scene starts on 1 March.
fn log_days_ago(skipper: TestClient, anchorage_id: Str, day_count: Int) {
  day = date("2027-03-01").plus_days(-day_count) else panic("that's too long ago")
  skipper.send(Server.visits.add(anchorage_id, Dates { arrived: day, departed: day }))
}

// Xa, Xb and Xc left Chatham today, Bo yesterday, and Cy, Di and Ed each a day before the last.
// Ann has never been there, and has just asked. The fleet leaves out the first three.
fn behind_three_silent_boats(are_disabled: Bool) -> Fleet {
  boats = Map.of(["ann", "bo", "cy", "di", "ed"], name => (Text(name), joined(name)))
  (chatham, admin) = (add_bay(boats["ann"], "Chatham"), signed_in("admin"))
  for name in ["xa", "xb", "xc"] {
    log_days_ago(joined(name), chatham, 0)
    if are_disabled {
      admin.send(Server.people.set_disabled(id_of(admin, name), true))
    }
  }

  for i, name in ["bo", "cy", "di", "ed"] { log_days_ago(boats[name], chatham, i + 1) }
  Fleet { chatham, question_id: ask_about(boats["ann"], chatham), boats }
}

// ## Through the page

test "three dead accounts don't swallow a question" with test_tabs {
  play(() => {
    scene = behind_three_silent_boats(are_disabled: true)
    expect scene.asked().is_empty()
    wait(24h)
    scene.boats["ann"].open_tab("/questions/{scene.question_id}").click("Ask the next boats")
    expect scene.asked() == ["bo", "cy", "di"]
  })
}

type Manner = is_disabled | never_looks | answers | passes
type Crowd = List<Manner> where it.size <= 7

// The crowd left Chatham after Bo. Each day they do as their manner is, and then Ann presses.
test "whoever is ahead of a skipper, the asker reaches them or gets three answers" (crowd: Crowd)
    with test_tabs {
  set_time_limit(2m)
  play(() => {
    (ann, bo, admin) = (joined("ann"), joined("bo"), signed_in("admin"))
    chatham = add_bay(ann, "Chatham")
    log_days_ago(bo, chatham, 10)
    boats = List.filled_by(crowd.size, i => joined("x{i}"))
    for i, manner in crowd {
      log_days_ago(boats[i], chatham, i)
      if manner is :is_disabled {
        admin.send(Server.people.set_disabled(id_of(admin, "x{i}"), true))
      }
    }

    id = ask_about(ann, chatham)
    for _ in 0..=crowd.size {
      for i, manner in crowd {
        if manner is :answers and has_question(boats[i]) { answer(boats[i], id) }
        if manner is :passes and has_question(boats[i]) { boats[i].send(Server.inbox.pass(id)) }
      }

      if has_question(bo) or thread_of(ann, id).answers.size == 3 { break }
      wait(24h)
      tab = ann.open_tab("/questions/{id}")
      tab.click("Ask the next boats")
      tab.close()
    }

    expect has_question(bo) == (crowd.count(manner => manner is :answers) < 3)
  })
}

fn has_question(skipper: TestClient) -> Bool { skipper.send(Server.inbox.count()) > 0 }
