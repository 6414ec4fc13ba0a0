// "Ask the next boats", by which an asker gets past boats that never answer.
import test_tabs
import server/scenarios { TestClient, wait }
import ./account { joined, signed_in }
import ./anchorages { add_bay }
import ./inbox { Fleet }
import ./main { play }
import ./people { id_of }
import ./questions { ask_about }
import ./visits { Dates, date }

with scenarios

// A scene starts on 1 March.
fn log_days_ago(skipper: TestClient, anchorage_id: Str, day_count: Int) {
  day = date("2027-03-01").plus_days(-day_count) else panic("that's too long ago")
  skipper.send(Server.visits.add(anchorage_id, Dates { arrived: day, departed: day }))
}

// Xa, Xb and Xc left Chatham today, Bo yesterday, and Cy, Di and Ed each a day before the last.
// Ann has never been there, and has just asked. The fleet leaves out the first three.
fn behind_three_silent_boats(are_disabled: Bool) -> Fleet {
  boats = Map.of(["ann", "bo", "cy", "di", "ed"], name => (Text(name), joined(name)))
  (chatham, admin) = (add_bay(boats["ann"], "Chatham"), signed_in("admin"))
  for name in ["xa", "xb", "xc"] {
    log_days_ago(joined(name), chatham, 0)
    if are_disabled {
      admin.send(Server.people.set_disabled(id_of(admin, name), true))
    }
  }

  for i, name in ["bo", "cy", "di", "ed"] { log_days_ago(boats[name], chatham, i + 1) }
  Fleet { chatham, question_id: ask_about(boats["ann"], chatham), boats }
}

// ## Through the page

test "three dead accounts don't swallow a question" with test_tabs {
  play(() => {
    scene = behind_three_silent_boats(are_disabled: true)
    expect scene.asked().is_empty()
    wait(24h)
    scene.boats["ann"].open_tab("/questions/{scene.question_id}").click("Ask the next boats")
    expect scene.asked() == ["bo", "cy", "di"]
  })
}
