import calls { Seen }
import test_tabs
import server/scenarios {
  Checkpoint, TestClient, becomes_true, checkpoint, kill, last_as_reply, move_clock, set_peer,
  start, wait,
}
import ./answers
import ./helpers {
  Fleet, add_bay, answer, ask_about, change_latest_visit, crew, fleet, log_visit, mailed, sign_as,
  thread_of,
}
import ./inbox
import ./main { play }
import ./questions

with scenarios

// The fleet, once the mail about its first question has gone.
fn quiet_fleet() -> Fleet {
  scene = fleet()
  wait(30s)
  scene
}

test "the three who are asked get an email, and after a pass so does the next" {
  play(() => {
    (scene, since) = (quiet_fleet(), checkpoint())
    id = ask_about(scene.boats["ann"], scene.chatham, "Any bread?")
    expect mailed(scene, since) == ["bo", "cy", "di"]
    letter = last_as_reply(since.outgoing_calls("MAIL bo@example.com"))
    expect letter.header("subject") == "A question about Chatham"
    expect letter.contains("Any bread?") and letter.contains("https://app.example/questions/{id}")

    scene.boats["bo"].send(Server.inbox.pass(id))
    expect mailed(scene, since) == ["bo", "cy", "di", "ed"]
  })
}

test "an asker gets each answer with its stamp, but not their own" {
  play(() => {
    (scene, since) = (quiet_fleet(), checkpoint())
    log_visit(scene.boats["ann"], scene.chatham, 1, 2)
    for name in ["bo", "ann"] { answer(scene.boats[name], scene.question_id) }
    expect mailed(scene, since) == ["ann"]
    letter = last_as_reply(since.outgoing_calls("MAIL ann@example.com"))
    expect letter.contains("bo, who was last there on 2027-02-20") and letter.contains("Calm.")
  })
}

test "both emails give the whole signature" {
  play(() => {
    (scene, since) = (quiet_fleet(), checkpoint())
    (ann, bo) = (scene.boats["ann"], scene.boats["bo"])
    sign_as(ann, "Ann", "Petrel")
    sign_as(bo, "Bo", "Sea Lark")
    id = ask_about(ann, scene.chatham)
    answer(bo, id)
    expect only_mail_to("bo", since, id).contains("This is from Ann, aboard Petrel:")
    expect only_mail_to("ann", since, id).contains("Bo, aboard Sea Lark, who was last there")
  })
}

test "a skipper can turn the emails off" with test_tabs {
  play(() => {
    (scene, since) = (quiet_fleet(), checkpoint())
    tab = scene.boats["cy"].open_tab("/account")
    tab.click("Email me questions and answers")
    tab.click("Save")
    _ = ask_about(scene.boats["ann"], scene.chatham)
    expect mailed(scene, since) == ["bo", "di"]
  })
}

test "mail outlasts an outage and a restart, unless its question has gone meanwhile" {
  play(() => {
    scene = quiet_fleet()
    ann = scene.boats["ann"]
    set_peer("smtp", :down)
    ids = ["Kept", "Settled", "Removed"].map(text => ask_about(ann, scene.chatham, text))
    ann.send(Server.questions.settle(ids[1]))
    ann.send(Server.questions.remove(ids[2]))
    kill()
    set_peer("smtp", :ok)
    since = checkpoint()
    start([])
    expect becomes_true(15m, () => since.outgoing_calls("MAIL").size >= 3)
    expect mailed(scene, since) == ["bo", "cy", "di"]
    expect last_as_reply(since.outgoing_calls("MAIL")).contains("Kept")
  })
}

test "one skipper can't flood another with mail, even by removing what they post" {
  set_time_limit(2m)
  is_asking = each(true, false)
  play(() => {
    (scene, since) = (quiet_fleet(), checkpoint())
    (ed, id) = (scene.boats["ed"], scene.question_id)
    for _ in 0..110 {
      if is_asking {
        asked = ask_about(ed, scene.chatham) catch _ { continue }
        wait(2s)
        ed.send(Server.questions.remove(asked))
      } else {
        answer(ed, id) catch _ { continue }
        wait(2s)
        ed.send(Server.answers.remove(id, thread_of(ed, id).answers[0].id, Seen.of("Calm.")))
      }
    }

    victim = if is_asking { "bo" } else { "ann" }
    expect mailed(scene, since).count(name => name == victim) == 100
  })
}

// ## What a mail gives away
// privacy.stet covers `letter_for`. These compare all that the relay is sent, so they also cover
// what's put in a notice as it's queued, and what's added to a letter as it goes.

type Other = cy | di | ed | flo
type Day = Int where 1 <= it <= 28
data Stay { skipper: Other, is_at_chatham: Bool = true, arrived: Day, departed: Day }
type Stays = List<Stay> where it.size <= 8

// How a question gets past those who left after Bo.
type Onward = by_passes | by_presses

// Bo left Chatham on the 20th. Ann asks and he answers, once while nobody else has a log, and again
// after these stays. The second time, Bo's arrival differs too, and he goes back after answering.
fn expect_the_same_mail(stays: [Stay], onward: Onward) {
  boats = crew(6)
  (ann, bo) = (boats["ann"], boats["bo"])
  (chatham, clifton) = (add_bay(ann, "Chatham"), add_bay(ann, "Clifton"))
  log_visit(bo, chatham, 19, 20)
  first = mail_about_a_question(boats, chatham, onward, after_answering: () => {})

  change_latest_visit(bo, 2, 20)
  for Stay { skipper, is_at_chatham, arrived, departed } in stays {
    bay = if is_at_chatham { chatham } else { clifton }
    log_visit(boats[skipper.name], bay, min(arrived, departed), departed) catch e {
      expect e.message.contains("already in your log")
    }
  }

  second = mail_about_a_question(
    boats,
    chatham,
    onward,
    after_answering: () => log_visit(bo, chatham, 25, 26),
  )
  expect second == first
}

// Returns Bo's mail about a new question, and Ann's about his answer.
fn mail_about_a_question(
  boats: Map<Text, TestClient>,
  anchorage_id: Str,
  onward: Onward,
  after_answering: fn(),
) -> (Text, Text) {
  (ann, bo, since) = (boats["ann"], boats["bo"], checkpoint())
  id = ask_about(ann, anchorage_id)
  while bo.send(Server.inbox.count()) == 0 {
    if onward is :by_presses {
      move_clock(24h)
      ann.send(Server.questions.ask_next_boats(id))
    } else {
      ahead = boats.values().filter(boat => boat.send(Server.inbox.count()) > 0)
      ahead[0].send(Server.inbox.pass(id))
    }
  }

  question_mail = only_mail_to("bo", since, id)
  set_peer("smtp", :down)
  answer(bo, id)
  after_answering()
  set_peer("smtp", :ok)
  answer_mail = only_mail_to("ann", since, id)
  ann.send(Server.questions.settle(id))
  (question_mail, answer_mail)
}

// Its envelope, headers and words, without the parts that differ each time.
fn only_mail_to(name: Str, since: Checkpoint, question_id: Str) -> Text {
  wait(2m)
  [mail] = since.outgoing_calls("MAIL {name}@") else panic("{name} should have had one mail")
  lines = mail.text.lines()
    .filter(it => not it.starts_with("Date:") and not it.starts_with("Message-ID:"))
  lines.join("\n").replace(question_id, "ID")
}

test "a mail reads the same whoever the other two boats are, and whatever their dates" {
  (one, other) = each((Other.cy, Other.di), (:di, :ed))
  day = each(3, 18)
  stays = [
    Stay { skipper: one, arrived: 1, departed: day },
    Stay { skipper: other, arrived: day, departed: 19 },
  ]
  play(() => expect_the_same_mail(stays, :by_passes))
}

test "a mail doesn't tell whether the boats ahead passed or were passed over" {
  onward = each(Onward.by_passes, :by_presses)
  stays = Other.all.map(skipper => Stay { skipper, arrived: 21, departed: 22 })
  play(() => expect_the_same_mail(stays, onward))
}

test "neither mail depends on the others' logs" (stays: Stays, onward: Onward) {
  set_time_limit(2m)
  play(() => expect_the_same_mail(stays, onward))
}
