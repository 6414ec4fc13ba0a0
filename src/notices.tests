import calls { Seen }
import test_tabs
import server/scenarios {
  Checkpoint, becomes_true, checkpoint, kill, last_as_reply, set_peer, start, wait,
}
import ./answers { answer }
import ./inbox { Fleet, fleet }
import ./main { play }
import ./questions { ask_about, thread_of }
import ./visits { log_visit }

with scenarios

// The fleet, once the mail about its first question has gone.
fn quiet_fleet() -> Fleet {
  scene = fleet()
  wait(30s)
  scene
}

// The names of those who have had mail, once for each message.
pub fn mailed(scene: Fleet, since: Checkpoint) -> List<Text> {
  wait(30s)
  scene.boats.keys().flat_map(name => {
    List.filled(since.outgoing_calls("MAIL {name}@example.com").size, name)
  })
}

test "the three who are asked get an email, and after a pass so does the next" {
  play(() => {
    (scene, since) = (quiet_fleet(), checkpoint())
    id = ask_about(scene.boats["ann"], scene.chatham, "Any bread?")
    expect mailed(scene, since) == ["bo", "cy", "di"]
    letter = last_as_reply(since.outgoing_calls("MAIL bo@example.com"))
    expect letter.header("subject") == "A question about Chatham"
    expect letter.contains("Any bread?") and letter.contains("https://app.example/questions/{id}")

    scene.boats["bo"].send(Server.inbox.pass(id))
    expect mailed(scene, since) == ["bo", "cy", "di", "ed"]
  })
}

test "an asker gets each answer with its stamp, but not their own" {
  play(() => {
    (scene, since) = (quiet_fleet(), checkpoint())
    log_visit(scene.boats["ann"], scene.chatham, 1, 2)
    for name in ["bo", "ann"] { answer(scene.boats[name], scene.question_id) }
    expect mailed(scene, since) == ["ann"]
    letter = last_as_reply(since.outgoing_calls("MAIL ann@example.com"))
    expect letter.contains("bo, who was last there on 2027-02-20") and letter.contains("Calm.")
  })
}

test "a skipper can turn the emails off" with test_tabs {
  play(() => {
    (scene, since) = (quiet_fleet(), checkpoint())
    tab = scene.boats["cy"].open_tab("/account")
    tab.click("Email me questions and answers")
    tab.click("Save")
    _ = ask_about(scene.boats["ann"], scene.chatham)
    expect mailed(scene, since) == ["bo", "di"]
  })
}

test "mail outlasts an outage and a restart, unless its question has gone meanwhile" {
  play(() => {
    scene = quiet_fleet()
    ann = scene.boats["ann"]
    set_peer("smtp", :down)
    ids = ["Kept", "Settled", "Removed"].map(text => ask_about(ann, scene.chatham, text))
    ann.send(Server.questions.settle(ids[1]))
    ann.send(Server.questions.remove(ids[2]))
    kill()
    set_peer("smtp", :ok)
    since = checkpoint()
    start([])
    expect becomes_true(15m, () => since.outgoing_calls("MAIL").size >= 3)
    expect mailed(scene, since) == ["bo", "cy", "di"]
    expect last_as_reply(since.outgoing_calls("MAIL")).contains("Kept")
  })
}

test "one skipper can't flood another with mail, even by removing what they post" {
  set_time_limit(2m)
  is_asking = each(true, false)
  play(() => {
    (scene, since) = (quiet_fleet(), checkpoint())
    (ed, id) = (scene.boats["ed"], scene.question_id)
    for _ in 0..110 {
      if is_asking {
        asked = ask_about(ed, scene.chatham) catch _ { continue }
        wait(2s)
        ed.send(Server.questions.remove(asked))
      } else {
        answer(ed, id) catch _ { continue }
        wait(2s)
        ed.send(Server.answers.remove(id, thread_of(ed, id).answers[0].id, Seen.of("Calm.")))
      }
    }

    victim = if is_asking { "bo" } else { "ann" }
    expect mailed(scene, since).count(name => name == victim) == 100
  })
}
