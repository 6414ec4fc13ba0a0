import tasks
import test_tabs { css }
import server/scenarios { move_clock, wait }
import ./helpers {
  add_bay, answer, ask_about, change_latest_visit, february, first_answer, fleet, joined, log_visit,
  merge, moderator, remove_latest_visit, stamps_in, thread_of,
}
import ./main { play }
import ./questions

with scenarios

test "only someone with a logged visit to that anchorage can answer" {
  play(() => {
    (ann, bo, mo) = (joined("ann"), joined("bo"), moderator())
    (chatham, clifton) = (add_bay(mo, "Chatham"), add_bay(mo, "Clifton"))
    id = ask_about(ann, chatham)
    log_visit(bo, clifton, 10, 12)
    write = Server.answers.write(id, Seen.of(february(12)), "Calm.")
    for person in [copy ann, copy bo, mo] {
      expect thread_of(person, id).my_last_there is none
      expect person.send(write) fails e and e.kind is :forbidden
    }

    log_visit(bo, chatham, 12, 12)
    bo.send(write)
    expect stamps_in(ann, id) == ["bo 12"]
  })
}

test "an answer is stamped with its writer's last day there, whatever they send" {
  play(() => {
    (ann, bo) = (joined("ann"), joined("bo"))
    (chatham, clifton) = (add_bay(ann, "Chatham"), add_bay(ann, "Clifton"))
    id = ask_about(ann, chatham)
    for (arrived, departed) in [(1, 3), (10, 12), (5, 6)] {
      log_visit(bo, chatham, arrived, departed)
    }

    log_visit(bo, clifton, 20, 22)
    log_visit(ann, chatham, 25, 26)
    for day in [3, 22, 26] {
      expect bo.send(Server.answers.write(id, Seen.of(february(day)), "Calm.")) fails e
        and e.message.contains("Your log has changed")
    }

    answer(bo, id)
    expect stamps_in(ann, id) == ["bo 12"]
  })
}

test "an answer keeps its stamp, whatever happens to the log or to its words" {
  play(() => {
    (ann, bo) = (joined("ann"), joined("bo"))
    chatham = add_bay(ann, "Chatham")
    id = ask_about(ann, chatham)
    log_visit(bo, chatham, 1, 3)
    answer(bo, id)

    change_latest_visit(bo, 1, 9)
    log_visit(bo, chatham, 20, 22)
    _ = bo.send(Server.answers.reword(id, first_answer(bo, id).id, Edit.of("Calm.", "Flat calm.")))
    expect stamps_in(ann, id) == ["bo 3"] and first_answer(ann, id).is_reworded

    answer(bo, id, "Rolly now.")
    for _ in 0..2 { remove_latest_visit(bo) }
    expect stamps_in(ann, id) == ["bo 22", "bo 3"]
  })
}

test "a thread goes by when each writer was there, and then by who wrote last" {
  play(() => {
    ann = joined("ann")
    chatham = add_bay(ann, "Chatham")
    id = ask_about(ann, chatham)
    for (name, departed) in [("bo", 12), ("cy", 25), ("di", 12), ("ed", 3)] {
      writer = joined(name)
      log_visit(writer, chatham, 1, departed)
      answer(writer, id)
    }

    expect stamps_in(ann, id) == ["cy 25", "di 12", "bo 12", "ed 3"]
  })
}

test "an answer offers each person just what the server allows them" {
  play(() => {
    (ann, bo, mo) = (joined("ann"), joined("bo"), moderator())
    chatham = add_bay(ann, "Chatham")
    log_visit(bo, chatham, 1, 3)
    for (person, may_reword, may_remove) in [
      (copy ann, false, false),
      (copy bo, true, true),
      (mo, false, true),
    ] {
      id = ask_about(ann, chatham)
      answer(bo, id)
      shown = first_answer(person, id)
      expect (shown.may_reword, shown.may_remove) == (may_reword, may_remove)
      reword = Server.answers.reword(id, shown.id, Edit.of("Calm.", "Calm."))
      expect may_reword != (person.send(reword) fails _)
      remove = Server.answers.remove(id, shown.id, Seen.of("Calm."))
      expect may_remove != (person.send(remove) fails _)
      expect may_remove == stamps_in(ann, id).is_empty()
    }
  })
}

test "once a question has an answer, only a moderator can remove it" {
  play(() => {
    (ann, bo) = (joined("ann"), joined("bo"))
    chatham = add_bay(ann, "Chatham")
    id = ask_about(ann, chatham)
    log_visit(bo, chatham, 1, 3)
    answer(bo, id)
    expect not thread_of(ann, id).may_remove
    expect ann.send(Server.questions.remove(id)) fails e and e.message.contains("has been answered")

    moderator().send(Server.questions.remove(id))
    expect bo.send(Server.answers.write(id, Seen.of(february(3)), "Calm.")) fails e
      and e.message == "That question has been removed."
  })
}

test "a skipper can post a hundred times a day, and a refusal doesn't use one up" {
  set_time_limit(2m)
  play(() => {
    (ann, bo) = (joined("ann"), joined("bo"))
    (chatham, clifton) = (add_bay(ann, "Chatham"), add_bay(ann, "Clifton"))
    for skipper in [copy ann, copy bo] { log_visit(skipper, chatham, 1, 3) }
    id = ask_about(ann, chatham)
    for _ in 0..10 { _ = ask_about(bo, clifton) }
    expect ask_about(bo, clifton) fails e and e.message.contains("ten questions open")
    write = Server.answers.write(id, Seen.of(february(3)), "Calm.")
    for _ in 0..88 { bo.send(write) }
    expect tasks.map_index(4, _ => bo.post_call(write).status()).sorted() == [200, 200, 403, 403]

    // He can still tidy what he has written, and the limit is his alone.
    _ = bo.send(Server.answers.reword(id, first_answer(bo, id).id, Edit.of("Calm.", "Flat calm.")))
    bo.send(Server.answers.remove(id, first_answer(bo, id).id, Seen.of("Flat calm.")))
    ann.send(write)

    move_clock(18h)
    expect bo.send(write) fails e and e.message.contains("posted 100 times today")
    move_clock(1h)
    bo.send(write)
  })
}

test "an answer is saved once, even if the server crashes or its disk fails" {
  play(() => {
    (ann, bo) = (joined("ann"), joined("bo"))
    chatham = add_bay(ann, "Chatham")
    id = ask_about(ann, chatham)
    log_visit(bo, chatham, 1, 3)
    same_call = bo.with_header("idempotency-key", "first-answer")
    write = Server.answers.write(id, Seen.of(february(3)), "Calm.")
    _ = simulate(() => same_call.post_call(write))
    same_call.send(write)
    expect stamps_in(ann, id) == ["bo 3"]
  })
}

test "if a question is withdrawn as it's answered, just one of the two happens" {
  play(() => {
    (ann, bo) = (joined("ann"), joined("bo"))
    chatham = add_bay(ann, "Chatham")
    id = ask_about(ann, chatham)
    log_visit(bo, chatham, 1, 3)
    simulate(only: [], () => {
      (removed, answered) = tasks.all(
        () => ann.post_call(Server.questions.remove(id)).status() == 200,
        () => bo.post_call(Server.answers.write(id, Seen.of(february(3)), "Calm.")).status() == 200,
      )

      expect removed != answered
      expect removed or stamps_in(ann, id) == ["bo 3"]
    })
  })
}

// ## Through the page

test "a skipper logs their visit from a thread, then answers, rewords and removes" with test_tabs {
  play(() => {
    ann = joined("ann")
    chatham = add_bay(ann, "Chatham")
    id = ask_about(ann, chatham)
    log_visit(ann, chatham, 20, 25)
    answer(ann, id, "Gusty.")

    tab = joined("bo").open_tab("/questions/{id}")
    expect not tab.is_visible("Post answer") and not tab.is_visible("Reword")
    tab.click("I've been there")
    tab.type("Arrived", "2027-01-02")
    tab.type("Left", "2027-01-04")
    tab.click("Add to my log")
    tab.type("Your answer", "Calm.")
    tab.click("Post answer")
    expect tab.texts(css("article .words")) == ["Gusty.", "Calm."]
    expect tab.texts(css("article time")) == ["Feb 25, 2027", "Jan 4, 2027"]
    expect tab.texts(css("article .age")) == ["4 days ago", "8 weeks ago"]
    expect tab.count(css("article .faded")) == 1 and tab.is_visible("2 answers")

    tab.click("Reword")
    tab.type("New wording", "Flat calm.")
    tab.click("Save")
    expect tab.is_visible("Flat calm.") and tab.is_visible("bo · written Mar 1, 2027 · reworded")
    tab.click("Remove answer")
    tab.click("Remove")
    expect tab.texts(css("article .words")) == ["Gusty."]
  })
}

test "words that were typed before a later visit don't get its date unnoticed" with test_tabs {
  play(() => {
    (ann, bo) = (joined("ann"), joined("bo"))
    chatham = add_bay(ann, "Chatham")
    id = ask_about(ann, chatham)
    log_visit(bo, chatham, 1, 3)
    tab = bo.open_tab("/questions/{id}")
    tab.type("Your answer", "Calm.")
    tab.set_network(:late_request(5s))
    tab.click("Post answer")
    log_visit(bo, chatham, 20, 22)
    wait(1m)
    expect tab.has_text(css("form"), "Your log has changed")
    expect stamps_in(ann, id).is_empty() and tab.value("Your answer") == "Calm."
  })
}

type LogChange = correct | add | merge_in

// Di left on the 10th. Her question may have left her inbox before her log changes, or because of
// it.
test "if the log changes under any form, the answer waits once and then goes with the date shown"
    with test_tabs {
  set_time_limit(5m)
  (change, day) = each((LogChange.correct, 2), (:correct, 12), (:add, 25), (:merge_in, 25))
  (is_in_inbox, is_overtaken) = each((true, false), (true, true), (false, false))
  play(() => {
    scene = fleet()
    (ann, di) = (scene.boats["ann"], scene.boats["di"])
    chatam = add_bay(di, "Chatam")
    if change is :merge_in { log_visit(di, chatam, 1, day) }
    tab = di.open_tab(if is_in_inbox { "/inbox" } else { "/questions/{scene.question_id}" })
    tab.type("Your answer", "Calm.")
    if is_overtaken {
      for name in ["bo", "cy", "ed"] { log_visit(scene.boats[name], scene.chatham, 27, 28) }
      wait(15s)
    }

    match change {
      :correct => change_latest_visit(di, 1, day)
      :add => log_visit(di, scene.chatham, 1, day)
      :merge_in => merge(moderator(), scene.chatham, chatam)
    }

    wait(15s)
    expect tab.texts(css(".stamp time")) == ["Feb {day}, 2027"]
    tab.click("Post answer")
    wait(2s)
    expect stamps_in(ann, scene.question_id).is_empty()
    tab.click("Post answer")
    expect stamps_in(ann, scene.question_id) == ["di {day}"]
  })
}

test "an answer is posted once, whatever the network does" with test_tabs {
  play(() => {
    ann = joined("ann")
    chatham = add_bay(ann, "Chatham")
    id = ask_about(ann, chatham)
    log_visit(ann, chatham, 1, 3)
    tab = ann.open_tab("/questions/{id}")
    tab.type("Your answer", "Calm.")
    tab.set_network(each(:lost_request(1), :lost_reply(1), :repeat(5s)))
    tab.click("Post answer")
    wait(45s)
    expect stamps_in(ann, id) == ["ann 3"] and tab.value("Your answer") == ""
  })
}
