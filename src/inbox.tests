import tasks
import test_tabs { css }
import server/scenarios { becomes_true, move_clock, wait }
import ./helpers {
  add_bay, answer, ask_about, change_latest_visit, fleet, invited, log_visit, remove_latest_visit,
  signed_in, stamps_in,
}
import ./main { play }
import ./people
import ./questions

with scenarios

test "a question goes to the three who left last, each once, and never to its asker" {
  play(() => {
    scene = fleet()
    expect scene.asked() == ["bo", "cy", "di"]

    log_visit(scene.boats["bo"], scene.chatham, 22, 23)
    log_visit(scene.boats["ann"], scene.chatham, 25, 26)
    log_visit(scene.boats["ed"], add_bay(scene.boats["ed"], "Clifton"), 27, 28)
    expect scene.asked() == ["bo", "cy", "di"]
    expect scene.boats_asked("ann") == 3 and scene.boats_asked("bo") is none
  })
}

test "a question follows the logs as they change" {
  play(() => {
    scene = fleet()
    log_visit(scene.boats["ed"], scene.chatham, 26, 27)
    expect scene.asked() == ["bo", "cy", "ed"]
    change_latest_visit(scene.boats["cy"], 1, 2)
    expect scene.asked() == ["bo", "di", "ed"]
    for name in ["bo", "cy"] { remove_latest_visit(scene.boats[name]) }
    expect scene.asked() == ["di", "ed"] and scene.boats_asked("ann") == 2
  })
}

test "of two who left on the same day, the one who logged it later is asked" {
  play(() => {
    scene = fleet()
    log_visit(scene.boats["ed"], scene.chatham, 8, 10)
    expect scene.asked() == ["bo", "cy", "ed"]
  })
}

test "a pass sends a question to the next visitor, and an answer doesn't" {
  play(() => {
    scene = fleet()
    answer(scene.boats["bo"], scene.question_id)
    expect scene.asked() == ["cy", "di"]
    for name in ["ann", "bo", "ed"] {
      expect scene.pass(name) fails e and e.message == "That question is no longer in your inbox."
    }

    scene.pass("cy")
    expect scene.asked() == ["di", "ed"]
    scene.pass("ed")
    expect scene.asked() == ["di"] and scene.boats_asked("ann") == 2
  })
}

test "when three pass at once, the question ends up with the one who is left" {
  play(() => {
    scene = fleet()
    names = ["bo", "cy", "di"]
    simulate(only: [], () => _ = tasks.map_index(3, i => scene.pass(names[i])))
    expect scene.asked() == ["ed"]
  })
}

test "a disabled skipper keeps their place until a later boat takes it" {
  play(() => {
    (scene, (flo, flo_id), admin) = (fleet(), invited("flo"), signed_in("admin"))
    log_visit(flo, scene.chatham, 26, 27)
    expect scene.asked() == ["bo", "cy"]
    admin.send(Server.people.set_disabled(flo_id, true))
    expect scene.asked() == ["bo", "cy"]
    for name in ["bo", "di", "ed"] { log_visit(scene.boats[name], scene.chatham, 27, 27) }
    expect scene.asked() == ["bo", "di", "ed"]
  })
}

test "a question leaves the inboxes when it's settled or withdrawn" {
  play(() => {
    scene = fleet()
    scene.pass("bo")
    id = scene.question_id
    scene.boats["ann"].send(each(Server.questions.settle(id), Server.questions.remove(id)))
    expect scene.asked().is_empty()
  })
}

test "a question stays in an inbox through its last day" {
  play(() => {
    _ = fleet()
    move_clock(24h * 14)
    expect signed_in("bo").send(Server.inbox.count()) == 1
    move_clock(24h)
    expect signed_in("bo").send(Server.inbox.count()) == 0
  })
}

// ## Through the page

test "an inbox shows each question with the user's own date, and counts them" with test_tabs {
  play(() => {
    scene = fleet()
    (ann, bo) = (scene.boats["ann"], scene.boats["bo"])
    tab = bo.open_tab("/inbox")
    clifton = add_bay(bo, "Clifton")
    log_visit(bo, clifton, 26, 28)
    _ = (ask_about(ann, clifton, "Crowded?"), ask_about(bo, clifton, "Bread?"))
    expect becomes_true(15s, () => tab.texts(css("nav .count")) == ["2"])
    expect tab.texts(css(".waiting h3")) == ["Crowded?", "Rolly?"]
    expect tab.texts(css(".waiting .stamp time")) == ["Feb 28, 2027", "Feb 20, 2027"]
    expect tab.texts(css("article:not(.waiting) h3")) == ["Bread?"]
  })
}

test "one skipper answers from their inbox, and another passes" with test_tabs {
  play(() => {
    scene = fleet()
    tabs = ["bo", "cy", "ed"].map(name => scene.boats[name].open_tab("/inbox"))
    expect tabs[2].is_visible("Nobody is waiting on you.")

    tabs[0].type("Your answer", "Calm.")
    tabs[0].click("Post answer")
    expect tabs[0].is_visible("Nobody is waiting on you.") and tabs[0].count(css(".count")) == 0
    expect stamps_in(scene.boats["ann"], scene.question_id) == ["bo 20"]

    tabs[1].click("Pass it on")
    expect tabs[1].is_visible("Nobody is waiting on you.")
    expect becomes_true(15s, () => tabs[2].is_visible("Rolly?"))
  })
}

test "a skipper who is typing can finish when a fresher boat takes their place" with test_tabs {
  play(() => {
    scene = fleet()
    tab = scene.boats["di"].open_tab("/inbox")
    tab.type("Your answer", "Calm.")
    log_visit(scene.boats["ed"], scene.chatham, 26, 27)
    expect becomes_true(15s, () => tab.is_visible("Leave it"))
    expect tab.value("Your answer") == "Calm."
    tab.click("Post answer")
    expect tab.is_visible("Nobody is waiting on you.")
    expect stamps_in(scene.boats["ann"], scene.question_id) == ["di 10"]
  })
}

test "a skipper who is typing can finish after correcting their log" with test_tabs {
  play(() => {
    scene = fleet()
    tab = scene.boats["di"].open_tab("/inbox")
    tab.type("Your answer", "Calm.")
    change_latest_visit(scene.boats["di"], 1, 2)
    wait(15s)
    expect tab.is_visible("Leave it") and tab.texts(css(".stamp time")) == ["Feb 2, 2027"]
    for _ in 0..2 {
      tab.click("Post answer")
      wait(2s)
    }

    expect stamps_in(scene.boats["ann"], scene.question_id) == ["di 2"]
  })
}

test "a skipper whose screen is out of date is told that the question has gone" with test_tabs {
  play(() => {
    scene = fleet()
    tab = scene.boats["bo"].open_tab("/inbox")
    tab.type("Your answer", "Calm.")
    scene.boats["ann"].send(Server.questions.remove(scene.question_id))
    tab.click("Post answer")
    expect tab.is_visible("That question has been removed.")
    tab.click("Leave it")
    expect tab.is_visible("Nobody is waiting on you.")
  })
}
