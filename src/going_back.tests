// Being asked again, after a later visit than the one that an answer or a pass covers.
import tasks
import test_tabs { css }
import server/scenarios { becomes_true, checkpoint, kill, start, wait }
import ./helpers {
  Fleet, add_bay, answer, ask_about, change_latest_visit, february, joined, log_visit, mailed,
  merge, moderator, remove_latest_visit, signed_in, stamps_in, usual_bays,
}
import ./main { play }
import ./questions
import ./trips { Stop, Trip }

with scenarios

// Bo left Chatham Bay on the 20th, Cy on the 19th, Di on the 18th and Ed on the 17th. Ann has asked
// about it, and that mail has gone.
fn chatham_bay() -> Fleet {
  scene = Fleet("Chatham Bay", [("bo", 15, 20), ("cy", 15, 19), ("di", 15, 18), ("ed", 15, 17)])
  wait(30s)
  scene
}

test "an answer covers only what its writer had seen by then" {
  play(() => {
    (scene, since) = (chatham_bay(), checkpoint())
    (bo, id) = (scene.boats["bo"], scene.question_id)
    answer(bo, id)
    log_visit(bo, scene.chatham, 9, 10)
    expect scene.asked() == ["cy", "di"]
    log_visit(bo, scene.chatham, 27, 28)
    expect scene.asked() == ["bo", "cy", "di"] and scene.boats_asked("ann") == 3
    expect mailed(scene, since) == ["ann"]
    remove_latest_visit(bo)
    expect scene.asked() == ["cy", "di"]

    log_visit(bo, scene.chatham, 27, 28)
    answer(bo, id)
    expect scene.asked() == ["cy", "di"] and stamps_in(bo, id) == ["bo 28", "bo 20"]
    remove_latest_visit(bo)
    expect scene.asked() == ["cy", "di"] and stamps_in(bo, id) == ["bo 28", "bo 20"]

    // One answer that covers it is enough, even if it isn't the last that they wrote.
    answer(bo, id)
    log_visit(bo, scene.chatham, 24, 25)
    expect scene.asked() == ["cy", "di"]
  })
}

test "a merge brings a question back, unless it's been settled" {
  is_settled = each(false, true)
  play(() => {
    scene = chatham_bay()
    (bo, id) = (scene.boats["bo"], scene.question_id)
    duplicate = add_bay(bo, "Chatham")
    answer(bo, id)
    log_visit(bo, duplicate, 27, 28)
    expect scene.asked() == ["cy", "di"]
    if is_settled { scene.boats["ann"].send(Server.questions.settle(id)) }
    merge(moderator(), duplicate, scene.chatham)
    expect scene.asked().join(" ") == if is_settled { "" } else { "bo cy di" }
  })
}

test "a pass covers only what its skipper had seen, and only their first sends an email" {
  play(() => {
    (scene, since) = (chatham_bay(), checkpoint())
    bo = scene.boats["bo"]
    scene.pass("bo")
    expect scene.asked() == ["cy", "di", "ed"] and mailed(scene, since) == ["ed"]
    change_latest_visit(bo, 15, 21)
    expect scene.asked() == ["bo", "cy", "di"]
    change_latest_visit(bo, 15, 20)
    expect scene.asked() == ["cy", "di", "ed"]

    log_visit(bo, scene.chatham, 27, 28)
    scene.pass("bo")
    expect scene.asked() == ["cy", "di", "ed"]
    kill()
    start([])
    expect scene.asked() == ["cy", "di", "ed"] and mailed(scene, since) == ["ed"]
  })
}

test "someone who answered and has been back can pass, which frees their place" {
  play(() => {
    (scene, since) = (chatham_bay(), checkpoint())
    bo = scene.boats["bo"]
    answer(bo, scene.question_id)
    log_visit(bo, scene.chatham, 27, 28)
    scene.pass("bo")
    expect scene.asked() == ["cy", "di", "ed"] and mailed(scene, since) == ["ann", "ed"]
    remove_latest_visit(bo)
    expect scene.asked() == ["cy", "di", "ed"]
  })
}

test "being passed over frees a place too, until that skipper has been back" {
  play(() => {
    scene = chatham_bay()
    (ann, bo, id) = (scene.boats["ann"], scene.boats["bo"], scene.question_id)
    answer(bo, id)
    log_visit(bo, scene.chatham, 27, 28)
    wait(24h)
    since = checkpoint()
    ann.send(Server.questions.ask_next_boats(id))
    expect scene.asked() == ["ed"] and scene.boats_asked("ann") == 1
    expect stamps_in(ann, id) == ["bo 20"]

    trip = Trip {
      first_day: february(25),
      stops: [Stop { anchorage_id: scene.chatham, nights: 2 }],
    }

    expect scene.boats["cy"].send(Server.trips.add(trip)).question_count == 1
    expect scene.asked() == ["cy", "ed"] and scene.boats_asked("ann") == 2
    expect mailed(scene, since) == ["ed"]
  })
}

test "a pass by someone who was once passed over emails nobody" {
  play(() => {
    scene = chatham_bay()
    for name in ["flo", "gus", "hal"] { log_visit(joined(name), scene.chatham, 15, 17) }
    wait(24h)
    since = checkpoint()
    scene.boats["ann"].send(Server.questions.ask_next_boats(scene.question_id))
    log_visit(scene.boats["bo"], scene.chatham, 27, 28)
    remove_latest_visit(signed_in("flo"))
    expect scene.asked() == ["bo"]
    scene.pass("bo")
    expect scene.asked() == ["ed"] and mailed(scene, since).is_empty()
  })
}

test "of two passes at once by one skipper, one is accepted, and the next boat gets one email" {
  play(() => {
    (scene, since) = (chatham_bay(), checkpoint())
    simulate(only: [], () => {
      accepted = tasks.map_index(2, _ => {
        scene.pass("bo") catch e {
          expect e.kind is :not_found
          return false
        }

        true
      })

      expect accepted.count(it => it) == 1 and mailed(scene, since) == ["ed"]
    })
  })
}

// ## Through the page

test "an inbox shows a returning skipper their freshest answer, and an empty box" with test_tabs {
  play(() => {
    scene = chatham_bay()
    (bo, id) = (scene.boats["bo"], scene.question_id)
    tab = bo.open_tab("/inbox")
    expect tab.count(css(".earlier")) == 0
    tab.type("Your answer", "Calm.")
    tab.click("Post answer")
    answer(bo, id, "Flat calm.")
    change_latest_visit(bo, 9, 10)
    answer(bo, id, "Calm before that too.")
    log_visit(scene.boats["cy"], scene.chatham, 24, 25)
    answer(scene.boats["cy"], id, "Building.")

    log_visit(bo, scene.chatham, 27, 28)
    expect becomes_true(15s, () => tab.is_visible("You've been back since you answered:"))
    expect tab.texts(css(".earlier .words")) == ["Flat calm."] and tab.value("Your answer") == ""
    expect tab.texts(css(".stamp time")) == ["Feb 20, 2027", "Feb 28, 2027"]
    tab.type("Your answer", "Rolly now.")
    tab.click("Post answer")
    expect tab.is_visible("Nobody is waiting on you.")
    expect stamps_in(bo, id) == ["bo 28", "cy 25", "bo 20", "bo 20", "bo 10"]
  })
}

test "an inbox offers the last day under any name, and a pass covers just that day" with test_tabs {
  play(() => {
    (ann, bo, mo) = (joined("ann"), joined("bo"), moderator())
    (chatham, chatam) = (copy usual_bays(mo)["Chatham Bay"], add_bay(bo, "Chatam"))
    log_visit(bo, chatham, 18, 20)
    log_visit(bo, chatam, 24, 25)
    _ = ask_about(ann, chatham)
    (tab, stamps) = (bo.open_tab("/inbox"), css(".waiting .stamp time"))
    expect tab.texts(stamps) == ["Feb 20, 2027"]
    merge(mo, chatam, chatham)
    wait(15s)
    expect tab.texts(stamps) == ["Feb 25, 2027"]

    tab.click("Pass it on")
    log_visit(bo, chatham, 22, 23)
    wait(15s)
    expect tab.is_visible("Nobody is waiting on you.")
    log_visit(bo, chatham, 26, 26)
    wait(15s)
    expect tab.texts(stamps) == ["Feb 26, 2027"]
  })
}
