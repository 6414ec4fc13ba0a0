import calls { Edit }
import tasks
import test_tabs { css }
import server/scenarios { becomes_true }
import ./anchorages { Details }
import ./helpers {
  add_bay, answer, ask_about, february, fleet, joined, log_of, log_visit, merge, moderator,
  seen_bay, set_status, stamps_in, thread_of, usual_bays,
}
import ./main { play }
import ./moderation

test "after a merge, the visits and questions under both names count for one" with scenarios {
  play(() => {
    (scene, mo) = (fleet(), moderator())
    (ann, bo, ed) = (scene.boats["ann"], scene.boats["bo"], scene.boats["ed"])
    misspelled = add_bay(ed, "Chatam")
    log_visit(ed, misspelled, 26, 27)
    log_visit(bo, misspelled, 22, 23)
    other_question = ask_about(ann, misspelled)
    answer(bo, scene.question_id)

    (duplicate, kept) = each((misspelled, scene.chatham), (scene.chatham, misspelled))
    merge(mo, duplicate, kept)
    name = seen_bay(ann, duplicate).value.details.name
    expect ann.send(Server.anchorages.list()).map(it => it.id) == [kept]
    expect log_of(ed) == ["{name} 26-27", "{name} 4-5"]
    expect scene.asked() == ["bo", "cy", "ed"]
    expect thread_of(ann, other_question).boats_asked == 3
    expect thread_of(scene.boats["di"], other_question).my_last_there == february(10)

    // Bo's later visit now counts for a new answer, but not for the old one.
    answer(bo, scene.question_id)
    expect stamps_in(ann, scene.question_id) == ["bo 23", "bo 20"]
    expect scene.asked() == ["cy", "ed"]
  })
}

test "a merged name leads to the kept anchorage, even after a second merge" with scenarios {
  play(() => {
    (ann, mo) = (joined("ann"), moderator())
    ids = ["Chatam", "Chattam", "Chatham"].map(name => add_bay(mo, name))
    merge(mo, ids[0], ids[1])
    merge(mo, ids[1], ids[2])
    expect seen_bay(ann, ids[0]).value.id == ids[2]
    expect ann.send(Server.anchorages.list())[0].other_names == ["Chatam", "Chattam"]
    expect add_bay(ann, "chatam") fails e and e.message.contains("as “Chatham”")

    // A form that was opened before the merge still works.
    log_visit(ann, ids[0], 1, 2)
    expect log_of(ann) == ["Chatham 1-2"]
    expect log_visit(ann, ids[2], 1, 2) fails e and e.message.contains("already in your log")
  })
}

test "the kept anchorage can take the spelling that was merged into it" with scenarios {
  play(() => {
    mo = moderator()
    (right, wrong) = (add_bay(mo, "Chatham"), add_bay(mo, "Chatam"))
    was = seen_bay(mo, wrong).value.details
    merge(mo, right, wrong)
    rename = Edit.of(was, Details { ..was, name: "Chatham" })
    expect mo.send(Server.moderation.change(right, rename)) fails e and e.message.contains("merged")
    _ = mo.send(Server.moderation.change(wrong, rename))
    expect mo.send(Server.anchorages.list()).map(it => (it.name, it.other_names.size))
      == [("Chatham", 0)]
  })
}

test "only a moderator merges, and only into another anchorage that's in use" with scenarios {
  play(() => {
    (ann, mo) = (joined("ann"), moderator())
    (chatham, clifton) = (add_bay(ann, "Chatham"), add_bay(ann, "Clifton"))
    expect merge(ann, chatham, clifton) fails e and e.kind is :forbidden
    expect merge(mo, chatham, chatham) fails e and e.message == "Choose another anchorage."
    set_status(mo, clifton, :retired)
    expect merge(mo, chatham, clifton) fails e and e.message == "Clifton has been retired."
  })
}

test "when two moderators merge a pair in opposite ways at once, one name is kept" with scenarios {
  play(() => {
    mo = moderator()
    seen = ["Chatham", "Chatam"].map(name => seen_bay(mo, add_bay(mo, name)))
    simulate(only: [], () => {
      replies = tasks.map_index(2, i => mo.post_call(Server.moderation.merge(seen[i], seen[1 - i])))
      expect replies.count(reply => reply.status() == 200) == 1
    })

    expect mo.send(Server.anchorages.list()).size == 1
  })
}

// ## Through the page

test "a moderator is shown a likely duplicate, and merges it" with scenarios, test_tabs {
  play(() => {
    (ann, mo) = (joined("ann"), moderator())
    _ = usual_bays(mo)
    log_visit(ann, add_bay(ann, "Saltwhistle", :mayreau), 1, 2)
    tab = mo.open_tab("/anchorages")
    expect tab.is_visible("Mayreau · Looks like Salt Whistle Bay")
    tab.click("Check Saltwhistle")
    tab.click("Merge into another")
    expect tab.value("Anchorage") == "Salt Whistle Bay, Mayreau"
    tab.click("Next")
    tab.click("Merge them")
    expect log_of(ann) == ["Saltwhistle 1-2"]
    tab.click("They're the same place")
    tab.click("Merge them")
    expect tab.texts(css("h1")) == ["Salt Whistle Bay"] and not tab.is_visible("Merge them")
    expect log_of(ann) == ["Salt Whistle Bay 1-2"]

    tab.click("Anchorages")
    expect not tab.is_visible("Suggestions to check")
    tab.type("Search", "saltwhistle")
    expect becomes_true(5s, () => tab.texts(css("tbody a")) == ["Salt Whistle Bay"])
  })
}
