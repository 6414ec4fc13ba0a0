// Being asked again, after a later visit than the one that an answer or a pass covers.
import server/scenarios { checkpoint, wait }
import ./account { joined }
import ./anchorages { add_bay, merge, moderator }
import ./answers { answer, stamps_in }
import ./inbox { Fleet }
import ./main { play }
import ./notices { mailed }
import ./questions { ask_about }
import ./visits { log_visit, remove_latest_visit }

with scenarios

// Bo left Chatham Bay on the 20th, Cy on the 19th, Di on the 18th and Ed on the 17th. Ann has asked
// about it, and that mail has gone.
fn chatham_bay() -> Fleet {
  boats = Map.of(["ann", "bo", "cy", "di", "ed"], name => (Text(name), joined(name)))
  chatham = add_bay(boats["ann"], "Chatham Bay")
  for i, name in ["bo", "cy", "di", "ed"] { log_visit(boats[name], chatham, 15, 20 - i) }
  question_id = ask_about(boats["ann"], chatham)
  wait(30s)
  Fleet { chatham, question_id, boats }
}

test "an answer covers only what its writer had seen by then" {
  play(() => {
    (scene, since) = (chatham_bay(), checkpoint())
    (bo, id) = (scene.boats["bo"], scene.question_id)
    answer(bo, id)
    log_visit(bo, scene.chatham, 9, 10)
    expect scene.asked() == ["cy", "di"]
    log_visit(bo, scene.chatham, 27, 28)
    expect scene.asked() == ["bo", "cy", "di"] and scene.boats_asked("ann") == 3
    expect mailed(scene, since) == ["ann"]
    remove_latest_visit(bo)
    expect scene.asked() == ["cy", "di"]

    log_visit(bo, scene.chatham, 27, 28)
    answer(bo, id)
    expect scene.asked() == ["cy", "di"] and stamps_in(bo, id) == ["bo 28", "bo 20"]
    remove_latest_visit(bo)
    expect scene.asked() == ["cy", "di"] and stamps_in(bo, id) == ["bo 28", "bo 20"]

    // One answer that covers it is enough, even if it isn't the last that they wrote.
    answer(bo, id)
    log_visit(bo, scene.chatham, 24, 25)
    expect scene.asked() == ["cy", "di"]
  })
}

test "a merge brings a question back, unless it's been settled" {
  is_settled = each(false, true)
  play(() => {
    scene = chatham_bay()
    (bo, id) = (scene.boats["bo"], scene.question_id)
    duplicate = add_bay(bo, "Chatham")
    answer(bo, id)
    log_visit(bo, duplicate, 27, 28)
    expect scene.asked() == ["cy", "di"]
    if is_settled { scene.boats["ann"].send(Server.questions.settle(id)) }
    merge(moderator(), duplicate, scene.chatham)
    expect scene.asked().join(" ") == if is_settled { "" } else { "bo cy di" }
  })
}
