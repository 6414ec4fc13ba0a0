import test_tabs { css }
import server/scenarios { becomes_true, move_clock, wait }
import ./helpers {
  add_bay, ask_about, date, joined, log_visit, merge, moderator, set_status, signed_in, thread_of,
}
import ./main { play }

with scenarios

test "a question is open for two weeks, or until its asker arrives" {
  play(() => {
    ann = joined("ann")
    chatham = add_bay(ann, "Chatham")
    ids = [none, some(date("2027-03-01")), some(date("2027-03-16"))].map(
      day => ann.send(Server.questions.ask(chatham, :swell, "Rolly?", day))
    )

    expect progress_after(14, ids) == ["open", "open", "open"]
    expect progress_after(1, ids) == ["lapsed", "lapsed", "open"]
    expect progress_after(1, ids) == ["lapsed", "lapsed", "lapsed"]
  })
}

fn progress_after(day_count: Int, ids: [Text]) -> List<Text> {
  move_clock(24h * day_count)
  ann = signed_in("ann")
  ids.map(id => Text(thread_of(ann, id).question.progress.name))
}

test "a question needs a listed anchorage, and a day of arrival within the coming year" {
  play(() => {
    (ann, mo) = (joined("ann"), moderator())
    chatham = add_bay(mo, "Chatham")
    for day in ["2027-02-28", "2028-03-02"] {
      expect ann.send(Server.questions.ask(chatham, :swell, "Rolly?", date(day))) fails e
        and e.message == "Choose a day from today to a year ahead."
    }

    expect ask_about(ann, "nowhere") fails e and e.kind is :not_found
    set_status(mo, chatham, :retired)
    expect ask_about(ann, chatham) fails e and e.message == "Chatham has been retired."
  })
}

test "a skipper can have ten questions open" {
  play(() => {
    ann = joined("ann")
    chatham = add_bay(ann, "Chatham")
    ids = List.filled_by(10, _ => ask_about(ann, chatham))
    expect ask_about(ann, chatham) fails e and e.message.contains("ten questions open")
    _ = ask_about(joined("bo"), chatham)
    ann.send(Server.questions.settle(ids[0]))
    _ = ask_about(ann, chatham)
  })
}

test "a thread offers each person just what the server allows them" {
  play(() => {
    (ann, bo, mo) = (joined("ann"), joined("bo"), moderator())
    chatham = add_bay(ann, "Chatham")
    for (person, may_settle, may_remove) in [
      (copy ann, true, true),
      (bo, false, false),
      (mo, false, true),
    ] {
      id = ask_about(ann, chatham)
      offered = thread_of(person, id)
      expect (offered.may_settle, offered.may_remove) == (may_settle, may_remove)
      expect may_settle != (person.send(Server.questions.settle(id)) fails _)
      expect may_remove != (person.send(Server.questions.remove(id)) fails _)
      expect may_remove == (thread_of(ann, id) fails _)
    }
  })
}

// ## Through the page

test "a skipper asks, sees how many boats have the question, and settles it" with test_tabs {
  play(() => {
    ann = joined("ann")
    chatham = add_bay(ann, "Chatham")
    tab = ann.open_tab("/ask?anchorage={chatham}")
    tab.click("Moorings")
    tab.type("Your question", "Any buoys?")
    tab.type("Arriving on (optional)", "2027-03-20")
    tab.click("Send it")
    expect tab.texts(css("h1")) == ["Any buoys?"] and tab.is_visible("Arriving Mar 20")
    expect tab.texts(css(".tags > *")) == ["Chatham · Union Island", "Moorings"]
    expect tab.has_text(css(".whereabouts"), "There's no boat to ask yet.")

    for name in ["bo", "cy"] { log_visit(joined(name), chatham, 1, 2) }
    expect becomes_true(15s, () => {
      tab.is_visible("With the 2 boats that were there last, until Mar 20.")
    })

    tab.click("I have what I need")
    tab.click("Settle")
    expect tab.is_visible("Settled, so it has left the inboxes.")
    tab.click("Remove question")
    tab.click("Remove")
    expect tab.is_visible("Nobody has asked anything yet.")
  })
}

test "a question that's being written follows its bay into a merge" with test_tabs {
  play(() => {
    (ann, mo) = (joined("ann"), moderator())
    (chatam, chatham) = (add_bay(mo, "Chatam"), add_bay(mo, "Chatham"))
    tab = ann.open_tab("/ask?anchorage={chatam}")
    tab.type("Your question", "Any buoys?")
    merge(mo, chatam, chatham)
    wait(15s)
    expect tab.value("Anchorage") == "Chatham, Union Island"
    tab.click("Send it")
    expect tab.texts(css(".tags > *")) == ["Chatham · Union Island", "Swell"]
  })
}

test "a thread at a retired bay doesn't wait for a visit that can't be logged" with test_tabs {
  play(() => {
    (ann, mo) = (joined("ann"), moderator())
    chatham = add_bay(mo, "Chatham")
    id = ask_about(ann, chatham)
    set_status(mo, chatham, :retired)
    tab = ann.open_tab("/questions/{id}")
    expect not tab.is_visible("I've been there")
    expect tab.texts(css(".whereabouts")) == ["There's no boat to ask, and this bay is retired."]
  })
}
