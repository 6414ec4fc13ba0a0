import calls { Edit }
import test_tabs { BrowserTab, css }
import server/scenarios { TestClient, becomes_true, move_clock, wait }
import ../share/names
import ../share/topics { Topic }
import ./answers
import ./helpers {
  add_bay, answer, ask_about, date, first_answer, joined, log_visit, merge, moderator, on_board,
  signed_in, usual_bays,
}
import ./main { play }
import ./questions

with scenarios

test "the board is filtered by island and by topic" {
  play(() => {
    ann = joined("ann")
    (chatham, saline) = (add_bay(ann, "Chatham"), add_bay(ann, "Saline", :mayreau))
    _ = ask_about(ann, chatham, "Rolly?")
    _ = ask_about(ann, saline, "Calm?")
    log_visit(ann, saline, 1, 2)
    answer(ann, ann.send(Server.questions.ask(saline, :water, "Tap?", none)), "Behind the café.")

    expect on_board(ann, Filter {}) == ["Tap?", "Calm?", "Rolly?"]
    expect on_board(ann, Filter { island: :mayreau }) == ["Tap?", "Calm?"]
    expect on_board(ann, Filter { island: :mayreau, topic: :swell }) == ["Calm?"]
  })
}

test "the second page starts where the first one ends" with test_tabs {
  play(() => {
    ann = joined("ann")
    chatham = add_bay(ann, "Chatham")
    for number in 1..=22 {
      ann.send(Server.questions.settle(ask_about(ann, chatham, "{number}")))
    }

    first = ann.send(Server.board.page(Filter {}, none))
    expect first.cards.size == 20 and first.cards[19].question.text == "3"
    second = ann.send(Server.board.page(Filter {}, first.next))
    expect second.cards.map(card => card.question.text) == ["2", "1"] and second.next is none

    // A filter starts again from the newest, or it would miss the questions on the first page.
    tab = ann.open_tab("/")
    tab.click("Older questions")
    expect tab.texts(css("article h3")) == ["2", "1"]
    tab.type("Search", "22")
    expect becomes_true(5s, () => tab.texts(css("article h3")) == ["22"])
  })
}

test "a skipper's own list has just their open questions" {
  play(() => {
    ann = joined("ann")
    chatham = add_bay(ann, "Chatham")
    ids = ["First", "Second", "Third"].map(text => ask_about(ann, chatham, text))
    _ = ask_about(joined("bo"), chatham, "Bo's")
    ann.send(Server.questions.settle(ids[1]))
    expect ann.send(Server.board.mine()).map(card => card.question.text) == ["Third", "First"]
  })
}

// ## Through the page

test "a card shows the answer from the latest visit, and the filters narrow the board"
    with test_tabs {
  play(() => {
    (ann, bo) = (joined("ann"), joined("bo"))
    (chatham, saline) = (add_bay(ann, "Chatham"), add_bay(ann, "Saline", :mayreau))
    rolly = ask_about(ann, chatham, "Rolly?")
    _ = ann.send(Server.questions.ask(saline, :water, "Tap?", none))
    log_visit(bo, chatham, 20, 26)
    answer(bo, rolly, "Calm.")
    log_visit(ann, chatham, 1, 2)
    answer(ann, rolly, "It was awful.")

    tab = ann.open_tab("/")
    expect tab.texts(css("article h3")) == ["Tap?", "Rolly?"]
    expect tab.texts(css("article .eyebrow")) == ["Saline · Mayreau", "Chatham · Union Island"]
    expect tab.texts(css(".preview p")) == ["Calm.", "bo · Freshest of 2 answers"]
    expect tab.texts(css(".stamp.fresh > *")) == ["Last there", "Feb 26, 2027", "3 days ago"]

    tab.click("Swell")
    expect tab.texts(css("article h3")) == ["Rolly?"]
    tab.type("Island", "mayreau")
    expect tab.is_visible("No questions match.")
    tab.click("Swell")
    expect tab.texts(css("article h3")) == ["Tap?"]
  })
}

test "an anchorage shows the freshest answer on each topic, under any of its names" with test_tabs {
  play(() => {
    (ann, bo) = (joined("ann"), joined("bo"))
    ids = ["Chatham", "Chatam", "Clifton"].map(name => add_bay(ann, name))
    for (bay, day) in [(ids[1], 20), (ids[2], 28)] { log_visit(bo, bay, 1, day) }
    log_visit(ann, ids[0], 1, 5)
    answer(bo, ask_about(ann, ids[1], "Calm?"), "Like glass.")
    answer(ann, ask_about(ann, ids[0], "Rolly?"), "It was awful.")
    answer(ann, ann.send(Server.questions.ask(ids[0], :water, "Tap?", none)), "None.")
    _ = ann.send(Server.questions.ask(ids[0], :moorings, "Buoys?", none))
    answer(bo, ask_about(ann, ids[2], "Windy?"), "Very.")
    merge(moderator(), ids[1], ids[0])

    tab = ann.open_tab("/anchorages/{each(ids[0], ids[1])}")
    expect tab.texts(css("h1")) == ["Chatham"]
    expect tab.is_visible("Also called Chatam. You were last there on Feb 5, 2027.")
    expect tab.texts(css(".word h3")) == ["Swell", "Water & fuel"]
    expect tab.texts(css(".word .words")) == ["Like glass.", "None."]
    expect tab.texts(css(".word time")) == ["Feb 20, 2027", "Feb 5, 2027"]
    expect tab.texts(css("article:not(.word) h3")) == ["Buoys?", "Tap?", "Rolly?", "Calm?"]
  })
}

test "of two answers with one stamp, the latest word is the later, even if the other is reworded"
    with test_tabs {
  play(() => {
    (ann, bo, cy) = (joined("ann"), joined("bo"), joined("cy"))
    chatham = copy usual_bays(moderator())["Chatham Bay"]
    for skipper in [copy bo, copy cy] { log_visit(skipper, chatham, 18, 20) }
    (rolly, calm) = (ask_about(ann, chatham, "Rolly?"), ask_about(ann, chatham, "Calm?"))
    answer(bo, calm, "Flat.")
    wait(1m)
    answer(cy, rolly, "A little.")
    tab = ann.open_tab("/anchorages/{chatham}")
    expect tab.texts(css(".word .words")) == ["A little."]

    _ = bo.send(Server.answers.reword(calm, first_answer(bo, calm).id, Edit.of("Flat.", "Glassy.")))
    expect becomes_true(15s, () => tab.is_visible("Glassy."))
    expect tab.texts(css(".word .words")) == ["A little."]
  })
}

test "the chart counts each island's open questions, and filters by it" with test_tabs {
  play(() => {
    ann = joined("ann")
    (chatham, clifton) = (add_bay(ann, "Chatham"), add_bay(ann, "Clifton"))
    saline = add_bay(ann, "Saline", :mayreau)
    _ = (ask_about(ann, chatham), ask_about(ann, clifton), ask_about(ann, saline, "Calm?"))
    ann.send(Server.questions.settle(ask_about(ann, saline, "Tap?")))
    ann.send(Server.questions.settle(ask_about(ann, add_bay(ann, "Lower Bay", :bequia))))

    tab = ann.open_tab("/")
    counted = tab.texts(css(".chart button")).filter(it => it.bytes.any(byte => byte.is_digit()))
    expect counted.map(it => names.plain(it)) == ["mayreau1", "unionisland2"]
    tab.click(css(".chart button", showing: "Mayreau"))
    expect tab.texts(css("article h3")) == ["Tap?", "Calm?"] and tab.value("Island") == "mayreau"
  })
}

test "as the days pass, a stamp fades and a question lapses" with test_tabs {
  play(() => {
    ann = joined("ann")
    chatham = add_bay(ann, "Chatham")
    id = ann.send(Server.questions.ask(chatham, :swell, "Rolly?", date("2027-03-02")))
    log_visit(ann, chatham, 20, 22)
    answer(ann, id)

    (days_on, age, ink, whereabouts) = each(
      (0, "7 days ago", "fresh", "There's no boat to ask yet."),
      (1, "8 days ago", "plain", "There's no boat to ask yet."),
      (23, "4 weeks ago", "plain", "It left the inboxes after Mar 15."),
      (24, "4 weeks ago", "faded", "It left the inboxes after Mar 15."),
    )

    move_clock(24h * days_on)
    tab = signed_in("ann").open_tab("/questions/{id}")
    expect tab.texts(css("article .stamp > *")) == ["Last there", "Feb 22, 2027", age]
    expect tab.count(css("article .fresh")) == if ink == "fresh" { 1 } else { 0 }
    expect tab.count(css("article .faded")) == if ink == "faded" { 1 } else { 0 }
    expect tab.has_text(css(".whereabouts"), whereabouts)
    expect tab.is_visible("Arriving Mar 2") == (days_on <= 1)
  })
}

// ## Turning the page

// Asks and settles "Question 1" onward.
fn ask_many(skipper: TestClient, anchorage_id: Str, count: Int) {
  for number in 1..=count {
    skipper.send(Server.questions.settle(ask_about(skipper, anchorage_id, "Question {number}")))
  }
}

// Whether all of a question's words are below the header, and above any tabs at the bottom.
fn is_in_view(tab: BrowserTab, height: Int, number: Int) -> Bool {
  words = tab.bounding_box(css("article h3", text: "Question {number}"))
  (header, tabs) = (tab.bounding_box(css(".shell > header")), tab.bounding_box(css(".shell nav")))
  words.y >= max(0.0, header.y + header.height)
    and words.y + words.height <= F64(height)
    and not words.overlaps(tabs)
}

test "each page of questions opens at its first one" with test_tabs {
  set_time_limit(2m)
  play(() => {
    (ann, bo) = (joined("ann"), joined("bo"))
    harbour = copy usual_bays(moderator())["Clifton Harbour"]
    ask_many(ann, harbour, 45)
    for width in [390, 1_280] {
      for address in ["/", "/anchorages/{harbour}"].map(it => Text(it)) {
        tab = bo.open_tab(address)
        tab.resize(width, 800)
        for (button, first) in [
          ("Older questions", 25), ("Older questions", 5), ("Newest questions", 45),
        ] {
          tab.click(button)
          wait(1s)
          expect is_in_view(tab, 800, first)
        }

        tab.close()
      }
    }
  })
}

// The bay has a latest word on every topic, which puts its questions far down its page.
test "on any screen, a press shows the new page's first question, and nothing else moves the reader"
    with test_tabs {
  set_time_limit(3m)
  (width, height) = each((320, 568), (768, 1_024), (844, 390), (1_280, 800))
  play(() => {
    (ann, bo) = (joined("ann"), joined("bo"))
    chatham = add_bay(ann, "Chatham")
    log_visit(ann, chatham, 1, 2)
    for topic in Topic.all {
      answer(ann, ann.send(Server.questions.ask(chatham, topic, "{topic.label}?", none)))
    }

    ask_many(ann, chatham, 41)
    var newest = 41
    addresses: List<Text> = ["/", "/?search=question", "/anchorages/{chatham}"]
    for address in addresses {
      tab = bo.open_tab(address)
      tab.resize(width, height)
      for (button, first) in [("Older questions", newest - 20), ("Newest questions", newest)] {
        // On a slow line, the reader may scroll on before the new page comes.
        tab.set_network(:late_reply(1s), only: "board/page")
        tab.press_in(button, "enter")
        tab.scroll_by(css("main"), 0.0, 10_000.0)
        wait(3s)
        expect is_in_view(tab, height, first)
      }

      for button in ["Older questions", "Newest questions"] {
        tab.click(button)
        wait(1s)
        reading = copy tab.texts(css("article:not(.word) h3"))[12]
        tab.hover(css("article h3", text: reading))
        newest += 1
        id = ask_about(ann, chatham, "Question {newest}")
        answer(ann, id)
        ann.send(Server.questions.settle(id))
        wait(3s)
        expect 0.0 < tab.bounding_box(css("article h3", text: reading)).y < F64(height)
      }

      tab.close()
    }
  })
}
