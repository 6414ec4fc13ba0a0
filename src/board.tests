import test_tabs { css }
import server/scenarios { TestClient }
import ./account { joined }
import ./anchorages { add_bay }
import ./answers { answer }
import ./main { play }
import ./questions { ask_about }
import ./visits { log_visit }

with scenarios

test "the board is filtered by island, by topic and by words" {
  play(() => {
    ann = joined("ann")
    (chatham, saline) = (add_bay(ann, "Chatham"), add_bay(ann, "Saline", :mayreau))
    _ = ask_about(ann, chatham, "Rolly?")
    _ = ask_about(ann, saline, "Calm?")
    log_visit(ann, saline, 1, 2)
    answer(ann, ann.send(Server.questions.ask(saline, :water, "Tap?", none)), "Behind the café.")

    expect found(ann, Filter {}) == ["Tap?", "Calm?", "Rolly?"]
    expect found(ann, Filter { island: :mayreau }) == ["Tap?", "Calm?"]
    expect found(ann, Filter { island: :mayreau, topic: :swell }) == ["Calm?"]
    expect found(ann, Filter { search: "CAFE saline" }) == ["Tap?"]
    expect found(ann, Filter { search: "union" }) == ["Rolly?"]
    expect found(ann, Filter { search: "cafe chatham" }).is_empty()
  })
}

fn found(skipper: TestClient, filter: Filter) -> List<Text> {
  skipper.send(Server.board.page(filter, none)).cards.map(card => card.question.text)
}

test "the second page starts where the first one ends" {
  play(() => {
    ann = joined("ann")
    chatham = add_bay(ann, "Chatham")
    for number in 1..=22 {
      ann.send(Server.questions.settle(ask_about(ann, chatham, "{number}")))
    }

    first = ann.send(Server.board.page(Filter {}, none))
    expect first.cards.size == 20 and first.cards[19].question.text == "3"
    second = ann.send(Server.board.page(Filter {}, first.next))
    expect second.cards.map(card => card.question.text) == ["2", "1"] and second.next is none
  })
}

test "a skipper's own list has just their open questions" {
  play(() => {
    ann = joined("ann")
    chatham = add_bay(ann, "Chatham")
    ids = ["First", "Second", "Third"].map(text => ask_about(ann, chatham, text))
    _ = ask_about(joined("bo"), chatham, "Bo's")
    ann.send(Server.questions.settle(ids[1]))
    expect ann.send(Server.board.mine()).map(card => card.question.text) == ["Third", "First"]
  })
}

// ## Through the page

test "a card shows the answer from the latest visit, and the filters narrow the board"
    with test_tabs {
  play(() => {
    (ann, bo) = (joined("ann"), joined("bo"))
    (chatham, saline) = (add_bay(ann, "Chatham"), add_bay(ann, "Saline", :mayreau))
    rolly = ask_about(ann, chatham, "Rolly?")
    _ = ann.send(Server.questions.ask(saline, :water, "Tap?", none))
    log_visit(bo, chatham, 20, 26)
    answer(bo, rolly, "Calm.")
    log_visit(ann, chatham, 1, 2)
    answer(ann, rolly, "It was awful.")

    tab = ann.open_tab("/")
    expect tab.texts(css("article h3")) == ["Tap?", "Rolly?"]
    expect tab.texts(css("article .eyebrow")) == ["Saline · Mayreau", "Chatham · Union Island"]
    expect tab.texts(css(".preview p")) == ["Calm.", "bo · Freshest of 2 answers"]
    expect tab.texts(css(".stamp.fresh > *")) == ["Last there", "Feb 26, 2027", "3 days ago"]

    tab.click("Swell")
    expect tab.texts(css("article h3")) == ["Rolly?"]
    tab.type("Island", "mayreau")
    expect tab.is_visible("No questions match.")
    tab.click("Swell")
    expect tab.texts(css("article h3")) == ["Tap?"]
  })
}
