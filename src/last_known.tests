import calls { Edit, Seen }
import test_tabs { BrowserTab, css }
import server/scenarios { TestClient, kill, move_clock, start, wait }
import ./answers
import ./helpers {
  add_bay, answer, ask_about, change_latest_visit, february, joined, log_visit, merge, moderator,
  remove_latest_visit, set_status, thread_of, usual_bays,
}
import ./main { play }
import ./questions
import ./trips { Stop, Trip }

with scenarios, test_tabs

// The usual anchorages, with no visits. `list` is Ann's tab, which stays open on them.
data Chart { ann: TestClient, mo: TestClient, bays: Map<Text, Text>, list: BrowserTab }

fn chart() -> Chart {
  (ann, mo) = (joined("ann"), moderator())
  bays = usual_bays(mo)
  Chart { ann, mo, bays, list: ann.open_tab("/anchorages") }
}

fn on_page(skipper: TestClient, anchorage_id: Str) -> Text {
  tab = skipper.open_tab("/anchorages/{anchorage_id}")
  shown = tab.texts(css("header .last-known")).join("|")
  tab.close()
  shown
}

// What Ann is shown for a bay, which has to be the same in her list and on its page.
fn Chart.shown(self, name: Str) -> Text {
  wait(15s)
  at = @list.texts(css("tbody a")).find(name) else panic("that isn't in the list")
  in_list = copy @list.texts(css("tbody .last-known"))[at]
  expect on_page(@ann, @bays[name]) == in_list
  in_list
}

test "a question is no visit" {
  play(() => {
    scene = chart()
    expect scene.shown("Baradal") == "No known visit"
    _ = ask_about(scene.ann, scene.bays["Baradal"])
    expect scene.shown("Baradal") == "No known visit"
  })
}

test "it follows a skipper's own visits, as they're logged, changed and removed" {
  play(() => {
    scene = chart()
    for (arrived, departed) in [(18, 20), (8, 10)] {
      log_visit(scene.ann, scene.bays["Chatham Bay"], arrived, departed)
      expect scene.shown("Chatham Bay") == "Feb 20, 2027 9 days ago"
    }

    change_latest_visit(scene.ann, 18, 22)
    expect scene.shown("Chatham Bay") == "Feb 22, 2027 7 days ago"
    remove_latest_visit(scene.ann)
    expect scene.shown("Chatham Bay") == "Feb 10, 2027 19 days ago"
    kill()
    start([])
    scene.list.reload()
    expect scene.shown("Chatham Bay") == "Feb 10, 2027 19 days ago"
  })
}

test "an answer counts by its stamp, until it's removed" {
  play(() => {
    (scene, bo, cy) = (chart(), joined("bo"), joined("cy"))
    bay = scene.bays["Salt Whistle Bay"]
    log_visit(bo, bay, 20, 24)
    log_visit(cy, bay, 10, 12)
    id = ask_about(scene.ann, bay)
    answer(bo, id)
    answer(cy, id)
    expect scene.shown("Salt Whistle Bay") == "Feb 24, 2027 5 days ago"
    expect scene.list.texts(css(".fresh time")) == ["Feb 24, 2027"]

    answer_id = copy thread_of(bo, id).answers[0].id
    _ = bo.send(Server.answers.reword(id, answer_id, Edit.of("Calm.", "Flat calm.")))
    expect scene.shown("Salt Whistle Bay") == "Feb 24, 2027 5 days ago"
    remove_latest_visit(bo)
    expect scene.shown("Salt Whistle Bay") == "Feb 24, 2027 5 days ago"
    scene.ann.send(Server.questions.settle(id))
    expect scene.shown("Salt Whistle Bay") == "Feb 24, 2027 5 days ago"

    scene.mo.send(Server.answers.remove(id, answer_id, Seen.of("Flat calm.")))
    expect scene.shown("Salt Whistle Bay") == "Feb 12, 2027 17 days ago"
    expect scene.list.texts(css(".aging time")) == ["Feb 12, 2027"]
    scene.mo.send(Server.questions.remove(id))
    expect scene.shown("Salt Whistle Bay") == "No known visit"
  })
}

test "another skipper's visit is only known once an answer is stamped with it" {
  play(() => {
    (scene, bo) = (chart(), joined("bo"))
    bay = scene.bays["Baradal"]
    id = ask_about(scene.ann, bay)
    log_visit(bo, bay, 10, 12)
    expect scene.shown("Baradal") == "No known visit" and on_page(scene.mo, bay) == "No known visit"
    answer(bo, id)
    log_visit(bo, bay, 26, 28)
    expect scene.shown("Baradal") == "Feb 12, 2027 17 days ago"
    expect on_page(bo, bay) == "Feb 28, 2027 yesterday"

    // By then the question has lapsed.
    move_clock(24h * 15)
    scene.list.reload()
    expect scene.shown("Baradal") == "Feb 12, 2027 4 weeks ago"
    expect scene.list.texts(css(".faded time")) == ["Feb 12, 2027"]
  })
}

test "a skipper's own last day is told apart from the last known visit" {
  play(() => {
    (scene, bo, cy) = (chart(), joined("bo"), joined("cy"))
    bay = scene.bays["Chatham Bay"]
    log_visit(bo, bay, 8, 10)
    log_visit(cy, bay, 23, 25)
    id = ask_about(scene.ann, bay)
    answer(cy, id)
    expect bo.open_tab("/anchorages/{bay}")
      .has_text(css("main header"), "You were last there on Feb 10, 2027.")
    expect on_page(bo, bay) == "Feb 25, 2027 4 days ago"
    expect bo.open_tab("/questions/{id}").texts(css(".reply .stamp time")) == ["Feb 10, 2027"]

    scene.mo.send(Server.questions.remove(id))
    expect bo.open_tab("/inbox").is_visible("Nobody is waiting on you.")
    expect scene.shown("Chatham Bay") == "No known visit"
    expect on_page(bo, bay) == "Feb 10, 2027 19 days ago"
    expect on_page(cy, bay) == "Feb 25, 2027 4 days ago"
  })
}

test "every merged name counts, and an unchecked or retired anchorage shows it too" {
  play(() => {
    var scene = chart()
    (bo, cy) = (joined("bo"), joined("cy"))
    (harbour, clifton) = (copy scene.bays["Clifton Harbour"], add_bay(cy, "Clifton"))
    scene.bays["Clifton"] = clifton
    for (skipper, bay, day) in [(bo, copy harbour, 20), (cy, copy clifton, 26)] {
      log_visit(skipper, bay, 18, day)
      answer(skipper, ask_about(scene.ann, bay))
    }

    expect scene.shown("Clifton Harbour") == "Feb 20, 2027 9 days ago"
    latest = "Feb 26, 2027 3 days ago"
    expect scene.shown("Clifton") == latest
    merge(scene.mo, clifton, harbour)
    expect scene.shown("Clifton Harbour") == latest and on_page(scene.ann, clifton) == latest

    set_status(scene.mo, harbour, :retired)
    expect on_page(scene.ann, harbour) == latest
    expect scene.mo.open_tab("/anchorages").texts(css(".last-known.fresh")) == [latest]
  })
}

fn Chart.sail_south(self) {
  route = [("Admiralty Bay", 2), ("Lower Bay", 1), ("Clifton Harbour", 4)]
  stops = route.map(((name, nights)) => Stop { anchorage_id: @bays[name], nights })
  _ = @ann.send(Server.trips.add(Trip { first_day: february(22), stops }))
  wait(15s)
}

test "the list sorts by date both ways, with no known visit as the oldest" {
  play(() => {
    scene = chart()
    (tab, names) = (scene.list, css("tbody a"))
    usual_order = tab.texts(names)
    scene.sail_south()
    tab.reload()
    expect tab.texts(names) == usual_order and usual_order[0] == "Blue Lagoon"

    tab.click("Last known visit")
    expect tab.texts(names)[24..] == ["Admiralty Bay", "Lower Bay", "Clifton Harbour"]
    tab.click("Last known visit")
    expect tab.texts(names)[..3] == ["Clifton Harbour", "Lower Bay", "Admiralty Bay"]
    expect tab.texts(css(".last-known"))[..4] == [
      "Mar 1, 2027 today",
      "Feb 25, 2027 4 days ago",
      "Feb 24, 2027 5 days ago",
      "No known visit",
    ]
  })
}

test "the list is still searched and filtered by its other columns alone" {
  play(() => {
    scene = chart()
    scene.sail_south()
    (tab, names) = (scene.list, css("tbody a"))
    for (words, found) in [("turtle", 1), ("bequia", 4), ("2027", 0)] {
      tab.type("Search", words)
      wait(5s)
      expect tab.count(names) == found
    }

    tab.type("Search", "")
    tab.click("Filter by Island")
    tab.click(css("label", text: "Canouan 2"))
    wait(5s)
    expect tab.texts(names) == ["Charlestown Bay", "Rameau Bay"]
  })
}

test "the list fits a phone, and can be sorted there" {
  set_time_limit(2m)
  play(() => {
    scene = chart()
    _ = add_bay(scene.ann, "Long Bay ".repeat(6), :petite_martinique)
    scene.sail_south()
    tab = scene.list
    tab.resize(390, 800)
    for part in ["html", ".ledger"] { expect not tab.overflows_horizontally(css(part)) }
    dates = tab.bounding_boxes(css(".last-known time"))
    expect dates.size == 3 and dates.all(it => it.x > 0.0 and it.x + it.width < 390.0)
    tab.type("Sort by", "Last known visit, descending")
    expect tab.texts(css("tbody a"))[..3] == ["Clifton Harbour", "Lower Bay", "Admiralty Bay"]
  })
}
