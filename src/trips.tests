import tasks
import test_tabs { BrowserTab, css }
import server/saved_state
import server/scenarios { TestClient, becomes_true, checkpoint, kill, start, wait }
import ./helpers {
  add_bay, ask_about, date, february, joined, log_of, log_visit, merge, moderator, set_status,
}
import ./history_helpers { App, Bay, Day, opening, user }
import ./inbox
import ./main { play }

with scenarios

// Ann has asked about Admiralty Bay, Baradal and Chatham Bay, and Bo about Clifton Harbour. The
// only visit is Bo's, to Chatham Bay in January. `bays` has each name's id.
data Charter { ann: TestClient, bo: TestClient, mo: TestClient, bays: Map<Text, Text> }

fn charter() -> Charter {
  (ann, bo, mo) = (joined("ann"), joined("bo"), moderator())
  names = [
    "Admiralty Bay", "Salt Whistle Bay", "Baradal", "Petit Tabac", "Clifton Harbour", "Clifton",
    "Chatham Bay", "Casuarina Beach",
  ]

  bays = Map.of(names, name => (Text(name), add_bay(mo, name)))
  merge(mo, bays["Clifton"], bays["Clifton Harbour"])
  for name in ["Admiralty Bay", "Baradal", "Chatham Bay"] { _ = ask_about(ann, bays[name]) }
  _ = ask_about(bo, bays["Clifton Harbour"])
  january = Dates { arrived: date("2027-01-10"), departed: date("2027-01-12") }
  bo.send(Server.visits.add(bays["Chatham Bay"], january))
  wait(30s)
  Charter { ann, bo, mo, bays }
}

// Each stop's anchorage and nights, from 22 February.
const week: [(Str, Int)] = [
  ("Admiralty Bay", 2), ("Salt Whistle Bay", 1), ("Baradal", 0), ("Petit Tabac", 0),
  ("Clifton Harbour", 3), ("Admiralty Bay", 1),
]

const log_after_week: List<Text> = [
  "Admiralty Bay 28-1", "Clifton Harbour 25-28", "Petit Tabac 25-25", "Baradal 25-25",
  "Salt Whistle Bay 24-25", "Admiralty Bay 22-24", "Chatham Bay 10-12",
]

fn Charter.sail(self, first_day: Date, route: [(Str, Int)]) -> LoggedTrip {
  chosen = route.map(((name, nights)) => Stop { anchorage_id: @bays[name], nights })
  @bo.send(Server.trips.add(Trip { first_day, stops: chosen }))
}

fn bays_in_inbox(skipper: TestClient) -> List<Text> {
  skipper.send(Server.inbox.list()).map(it => it.question.place.name)
}

test "each stop becomes a visit, and brings its questions but no email" {
  play(() => {
    (scene, since) = (charter(), checkpoint())
    expect scene.sail(february(22), week) == LoggedTrip { visit_count: 6, question_count: 2 }
    kill()
    start([])
    expect log_of(scene.bo) == log_after_week and log_of(scene.ann).is_empty()
    expect bays_in_inbox(scene.bo) == ["Chatham Bay", "Baradal", "Admiralty Bay"]
    wait(30s)
    expect since.outgoing_calls("MAIL").is_empty()
  })
}

test "a trip is refused at its first bad stop, and none of it is saved" {
  play(() => {
    scene = charter()
    too_long = week[..5] + [("Admiralty Bay", each(2, -1, 1_000_000_000))]
    expect scene.sail(february(22), too_long) fails e and e.field == "stops[5].nights"
    expect log_of(scene.bo) == ["Chatham Bay 10-12"]

    log_visit(scene.bo, scene.bays["Clifton Harbour"], 27, 28)
    expect scene.sail(february(22), too_long) fails e and e.message == "Stop 5: {repeated}"
    set_status(scene.mo, scene.bays["Baradal"], :retired)
    expect scene.sail(february(22), too_long) fails e
      and e.message == "Stop 3: Baradal has been retired."
    expect log_of(scene.bo) == ["Clifton Harbour 27-28", "Chatham Bay 10-12"]
    expect bays_in_inbox(scene.bo) == ["Chatham Bay"] and bays_in_inbox(scene.ann).is_empty()
  })
}

test "a stop under a merged name is a stop at the anchorage that was kept" {
  play(() => {
    scene = charter()
    begun = [("Clifton Harbour", 1), ("Casuarina Beach", 0)]
    expect scene.sail(february(20), begun + [("Clifton", 0)]) fails e
      and e.message == "Stop 3: {repeated}"

    merge(scene.mo, scene.bays["Baradal"], scene.bays["Clifton Harbour"])
    expect scene.sail(february(20), begun + [("Clifton", 1)]).visit_count == 3
    expect log_of(scene.bo)[..3]
      == ["Clifton Harbour 21-22", "Casuarina Beach 21-21", "Clifton Harbour 20-21"]
    expect scene.sail(february(1), [("Clifton", 1)]).question_count == 1
  })
}

test "a trip that can't have happened is refused, with the reason" {
  play(() => {
    scene = charter()
    for count in [0, 31] {
      expect scene.sail(date("2027-01-01"), List.filled(count, ("Baradal", 1))) fails e
        and e.message == "A trip has from 1 to 30 stops."
    }

    for (first_day, nights, reason) in [
      ("2027-02-20", -1, too_few_nights),
      ("2027-02-20", 1_000_000_000, too_many_nights),
      ("2027-02-20", Int.max_value(), too_many_nights),
      ("2027-03-02", 0, "Log a visit once you've arrived."),
      ("0027-02-20", 1, "Check the year."),
    ] {
      expect scene.sail(date(first_day), [("Baradal", nights)]) fails e
        and e.message == "Stop 1: {reason}"
    }

    expect log_of(scene.bo) == ["Chatham Bay 10-12"]
  })
}

test "a first day that can't be right is what's marked, whatever else is wrong" {
  play(() => {
    scene = charter()
    set_status(scene.mo, scene.bays["Baradal"], :retired)
    for first_day in ["2027-03-02", "1969-12-31", "9999-12-31"] {
      for stop in [("Chatham Bay", 1), ("Chatham Bay", -1), ("Baradal", 1)] {
        expect scene.sail(date(first_day), [stop]) fails e and e.field == "first_day"
      }
    }

    expect scene.sail(date("2027-03-01"), [("Chatham Bay", 1)]) fails e
      and e.field == "stops[0].nights"
    expect scene.sail(date("2027-03-01"), [("Baradal", 0)]) fails e
      and e.field == "stops[0].anchorage_id"
  })
}

test "thirty stops are logged once, even if they're sent twice at the same time" {
  play(() => {
    (scene, month) = (charter(), List.filled(30, ("Baradal", 1)))
    simulate(only: [], () => {
      counts = tasks.map_index(2, _ => scene.sail(date("2027-01-30"), month).visit_count catch e {
        expect e.message == "Stop 1: {repeated}"
        0
      })

      expect counts.sorted() == [0, 30] and log_of(scene.bo).size == 31
    })
  })
}

// ## Through the page

fn field_of_stop(number: Int, selector: Str) -> Text {
  css(`[aria-label="Stop ` + "{number}\"] {selector}")
}

fn anchorage_field(number: Int) -> Text { field_of_stop(number, "[role=combobox]") }
fn nights_field(number: Int) -> Text { field_of_stop(number, "[inputmode=numeric]") }

fn type_trip(tab: BrowserTab, first_day: Str, route: [(Str, Int)]) {
  tab.click("Log a trip")
  tab.type("Arrived at stop 1", first_day)
  for at, (name, nights) in route {
    if at > 0 { tab.click("Add a stop") }
    tab.type(anchorage_field(at + 1), name)
    tab.click("{name}, Union Island")
    if nights != 1 { tab.type(nights_field(at + 1), "{nights}") }
  }
}

fn typed_stops(tab: BrowserTab) -> List<Text> {
  List.filled_by(tab.count(css(".stop")), at => {
    "{tab.value(anchorage_field(at + 1))} {tab.value(nights_field(at + 1))}"
  })
}

fn as_typed(route: [(Str, Int)]) -> List<Text> {
  route.map(((name, nights)) => "{name}, Union Island {nights}")
}

test "a skipper types a trip, and lands in their inbox, even if a reply is lost" with test_tabs {
  play(() => {
    scene = charter()
    tab = scene.bo.open_tab("/log")
    type_trip(tab, "2027-02-22", week)
    tab.set_network(each(:ok, :lost_reply(1)))
    tab.click("Add to my log")
    told = "6 visits logged. 2 questions in your inbox are about this trip's anchorages."
    expect becomes_true(15s, () => tab.is_visible(told))
    expect tab.address() == "/inbox" and tab.count(css(".waiting")) == 3
    expect log_of(scene.bo) == log_after_week

    tab.visit("/log/trip")
    expect typed_stops(tab) == [" 1"]
  })
}

test "the form shows each stop's dates, as stops are typed, added and removed" with test_tabs {
  play(() => {
    tab = charter().bo.open_tab("/log")
    type_trip(tab, "2027-02-22", week[..3])
    expect tab.texts(css(".stay"))
      == ["Feb 22 – Feb 24, 2027", "Feb 24 – Feb 25, 2027", "Feb 25, 2027"]
    tab.click("Remove stop 1")
    expect typed_stops(tab) == as_typed(week[1..3])
    expect tab.texts(css(".stay")) == ["Feb 22 – Feb 23, 2027", "Feb 23, 2027"]
    for slip in ["", "-1", "1000000000"] {
      tab.type(nights_field(1), slip)
      expect tab.texts(css(".stay")).all(it => it.is_empty())
    }

    for _ in 2..30 { tab.click("Add a stop") }
    expect tab.count(css(".stop")) == 30 and tab.is_disabled("Add a stop")
  })
}

test "removing a stop in the middle of a pick changes no other stop" with test_tabs {
  play(() => {
    scene = charter()
    tab = scene.bo.open_tab("/log")
    type_trip(tab, "2027-02-22", week[..3])
    tab.type(anchorage_field(1), each("Petit", "Petit Tabac, Union Island"))
    tab.click("Remove stop 1")
    tab.type(anchorage_field(2), "casu")
    tab.press("enter")
    tab.click("Add to my log")
    expect log_of(scene.bo)[..2] == ["Casuarina Beach 23-23", "Salt Whistle Bay 22-23"]
  })
}

test "the form marks the first stop that's refused, and keeps them all" with test_tabs {
  play(() => {
    (scene, too_long) = (charter(), week[..5] + [("Admiralty Bay", 2)])
    tab = scene.bo.open_tab("/log")
    type_trip(tab, "2027-02-22", too_long)
    for (number, reason) in [
      (6, too_many_nights),
      (5, repeated),
      (3, "Baradal has been retired."),
    ] {
      if number == 5 { log_visit(scene.bo, scene.bays["Clifton Harbour"], 27, 28) }
      if number == 3 { set_status(scene.mo, scene.bays["Baradal"], :retired) }
      wait(15s)
      tab.click("Add to my log")
      expect tab.texts(field_of_stop(number, ".field-error")) == ["Stop {number}: {reason}"]
      expect tab.count(css(".field-error")) == 1 and typed_stops(tab) == as_typed(too_long)
    }

    tab.click("Remove stop 1")
    tab.click("Add to my log")
    expect tab.texts(field_of_stop(2, ".field-error")) == ["Stop 2: Baradal has been retired."]
  })
}

test "a stop needs an anchorage, and follows one that's merged after it was picked" with test_tabs {
  play(() => {
    scene = charter()
    tab = scene.bo.open_tab("/log")
    type_trip(tab, "2027-02-22", [("Petit Tabac", 1)])
    tab.click("Add a stop")
    for typed in ["", " ", "Atlantis"] {
      tab.type(anchorage_field(2), typed)
      tab.click("Add to my log")
      expect tab.count(field_of_stop(2, ".field-error")) == 1 and log_of(scene.bo).size == 1
    }

    tab.click("Remove stop 2")
    merge(scene.mo, scene.bays["Petit Tabac"], scene.bays["Baradal"])
    wait(15s)
    tab.click("Add to my log")
    expect tab.is_visible(
      "1 visit logged. 1 question in your inbox is about this trip's anchorages."
    )
    expect log_of(scene.bo)[0] == "Baradal 22-23"
  })
}

test "a trip outlasts a reload and a look at the anchorages, until it's canceled" with test_tabs {
  play(() => {
    tab = charter().bo.open_tab("/log")
    type_trip(tab, "2027-02-22", week)
    tab.click("Suggest it")
    tab.back()
    expect typed_stops(tab) == as_typed(week)
    tab.reload()
    expect typed_stops(tab) == as_typed(week)
    tab.click("Cancel")
    tab.click("Log a trip")
    expect typed_stops(tab) == [" 1"]
  })
}

test "on a phone, a trip is entered with no sideways scrolling, and a visit takes two lines"
    with test_tabs {
  set_time_limit(2m)
  play(() => {
    scene = charter()
    log_visit(scene.bo, add_bay(scene.mo, "Long Bay ".repeat(6), :petite_martinique), 1, 20)
    tab = scene.bo.open_tab("/log")
    tab.resize(390, 800)
    type_trip(tab, "2027-02-22", week[..5] + [("Admiralty Bay", 2)])
    tab.click("Add to my log")
    for part in ["html", "form.trip"] { expect not tab.overflows_horizontally(css(part)) }
    tab.type(nights_field(6), "1")
    tab.click("Add to my log")
    expect tab.address() == "/inbox"

    tab.visit("/log")
    expect not tab.overflows_horizontally(css("html"))
    [rows, bays, islands, arrivals, nights] = ["tr", ".bay", ".island", ".arrived", ".nights"].map(
      part => tab.bounding_boxes(css(".log tbody {part}"))
    ) else panic("there are five")
    expect rows.size == 8
    for at, row in rows {
      (first, second) = (bays[at], arrivals[at])
      expect row.height < 70.0 and first.y + first.height <= second.y + 1.0
      expect (islands[at].y - first.y).abs() < 5.0 and nights[at].y == second.y
    }

    tab.click("Change Baradal, Feb 25, 2027")
    tab.click("Remove from my log")
    tab.click("Remove")
    expect tab.count(css(".log tbody tr")) == 7
  })
}

test "on a phone, a wrong first day is marked at the date, and can be corrected" with test_tabs {
  set_time_limit(2m)
  play(() => {
    scene = charter()
    tab = scene.bo.open_tab("/log")
    tab.resize(390, 800)
    type_trip(tab, "2027-03-05", week)
    tab.click("Add to my log")
    expect tab.texts(css(".field-error")) == ["Stop 1: Log a visit once you've arrived."]
    expect tab.count(css(".pair .field-error")) == 1 and tab.count(css("[aria-invalid=true]")) == 1
    expect tab.attribute("Arrived at stop 1", "aria-invalid") == "true"
    expect tab.is_focused("Arrived at stop 1") and not tab.overflows_horizontally(css("html"))

    tab.type("Arrived at stop 1", "2027-02-22")
    tab.click("Add to my log")
    expect log_of(scene.bo) == log_after_week
  })
}

test "the message after a trip covers none of the tabs, at any width" with test_tabs {
  set_time_limit(2m)
  play(() => {
    tab = charter().bo.open_tab("/log")
    type_trip(tab, "2027-02-22", week[..3])
    tab.click("Add to my log")
    wait(1s)
    for (width, height) in [(390, 800), (320, 568), (667, 375), (768, 1024), (769, 1024)] {
      tab.resize(width, height)
      (message, tabs) = (tab.bounding_box(css(".toast")), tab.bounding_boxes(css(".shell nav a")))
      expect tabs.size == 4 and not tabs.any(it => it.overlaps(message))
      expect message.x >= 0.0 and message.x + message.width <= F64(width) and message.y >= 0.0
    }
  })
}

// ## Against logging each stop by hand

type AnyNights = Int where -1 <= it <= 3
type Route = List<(Bay, AnyNights)> where 1 <= it.size <= 5

// It's 7 February, and the skipper has two visits already.
test "a trip leaves the log as its stops would, or is refused where they would be" (
  days_left: [Day; 9],
  merged: (Bay, Bay),
  first_day: Day,
  route: Route,
) {
  var app = App()
  for step in opening(days_left) { _ = app.apply(step) }
  _ = app.apply(:merge(merged.0, merged.1))
  stops = route.map(((bay, nights)) => Stop { anchorage_id: "{bay}", nights })

  var by_hand = copy app.db, at_once = copy app.db, tx = saved_state.fake_tx("1", app.now + 1s)
  refused_at = log_one_by_one(edit by_hand, edit tx, first_day, stops)
  _ = add(user(1), edit at_once, edit tx, Trip {
    first_day: february(first_day),
    stops,
  }) catch CallError(e) {
    expect refused_at is some(at) and e.message.starts_with("Stop {at + 1}: ")
    return
  }

  expect refused_at is none and in_order_logged(at_once) == in_order_logged(by_hand)
}

// Returns the position of the first stop that's refused.
fn log_one_by_one(edit db: State, edit tx: Tx, first_day: Int, stops: [Stop]) -> Int? {
  for at, stop in stops {
    arrived = february(first_day + stops[..at].sum(it => it.nights))
    departed = arrived.plus_days(stop.nights) else panic("that's within a few days")
    dates = Dates { arrived, departed }
    visits.add(user(1), edit db, edit tx, stop.anchorage_id, dates) catch CallError(_) { return at }
  }

  none
}

fn in_order_logged(db: State) -> List<state.Visit> { db.own_log(user(1)).map(it => it.1) }
