import test_tabs { BrowserTab, css }
import server/scenarios { kill, move_clock, start, wait }
import ./helpers {
  add_bay, ask_about, change_latest_visit, date, february, joined, latest_visit, log_of, log_visit,
  moderator, remove_latest_visit, set_status, signed_in, stay, usual_bays,
}
import ./main { play }

with scenarios

test "a log has its skipper's visits, latest first, and outlasts a restart" {
  play(() => {
    (ann, bo) = (joined("ann"), joined("bo"))
    (chatham, clifton) = (add_bay(ann, "Chatham"), add_bay(ann, "Clifton"))
    log_visit(ann, chatham, 10, 12)
    log_visit(ann, clifton, 20, 20)
    log_visit(ann, clifton, 1, 3)
    log_visit(bo, chatham, 25, 26)
    kill()
    start([])
    expect log_of(ann) == ["Clifton 20-20", "Chatham 10-12", "Clifton 1-3"]
    expect log_of(bo) == ["Chatham 25-26"]
  })
}

test "a visit that can't have happened is refused, with the reason" {
  play(() => {
    ann = joined("ann")
    chatham = add_bay(ann, "Chatham")
    log_visit(ann, chatham, 10, 12)
    for (arrived, departed, reason) in [
      ("2027-02-12", "2027-02-11", "You can't have left before you arrived."),
      ("2027-02-12", "2027-03-02", "That day hasn't come. If you're still there, put today."),
      ("2027-03-02", "2027-03-02", "Log a visit once you've arrived."),
      ("0027-02-12", "2027-02-13", "Check the year."),
      ("2027-02-10", "2027-02-12", "A visit there that ended on that day is already in your log."),
      ("2027-02-11", "2027-02-12", "A visit there that ended on that day is already in your log."),
    ] {
      dates = Dates { arrived: date(arrived), departed: date(departed) }
      expect ann.send(Server.visits.add(chatham, dates)) fails e and e.message == reason
    }

    expect log_visit(ann, "nowhere", 1, 2) fails e and e.kind is :not_found
    expect log_of(ann) == ["Chatham 10-12"]
  })
}

test "tomorrow begins at midnight in the Grenadines, and not in UTC" {
  play(() => {
    ann = joined("ann")
    second = date("2027-03-02")
    add = Server.visits.add(add_bay(ann, "Chatham"), Dates { arrived: second, departed: second })
    move_clock(18h)
    expect ann.send(add) fails e and e.kind is :invalid
    move_clock(1h)
    ann.send(add)
  })
}

test "nobody else can change or remove a visit, not even an admin" {
  play(() => {
    ann = joined("ann")
    log_visit(ann, add_bay(ann, "Chatham"), 10, 12)
    visit = latest_visit(ann)
    change = Server.visits.change(visit.id, Edit.of(visit.dates, stay(10, 13)))
    for other in [joined("bo"), signed_in("admin")] {
      expect other.send(change) fails e and e.kind is :not_found
      expect other.send(Server.visits.remove(visit.id, Seen.of(visit.dates))) fails e
        and e.kind is :not_found
    }

    _ = ann.send(change)
    expect log_of(ann) == ["Chatham 10-13"]
    remove_latest_visit(ann)
    expect log_of(ann).is_empty()
  })
}

test "a retired anchorage takes no new visits, but its old ones can be corrected" {
  play(() => {
    (ann, mo) = (joined("ann"), moderator())
    chatham = add_bay(mo, "Chatham")
    log_visit(ann, chatham, 10, 12)
    set_status(mo, chatham, :retired)
    expect log_visit(ann, chatham, 20, 21) fails e and e.message.contains("has been retired")
    change_latest_visit(ann, 10, 13)
    expect log_of(ann) == ["Chatham 10-13"]
  })
}

// ## Through the page

test "a skipper logs a visit, after a slip, then corrects and removes it" with test_tabs {
  play(() => {
    ann = joined("ann")
    _ = add_bay(ann, "Salt Whistle Bay", :mayreau)
    tab = ann.open_tab("/log")
    tab.click("Log a visit")
    tab.type("Anchorage", "saltwh")
    tab.click("Salt Whistle Bay, Mayreau")
    expect tab.value("Left") == ""
    tab.type("Arrived", "2027-02-20")
    tab.type("Left", "2027-02-19")
    tab.click("Add to my log")
    expect tab.is_visible("You can't have left before you arrived.")
    tab.type("Left", "2027-02-22")
    tab.click("Add to my log")
    expect log_of(ann) == ["Salt Whistle Bay 20-22"]

    tab.click("Change Salt Whistle Bay, Feb 22, 2027")
    tab.click("Change the dates")
    tab.type("Left", "2027-02-23")
    tab.click("Save")
    tab.click("Change Salt Whistle Bay, Feb 23, 2027")
    tab.click("Remove from my log")
    tab.click("Remove")
    expect tab.is_visible("Your log is empty.")
  })
}

test "a visit with no day of leaving isn't saved, so November's advice is stamped November"
    with test_tabs {
  play(() => {
    (ann, bo) = (joined("ann"), joined("bo"))
    chatham = copy usual_bays(moderator())["Chatham Bay"]
    tab = bo.open_tab("/questions/{ask_about(ann, chatham)}")
    tab.click("I've been there")
    tab.type("Arrived", "2026-11-03")
    tab.click("Add to my log")
    expect log_of(bo).is_empty()
    expect tab.value("Left") == ""
      and tab.is_focused("Left")
      and tab.count(css(".field-error")) == 1

    tab.type("Left", "2026-11-05")
    tab.click("Add to my log")
    tab.type("Your answer", "Calm.")
    tab.click("Post answer")
    expect tab.texts(css("article .stamp time")) == ["Nov 5, 2026"]
    expect ann.open_tab("/anchorages/{chatham}").texts(css(".last-known time")) == ["Nov 5, 2026"]
  })
}

test "“Still there” puts today in “Left” and saves nothing, and a long stay is accepted"
    with test_tabs {
  play(() => {
    (cy, bays) = (joined("cy"), usual_bays(moderator()))
    tab = cy.open_tab("/anchorages/{bays["Baradal"]}")
    tab.click("Log a visit")
    expect tab.value("Left") == ""
    tab.type("Arrived", "2027-02-27")
    tab.click("Add to my log")
    expect tab.count(css(".field-error")) == 1
    tab.click("Still there")
    wait(5s)
    expect tab.value("Left") == "2027-03-01" and tab.count(css(".field-error")) == 0
    expect log_of(cy).is_empty()
    tab.click("Add to my log")
    expect log_of(cy) == ["Baradal 27-1"]

    tab.visit("/anchorages/{bays["Tyrrel Bay"]}")
    tab.click("Log a visit")
    tab.type("Arrived", "2026-11-03")
    tab.type("Left", "2027-03-01")
    tab.click("Add to my log")
    tab.click("My log")
    expect tab.texts(css("td.nights")) == ["2", "118"]
  })
}

test "“Still there” replaces a day that was typed, and can't log today twice" with test_tabs {
  play(() => {
    (bo, bays) = (joined("bo"), usual_bays(moderator()))
    tab = bo.open_tab("/anchorages/{bays["Clifton Harbour"]}")
    tab.click("Log a visit")
    tab.type("Arrived", "2027-02-20")
    tab.type("Left", "2027-02-22")
    tab.click("Still there")
    tab.click("Add to my log")
    expect latest_visit(bo).dates == Dates { arrived: february(20), departed: date("2027-03-01") }

    tab.click("Log a visit")
    expect tab.value("Left") == ""
    tab.type("Arrived", "2027-02-28")
    tab.click("Still there")
    tab.click("Add to my log")
    expect tab.is_visible("A visit there that ended on that day is already in your log.")
    expect log_of(bo) == ["Clifton Harbour 20-1"]
  })
}

type DaysAgo = Int where 0 <= it <= 3
type WayIn = my_log | bays_page | thread
type FormStep = arrived(DaysAgo) | left(DaysAgo) | still_there | save | enter | cancel | next_day
type FormSteps = List<FormStep> where it.size <= 8

test "every visit that the form saves has the days that its skipper chose for it" (
  way_in: WayIn,
  steps: FormSteps,
) with test_tabs {
  set_time_limit(3m)
  play(() => {
    bo = joined("bo")
    chatham = add_bay(bo, "Chatham")
    (address, button): (Text, Text) = match way_in {
      :my_log => ("/log", "Log a visit")
      :bays_page => ("/anchorages/{chatham}", "Log a visit")
      :thread => ("/questions/{ask_about(bo, chatham)}", "I've been there")
    }

    tab = bo.open_tab(address)
    var today = date("2027-03-01"), arrived: Date? = none, left: Date? = none
    for step in steps + [:arrived(3), :save] {
      if not tab.is_visible("Add to my log") {
        tab.click(button)
        if way_in is :my_log {
          tab.type("Anchorage", "Chath")
          tab.click("Chatham, Union Island")
        }

        (arrived, left) = (none, none)
      }

      match step {
        :arrived(days_ago) => arrived = type_day(tab, "Arrived", today, days_ago)
        :left(days_ago) => left = type_day(tab, "Left", today, days_ago)
        :still_there => {
          tab.click("Still there")
          left = today
        }
        :save => tab.click("Add to my log")
        :enter => tab.press_in("Arrived", "enter")
        :cancel => tab.click("Cancel")
        :next_day => {
          move_clock(24h)
          today = today.plus_days(1) else panic("that's within a few days")
        }
      }

      wait(3s)
      logged = bo.send(Server.visits.mine()).map(it => it.dates)
      if step is :save | :enter
          and arrived is some(first)
          and left is some(last)
          and first <= last {
        expect logged == [Dates { arrived: first, departed: last }]
        remove_latest_visit(bo)
        wait(3s)
      } else {
        expect logged.is_empty()
      }
    }
  })
}

fn type_day(tab: BrowserTab, field: Str, today: Date, days_ago: DaysAgo) -> Date {
  day = today.plus_days(-days_ago) else panic("that's within a few days")
  tab.type(field, "{day}")
  day
}

test "the log shows each visit, and counts visits, anchorages and nights" with test_tabs {
  play(() => {
    ann = joined("ann")
    (chatham, saline) = (add_bay(ann, "Chatham"), add_bay(ann, "Saline", :mayreau))
    log_visit(ann, chatham, 1, 5)
    log_visit(ann, chatham, 20, 20)
    log_visit(ann, saline, 9, 12)
    tab = ann.open_tab("/log")
    expect tab.texts(css(".stats dd")) == ["3", "2", "7"]
    expect tab.texts(css("tbody td")).filter(it => not it.is_empty()) == [
      "Chatham", "Union Island", "Feb 20, 2027", "Feb 20, 2027", "0",
      "Saline", "Mayreau", "Feb 9, 2027", "Feb 12, 2027", "3",
      "Chatham", "Union Island", "Feb 1, 2027", "Feb 5, 2027", "4",
    ]
  })
}
