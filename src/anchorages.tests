import test_tabs { open_tab }
import server/scenarios { anonymous }
import ./helpers {
  add_bay, ask_about, join_by_form, joined, merge, moderator, seen_bay, set_status,
}
import ./main { play }

test "a new board has no anchorages, and only a skipper can see that" with scenarios, test_tabs {
  play(() => {
    expect anonymous().send(Server.anchorages.list()) fails e and e.kind is :signed_out
    tab = open_tab("/anchorages")
    join_by_form(tab, "ann")
    expect tab.is_visible("No anchorages are listed yet.")

    open_tab("/account").click("Sign out")
    expect tab.is_visible("Sign in") and not tab.is_visible("No anchorages are listed yet.")
  })
}

test "a skipper's anchorage is unchecked, and a moderator's is listed" with scenarios {
  play(() => {
    (ann, mo) = (joined("ann"), moderator())
    _ = add_bay(ann, "Chatham Bay")
    _ = add_bay(mo, "Clifton")
    _ = add_bay(mo, "Lower Bay", :bequia)
    listed = ann.send(Server.anchorages.list()).map(it => "{it.name}: {it.status.name}")
    expect listed == ["Lower Bay: listed", "Chatham Bay: unchecked", "Clifton: listed"]
  })
}

test "a name is used once on an island, however it's spelled" with scenarios {
  play(() => {
    ann = joined("ann")
    _ = add_bay(ann, "Windward Bay", :mayreau)
    _ = add_bay(ann, "Windward Bay", :canouan)
    expect add_bay(ann, " wind-ward bay", :mayreau) fails e
      and e.message == "That's already on the list, as “Windward Bay”."
  })
}

test "a skipper can have ten suggestions waiting" with scenarios {
  play(() => {
    (ann, mo) = (joined("ann"), moderator())
    ids = List.filled_by(10, n => add_bay(ann, "Bay {n}"))
    expect add_bay(ann, "Bay 10") fails e and e.message.contains("ten suggestions waiting")
    _ = add_bay(joined("bo"), "Bay 11")
    set_status(mo, ids[0], :listed)
    _ = add_bay(ann, "Bay 10")
  })
}

type Fate = left_alone | listed | retired | merged | merged_twice

test "a form is offered just for a bay in use, and opens with it chosen" with scenarios, test_tabs {
  set_time_limit(2m)
  fate = each(Fate.left_alone, :listed, :retired, :merged, :merged_twice)
  play(() => {
    (ann, mo) = (joined("ann"), moderator())
    ids = ["Chatam", "Chattam", "Chatham"].map(name => add_bay(ann, name))
    question_id = ask_about(ann, ids[0])
    match fate {
      :left_alone => {}
      :listed => set_status(mo, ids[0], :listed)
      :retired => set_status(mo, ids[0], :retired)
      :merged => merge(mo, ids[0], ids[2])
      :merged_twice => for at in 0..2 { merge(mo, ids[at], ids[at + 1]) }
    }

    name = seen_bay(ann, ids[0]).value.details.name
    chosen: Text = if fate is :retired { "" } else { "{name}, Union Island" }
    expect ann.open_tab("/ask?anchorage={ids[0]}").value("Anchorage") == chosen
    ways_in: List<(Text, Text)> = [
      ("/anchorages/{ids[0]}", "Ask about it"),
      ("/anchorages/{ids[0]}", "Log a visit"),
      ("/questions/{question_id}", "I've been there"),
    ]

    for (address, button) in ways_in {
      tab = ann.open_tab(address)
      expect tab.is_visible(button) == (fate is not :retired)
      if fate is :retired { continue }
      tab.click(button)
      expect tab.value("Anchorage") == chosen
    }
  })
}
