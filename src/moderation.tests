import test_tabs { BrowserTab, css }
import server/scenarios { TestClient, becomes_true, wait }
import ./anchorages { Status }
import ./helpers {
  add_bay, ask_about, joined, merge, moderator, seen_bay, set_status, signed_in, usual_bays,
}
import ./main { play }

with scenarios

test "a moderator renames, lists and retires an anchorage, and a skipper can't" {
  play(() => {
    (ann, mo) = (joined("ann"), moderator())
    id = add_bay(ann, "chatam")
    typed = seen_bay(mo, id).value.details
    rename = Server.moderation.change(id, Edit.of(typed, Details { ..typed, name: " Chatham " }))
    expect ann.send(rename) fails e and e.kind is :forbidden
    expect mo.send(rename).name == "Chatham"

    for status in [Status.listed, :retired] {
      expect set_status(ann, id, status) fails e and e.kind is :forbidden
      set_status(mo, id, status)
      expect seen_bay(ann, id).value.status == status
    }
  })
}

test "a moderator doesn't undo a decision that they haven't seen" {
  play(() => {
    mo = moderator()
    before = seen_bay(mo, add_bay(joined("ann"), "Atlantis"))
    mo.send(Server.moderation.retire(before))
    expect mo.send(Server.moderation.approve(before)) fails e and e.code == "changed_elsewhere"
  })
}

test "a rename can't take another anchorage's name" {
  play(() => {
    mo = moderator()
    (_, id) = (add_bay(mo, "Clifton"), add_bay(mo, "Ashton"))
    was = seen_bay(mo, id).value.details
    renamed = Edit.of(was, Details { ..was, name: "CLIFTON" })
    expect mo.send(Server.moderation.change(id, renamed)) fails e
      and e.message.contains("already on the list")
  })
}

test "adding the usual anchorages repeats none" {
  play(() => {
    mo = moderator()
    _ = add_bay(mo, "Saltwhistle Bay", :mayreau)
    for _ in 0..2 { mo.send(Server.moderation.add_usual_anchorages()) }
    expect mo.send(Server.anchorages.list()).size == 27
  })
}

// ## Through the page

test "a skipper suggests an anchorage, which a moderator corrects and lists" with test_tabs {
  play(() => {
    ann = joined("ann").open_tab("/anchorages")
    ann.click("Suggest an anchorage")
    ann.type("Name", "chatam")
    ann.type("Which island", "union")
    ann.click("Add to the list")
    expect ann.is_visible("Unchecked") and not ann.is_visible("List it")

    mo = moderator().open_tab("/anchorages")
    mo.click("Check chatam")
    mo.click("Edit")
    mo.type("Name", "Chatham Bay")
    mo.click("Save")
    mo.click("List it")
    expect becomes_true(15s, () => not ann.is_visible("Unchecked"))
    expect ann.texts(css("h1")) == ["Chatham Bay"]
  })
}

test "a retired anchorage is off a skipper's list, but on a moderator's" with test_tabs {
  play(() => {
    mo = moderator()
    (_, atlantis) = (add_bay(mo, "Clifton"), add_bay(mo, "Atlantis"))
    mo.open_tab("/anchorages/{atlantis}").click("Retire")
    expect joined("ann").open_tab("/anchorages").texts(css("tbody a")) == ["Clifton"]
    expect mo.open_tab("/anchorages").texts(css("tbody a")) == ["Atlantis", "Clifton"]
  })
}

// ## A merge under an open page

const changed = "changed since you opened it"

test "“Retire” on a suggestion doesn't retire the bay that it has just been merged into"
    with test_tabs {
  play(() => {
    (ann, admin, mo) = (joined("ann"), signed_in("admin"), moderator())
    (harbour, clifton) = (copy usual_bays(mo)["Clifton Harbour"], add_bay(joined("bo"), "Clifton"))
    tab = mo.open_tab("/anchorages/{clifton}")
    wait(5s)
    merge(admin, clifton, harbour)
    wait(300ms)
    tab.click("Retire")
    expect seen_bay(ann, harbour).value.status is :listed
    expect tab.has_text(css("body"), changed)
    _ = ask_about(ann, harbour)

    wait(1s)
    tab.click("Retire")
    expect seen_bay(ann, harbour).value.status is :retired
    expect not tab.has_text(css("body"), changed)
  })
}

test "a button that another's merge has brought is stopped too, and names the merge"
    with test_tabs {
  play(() => {
    (bo, admin, mo) = (joined("bo"), signed_in("admin"), moderator())
    _ = usual_bays(mo)
    (clifton, ashton) = (add_bay(bo, "Clifton"), add_bay(bo, "Ashton"))
    set_status(admin, clifton, :retired)
    tab = mo.open_tab("/anchorages/{clifton}")
    expect tab.is_visible("List it again")
    merge(admin, clifton, ashton)
    wait(5s)
    tab.click("List it")
    expect tab.is_visible(
      "That wasn't saved, because this has changed since you opened it. Clifton has been merged into Ashton."
    )
    expect seen_bay(mo, ashton).value.status is :unchecked
    tab.click("List it")
    expect seen_bay(mo, ashton).value.status is :listed
  })
}

test "each merge stops one press, which names the bay in the page's address" with test_tabs {
  play(() => {
    (admin, mo) = (signed_in("admin"), moderator())
    names = ["Clifton", "Harbour", "Town", "Ashton"]
    ids = names.map(name => add_bay(mo, name))
    merge(admin, ids[0], ids[1])
    tab = mo.open_tab("/anchorages/{ids[0]}")
    for at in [2, 3] {
      merge(admin, ids[at - 1], ids[at])
      wait(5s)
      tab.click("Retire")
      expect tab.has_text(css("#notices"), "Clifton has been merged into {names[at]}.")
      expect seen_bay(mo, ids[at]).value.status is :listed
    }

    tab.click("Retire")
    expect seen_bay(mo, ids[3]).value.status is :retired
  })
}

// What else happens after the merge, before the press reaches the server.
type Meanwhile =
  | nothing
  | press_on_its_way
  | merged_again
  | renamed
  | retired
  | own_save
  | long_wait

test "after another's merge, any press changes nothing, and the next changes just the bay shown" (
  opened_as: Status,
  is_kept_listed: Bool,
  would_list: Bool,
  is_double_click: Bool,
) with test_tabs {
  set_time_limit(2m)
  meanwhile = Meanwhile.all[each(0..Meanwhile.all.size)]
  play(() => {
    (ann, admin, mo) = (joined("ann"), signed_in("admin"), moderator())
    (opened, kept) = (add_bay(ann, "Clifton"), add_bay(ann, "Harbour"))
    set_status(admin, opened, opened_as)
    set_status(admin, kept, if is_kept_listed { :listed } else { :unchecked })
    tab = mo.open_tab("/anchorages/{opened}")
    if meanwhile is :press_on_its_way {
      tab.set_network(:late_request(5s))
      _ = list_or_retire(tab, would_list, is_double_click)
    }

    merge(admin, opened, kept)
    wait(3s)
    match meanwhile {
      :nothing | :press_on_its_way => {}
      :merged_again => merge(admin, kept, add_bay(ann, "Town"))
      :renamed => {
        was = seen_bay(admin, kept).value.details
        _ = admin.send(Server.moderation.change(kept, Edit.of(was, Details {
          ..was,
          name: "Port",
        })))
      }
      :retired => set_status(admin, kept, :retired)
      :own_save => {
        tab.click("Log a visit")
        tab.type("Arrived", "2027-02-27")
        tab.click("Still there")
        tab.click("Add to my log")
      }
      :long_wait => wait(15m)
    }

    var expected = statuses(ann)
    wait(3s)
    if meanwhile is not :press_on_its_way { _ = list_or_retire(tab, would_list, is_double_click) }
    wait(3s)
    expect statuses(ann) == expected
    expect tab.has_text(css("body"), changed)

    shown = copy tab.texts(css("h1"))[0]
    expected[shown] = list_or_retire(tab, would_list, false)
    expect statuses(ann) == expected
  })
}

fn statuses(skipper: TestClient) -> Map<Text, Status> {
  Map.of(skipper.send(Server.anchorages.list()), it => (it.name, it.status))
}

// Returns the status that the button stands for. Only an unchecked anchorage has a choice of two.
fn list_or_retire(tab: BrowserTab, would_list: Bool, is_double_click: Bool) -> Status {
  shown = tab.texts(css(".tools button")).filter(it => it == "Retire" or it.starts_with("List it"))
  label = shown[if would_list { 0 } else { shown.size - 1 }]
  if is_double_click { tab.double_click(label) } else { tab.click(label) }
  if label == "Retire" { :retired } else { :listed }
}

test "a dialog that's open during another's merge changes no other bay" with test_tabs {
  (is_editing, is_kept_merged) = each((true, false), (false, false), (false, true))
  play(() => {
    (admin, mo) = (signed_in("admin"), moderator())
    ids = ["Clifton", "Clifton Harbour", "Ashton"].map(name => add_bay(mo, name))
    tab = mo.open_tab("/anchorages/{ids[0]}")
    if is_editing {
      tab.click("Edit")
      tab.type("Name", "Clifton Town")
    } else {
      for button in ["Merge into another", "Next", "They're the same place"] { tab.click(button) }
    }

    merge(admin, ids[if is_kept_merged { 1 } else { 0 }], ids[2])
    before = mo.send(Server.anchorages.list())
    wait(3s)
    expect tab.is_visible(css("dialog")) == is_kept_merged
    if is_kept_merged {
      tab.click("Merge them")
      expect tab.has_text(css("dialog"), changed)
    }

    expect mo.send(Server.anchorages.list()) == before
  })
}

test "nobody is stopped by a merge of their own, or by one from before they opened the page"
    with test_tabs {
  is_own_merge = each(true, false)
  play(() => {
    (admin, mo) = (signed_in("admin"), moderator())
    (harbour, clifton) = (add_bay(mo, "Clifton Harbour"), add_bay(joined("bo"), "Clifton"))
    tab = mo.open_tab("/anchorages/{clifton}")
    if is_own_merge {
      for button in ["Merge into another", "Next", "They're the same place", "Merge them"] {
        tab.click(button)
      }
    } else {
      merge(admin, clifton, harbour)
      tab.visit("/anchorages/{clifton}")
    }

    tab.click("Retire")
    expect seen_bay(mo, harbour).value.status is :retired
  })
}

test "a press is still stopped once if someone else has only changed the bay" with test_tabs {
  play(() => {
    (admin, mo) = (signed_in("admin"), moderator())
    clifton = add_bay(joined("bo"), "Clifton")
    tab = mo.open_tab("/anchorages/{clifton}")
    set_status(admin, clifton, :listed)
    for status in [Status.listed, :retired] {
      wait(3s)
      tab.click("Retire")
      expect seen_bay(mo, clifton).value.status == status
      expect tab.has_text(css("body"), changed) == (status is :listed)
    }
  })
}

test "a refused press's message covers none of the tabs, at any width" with test_tabs {
  set_time_limit(2m)
  play(() => {
    mo = moderator()
    (harbour, clifton) = (add_bay(mo, "Clifton Harbour"), add_bay(mo, "Clifton"))
    tab = mo.open_tab("/anchorages/{clifton}")
    merge(signed_in("admin"), clifton, harbour)
    wait(3s)
    tab.click("Retire")
    for (width, height) in [(390, 800), (320, 568), (667, 375), (768, 1024), (769, 1024)] {
      tab.resize(width, height)
      (message, tabs) = (tab.bounding_box(css("#notices")), tab.bounding_boxes(css(".shell nav a")))
      expect tabs.size == 4 and not tabs.any(it => it.overlaps(message)) and message.y >= 0.0
    }
  })
}

test "a page that Back shows as it was, and that then turns into another bay's, stops a press too"
    with test_tabs {
  play(() => {
    mo = moderator()
    (harbour, clifton) = (add_bay(mo, "Clifton Harbour"), add_bay(joined("bo"), "Clifton"))
    tab = mo.open_tab("/anchorages/{clifton}")
    tab.click("Board")
    merge(signed_in("admin"), clifton, harbour)
    wait(3s)
    tab.set_network(:late_reply(1s), only: "anchorages/one")
    tab.back()
    expect tab.texts(css("h1")) == ["Clifton"]
    wait(1300ms)
    expect tab.texts(css("h1")) == ["Clifton Harbour"]
    for status in [Status.listed, :retired] {
      tab.click("Retire")
      expect seen_bay(mo, harbour).value.status == status
      expect tab.has_text(css("body"), changed) == (status is :listed)
      wait(3s)
    }
  })
}
