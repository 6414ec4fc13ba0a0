import test_tabs { css }
import server/scenarios { becomes_true, wait }
import ./account { joined, signed_in }
import ./anchorages { add_bay, merge, moderator, seen_bay, usual_bays }
import ./main { play }
import ./questions { ask_about }

with scenarios

test "a moderator renames, lists and retires an anchorage, and a skipper can't" {
  play(() => {
    (ann, mo) = (joined("ann"), moderator())
    id = add_bay(ann, "chatam")
    typed = seen_bay(mo, id).value.details
    rename = Server.moderation.change(id, Edit.of(typed, Details { ..typed, name: " Chatham " }))
    expect ann.send(rename) fails e and e.kind is :forbidden
    expect mo.send(rename).name == "Chatham"

    approve = Server.moderation.approve(seen_bay(mo, id))
    expect ann.send(approve) fails e and e.kind is :forbidden
    mo.send(approve)
    expect seen_bay(ann, id).value.status is :listed

    retire = Server.moderation.retire(seen_bay(mo, id))
    expect ann.send(retire) fails e and e.kind is :forbidden
    mo.send(retire)
    expect seen_bay(ann, id).value.status is :retired
  })
}

test "a moderator doesn't undo a decision that they haven't seen" {
  play(() => {
    mo = moderator()
    before = seen_bay(mo, add_bay(joined("ann"), "Atlantis"))
    mo.send(Server.moderation.retire(before))
    expect mo.send(Server.moderation.approve(before)) fails e and e.code == "changed_elsewhere"
  })
}

test "a rename can't take another anchorage's name" {
  play(() => {
    mo = moderator()
    (_, id) = (add_bay(mo, "Clifton"), add_bay(mo, "Ashton"))
    was = seen_bay(mo, id).value.details
    renamed = Edit.of(was, Details { ..was, name: "CLIFTON" })
    expect mo.send(Server.moderation.change(id, renamed)) fails e
      and e.message.contains("already on the list")
  })
}

test "adding the usual anchorages repeats none" {
  play(() => {
    mo = moderator()
    _ = add_bay(mo, "Saltwhistle Bay", :mayreau)
    for _ in 0..2 { mo.send(Server.moderation.add_usual_anchorages()) }
    expect mo.send(Server.anchorages.list()).size == 27
  })
}

// ## Through the page

test "a skipper suggests an anchorage, which a moderator corrects and lists" with test_tabs {
  play(() => {
    ann = joined("ann").open_tab("/anchorages")
    ann.click("Suggest an anchorage")
    ann.type("Name", "chatam")
    ann.type("Which island", "union")
    ann.click("Add to the list")
    expect ann.is_visible("Unchecked") and not ann.is_visible("List it")

    mo = moderator().open_tab("/anchorages")
    mo.click("Check chatam")
    mo.click("Edit")
    mo.type("Name", "Chatham Bay")
    mo.click("Save")
    mo.click("List it")
    expect becomes_true(15s, () => not ann.is_visible("Unchecked"))
    expect ann.texts(css("h1")) == ["Chatham Bay"]
  })
}

test "a retired anchorage is off a skipper's list, but on a moderator's" with test_tabs {
  play(() => {
    mo = moderator()
    (_, atlantis) = (add_bay(mo, "Clifton"), add_bay(mo, "Atlantis"))
    mo.open_tab("/anchorages/{atlantis}").click("Retire")
    expect joined("ann").open_tab("/anchorages").texts(css("tbody a")) == ["Clifton"]
    expect mo.open_tab("/anchorages").texts(css("tbody a")) == ["Atlantis", "Clifton"]
  })
}

// ## A merge under an open page

const changed = "changed since you opened it"

test "“Retire” on a suggestion doesn't retire the bay that it has just been merged into"
    with test_tabs {
  play(() => {
    (ann, admin, mo) = (joined("ann"), signed_in("admin"), moderator())
    (harbour, clifton) = (copy usual_bays(mo)["Clifton Harbour"], add_bay(joined("bo"), "Clifton"))
    tab = mo.open_tab("/anchorages/{clifton}")
    wait(5s)
    merge(admin, clifton, harbour)
    wait(300ms)
    tab.click("Retire")
    expect seen_bay(ann, harbour).value.status is :listed
    expect tab.has_text(css("body"), changed)
    _ = ask_about(ann, harbour)

    wait(1s)
    tab.click("Retire")
    expect seen_bay(ann, harbour).value.status is :retired
    expect not tab.has_text(css("body"), changed)
  })
}
