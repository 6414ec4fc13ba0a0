// Whatever people type, every screen fits a phone, a tablet and a desktop.
import calls { Edit }
import test_tabs { BoundingBox, BrowserTab, css }
import server/scenarios { TestClient, wait }
import ./anchorages { Details }
import ./helpers {
  add_bay, answer, ask_about, joined, log_visit, merge, moderator, sign_as, signed_in, usual_bays,
}
import ./main { play }
import ./people

with scenarios, test_tabs

fn expect_whole_rows(tab: BrowserTab, width: Int) {
  for part in ["html", ".ledger", ".ledger > *", "tbody td"] {
    expect not tab.overflows_horizontally(css(part))
  }

  rows = tab.bounding_boxes(css("tbody tr"))
  expect rows.all(row => row.x >= 0.0 and row.x + row.width <= F64(width))
  for part in ["tbody a", "tbody .card-top", "tbody .last-known"] {
    boxes = tab.bounding_boxes(css(part))
    expect boxes.size == rows.size
    for at, box in boxes { expect is_within(box, rows[at]) }
  }
}

fn is_within(inner: BoundingBox, outer: BoundingBox) -> Bool {
  inner.x > outer.x - 1.0 and inner.x + inner.width < outer.x + outer.width + 1.0
}

test "one bay's names don't hide the list's islands or its last known visits" {
  set_time_limit(2m)
  play(() => {
    (bo, mo) = (joined("bo"), moderator())
    admiralty = copy usual_bays(mo)["Admiralty Bay"]
    for name in [
      "Port Elizabeth",
      "Port Elizabeth Harbour",
      "Bequia Harbour",
      "Admirality Bay",
      "Bequia Main Anchorage",
    ] {
      merge(mo, add_bay(bo, name, :bequia), admiralty)
    }

    _ = add_bay(bo, "North side of Petit Rameau, off the lobster barbecue beach", :tobago_cays)
    log_visit(bo, admiralty, 10, 12)
    tab = bo.open_tab("/anchorages")
    for width in [320, 390, 768, 820, 844, 1_280] {
      tab.resize(width, 800)
      expect_whole_rows(tab, width)
    }
  })
}

// ## Every field at its longest

// The page's styles change at 640, 769 and 896 pixels, where each layout is at its tightest.
const widths: [Int] = [320, 390, 640, 768, 769, 820, 844, 896, 1_280]

// `size` characters of `pattern`, of which the last tells one such text from another.
fn filled(pattern: Str, size: Int, mark: Int = 0) -> Text {
  var text = ""
  for letter in pattern.repeat(size).chars {
    if text.char_count() == size - 1 { break }
    text.push_char(letter)
  }

  "{text}{mark}"
}

fn add_longest_bay(skipper: TestClient, pattern: Str, mark: Int) -> Text {
  (name, about) = (filled(pattern, 60, mark), filled(pattern, 300))
  skipper.send(Server.anchorages.add(Details { name, island: :petite_martinique, about }))
}

// The parts that could be scrolled sideways, or that something could spill out of.
const containers: [Str] = [
  "html", ".shell > header", "nav", "main", ".card", ".ledger > *", "dialog", "[role=listbox]",
  "#notices",
]

fn expect_to_fit(tab: BrowserTab) {
  present = containers.filter(box => tab.is_visible(css(box)))
  for width in widths {
    tab.resize(width, 800)
    too_wide = present.filter(box => tab.overflows_horizontally(css(box)))
    expect (tab.address(), width, too_wide) == (tab.address(), width, [])

    header = tab.bounding_box(css(".shell > header"))
    for part in tab.bounding_boxes(css(".brand, .me")) {
      expect header.y <= part.y and part.y + part.height <= header.y + header.height
    }

    if tab.address() == "/anchorages" { expect_whole_rows(tab, width) }
  }
}

test "nothing that anyone types makes a screen, a table or a dialog scroll sideways" {
  set_time_limit(5m)
  pattern =
    each("W", "Peter and Susan ", "https://www.example.com/maps/place/@12.6111,-61.4502,17z")
  play(() => {
    (ann, admin) = (joined("a".repeat(64)), signed_in("admin"))
    sign_as(ann, filled(pattern, 100, 1), filled(pattern, 60))
    sign_as(admin, filled(pattern, 100, 2), filled(pattern, 60))
    admin.send(
      Server.people.invite(filled(pattern, 100, 3), "{"w".repeat(64)}@example.com", :skipper)
    )
    bay = add_longest_bay(admin, pattern, 0)
    for mark in 1..=5 { merge(admin, add_longest_bay(ann, pattern, mark), bay) }
    twin = add_bay(
      ann,
      filled(pattern, 60).strip_suffix("0") else panic("that is its mark"),
      :petite_martinique,
    )
    for skipper in [copy ann, copy admin] { log_visit(skipper, bay, 10, 12) }
    question = ask_about(ann, bay, filled(pattern, 400))
    for skipper in [copy ann, copy admin] { answer(skipper, question, filled(pattern, 2_000)) }
    log_visit(admin, bay, 20, 22)
    _ = ask_about(admin, twin, filled(pattern, 400))

    tab = admin.open_tab("/")
    screens: List<Text> = [
      "/?search={filled(pattern, 400)}", "/", "/questions/{question}", "/inbox", "/log",
      "/anchorages", "/anchorages/{bay}", "/ask?anchorage={bay}", "/account", "/people",
    ]

    for address in screens {
      tab.visit(address)
      expect_to_fit(tab)
    }

    // Each of these shows a bay's name in a dialog, a list of choices or a refusal.
    visit = "Change {filled(pattern, 60)}, Feb 22, 2027"
    presses: List<(Text, List<Text>)> = [
      ("/log", [copy visit, "Change the dates"]),
      ("/log", [visit, "Remove from my log"]),
      ("/log", ["Log a visit", "Anchorage"]),
      ("/log/trip", ["Anchorage"]),
      ("/questions/{question}", ["Reword"]),
      ("/anchorages/{twin}", ["Merge into another"]),
      ("/anchorages/{twin}", ["Merge into another", "Next"]),
    ]

    for (address, targets) in presses {
      tab.visit(address)
      for target in targets { tab.click(target) }
      expect_to_fit(tab)
    }

    tab.visit("/anchorages/{twin}")
    tab.click("Edit")
    tab.type("Name", filled(pattern, 60))
    tab.click("Save")
    expect tab.has_text(css("dialog"), "already on the list")
    expect_to_fit(tab)

    tab.click("Cancel")
    merge(admin, twin, bay)
    wait(3s)
    tab.click("Retire")
    expect tab.has_text(css("#notices"), "has been merged")
    expect_to_fit(tab)
  })
}
