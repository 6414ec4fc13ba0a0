// Whatever people type, every screen fits a phone, a tablet and a desktop.
import test_tabs { BoundingBox, BrowserTab, css }
import server/scenarios
import ./account { joined }
import ./anchorages { add_bay, merge, moderator, usual_bays }
import ./main { play }
import ./visits { log_visit }

with scenarios, test_tabs

fn expect_whole_rows(tab: BrowserTab, width: Int) {
  for part in ["html", ".ledger", ".ledger > *", "tbody td"] {
    expect not tab.overflows_horizontally(css(part))
  }

  rows = tab.bounding_boxes(css("tbody tr"))
  expect rows.all(row => row.x >= 0.0 and row.x + row.width <= F64(width))
  for part in ["tbody a", "tbody .card-top", "tbody .last-known"] {
    boxes = tab.bounding_boxes(css(part))
    expect boxes.size == rows.size
    for at, box in boxes { expect is_within(box, rows[at]) }
  }
}

fn is_within(inner: BoundingBox, outer: BoundingBox) -> Bool {
  inner.x > outer.x - 1.0 and inner.x + inner.width < outer.x + outer.width + 1.0
}

test "one bay's names don't hide the list's islands or its last known visits" {
  set_time_limit(2m)
  play(() => {
    (bo, mo) = (joined("bo"), moderator())
    admiralty = copy usual_bays(mo)["Admiralty Bay"]
    for name in [
      "Port Elizabeth",
      "Port Elizabeth Harbour",
      "Bequia Harbour",
      "Admirality Bay",
      "Bequia Main Anchorage",
    ] {
      merge(mo, add_bay(bo, name, :bequia), admiralty)
    }

    _ = add_bay(bo, "North side of Petit Rameau, off the lobster barbecue beach", :tobago_cays)
    log_visit(bo, admiralty, 10, 12)
    tab = bo.open_tab("/anchorages")
    for width in [320, 390, 768, 820, 844, 1_280] {
      tab.resize(width, 800)
      expect_whole_rows(tab, width)
    }
  })
}
