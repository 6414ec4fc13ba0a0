// The two searches: the board's, and the one in the list of anchorages.
import test_tabs { BrowserTab, css }
import server/scenarios { wait }
import ./account { joined }
import ./anchorages { add_bay, merge, moderator, usual_bays }
import ./main { play }
import ./questions { ask_about }

with scenarios, test_tabs

fn search(tab: BrowserTab, words: Str) -> List<Text> {
  tab.type("Search", words)
  wait(2s)
  tab.texts(css("article h3, tbody a"))
}

test "the board finds a bay's questions, however its name or its island's is spelled" {
  play(() => {
    (ann, bays) = (joined("ann"), usual_bays(moderator()))
    _ = ask_about(ann, bays["Salt Whistle Bay"], "Where can we get water?")
    _ = ask_about(ann, bays["Blue Lagoon"], "Is it calm?")
    tab = ann.open_tab("/")
    for words in [
      "Saltwhistle Bay",
      "salt-whistle",
      "Salt Whistle Bay, Mayreau",
      "Saltwhistle water",
    ] {
      expect search(tab, words) == ["Where can we get water?"]
    }

    expect search(tab, "St. Vincent") == ["Is it calm?"]
    for words in ["Saltwhistle calm", "!!!", "вода", "baymayreau", "getwater"] {
      expect search(tab, words).is_empty()
    }
  })
}

test "the list finds a bay, however its name or its island's is spelled" {
  play(() => {
    _ = usual_bays(moderator())
    tab = joined("ann").open_tab("/anchorages")
    expect search(tab, "Saltwhistle Bay") == ["Salt Whistle Bay"]
    for words in ["St Vincent", "St. Vincent"] {
      expect search(tab, words) == ["Blue Lagoon", "Young Island Cut", "Mopion", "South Anchorage"]
    }

    expect search(tab, "turtle tobagocays") == ["Baradal"]
    for words in ["!!!", "вода", "baymayreau", "turtlesanctuary", "salt-whistle -"] {
      expect search(tab, words).is_empty()
    }
  })
}

test "both searches find a merged name, however it's spelled" {
  play(() => {
    (bo, mo) = (joined("bo"), moderator())
    admiralty = copy usual_bays(mo)["Admiralty Bay"]
    _ = ask_about(bo, admiralty, "Rolly?")
    merge(mo, add_bay(bo, "Port Elizabeth", :bequia), admiralty)
    expect search(bo.open_tab("/anchorages"), "Portelizabeth") == ["Admiralty Bay"]
    expect search(bo.open_tab("/"), "Portelizabeth") == ["Rolly?"]
  })
}
