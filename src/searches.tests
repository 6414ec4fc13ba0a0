// The two searches: the board's, and the one in the list of anchorages. A form's Anchorage field
// has a rule of its own, which is tested here too.
import json
import test_tabs { BrowserTab, css }
import text_search
import server/scenarios { becomes_true, wait }
import ../share/islands { Island }
import ./anchorages { Details }
import ./board { Filter }
import ./helpers {
  add_bay, answer, ask_about, joined, log_visit, merge, moderator, on_board, usual_bays,
}
import ./main { play }

with scenarios, test_tabs

fn search(tab: BrowserTab, words: Str) -> List<Text> {
  tab.type("Search", words)
  wait(2s)
  tab.texts(css("article h3, tbody a"))
}

test "the board finds the questions that have every word, in an answer, a bay or an island" {
  play(() => {
    ann = joined("ann")
    (chatham, saline) = (add_bay(ann, "Chatham"), add_bay(ann, "Saline", :mayreau))
    _ = (ask_about(ann, chatham, "Rolly?"), ask_about(ann, saline, "Calm?"))
    log_visit(ann, saline, 1, 2)
    answer(ann, ask_about(ann, saline, "Tap?"), "Behind the café.")
    expect on_board(ann, Filter { search: "CAFE saline" }) == ["Tap?"]
    expect on_board(ann, Filter { search: "union" }) == ["Rolly?"]
    expect on_board(ann, Filter { search: "cafe chatham" }).is_empty()
  })
}

test "a search can be as long as a question, and a longer one is refused" {
  play(() => {
    (ann, longest) = (joined("ann"), "é".repeat(400))
    chatham = add_bay(ann, "Chatham")
    _ = (ask_about(ann, chatham, longest), ask_about(ann, chatham))
    tab = ann.open_tab("/")
    tab.type("Search", longest)
    expect becomes_true(5s, () => tab.texts(css("article h3")) == [longest])

    too_long = "e".repeat(401)
    body = json.fill(`{"filter": {"search": ?}}`, too_long)
    expect ann.post("/_calls/board/page", body).contains("Search for up to 400 characters.")
    expect ann.open_tab("/?search={too_long}").texts(css("article h3")).size == 2
  })
}

test "the board finds a bay's questions, however its name or its island's is spelled" {
  play(() => {
    (ann, bays) = (joined("ann"), usual_bays(moderator()))
    _ = ask_about(ann, bays["Salt Whistle Bay"], "Where can we get water?")
    _ = ask_about(ann, bays["Blue Lagoon"], "Is it calm?")
    tab = ann.open_tab("/")
    for words in [
      "Saltwhistle Bay",
      "salt-whistle",
      "Salt Whistle Bay, Mayreau",
      "Saltwhistle water",
    ] {
      expect search(tab, words) == ["Where can we get water?"]
    }

    expect search(tab, "St. Vincent") == ["Is it calm?"]
    for words in ["Saltwhistle calm", "!!!", "вода", "baymayreau", "getwater"] {
      expect search(tab, words).is_empty()
    }
  })
}

test "the list finds a bay, however its name or its island's is spelled" {
  play(() => {
    _ = usual_bays(moderator())
    tab = joined("ann").open_tab("/anchorages")
    expect search(tab, "Saltwhistle Bay") == ["Salt Whistle Bay"]
    for words in ["St Vincent", "St. Vincent"] {
      expect search(tab, words) == ["Blue Lagoon", "Young Island Cut", "Mopion", "South Anchorage"]
    }

    expect search(tab, "turtle tobagocays") == ["Baradal"]
    for words in ["!!!", "вода", "baymayreau", "turtlesanctuary", "salt-whistle -"] {
      expect search(tab, words).is_empty()
    }
  })
}

test "a search for a merged name still finds what was asked about it" {
  play(() => {
    (ann, mo) = (joined("ann"), moderator())
    (tony_gibbons, margaret) = (add_bay(mo, "Tony Gibbons"), add_bay(mo, "Princess Margaret"))
    _ = ask_about(ann, tony_gibbons, "Rolly?")
    merge(mo, tony_gibbons, margaret)
    expect on_board(ann, Filter { search: "gibbons" }) == ["Rolly?"]
  })
}

test "both searches find a merged name, however it's spelled" {
  play(() => {
    (bo, mo) = (joined("bo"), moderator())
    admiralty = copy usual_bays(mo)["Admiralty Bay"]
    _ = ask_about(bo, admiralty, "Rolly?")
    merge(mo, add_bay(bo, "Port Elizabeth", :bequia), admiralty)
    expect search(bo.open_tab("/anchorages"), "Portelizabeth") == ["Admiralty Bay"]
    expect search(bo.open_tab("/"), "Portelizabeth") == ["Rolly?"]
  })
}

test "a form's Anchorage field takes what's typed as one piece, and the list as words" {
  play(() => {
    (bo, mo) = (joined("bo"), moderator())
    admiralty = copy usual_bays(mo)["Admiralty Bay"]
    merge(mo, add_bay(bo, "Port Elizabeth", :bequia), admiralty)
    tab = bo.open_tab(each("/ask", "/log/trip"))
    expect offered(tab, "bay, mayreau")
      == ["Saline Bay, Mayreau", "Salt Whistle Bay, Mayreau", "Windward Bay, Mayreau"]
    expect offered(tab, "portelizabeth") == ["Admiralty Bay, Bequia"]
    expect offered(tab, "mayreau saline").is_empty()
      and tab.is_visible("No anchorage has that name.")
    expect search(bo.open_tab("/anchorages"), "mayreau saline") == ["Saline Bay"]
  })
}

fn offered(tab: BrowserTab, typed: Str) -> List<Text> {
  tab.type("Anchorage", typed)
  tab.texts(css("[role=option]"))
}

test "what the list finds can be sorted by last known visit, both ways" {
  play(() => {
    (ann, bays) = (joined("ann"), usual_bays(moderator()))
    for (name, day) in [("Saline Bay", 20), ("Windward Bay", 10), ("Chatham Bay", 2)] {
      log_visit(ann, bays[name], 1, day)
    }

    tab = ann.open_tab("/anchorages")
    expect search(tab, "may-reau") == ["Saline Bay", "Salt Whistle Bay", "Windward Bay"]
    tab.click("Last known visit")
    expect tab.texts(css("tbody a")) == ["Salt Whistle Bay", "Windward Bay", "Saline Bay"]
    tab.click("Last known visit")
    expect tab.texts(css("tbody a")) == ["Saline Bay", "Windward Bay", "Salt Whistle Bay"]
  })
}

// ## Any spelling
// Names and searches are built from a few parts, so the test knows which are the same name without
// taking a spelling apart.

table Part | usual: Str | accented: Str {
  st       | "St"       | "Št"
  vincent  | "Vincent"  | "Vinçént"
  salt     | "Salt"     | "Sält"
}

table Gap | text: Str {
  joined  | ""
  space   | " "
  hyphen  | "-"
  stop    | "."
  quote   | "’"
}

type Style = usual | capitals | accented
type Spelling = List<(Part, Style, Gap)> where 1 <= it.size <= 3

fn spelled(spelling: Spelling) -> Text {
  pieces = spelling.map(((part, style, gap)) => match style {
    :usual => "{part.usual}{gap.text}"
    :capitals => "{part.usual.upper_ascii()}{gap.text}"
    :accented => "{part.accented}{gap.text}"
  })

  pieces.join("")
}

fn parts_of(spelling: Spelling) -> Text { spelling.map(it => "<{it.0.name}>").join("") }

// Words that are no part of a name.
table Other | text: Str {
  water     | "water"
  run_on    | "anywater"
  dash      | "-"
  shout     | "!!!"
  russian   | "вода"
}

type Word = name(Spelling) | other(Other)
type Words = List<Word> where 1 <= it.size <= 2

fn typed(word: Word) -> Text {
  match word {
    :name(spelling) => spelled(spelling).replace(" ", "")
    :other(other) => other.text
  }
}

test "both searches find a bay just if each word is in its text, or is part of one of its names" (
  name: Spelling,
  merged_name: Spelling,
  is_on_st_vincent: Bool,
  searches: [Words; 12],
) {
  set_time_limit(2m)
  play(() => {
    (mo, words_about_it) = (moderator(), "Any water!!!")
    island: Island = if is_on_st_vincent { :st_vincent } else { :bequia }
    details = Details { name: spelled(name), island, about: words_about_it }
    id = mo.send(Server.anchorages.add(details))
    merge(mo, add_bay(mo, spelled(merged_name)), id)
    _ = ask_about(mo, id, words_about_it)

    text = "{spelled(name)} {spelled(merged_name)} {island.label} {words_about_it}"
    var names: List<Text> = [parts_of(name), parts_of(merged_name)]
    if is_on_st_vincent { names.push("<st><vincent>") }
    tabs = [mo.open_tab("/"), mo.open_tab("/anchorages")]
    for words in searches {
      is_found = words.all(word => {
        text_search.contains(text, typed(word))
          or (word is :name(spelling) and names.any(it => it.contains(parts_of(spelling))))
      })

      for tab in tabs {
        expect search(tab, words.map(typed).join(" ")).is_empty() != is_found
      }
    }
  })
}
