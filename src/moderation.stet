// What only a moderator does. Each export takes `Staff`, which refuses anyone else.
import calls { Edit, Seen }
import server/backend { Staff, Tx }
import ./anchorages { Details, Entry }
import ./state { Anchorage, database, State }
import ./usual_anchorages

export mutation change(staff: Staff, edit db: State, id: Text, change: Edit<Details>) -> Details {
  claim changes_only(old db, db, id)

  saved = db.anchorage_to_change(staff, id)
  Details { name, island, about } = anchorages.tidied(db, id, change.over(Details(saved)))
  db.anchorages.put(id, Anchorage { ..saved, name, island, about })
  Details { name, island, about }
}

// Lists a suggestion, or an anchorage that was retired.
export mutation approve(staff: Staff, edit db: State, seen: Seen<Entry>) {
  claim changes_only(old db, db, seen.value.id)

  db.anchorages.put(seen.value.id, Anchorage { ..as_seen(db, staff, seen), standing: :listed })
}

export mutation retire(staff: Staff, edit db: State, seen: Seen<Entry>) {
  claim changes_only(old db, db, seen.value.id)

  db.anchorages.put(seen.value.id, Anchorage { ..as_seen(db, staff, seen), standing: :retired })
}

// No other anchorage has changed, not even one that this has been merged into.
spec fn changes_only(before: State, after: State, id: Text) -> Bool {
  every other: Text {
    other == id or after.anchorages.row(other) == before.anchorages.row(other)
  }
}

// The duplicate becomes another name for the kept anchorage.
export mutation merge(staff: Staff, edit db: State, duplicate: Seen<Entry>, kept: Seen<Entry>) {
  // The two anchorages become one, and any other two names are one place just if they were before.
  claim if succeeds and (old db).has_direct_merges() {
    every id: Text {
      was = (old db).kept_id(id)
      db.kept_id(id) == if was == duplicate.value.id { kept.value.id } else { was }
    }
  }

  if duplicate.value.id == kept.value.id { fail calls.invalid("Choose another anchorage.") }
  _ = (as_seen(db, staff, duplicate), as_seen(db, staff, kept))
  db.merge(duplicate.value.id, db.anchorage_to_use(kept.value.id))
}

// Returns the saved anchorage, unless it has changed since the moderator saw it.
fn as_seen(db: State, staff: Staff, seen: Seen<Entry>) -> Anchorage {
  saved = db.anchorage_to_change(staff, seen.value.id)
  seen.check_unchanged(Entry(seen.value.id, saved))
  saved
}

// Gives a new board its list. It leaves alone any name that's already there.
export mutation add_usual_anchorages(_: Staff, edit db: State, edit tx: Tx) {
  for Details { name, island, about } in usual_anchorages.all() {
    if db.id_named(island, name) is none {
      db.anchorages.insert(tx.new_id(), Anchorage { name, island, about, standing: :listed })
    }
  }
}

// The email addresses behind a thread's signatures, with the writers' by the ids of their answers.
pub data Addresses { asker: Text, writers: Map<Text, Text> }

// This is kept apart from the thread, so that what a skipper is sent has no place for an address.
export query addresses(_: Staff, question_id: Text) -> Addresses {
  db = database.state()
  answers = db.answers.all().under(question_id).to_list()
  Addresses {
    asker: address_of(db.question(question_id).asker_id),
    writers: Map.of(answers, ((key, answer)) => (key.1, address_of(answer.writer_id))),
  }
}

fn address_of(skipper_id: Str) -> Text {
  database.members().get(skipper_id)?.name else panic("an account that has posted is never removed")
}
