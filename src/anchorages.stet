// The list of anchorages, as every skipper sees it. moderation.stet has what only a moderator does.
import calls
import fields
import time { Date }
import unicode
import server/backend { Tx, User }
import ../share/islands { Island }
import ./state { About, Anchorage, AnchorageName, State, reader_for }

pub data Details { name: AnchorageName, island: Island, about: About }

pub fn Details.new(saved: Anchorage) -> Details {
  Details { name: saved.name, island: saved.island, about: saved.about }
}

// A Standing, without who made the suggestion, which would hint at where they've been.
pub type Status = unchecked | listed | retired

// What a moderator's decision about an anchorage depends on.
pub data Entry { id: Text, details: Details, status: Status }

pub fn Entry.new(id: Str, saved: Anchorage) -> Entry {
  status: Status = match saved.standing {
    :suggested(_) => :unchecked
    :listed => :listed
    :retired | :merged(_) => :retired
  }

  Entry { id, details: Details(saved), status }
}

// An anchorage, as a visit or a question names it.
pub data Place { id: Text, name: Text, island: Island }

pub fn Place.new(db: State, id: Str) -> Place {
  kept_id = db.kept_id(id)
  anchorage = db.anchorages.get(kept_id) else panic("an anchorage is never removed")
  Place { id: kept_id, name: anchorage.name, island: anchorage.island }
}

pub data ListedAnchorage {
  key id: Text,
  name: Text,
  island: Island,
  about: Text,
  status: Status,
  other_names: List<Text>,
  merged_ids: List<Text>,  // A link or an open form may still have one of these.
}

pub ListedAnchorage is fields.Fields

// From north to south, and by name on each island.
export query list(_user: User, db: State) -> List<ListedAnchorage> {
  by_name = db.anchorages.all_by(it => it.name).map(row => listed(db, row.key(), row.value()))
  by_name.sorted_by(it => Int(it.island))
}

fn listed(db: State, id: Str, saved: Anchorage) -> ListedAnchorage {
  Anchorage { name, island, about, .. } = saved
  status = Entry(id, saved).status
  ListedAnchorage {
    id,
    name,
    island,
    about,
    status,
    other_names: other_names(db, id, name),
    merged_ids: db.merged_ids(id),
  }
}

// A moderator may have since given the kept anchorage one of these spellings, which is left out.
fn other_names(db: State, kept_id: Str, kept_name: Str) -> List<Text> {
  merged = db.anchorages.get_all(db.merged_ids(kept_id))
  merged.map(((_, other)) => Text(other.name)).filter(name => name != kept_name)
}

// `my_last_there` is from the user's own log.
pub data Overview { entry: Entry, other_names: List<Text>, my_last_there: Date? }

// For a name that has been merged, this gives the anchorage that was kept.
export query one(user: User, db: State, id: Text) -> Overview {
  kept_id = db.kept_id(id)
  saved = db.anchorage(kept_id)
  Overview {
    entry: Entry(kept_id, saved),
    other_names: other_names(db, kept_id, saved.name),
    my_last_there: db.last_there(reader_for(user), kept_id),
  }
}

// These two are apart from `list` and `one`, so that the forms and the inbox don't wait for them.

pub data DatedAnchorage { anchorage: ListedAnchorage, last_known_visit: Date? }

export query dated_list(user: User, db: State) -> List<DatedAnchorage> {
  claim succeeds
    and every it in result { db.is_last_known(it.last_known_visit, user, it.anchorage.id) }

  list(user, db).map(anchorage => {
    DatedAnchorage { anchorage, last_known_visit: db.last_known_visit(user, anchorage.id) }
  })
}

export query last_known_visit(user: User, db: State, id: Text) -> Date? {
  claim succeeds and db.is_last_known(result, user, id)

  db.last_known_visit(user, id)
}

// The list and a page can't disagree, even if the page was reached by a name that's been merged.
pub proof fn list_and_page_agree(db: State, user: User, id: Text, listed: Date?, on_page: Date?) {
  require db.has_direct_merges()
  require db.is_last_known(listed, user, db.kept_id(id)), db.is_last_known(on_page, user, id)
  claim listed == on_page
}

// Returns the new anchorage's id.
export mutation add(user: User, edit db: State, edit tx: Tx, details: Details) -> Text {
  id = tx.new_id()
  Details { name, island, about } = tidied(db, id, details)
  db.anchorages.insert(id, Anchorage { name, island, about, standing: db.standing_to_add(user) })
  id
}

// Returns the details to save under `id`, or refuses them if another anchorage has that name.
pub fn tidied(db: State, id: Str, details: Details) -> Details {
  Details { name, island, .. } = details
  if db.id_named(island, name) is some(other_id) and other_id != id {
    other = db.anchorage(other_id)
    fail calls.invalid("That's already on the list, as “{other.name}”.", field: "name")
  }

  Details { ..details, name: AnchorageName.of(Text(unicode.trim(name))) else name }
}
