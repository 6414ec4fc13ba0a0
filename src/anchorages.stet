// The list of anchorages, as every skipper sees it. moderation.stet has what only a moderator does.
import calls
import fields
import unicode
import server/backend { Tx, User }
import ../share/islands { Island }
import ./state { About, Anchorage, AnchorageName, State }

pub data Details { name: AnchorageName, island: Island, about: About }

pub fn Details.new(saved: Anchorage) -> Details {
  Details { name: saved.name, island: saved.island, about: saved.about }
}

// A Standing, without who made the suggestion, which would hint at where they've been.
pub type Status = unchecked | listed | retired

// What a moderator's decision about an anchorage depends on.
pub data Entry { id: Text, details: Details, status: Status }

pub fn Entry.new(id: Str, saved: Anchorage) -> Entry {
  status: Status = match saved.standing {
    :suggested(_) => :unchecked
    :listed => :listed
    :retired => :retired
  }

  Entry { id, details: Details(saved), status }
}

// An anchorage, as a visit or a question names it.
pub data Place { id: Text, name: Text, island: Island }

pub fn Place.new(db: State, id: Str) -> Place {
  anchorage = db.anchorages.get(id) else panic("an anchorage is never removed")
  Place { id, name: anchorage.name, island: anchorage.island }
}

pub data ListedAnchorage { key id: Text, name: Text, island: Island, about: Text, status: Status }

pub ListedAnchorage is fields.Fields

// From north to south, and by name on each island.
export query list(_user: User, db: State) -> List<ListedAnchorage> {
  by_name = db.anchorages.all_by(it => it.name).map(row => listed(Entry(row.key(), row.value())))
  by_name.sorted_by(it => Int(it.island))
}

fn listed(entry: Entry) -> ListedAnchorage {
  Details { name, island, about } = entry.details
  ListedAnchorage { id: entry.id, name, island, about, status: entry.status }
}

export query one(_user: User, db: State, id: Text) -> Entry { Entry(id, db.anchorage(id)) }

// Returns the new anchorage's id.
export mutation add(user: User, edit db: State, edit tx: Tx, details: Details) -> Text {
  id = tx.new_id()
  Details { name, island, about } = tidied(db, id, details)
  db.anchorages.insert(id, Anchorage { name, island, about, standing: db.standing_to_add(user) })
  id
}

// Returns the details to save under `id`, or refuses them if another anchorage has that name.
pub fn tidied(db: State, id: Str, details: Details) -> Details {
  Details { name, island, .. } = details
  if db.anchorages.find(it => it.name, state.name_key(island, name)) is some((other_id, other))
      and other_id != id {
    fail calls.invalid("{island.label} already has that one, as “{other.name}”.", field: "name")
  }

  Details { ..details, name: AnchorageName.of(Text(unicode.trim(name))) else name }
}
