// The list of anchorages, as every skipper sees it.
import fields
import server/backend { User }
import ../share/islands { Island }
import ./state { State }

pub data ListedAnchorage { key id: Text, name: Text, island: Island, about: Text }

pub ListedAnchorage is fields.Fields

// From north to south, and by name on each island.
export query list(_user: User, db: State) -> List<ListedAnchorage> {
  listed = db.anchorages.all_by(it => it.name).map(row => {
    anchorage = row.value()
    ListedAnchorage {
      id: row.key(),
      name: anchorage.name,
      island: anchorage.island,
      about: anchorage.about,
    }
  })

  listed.sorted_by(it => Int(it.island))
}
