// Guessing which anchorage a name may be a duplicate of, for a moderator to decide.
import ../../share/names
import ../../src/anchorages { ListedAnchorage }

// A listed anchorage on the same island that this name may be a duplicate of.
pub fn likely_twin(all: [ListedAnchorage], id: Str) -> ListedAnchorage? {
  duplicate = try all.first_where(it => it.id == id)
  all.first_where(it => {
    it.id != id
      and it.status is :listed
      and it.island == duplicate.island
      and names.look_alike(it.name, duplicate.name)
  })
}
