// Anchorages that go by several names. A merge only points one name at another, so it touches
// nobody's log, question or answer. Whatever reads those looks up the kept id here.
part of state

// The id of the anchorage that this one was merged into, or else its own.
pub fn State.kept_id(self, id: Str) -> Text {
  // The stamps' claims rest on this.
  claim match @anchorages.row(id)?.standing {
    some(:merged(into)) => result == into
    else => result == id
  }

  if @anchorages.get(id)?.standing is some(:merged(kept_id)) { kept_id } else { id }
}

// The ids of the names that were merged into this one.
pub fn State.merged_ids(self, kept_id: Str) -> List<Text> {
  @anchorages.all_with_key(it => it.merged_into, kept_id).keys()
}

// Every id that this anchorage's visits and questions may be filed under.
pub fn State.all_ids(self, id: Str) -> List<Text> {
  kept_id = @kept_id(id)
  @merged_ids(kept_id) + [kept_id]
}

// The id of the anchorage that has this name, or that it was merged into.
pub fn State.id_named(self, island: Island, name: Str) -> Text? {
  key = name_key(island, name)
  if @anchorages.find(it => it.name, key) is some((id, _)) { return id }
  @kept_id(try @anchorages.all_with_key(it => it.merged_name, key).keys().first())
}

// Names that were merged into the duplicate move with it, so the kept id is always one step away.
pub fn State.merge(edit self, duplicate_id: Str, kept_id: Str) {
  for id in @all_ids(duplicate_id) {
    _ = @anchorages.update(id, anchorage => { anchorage.standing = :merged(kept_id) })
  }
}
