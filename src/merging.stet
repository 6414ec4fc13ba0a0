// Anchorages that go by several names. A merge only points one name at another, so it touches
// nobody's log, question or answer. Whatever reads those looks up the kept id here.
part of state

// Every merged name leads in one step to an anchorage that was kept. `State.invariants` lets the
// server save or start on no other state, so claims may suppose this.
pub spec fn State.has_direct_merges(self) -> Bool {
  every id: Text {
    if @anchorages.row(id)?.standing is some(:merged(into)) {
      @anchorages.row(into) is some(kept) and kept.standing is not :merged(_)
    }
  }
}

pub proof fn new_state_has_direct_merges() { claim State {}.has_direct_merges() }

// The id of the anchorage that this one was merged into, or else its own.
pub fn State.kept_id(self, id: Str) -> Text {
  // The stamps' claims rest on this.
  claim match @anchorages.row(id)?.standing {
    some(:merged(into)) => result == into
    else => result == id
  }

  if @anchorages.get(id)?.standing is some(:merged(kept_id)) { kept_id } else { id }
}

// The ids of the names that were merged into this one.
pub fn State.merged_ids(self, kept_id: Str) -> List<Text> {
  @anchorages.all_with_key(it => it.merged_into, kept_id).keys()
}

spec fn State.is_name_for(self, name: Text, anchorage_id: Str) -> Bool {
  claim if @has_direct_merges() { result == (@kept_id(name) == @kept_id(anchorage_id)) }

  kept_id = @kept_id(anchorage_id)
  name == kept_id or @anchorages.row(name)?.standing == Standing.merged(kept_id)
}

// Every id that this anchorage's visits and questions may be filed under.
pub fn State.all_ids(self, id: Str) -> List<Text> {
  claim every other: Text {
    result.has(other)
      == (other == @kept_id(id)
        or @anchorages.row(other)?.standing == Standing.merged(@kept_id(id)))
  }

  claim if @has_direct_merges() {
    every other: Text { result.has(other) == (@kept_id(other) == @kept_id(id)) }
  }

  kept_id = @kept_id(id)
  @merged_ids(kept_id) + [kept_id]
}

// The id of the anchorage that has this name, or that it was merged into.
pub fn State.id_named(self, island: Island, name: Str) -> Text? {
  key = name_key(island, name)
  if @anchorages.find(it => it.name, key) is some((id, _)) { return id }
  @kept_id(try @anchorages.all_with_key(it => it.merged_name, key).keys().first())
}

// Names that were merged into the duplicate move with it, so the kept id is always one step away.
pub fn State.merge(edit self, duplicate_id: Str, kept_id: Str) {
  claim identical(self, State { ..old self, anchorages: @anchorages })
  claim @anchorages.has_same_origin(old @anchorages)
  claim every id: Text {
    @anchorages.row(id) == (old self).row_after_merge(id, duplicate_id, kept_id)
  }

  spec start = self
  ids = @all_ids(duplicate_id)
  for done, id in ids {
    invariant every other: Text {
      @anchorages.row(other)
        == if ids[..done].has(other) {
          start.row_after_merge(other, duplicate_id, kept_id)
        } else {
          start.anchorages.row(other)
        }
    }

    _ = @anchorages.update(id, anchorage => { anchorage.standing = :merged(kept_id) })
  }
}

// Each of the duplicate's names points at the kept anchorage, and nothing else changes.
pub spec fn State.row_after_merge(self, id: Text, duplicate_id: Str, kept_id: Str) -> Anchorage? {
  anchorage = try @anchorages.row(id)
  gone = @kept_id(duplicate_id)
  if id != gone and anchorage.standing != :merged(gone) { return anchorage }
  Anchorage { ..anchorage, standing: :merged(kept_id) }
}
