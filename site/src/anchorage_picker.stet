// A form's field for choosing an anchorage.
import editing { Draft }
import widgets/combobox { Option }
import ../../share/names
import ../../src/anchorages { ListedAnchorage }

// This gives a form with named fields its `anchorage_id`.
pub view AnchoragePicker(
  all: List<ListedAnchorage>,
  chosen_id: Text?,
  offers_to_suggest: Bool = true,
) {
  var typed = ""
  live usable = all.filter(it => it.status is not :retired)
  live chosen = @usable.first_where(it => has_id(it, chosen_id)).map(it => option_for(it))

  <div class="picker">
    <label>
      "Anchorage"
      <combobox.SearchableSelect
        name="anchorage_id"
        options={@usable.filter(it => is_match(it, @typed)).map(option_for)}
        initial={@chosen}
        mode={:auto_highlight}
        placeholder="Type a bay or an island"
        no_options="No anchorage has that name."
        not_an_option="Choose an anchorage from the list."
        required
        on.search={@typed = value}
      />
    </label>
    if offers_to_suggest { <SuggestIt/> }
  </div>
}

// The same, for part of a draft.
pub view AnchorageField(edit id: Draft<Text?>, all: List<ListedAnchorage>) {
  var typed = ""
  live usable = all.filter(it => it.status is not :retired)

  // One that's been retired since it was picked stays in the field, for the server to say so.
  live chosen = all.first_where(it => has_id(it, @id.text())).map(it => option_for(it))

  <div class="picker">
    <label>
      "Anchorage"
      <combobox.SelectField
        value={edit @id}
        options={@usable.filter(it => is_match(it, @typed)).map(option_for)}
        saved={@chosen}
        mode={:auto_highlight}
        placeholder="Type a bay or an island"
        no_options="No anchorage has that name."
        not_an_option="Choose an anchorage from the list."
        required
        on.search={@typed = value}
      />
    </label>
  </div>
}

pub view SuggestIt() {
  <small class="muted">"Not listed? " <a href="/anchorages">"Suggest it"</a> "."</small>
}

fn has_id(anchorage: ListedAnchorage, id: Text?) -> Bool {
  anchorage.id == id or anchorage.merged_ids.any(merged_id => merged_id == id)
}

fn option_for(anchorage: ListedAnchorage) -> Option {
  Option { value: anchorage.id, label: "{anchorage.name}, {anchorage.island.label}" }
}

fn is_match(anchorage: ListedAnchorage, typed: Str) -> Bool {
  known_as = anchorage.other_names + [option_for(anchorage).label]
  known_as.any(name => names.plain(name).contains(names.plain(typed)))
}
