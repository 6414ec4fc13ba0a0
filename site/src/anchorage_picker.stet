// A form's field for choosing an anchorage. Stet has one widget for a form with named fields and
// another for a draft, so there's a view for each, and they share all else.
import editing { Draft }
import widgets/combobox { Option }
import ../../share/names
import ../../src/anchorages { ListedAnchorage }

const placeholder = "Type a bay or an island"
const no_options = "No anchorage has that name."
const not_an_option = "Choose an anchorage from the list."

// This gives a form with named fields its `anchorage_id`. A retired anchorage can't start as
// chosen.
pub view AnchoragePicker(
  all: List<ListedAnchorage>,
  chosen_id: Text?,
  offers_to_suggest: Bool = true,
) {
  live choices = anchorage_choices(all)
  live chosen = option_with_id(@choices.usable, chosen_id)

  <div class="picker">
    <label>
      "Anchorage"
      <combobox.SearchableSelect
        name="anchorage_id"
        initial={@chosen}
        options={@choices.options}
        mode={:auto_highlight}
        placeholder={placeholder}
        no_options={no_options}
        not_an_option={not_an_option}
        required
        on.search={@choices.search(value)}
      />
    </label>
    if offers_to_suggest { <SuggestIt/> }
  </div>
}

// This is for part of a draft. An anchorage that's been retired since it was picked stays in the
// field, for the server to say so.
pub view DraftAnchoragePicker(edit id: Draft<Text?>, all: List<ListedAnchorage>) {
  live choices = anchorage_choices(all)
  live chosen = option_with_id(all, @id.text())

  <div class="picker">
    <label>
      "Anchorage"
      <combobox.SelectField
        value={edit @id}
        saved={@chosen}
        options={@choices.options}
        mode={:auto_highlight}
        placeholder={placeholder}
        no_options={no_options}
        not_an_option={not_an_option}
        required
        on.search={@choices.search(value)}
      />
    </label>
  </div>
}

pub view SuggestIt() {
  <small class="muted">"Not listed? " <a href="/anchorages">"Suggest it"</a> "."</small>
}

// ## What's offered

helper anchorage_choices(all: List<ListedAnchorage>) {
  var typed = ""
  pub live usable = all.filter(it => it.status is not :retired)
  pub live options = @usable.filter(it => is_offered(it, @typed)).map(option_for)

  pub fn search(text: Str) { @typed = text }
}

// This isn't the rule in share/searching.stet, which looks for each word by itself. Here all that's
// typed is one piece, and has to be part of the option's label or of a merged name. So "bay,
// mayreau" offers Saline Bay, and "mayreau saline" doesn't.
fn is_offered(anchorage: ListedAnchorage, typed: Str) -> Bool {
  known_as = anchorage.other_names + [option_for(anchorage).label]
  known_as.any(name => names.plain(name).contains(names.plain(typed)))
}

// The id may be that of a name which has been merged.
fn option_with_id(anchorages: [ListedAnchorage], id: Text?) -> Option? {
  option_for(
    try anchorages.first_where(it => it.id == id or it.merged_ids.any(old_id => old_id == id))
  )
}

fn option_for(anchorage: ListedAnchorage) -> Option {
  Option { value: anchorage.id, label: "{anchorage.name}, {anchorage.island.label}" }
}
