// The list of anchorages.
import fields
import icons { Icon }
import router
import time { Date }
import extra/data_table
import ../../share/islands { Island }
import ../../share/searching { BayNames }
import ../../src/account
import ../../src/anchorages { DatedAnchorage, ListedAnchorage, Status }
import ../../src/moderation
import ./anchorage_forms { NewAnchorageDialog }
import ./layout { Empty, Shell }
import ./merge_dialog { likely_twin }
import ./stamp { LastKnownVisit }

view AnchoragesScreen() at "/anchorages" in Shell {
  live all = await Server.anchorages.dated_list()
  live me = await Server.account.me()
  var is_adding = false

  <title>"Anchorages"</title>
  <header>
    <hgroup>
      <h1>"Anchorages"</h1>
      <p>"From St Vincent down to Carriacou."</p>
      <p>
        "A last known visit comes from the answers and your own log, since the others are private."
      </p>
    </hgroup>
    <button class="primary" on.click={@is_adding = true}>
      <Icon name={icons.plus}/>
      if @me.is_moderator { "Add an anchorage" } else { "Suggest an anchorage" }
    </button>
  </header>
  if @me.is_moderator { <Suggestions all={@all.map(it => it.anchorage)}/> }
  if @all.is_empty() {
    <Empty icon={icons.anchor} title="No anchorages are listed yet."/>
  } else {
    shown = @all.filter(it => @me.is_moderator or it.anchorage.status is not :retired)
    <AnchorageTable anchorages={shown} today={@me.today}/>
  }
  if @me.is_moderator {
    <p>
      <button on.click={await Server.moderation.add_usual_anchorages()}>
        "Add the usual anchorages"
      </button>
      <small class="muted beside">
        "The best-known bays, apart from any that are here already."
      </small>
    </p>
  }
  if @is_adding {
    <NewAnchorageDialog
      is_moderator={@me.is_moderator}
      on.add={router.push("/anchorages/{value}")}
      on.close={@is_adding = false}
    />
  }
}

// A table puts blanks last in both directions, so the column sorts by `sort_day`, which has none.
// Its search only knows exact spellings, so a row that ours finds is given the words in `found_by`.
data Row { anchorage: ListedAnchorage, last_known_visit: Date?, sort_day: Date, found_by: Text }

Row is fields.Fields

const before_any_visit = Date.of(1, 1, 1) else panic("that is a date")

fn rows_for(anchorages: [DatedAnchorage], search: Str) -> List<Row> {
  words = searching.words_of(search)
  anchorages.map(dated => {
    DatedAnchorage { anchorage, last_known_visit } = dated
    ListedAnchorage { name, other_names, island, about, .. } = anchorage
    is_found = searching.finds(words, BayNames(name, other_names, island), about)
    Row {
      anchorage,
      last_known_visit,
      sort_day: last_known_visit else before_any_visit,
      found_by: if is_found { search } else { "" },
    }
  })
}

view AnchorageTable(anchorages: List<DatedAnchorage>, today: Date) {
  live islands = Island.all.map(it => data_table.FilterOption { value: it.name, label: it.label })
  live columns = [
    data_table.column("anchorage.name", "Anchorage", cell_class: "wrap", also_shows: [
      "anchorage.other_names", "found_by",
    ]),
    data_table.column("anchorage.island", "Island", options: @islands, cell_class: "card-top"),
    data_table.column("sort_day", "Last known visit", searchable: false),
    data_table.column("anchorage.about", "Where it lies", sortable: false, cell_class: "wrap"),
  ]
  var query = data_table.Query { page_size: 50 }
  live rows = rows_for(anchorages, @query.search)
  live table =
    data_table.table(@rows, it => it.anchorage.id, @columns, @query, on.query: @query = value)

  <div class="row">
    <data_table.Search table={@table}/>
    <data_table.Filter table={@table} field="anchorage.island"/>
  </div>
  <div class="card ledger">
    <data_table.Table table={@table} label="Anchorages">
      view cell(row, field) {
        anchorage = row.anchorage
        match field {
          "anchorage.name" => {
            <a class="row-link" href="/anchorages/{anchorage.id}">{anchorage.name}</a>
            <StatusBadge status={anchorage.status}/>
            if not anchorage.other_names.is_empty() {
              <small class="muted beside">"or {anchorage.other_names.join(", ")}"</small>
            }
          }
          "sort_day" => <LastKnownVisit day={row.last_known_visit} today={today}/>
          else => "{@table.cell_text(row, field)}"
        }
      }
    </data_table.Table>
  </div>
  if @table.page_count > 1 { <data_table.Footer table={@table}/> }
}

view Suggestions(all: List<ListedAnchorage>) {
  live waiting = all.filter(it => it.status is :unchecked)

  if not @waiting.is_empty() {
    <section class="card stack">
      <h2>"Suggestions to check"</h2>
      <ul class="list">
        for suggestion in @waiting {
          <li>
            <div>
              {suggestion.name}
              <small>
                {suggestion.island.label}
                if likely_twin(all, suggestion.id) is some(twin) { " · Looks like {twin.name}" }
              </small>
            </div>
            <a
              class="button small"
              href="/anchorages/{suggestion.id}"
              aria-label="Check {suggestion.name}"
            >
              "Check"
            </a>
          </li>
        }
      </ul>
    </section>
  }
}

pub view StatusBadge(status: Status) {
  match status {
    :unchecked => <span class="badge warning beside">"Unchecked"</span>
    :retired => <span class="badge beside">"Retired"</span>
    :listed => {}
  }
}
