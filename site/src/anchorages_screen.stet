// The list of anchorages.
import icons { Icon }
import router
import extra/data_table
import ../../share/islands { Island }
import ../../src/account
import ../../src/anchorages { ListedAnchorage, Status }
import ../../src/moderation
import ./anchorage_forms { NewAnchorageDialog }
import ./layout { Empty, Shell }
import ./merge_dialog { likely_twin }

view AnchoragesScreen() at "/anchorages" in Shell {
  live all = await Server.anchorages.list()
  live me = await Server.account.me()
  var is_adding = false

  <title>"Anchorages"</title>
  <header>
    <hgroup><h1>"Anchorages"</h1><p>"From St Vincent down to Carriacou."</p></hgroup>
    <button class="primary" on.click={@is_adding = true}>
      <Icon name={icons.plus}/>
      if @me.is_moderator { "Add an anchorage" } else { "Suggest an anchorage" }
    </button>
  </header>
  if @me.is_moderator { <Suggestions all={@all}/> }
  if @all.is_empty() {
    <Empty icon={icons.anchor} title="No anchorages are listed yet."/>
  } else {
    <AnchorageTable anchorages={@all.filter(it => @me.is_moderator or it.status is not :retired)}/>
  }
  if @me.is_moderator {
    <p>
      <button on.click={await Server.moderation.add_usual_anchorages()}>
        "Add the usual anchorages"
      </button>
      <small class="muted beside">
        "The best-known bays, apart from any that are here already."
      </small>
    </p>
  }
  if @is_adding {
    <NewAnchorageDialog
      is_moderator={@me.is_moderator}
      on.add={router.push("/anchorages/{value}")}
      on.close={@is_adding = false}
    />
  }
}

view AnchorageTable(anchorages: List<ListedAnchorage>) {
  live islands = Island.all.map(it => data_table.FilterOption { value: it.name, label: it.label })
  live columns = [
    data_table.column("name", "Anchorage", also_shows: ["other_names"]),
    data_table.column("island", "Island", options: @islands, cell_class: "card-top"),
    data_table.column("about", "Where it lies", sortable: false, cell_class: "wrap"),
  ]
  var query = data_table.Query { page_size: 50 }
  live table = data_table.table(anchorages, it => it.id, @columns, @query, on.query: @query = value)

  <div class="row">
    <data_table.Search table={@table}/>
    <data_table.Filter table={@table} field="island"/>
  </div>
  <div class="card ledger">
    <data_table.Table table={@table} label="Anchorages">
      view cell(anchorage, field) {
        match field {
          "name" => {
            <a class="row-link" href="/anchorages/{anchorage.id}">{anchorage.name}</a>
            <StatusBadge status={anchorage.status}/>
            if not anchorage.other_names.is_empty() {
              <small class="muted beside">"or {anchorage.other_names.join(", ")}"</small>
            }
          }
          else => "{@table.cell_text(anchorage, field)}"
        }
      }
    </data_table.Table>
  </div>
  if @table.page_count > 1 { <data_table.Footer table={@table}/> }
}

view Suggestions(all: List<ListedAnchorage>) {
  live waiting = all.filter(it => it.status is :unchecked)

  if not @waiting.is_empty() {
    <section class="card stack">
      <h2>"Suggestions to check"</h2>
      <ul class="list">
        for suggestion in @waiting {
          <li>
            <div>
              {suggestion.name}
              <small>
                {suggestion.island.label}
                if likely_twin(all, suggestion.id) is some(twin) { " · Looks like {twin.name}" }
              </small>
            </div>
            <a
              class="button small"
              href="/anchorages/{suggestion.id}"
              aria-label="Check {suggestion.name}"
            >
              "Check"
            </a>
          </li>
        }
      </ul>
    </section>
  }
}

pub view StatusBadge(status: Status) {
  match status {
    :unchecked => <span class="badge warning beside">"Unchecked"</span>
    :retired => <span class="badge beside">"Retired"</span>
    :listed => {}
  }
}
