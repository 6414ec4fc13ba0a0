// The table of anchorages, with its search, its filter and its sorting.
import fields
import time { Date }
import extra/data_table
import ../../share/islands { Island }
import ../../share/searching { BayNames, Word }
import ../../src/anchorages { DatedAnchorage, ListedAnchorage }
import ./stamp { LastKnownVisit }
import ./status_badge { StatusBadge }

pub view AnchorageTable(anchorages: List<DatedAnchorage>, today: Date) {
  live islands = Island.all.map(it => data_table.FilterOption { value: it.name, label: it.label })
  live columns = [
    data_table.column("anchorage.name", "Anchorage", cell_class: "wrap", also_shows: [
      "anchorage.other_names", "found_by",
    ]),
    data_table.column("anchorage.island", "Island", options: @islands, cell_class: "card-top"),
    data_table.column("sort_day", "Last known visit", searchable: false),
    data_table.column("anchorage.about", "Where it lies", sortable: false, cell_class: "wrap"),
  ]
  var query = data_table.Query { page_size: 50 }
  live rows = rows_for(anchorages, @query.search)
  live table =
    data_table.table(@rows, it => it.anchorage.id, @columns, @query, on.query: @query = value)

  <div class="row">
    <data_table.Search table={@table}/>
    <data_table.Filter table={@table} field="anchorage.island"/>
  </div>
  <div class="card ledger">
    <data_table.Table table={@table} label="Anchorages">
      view cell(row, field) {
        anchorage = row.anchorage
        match field {
          "anchorage.name" => {
            <a class="row-link" href="/anchorages/{anchorage.id}">{anchorage.name}</a>
            <StatusBadge status={anchorage.status}/>
            if not anchorage.other_names.is_empty() {
              <small class="muted beside">"or {anchorage.other_names.join(", ")}"</small>
            }
          }
          "sort_day" => <LastKnownVisit day={row.last_known_visit} today={today}/>
          else => "{@table.cell_text(row, field)}"
        }
      }
    </data_table.Table>
  </div>
  if @table.page_count > 1 { <data_table.Footer table={@table}/> }
}

// ## Rows
// A table only sorts and searches by its rows' fields, so each row has two that are never shown.

data Row { anchorage: ListedAnchorage, last_known_visit: Date?, sort_day: Date, found_by: Text }

Row is fields.Fields

fn rows_for(anchorages: [DatedAnchorage], search: Str) -> List<Row> {
  words = searching.words_of(search)
  anchorages.map(it => Row {
    anchorage: it.anchorage,
    last_known_visit: it.last_known_visit,
    sort_day: sort_day(it.last_known_visit),
    found_by: found_by(it.anchorage, search, words),
  })
}

const before_any_visit = Date.of(1, 1, 1) else panic("that is a date")

// The table would put a blank last in both directions, but "No known visit" counts as the oldest.
fn sort_day(last_known_visit: Date?) -> Date { last_known_visit else before_any_visit }

// The table's own search only knows exact spellings. So a row that ours finds is given the very
// text that was searched for, which the table can't miss.
fn found_by(anchorage: ListedAnchorage, search: Str, words: [Word]) -> Text {
  ListedAnchorage { name, other_names, island, about, .. } = anchorage
  if searching.finds(words, BayNames(name, other_names, island), about) { search } else { "" }
}
