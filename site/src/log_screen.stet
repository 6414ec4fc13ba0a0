// A skipper's own log.
import calls
import icons { Icon }
import locale
import time
import extra/data_table
import widgets/dialog
import widgets/menus
import ../../src/account
import ../../src/visits { LoggedVisit }
import ./layout { Empty, Shell }
import ./visit_forms { EditVisitDialog, NewVisitDialog }

view LogScreen() at "/log" in Shell {
  live log = await Server.visits.mine()
  live me = await Server.account.me()
  var is_adding = false

  <title>"My log"</title>
  <header>
    <hgroup>
      <h1>"My log"</h1>
      <p>
        "Only you can open it. Your answers show the day that you last left a bay, and someone "
        "determined could work that day out from who gets a question."
      </p>
    </hgroup>
    <div class="row">
      <a class="button" href="/log/trip"><Icon name={icons.route}/>"Log a trip"</a>
      <button class="primary" on.click={@is_adding = true}>
        <Icon name={icons.plus}/>
        "Log a visit"
      </button>
    </div>
  </header>
  if @log.is_empty() {
    <Empty icon={icons.notebook_pen} title="Your log is empty.">
      <p>"Log the bays that you've been to, and questions about them will come to you."</p>
    </Empty>
  } else {
    <dl class="stats">
      <div><dt>"Visits"</dt><dd>"{@log.size}"</dd></div>
      <div><dt>"Anchorages"</dt><dd>"{Set.of(@log.map(it => it.place.id)).size}"</dd></div>
      <div><dt>"Nights"</dt><dd>"{@log.sum(nights)}"</dd></div>
    </dl>
    <LogTable log={@log}/>
  }
  if @is_adding {
    <NewVisitDialog today={@me.today} on.close={@is_adding = false}/>
  }
}

fn nights(visit: LoggedVisit) -> Int {
  time.days_between(visit.dates.arrived, visit.dates.departed)
}

view LogTable(log: List<LoggedVisit>) {
  live columns = [
    data_table.column("place.name", "Anchorage", cell_class: "bay"),
    data_table.column("place.island", "Island", cell_class: "island"),
    data_table.column("dates.arrived", "Arrived", cell_class: "arrived"),
    data_table.column("dates.departed", "Left", cell_class: "departed"),
    data_table.column("nights", "Nights", numeric: true, cell_class: "nights", has_data: false),
    data_table.actions_column("Changes"),
  ]
  live table = data_table.table(log, it => it.id, @columns)
  var editing_id: Text? = none

  <div class="card ledger log">
    <data_table.Table table={@table} label="Your visits">
      view cell(visit, field) {
        match field {
          "place.name" => <a href="/anchorages/{visit.place.id}">{visit.place.name}</a>
          "place.island" => "{visit.place.island.label}"
          "dates.arrived" => "{locale.date(visit.dates.arrived)}"
          "dates.departed" => "{locale.date(visit.dates.departed)}"
          "nights" => <span class.one={nights(visit) == 1}>"{nights(visit)}"</span>
          else => <VisitMenu visit={visit} on.edit={@editing_id = visit.id}/>
        }
      }
    </data_table.Table>
  </div>
  if @table.page_count > 1 { <data_table.Footer table={@table}/> }
  if log.first_where(it => it.id == @editing_id) is some(visit) {
    <EditVisitDialog visit={visit} on.close={@editing_id = none}/>
  }
}

view VisitMenu(visit: LoggedVisit, on.edit) {
  live decision = calls.deciding_on(visit.dates)
  live name = "{visit.place.name}, {locale.date(visit.dates.departed)}"

  action remove() {
    skip if running

    detail = "Answers that you've already written keep their dates."
    if await dialog.confirm("Remove {@name}?", detail, accept: "Remove", is_destructive: true) {
      await Server.visits.remove(visit.id, @decision.seen)
    }
  }

  <menus.Menu class="ghost icon small" aria-label="Change {@name}">
    view label() { <Icon name={icons.ellipsis}/> }
    <menus.MenuItem on.click={on.edit()}>"Change the dates"</menus.MenuItem>
    <menus.MenuItem on.click={remove()}>"Remove from my log"</menus.MenuItem>
  </menus.Menu>
}
