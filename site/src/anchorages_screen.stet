// The list of anchorages.
import extra/data_table { DataTable }
import ../../share/islands { Island }
import ../../src/anchorages
import ./layout { Shell }

view AnchoragesScreen() at "/" in Shell {
  live all = await Server.anchorages.list()
  live islands = Island.all.map(it => data_table.FilterOption { value: it.name, label: it.label })
  live columns = [
    data_table.column("name", "Anchorage"),
    data_table.column("island", "Island", options: @islands),
    data_table.column("about", "About", sortable: false, cell_class: "wrap"),
  ]
  live table = data_table.table(@all, it => it.id, @columns)

  <title>"Anchorages"</title>
  <h1>"Anchorages"</h1>
  <DataTable table={@table} label="Anchorages" empty="No anchorages are listed yet."/>
}
