// Every farmer's cages, for the depot.
import locale
import extra/data_table { DataTable, FilterOption }
import ../../src/depot
import ./layout { Shell }
import ./tables

view AllCagesScreen() at "/cages" in Shell {
  live everything = await Server.depot.all_cages()
  live growing = @everything.filter(cage => cage.progress is :growing)
  live columns = [
    data_table.column("name", "Cage"),
    data_table.column("farmer", "Farmer"),
    tables.beach_column(@everything.map(cage => cage.beach.value)),
    data_table.column("stocked_on", "Stocking date"),
    data_table.column("last_boat", "Last boat"),
    data_table.column("fish", "Fish"),
    data_table.column("progress", "Stage", options: [
      FilterOption { value: "not_stocked", label: "Not stocked" },
      FilterOption { value: "growing", label: "Growing" },
      FilterOption { value: "on_hold", label: "On hold" },
      FilterOption { value: "finished", label: "Finished" },
    ]),
  ]
  live table = data_table.table(@everything, cage => cage.id, @columns, default_sort: "farmer,name")

  <title>"Cages"</title>
  <header>
    <hgroup>
      <h1>"Cages"</h1>
      <p>
        "{@growing.sum(cage => cage.fish).with_commas()} fish are growing in {@growing.size.with_noun("cage", "cages")}."
      </p>
    </hgroup>
    <a class="button" href="/order">"Order for a cage of your own"</a>
  </header>
  <DataTable table={@table} label="Cages" empty="No farmer has ordered yet.">
    view cell(cage, field) {
      match field {
        "name" => <a class="row-link" href="/cages/{cage.id}">{cage.name}</a>
        "beach_key" => "{cage.beach.value.spelling}"
        "stocked_on" => "{locale.date(cage.stocked_on)}"
        "last_boat" => "{locale.date(cage.last_boat)}"
        "fish" => "{cage.fish.with_commas()}"
        else => "{@table.cell_text(cage, field)}"
      }
    }
  </DataTable>
}
