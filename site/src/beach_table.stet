// What a boat unloads at each beach.
import fields
import extra/data_table
import ../../src/beach_totals { BeachTotal }
import ./pellets { PelletSize }
import ./words

// `at` is the beach's place in the list.
data BeachRow { at: Int }

BeachRow is fields.Fields

pub view BeachTable(beaches: List<BeachTotal>) {
  live rows = List.filled_by(beaches.size, at => BeachRow { at })
  live columns = [
    data_table.column("beach", "Beach", width: 220, has_data: false),
    data_table.column("sacks", "Sacks", cell_class: "wrap", has_data: false),
  ]

  // It's printed, so it's kept on one page.
  live query = data_table.Query { page_size: max(1, beaches.size) }
  live table = data_table.table(@rows, row => "{row.at}", @columns, @query)

  <data_table.Table table={@table} label="Each beach's sacks" class="by-beach">
    view cell(row, field) {
      it = beaches.get(row.at) else return
      if field == "beach" {
        <div class="beach-name">
          if it.beach.is_empty() { <i>"No beach"</i> } else { <b>{it.beach}</b> }
        </div>
      } else {
        <div class="beach-sacks">
          for total in it.sacks {
            <div>
              <b>{words.sacks(total.sacks)}</b>" of "<PelletSize pellet={total.pellet}/>
              ", {total.loaded.with_commas()} loaded"
            </div>
          }
        </div>
      }
    }
  </data_table.Table>
}
