// What the screens' data tables share.
import locale
import extra/data_table { Column, FilterOption, Query }
import ../../src/beaches { ListedBeach }

// No order and no feed table has this many rows, so a table with this query shows them all.
pub const one_page = Query { page_size: 100 }

// A column whose cells the screen draws, and that can't be sorted by.
pub fn drawn(field: Str, label: Str) -> Column { data_table.column(field, label, has_data: false) }

// The same, aligned for numbers.
pub fn figure(field: Str, label: Str) -> Column { Column { ..drawn(field, label), numeric: true } }

// For rows that have a `ListedBeach`, and whose cells draw its spelling. The filter goes by the
// key, so that a beach stays chosen when its spelling changes.
pub fn beach_column(beaches: [ListedBeach]) -> Column {
  var options = Map
    .of(beaches, it => (it.key, it.spelling))
    .map((value, label) => FilterOption { value, label })
  options.retain(it => not it.value.is_empty())
  locale.sort_by(edit options, it => it.label)
  data_table.column("beach_key", "Beach", options: options, also_shows: ["beach"])
}
