// What the screens' data tables share.
import extra/data_table { Column, Query }

// No order and no feed table has this many rows, so a table with this query shows them all.
pub const one_page = Query { page_size: 100 }

// A column whose cells the screen draws, and that can't be sorted by.
pub fn drawn(field: Str, label: Str) -> Column { data_table.column(field, label, has_data: false) }

// The same, aligned for numbers.
pub fn figure(field: Str, label: Str) -> Column { Column { ..drawn(field, label), numeric: true } }
