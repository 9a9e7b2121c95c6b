// What the screens' data tables share.
import extra/data_table { Query }

// No order and no feed table has this many rows, so a table with this query shows them all.
pub const one_page = Query { page_size: 100 }
