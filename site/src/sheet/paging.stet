import extra/data_table { Query }

// A table shows 25 rows unless it's told otherwise. These lists have no way to turn the page, since
// all of each has to print.
pub const every_row = Query { page_size: 1_000_000 }
