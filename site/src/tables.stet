import extra/data_table { Query }

// For a table with a row for each point or leg. They all fit on one page, in walking order.
pub const whole_loop = Query { page_size: 50 }
