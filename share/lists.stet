// How many rows a list of repairs, or one on For you, shows at first, and how many more each time
// it's asked.
pub const rows_at_a_time = 25
