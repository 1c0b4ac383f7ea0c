// Every claim about who is qualified takes `day_of` on trust, so this works the date out afresh.

// The clocks change at 01:00 UTC on the last Sunday of March, and of October.
fn clocks_change(year: Int, month: Str) -> Moment {
  last_day = time.parse("{year}-{month}-31T01:00:00Z") else never
  days_since_sunday = (last_day.ms() / 24h.ms() + 4) % 7  // 1 January 1970 was a Thursday.
  last_day - 24h * days_since_sunday
}

test "each day begins at midnight in Berlin, in this century and the next" {
  for year in [2026, 2027, 2028, 2037, 2038, 2100, 2199] {
    (spring, autumn) = (clocks_change(year, "03"), clocks_change(year, "10"))
    new_year = time.parse("{year}-01-01T00:00:00Z") else never
    for days in 0..366 {
      utc_midnight = new_year + 24h * days
      midnight = utc_midnight - (if spring < utc_midnight < autumn { 2h } else { 1h })
      expect day_of(midnight) == time.date(utc_midnight)
      expect day_of(midnight - 1ms) == time.date(utc_midnight - 1ms)
    }
  }
}
