// Qualifications run by the calendar on the workshop's wall, wherever the server and the reader
// are.
import time
import tzdata

pub fn day_of(moment: Moment) -> time.Date {
  berlin = tzdata.load("Europe/Berlin") else panic("tzdata has Berlin")
  berlin.to_local(moment).date
}

// Midnight in Berlin is 23:00 UTC in winter, and 22:00 UTC in summer.
expect "{day_of(time.parse("2027-03-01T22:59:59Z") else never)}" == "2027-03-01"
expect "{day_of(time.parse("2027-03-01T23:00:00Z") else never)}" == "2027-03-02"
expect "{day_of(time.parse("2027-07-01T22:00:00Z") else never)}" == "2027-07-02"
