// The times that staff choose.
import time

// Replies give times in UTC, and RFC 3339 only has the years 0 to 9999. A time that's sent with an
// offset can fall just outside those.
pub fn is_writable(at: Moment) -> Bool { time.parse(time.format(at)) == at }

pub type Time = Moment where is_writable(it), "must be in the years 0 to 9999, in UTC"

test is_writable {
  Moment.from_seconds(-62_167_219_200) - 1us => false
  Moment.from_seconds(-62_167_219_200)       => true  // the start of the year 0
  Moment.from_seconds(253_402_300_800) - 1us => true
  Moment.from_seconds(253_402_300_800)       => false  // the start of the year 10000
}
