// The board's calendar.
import time
import time { Date }

// The Grenadines are four hours behind UTC all year.
pub fn today(now: Moment) -> Date { time.date(now - 4h) }

fn at(text: Str) -> Moment { time.parse(text) else panic("that isn't a time") }

expect "{today(at("2027-03-02T03:59:59Z"))}" == "2027-03-01"
expect "{today(at("2027-03-02T04:00:00Z"))}" == "2027-03-02"
