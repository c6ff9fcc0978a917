// The values that the whole service speaks in, and their bounds.
import time
import unicode

// A handicap. A finishing time is scaled by 1000 / number, so a slower boat has a higher one.
pub type Number = Int where 100 <= it <= 9_999

// What a kind of boat or a club goes by in paths and results, such as "ilca-7".
pub type Code = Text where is_code(it), "must be 1 to 40 lower-case letters, digits or hyphens"

pub type Name = Text where is_filled(it, 120), "must have 1 to 120 bytes, and not be blank"

// Why the committee set a number itself.
pub type Reason = Text where is_filled(it, 1_000), "must have 1 to 1000 bytes, and not be blank"

// How far a number may move from one list to the next with no reason given.
pub type LimitPercent = Int where 1 <= it <= 100

pub type Year = Int where 1970 <= it <= 9_999

// A moment that RFC 3339 can show in UTC. One that's sent in another zone can be just outside that.
pub type DateTime = Moment where time.parse(time.format(it)) == it, "must be in the years 0 to 9999"

pub type PageSize = Int where 1 <= it <= 100

// Years are counted in UTC.
pub fn start_of_year(year: time.Year) -> Moment {
  time.Date { year, month: 1, day: 1 }.start_of_day()
}

fn is_code(text: Str) -> Bool {
  1 <= text.size <= 40 and text.bytes.all(byte => byte is 'a'..='z' | '0'..='9' | '-')
}

fn is_filled(text: Str, max_size: Int) -> Bool {
  1 <= text.size <= max_size and not unicode.trim(text).is_empty()
}

expect is_code("ilca-7") and not is_code("") and not is_code("ILCA") and not is_code("a/b")
expect is_filled("a b", 3) and not is_filled("a b", 2) and not is_filled(" \u{a0}\n", 9)
