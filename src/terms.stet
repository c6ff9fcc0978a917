// The values that the whole service speaks in, and their bounds.
import time
import unicode

// A handicap. A finishing time is scaled by 1000 / number, so a slower boat has a higher one.
pub type Number = Int where 100 <= it <= 9_999

// What a kind of boat or a club goes by in paths and results, such as "ilca-7".
pub type Code = Text where is_code(it), "must be 1 to 40 lower-case letters, digits or hyphens"

pub type Name = Text where is_filled(it, 120), "must have 1 to 120 bytes, and not be blank"

// Why the committee set a number itself.
pub type Reason = Text where is_filled(it, 1_000), "must have 1 to 1000 bytes, and not be blank"

// What a request may give as one. Reasons that earlier releases saved needn't meet this.
pub type NewReason = Text
  where is_filled(it, 1_000) and is_readable(it),
    "must have 1 to 1000 bytes, and a visible letter or digit"

// How far a number may move from one list to the next with no reason given.
pub type LimitPercent = Int where 1 <= it <= 100

pub type Year = Int where 1970 <= it <= 9_999

// A moment that RFC 3339 can show in UTC. One that's sent in another zone can be just outside that.
pub type DateTime = Moment where time.parse(time.format(it)) == it, "must be in the years 0 to 9999"

pub type PageSize = Int where 1 <= it <= 100

// Years are counted in UTC.
pub fn start_of_year(year: time.Year) -> Moment {
  time.Date { year, month: 1, day: 1 }.start_of_day()
}

fn is_code(text: Str) -> Bool {
  1 <= text.size <= 40 and text.bytes.all(byte => byte is 'a'..='z' | '0'..='9' | '-')
}

fn is_filled(text: Str, max_size: Int) -> Bool {
  1 <= text.size <= max_size and not unicode.trim(text).is_empty()
}

// Whether a text has a visible letter or digit, in any script.
pub fn is_readable(text: Str) -> Bool {
  text.char_list().any(char => is_letter_or_digit(char) and not is_invisible(char))
}

// Some scripts' digits aren't decimal, such as the Ethiopic ones.
fn is_letter_or_digit(char: Char) -> Bool {
  unicode.is_letter(char)
    or unicode.category(char) is :decimal_number | :letter_number | :other_number
}

// Unicode counts the Hangul fillers as letters, and two blank hieroglyphs.
fn is_invisible(char: Char) -> Bool {
  unicode.is_default_ignorable(char) or char is '\u{13441}' | '\u{13442}'
}

expect is_code("ilca-7") and not is_code("") and not is_code("ILCA") and not is_code("a/b")
expect is_filled("a b", 3) and not is_filled("a b", 2) and not is_filled(" \u{a0}\n", 9)

test "no run of spaces, controls, marks, fillers and signs is readable, until it has a letter" (
  drawn: List<u8>,
) {
  blanks =
    " \t\u{0}\u{7f}\u{a0}\u{ad}\u{301}\u{115f}\u{1160}\u{200b}\u{202e}\u{2800}\u{3164}\u{e000}"
      + "\u{fe0f}\u{feff}\u{ffa0}\u{13441}\u{13442}\u{e0041}._-⛵"
  chars = blanks.char_list()
  noise = drawn.map(choice => "{chars[Int(choice) % chars.size]}").join("")
  expect not is_readable(noise) and not is_readable(blanks)
  for legible in ["a", "7", "Ж", "ش", "٣", "帆", "한", "፩"] {
    expect is_readable("{noise}{legible}{noise}")
  }
}
