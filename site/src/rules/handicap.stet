// Reads a handicap, and turns the time that a boat took into the time that it's scored on.
import decimal
import unicode

// The factor that a boat's time is multiplied by, so a faster design has a larger one. The range is
// wider than any fleet's, and is there to catch a rating such as 1100 from another system.
pub type Handicap = Decimal(3) where 0.1 <= it <= 5, "A handicap is a factor from 0.1 to 5."

pub type Refusal = blank | not_a_number | out_of_range | too_many_places

// No handicap has thousands to separate, so a point or a comma is always the decimal mark. A number
// that has both faults is out of range, since rounding it is unlikely to help.
pub fn read_handicap(typed: Str) -> Handicap {
  text = respelled(unicode.trim(typed))
  if text.is_empty() { fail Refusal.blank }
  if decimal.split(text) is none { fail Refusal.not_a_number }
  if not (text.to_float() is some(rough) and 0.1 <= rough <= 5.0) { fail Refusal.out_of_range }
  Handicap.units(decimal.read(text, 3) else fail Refusal.too_many_places)
}

// A keyboard may have its own language's digits and marks.
fn respelled(typed: Str) -> Text {
  var text = ""
  for key in typed.chars {
    if unicode.digit_value(key) is some(digit) {
      text.add("{digit}")
    } else {
      text.push_char(if key is ',' | '٫' | '．' | '，' { '.' } else { key })
    }
  }

  text
}

// Times are taken to the second, so a corrected time is the nearest second, and a half rounds up.
pub fn corrected_seconds(elapsed_seconds: Int, handicap: Handicap) -> Int {
  require elapsed_seconds >= 0
  claim -500 < result * 1000 - elapsed_seconds * handicap.units <= 500

  (elapsed_seconds * handicap.units + 500) / 1000
}

expect corrected_seconds(3600, 1.050) == 3780
expect corrected_seconds(3500, 0.901) == 3154
expect corrected_seconds(3499, 0.901) == 3153
expect corrected_seconds(3501, 0.901) == 3154
