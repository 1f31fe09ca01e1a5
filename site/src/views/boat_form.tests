import random
import test_tabs { css }
import ../helpers/opening { Device, open_page }
import ../helpers/readings { saved_season }

with test_tabs

// Writes a number of hundred-thousandths, with this language's digit for zero.
fn spelled(number: Int, mark: Str, zero: Char) -> Text {
  plain = "{number / 100_000}.{(number % 100_000).zero_pad(5)}"
  var text = ""
  for key in plain.chars {
    match key.to_digit(10) {
      some(digit) => text.push_char(Char.of(Int(zero) + digit) else panic("digits are in a row"))
      none => text.add(mark)
    }
  }

  text
}

test "however a number is written, it's saved exactly, or the form says what's wrong with it" {
  set_time_limit(5m)
  (language, zero, own_mark) = each(
    ("en-US", '0', "."),
    ("de-DE", '0', ","),
    ("fr-FR", '0', ","),
    ("ar-EG", '٠', "٫"),
    ("ja-JP", '０', "．"),
  )
  var rng = random.new(language.bytes.sum(byte => Int(byte)))
  tab = open_page(device: Device { language })
  tab.click("Fleet")
  drawn =
    List.filled_by(6, n => rng.below(7000) * 100 + if n % 3 == 0 { rng.below(100) } else { 0 })
  for at, number in [9_999, 10_000, 500_000, 500_001, 110_000_000] + drawn {
    typed = spelled(number, [".", ",", own_mark][at % 3], zero)
    before = saved_season(tab)
    tab.click("Edit Firecrest")
    tab.type("Handicap factor", typed)
    tab.click("Save")
    is_in_range = 10_000 <= number <= 500_000
    if is_in_range and number % 100 == 0 {
      expect saved_season(tab)?.boats[0].handicap.units == number / 100
    } else {
      reason = if is_in_range { "three decimal places" } else { "0.1 to 5" }
      expect tab.has_text(css("dialog [role=alert]"), reason) and saved_season(tab) == before
      tab.click("Cancel")
    }
  }
}

test "a boat's own handicap is saved back unchanged, in any language" {
  set_time_limit(3m)
  tab = open_page(device: Device { language: each<Text>("en-US", "de-DE") })
  tab.click("Fleet")
  tab.click("Edit Firecrest")
  tab.type("Sailor", "Someone else")
  tab.click("Save")
  expect saved_season(tab)?.boats[0].handicap.units == 1042
}
