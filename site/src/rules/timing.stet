// Reads and writes what goes on a race sheet: times, and codes such as RET.
import ./race { Elapsed, Entry, Start }

pub type Misreading = not_a_time | not_after_start | too_long

// Reads a finish on the 24-hour clock if the race has a start, and otherwise a stopwatch's time. So
// "19:42" is in the evening in one case, and nearly twenty minutes in the other.
pub fn read_entry(typed: Str, start: Start?) -> Entry {
  text = typed.trim().upper_ascii()
  if entry_for_code(text) is some(entry) { return entry }
  seconds = read_seconds(text, is_clock: start is not none) else fail Misreading.not_a_time
  elapsed = seconds - (start else 0)
  if elapsed <= 0 { fail Misreading.not_after_start }
  :finished(Elapsed.of(elapsed) else fail Misreading.too_long)
}

pub fn read_start(typed: Str) -> Start? { Start.of(try read_seconds(typed.trim(), is_clock: true)) }

table entry_for_code(code: Str) -> Entry? {
  "" or "DNC" or "DNS" => some(:absent)
  "RET" or "DNF"       => some(:retired)
  "DUTY" or "OOD"      => some(:on_duty)
  else                 => none
}

fn read_seconds(text: Str, is_clock: Bool) -> Int? {
  if not is_clock and has_fraction(text) { return none }
  var numbers = List<Int>()
  for part in parts_of(text) {
    // Minutes and seconds need both their digits, so that a missed key isn't taken for a time.
    if part.size > 4 or (part.size != 2 and not numbers.is_empty()) { return none }
    numbers.push(try part.parse_digits(10))
  }

  match numbers {
    [hours, minutes, seconds] if minutes < 60 and seconds < 60 =>
      hours * 3600 + minutes * 60 + seconds
    [hours, minutes] if is_clock and minutes < 60 => hours * 3600 + minutes * 60
    [minutes, seconds] if seconds < 60 => minutes * 60 + seconds
    else => none
  }
}

// The point in 52:10.45 or 5210.45 comes before a stopwatch's hundredths, and isn't a colon.
fn has_fraction(text: Str) -> Bool { text.split('.').list() is [whole, _] and whole.size > 2 }

// A number pad has no colon, so 19.42.07 and 194207 will do as well as 19:42:07.
fn parts_of(text: Str) -> List<Text> {
  if not text.bytes.all(byte => byte.is_digit()) {
    return text.replace(".", ":").replace(" ", ":").split(':').list().map(part => "{part}")
  }

  text.pad_start(text.size + text.size % 2, fill: '0').bytes
    .chunks(2)
    .map(pair => pair.utf8_lossy())
}

pub fn entry_text(entry: Entry, start: Start?) -> Text {
  match entry {
    :finished(elapsed) => time_text(elapsed + (start else 0))
    :retired => "RET"
    :on_duty => "DUTY"
    :absent => ""
  }
}

pub fn time_text(seconds: Int) -> Text {
  "{seconds / 3600}:{(seconds / 60 % 60).zero_pad(2)}:{(seconds % 60).zero_pad(2)}"
}
