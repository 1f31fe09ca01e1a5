// Chooses which names are written on the trophy map. Its legend has them all.
import page { Rect }
import ../rules/survey { Territory }
import ./triangle { Point }

// A territory with fewer divisions than this has no room for its name.
const least_to_label = 90

const line_height = 20.0

pub data Label { name: Text, middle: Point }

// Leaves out a name that would run off the map, or over that of an earlier territory.
pub fn labels(territories: [Territory]) -> List<Label> {
  var placed = List<Label>()
  for territory in territories {
    winner = territory.winner else continue
    if territory.divisions.size < least_to_label { continue }
    label = Label { name: winner.name, middle: triangle.point_of(territory.heart()) }
    area = label.area()
    if area.x < 0.0 or area.x + area.width > triangle.width { continue }
    if not placed.any(other => other.area().overlaps(area)) { placed.push(label) }
  }

  placed
}

fn Label.area(self) -> Rect {
  var width = 0.0
  for letter in @name.chars { width += letter_width(letter) }
  Rect { x: @middle.x - width / 2.0, y: @middle.y - line_height / 2.0, width, height: line_height }
}

// An estimate for the font of `.owner` in trophy_map.css, since a view can't measure its text.
fn letter_width(letter: Char) -> F64 {
  match letter {
    ' ' | '\'' | '.' | 'f' | 'i' | 'j' | 'l' | 't' => 5.0
    'm' | 'w' => 12.0
    'a'..='z' | '0'..='9' => 8.5
    'M' | 'W' => 16.0
    'A'..='Z' => 12.0
    else => 16.0
  }
}
