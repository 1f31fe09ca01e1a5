// The trophy map's geometry. Each corner gives everything to one kind of race: the evenings at the
// bottom left, the weekends at the bottom right and the regatta at the top.
import ../rules/shares { Shares }
import ../rules/survey { step }

pub const width = 400.0
pub const height = 390.0

const side = 376.0
const rise = side * 0.866
const left = (width - side) / 2.0
const base = 360.0

pub data Point { x: F64, y: F64 }

pub const outline = "M{left} {base}h{side}L{width / 2.0} {base - rise}Z"

pub fn point_of(shares: Shares) -> Point {
  (weekend, regatta) = (F64(shares.weekend) / 100.0, F64(shares.regatta) / 100.0)
  Point { x: left + side * (weekend + regatta / 2.0), y: base - rise * regatta }
}

// The surveyed division at a point, or at the edge beside it if it's outside the triangle.
pub fn shares_at(point: Point) -> Shares {
  regatta = snap(100.0 * (base - point.y) / rise, 100)
  weekend = snap(100.0 * (point.x - left) / side - F64(regatta) / 2.0, 100 - regatta)
  Shares { evening: 100 - weekend - regatta, weekend, regatta }
}

fn snap(percent: F64, most: Int) -> Int {
  (percent / F64(step)).round().to_int_clamped(0, most / step) * step
}

// A path with a hexagon round each division. Together, all the divisions tile the triangle.
pub fn tiles(divisions: [Shares]) -> Text {
  (dx, dy) = (side * F64(step) / 200.0, rise * F64(step) / 300.0)
  (x, y, wall) = (dx.to_fixed(2), dy.to_fixed(2), (2.0 * dy).to_fixed(2))
  hexagon = "m0 -{wall}l{x} {y}v{wall}l-{x} {y}l-{x} -{y}v-{wall}z"
  divisions.map(point_of).map(at => "M{at.x.to_fixed(2)} {at.y.to_fixed(2)}{hexagon}").join("")
}

// Lines at every fifth of each share.
pub fn graticule() -> Text {
  var path = ""
  for share in 20..100 by 20 {
    on_base = point_of(Shares { evening: share, weekend: 100 - share, regatta: 0 })
    on_left = point_of(Shares { evening: share, weekend: 0, regatta: 100 - share })
    on_right = point_of(Shares { evening: 0, weekend: 100 - share, regatta: share })
    path += "M{on_right.x} {on_right.y}L{on_base.x} {on_base.y}L{on_left.x} {on_left.y}H{width - on_left.x}"
  }

  path
}

test "pointing at a surveyed division picks it" (shares: Shares) {
  if shares.weekend % step == 0 and shares.regatta % step == 0 {
    expect shares_at(point_of(shares)) == shares
  }
}

expect shares_at(Point { x: -900.0, y: 900.0 }).evening == 100
expect shares_at(Point { x: 900.0, y: -900.0 }).regatta == 100
