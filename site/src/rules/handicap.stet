// Turns the time that a boat took into the time that it's scored on.

// The factor that a boat's time is multiplied by, so a faster design has a larger one. The range is
// wider than any fleet's, and is there to catch a rating such as 1100 from another system.
pub type Handicap = Decimal(3) where 0.1 <= it <= 5, "A handicap is a factor from 0.1 to 5."

// Times are taken to the second, so a corrected time is the nearest second, and a half rounds up.
pub fn corrected_seconds(elapsed_seconds: Int, handicap: Handicap) -> Int {
  require elapsed_seconds >= 0
  claim -500 < result * 1000 - elapsed_seconds * handicap.units <= 500

  (elapsed_seconds * handicap.units + 500) / 1000
}

expect corrected_seconds(3600, 1.050) == 3780
expect corrected_seconds(3500, 0.901) == 3154
expect corrected_seconds(3499, 0.901) == 3153
expect corrected_seconds(3501, 0.901) == 3154
