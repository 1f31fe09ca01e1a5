// The season that's on trial, which is saved in the browser.
import storage
import ../rules/scoresheet { Scoresheet }
import ../sample

live saved = storage.slot("season", sample.gull_reach())

pub live season = @saved.value
pub live sheet = Scoresheet(@season)
