// A race, as the secretary records it.
import time
import ./handicap { Handicap, corrected_seconds }
import ./places { Outcome }
import ./shares { Kind }

// `color` picks the boat's color on the page, and stays with the boat when others come and go.
pub data Boat { key id: Int, name: Text, sailor: Text = "", handicap: Handicap, color: Size = 0 }

// A boat's time on the course, in seconds. A thousand hours is ample, and keeps sums in range.
pub type Elapsed = Int where 1 <= it < 1000 * 3600

// The time of the starting gun, in seconds after midnight.
pub type Start = Int where 0 <= it < 24 * 3600

pub type Entry = finished(Elapsed) | retired | absent | on_duty

pub data Race {
  key id: Int,
  name: Text,
  date: time.Date,
  kind: Kind,
  is_compulsory: Bool = false,
  start: Start? = none,              // A race with no start was timed by stopwatch.
  entries: Map<Int, Entry> = Map(),  // The keys are boats' ids.
}

// What was meant by the finishes that were typed while a race had no start.
pub type Meaning = clock_times | elapsed_times

pub data MeaningNeeded {}
pub data EarlyClockTime { boat: Boat }

// A corrected start would leave a finish at or before it, or 1,000 hours or more after it.
pub data ElapsedOutOfRange {}

pub fn Race.entry(self, boat_id: Int) -> Entry { @entries.get(boat_id) else :absent }

pub fn Race.outcome(self, boat: Boat) -> Outcome {
  spec entered = @entries.get(boat.id)
  claim if entered is some(:finished(elapsed)) {
    result is :finished(seconds) and -500 < seconds * 1000 - elapsed * boat.handicap.units <= 500
  }

  claim (result is :retired) == (entered is some(:retired))
  claim (result is :on_duty) == (entered is some(:on_duty))
  claim (result is :absent) == (entered is none | some(:absent))

  match @entry(boat.id) {
    :finished(elapsed) => :finished(corrected_seconds(elapsed, boat.handicap))
    :retired => :retired
    :absent => :absent
    :on_duty => :on_duty
  }
}

pub fn Race.outcomes(self, fleet: [Boat]) -> List<Outcome> { fleet.map(boat => @outcome(boat)) }

// A race that nobody finished was abandoned or is still to come, so it isn't scored.
pub fn Race.is_scored(self, fleet: [Boat]) -> Bool {
  fleet.any(boat => @entry(boat.id) is :finished(_))
}

// Such finishes may really be clock times, typed by someone who forgot the start.
pub fn Race.has_stopwatch_finishes(self, fleet: [Boat]) -> Bool {
  claim result
    == (@start is none and any boat in fleet { @entries.get(boat.id) is some(:finished(_)) })

  @start is none and @is_scored(fleet)
}

// Sets, changes or removes the start. Only a race that has stopwatch finishes and is given a start
// needs their `meaning`, and any other ignores it.
pub fn Race.retimed(self, start: Start?, meaning: Meaning?, fleet: [Boat]) -> Race {
  spec is_asked = start is not none and @has_stopwatch_finishes(fleet)
  spec is_by_clock = if is_asked {
    meaning == :clock_times
  } else {
    @start is not none and start is not none
  }

  claim if is_asked and meaning is none { fails }
  claim if is_asked and meaning == :elapsed_times { succeeds }
  claim if is_asked and meaning == :clock_times {
    fails == any boat in fleet { is_finished_by(start else 0, @entry(boat.id)) }
  }

  claim if fails EarlyClockTime { boat } {
    fleet.has(boat) and is_finished_by(start else 0, @entry(boat.id))
  }

  claim if not is_asked { succeeds == (@with_start(start) succeeds) }
  claim if succeeds {
    identical(result, Race { ..self, start, entries: result.entries })
  }

  // No boat loses the time that was meant for it, nor a retirement, a duty or an absence.
  claim if succeeds {
    every boat in fleet {
      match (@entry(boat.id), result.entry(boat.id)) {
        (:finished(before), :finished(after)) => if is_by_clock {
          (start else 0) + after == (@start else 0) + before
        } else {
          after == before
        }
        (before, after) => after == before
      }
    }
  }

  if start is some(gun) and @has_stopwatch_finishes(fleet) {
    meant = meaning else fail MeaningNeeded {}
    if meant is :clock_times { return @with_clock_times(gun, fleet) }
  }

  @with_start(start)
}

spec fn is_finished_by(gun: Int, entry: Entry) -> Bool {
  entry is :finished(on_clock) and on_clock <= gun
}

// A file that was edited by hand may have a finish for a boat that's gone. Nobody could see or
// correct that one, so it's left alone.
fn Race.with_clock_times(self, gun: Start, fleet: [Boat]) -> Race {
  var race = Race { ..self, start: gun }
  for at, boat in fleet {
    invariant every id: Int {
      is_longer_by(
        if fleet[..at].any(it => it.id == id) { -gun } else { 0 },
        race.entry(id),
        @entry(id),
      )
    }

    :finished(on_clock) = @entry(boat.id) else continue
    elapsed = Elapsed.of(on_clock - gun) else fail EarlyClockTime { boat }
    race.entries[boat.id] = :finished(elapsed)
  }

  race
}

// Correcting a start leaves each finish where it was on the clock, so the elapsed times change.
// Going to or from a stopwatch leaves the elapsed times alone.
fn Race.with_start(self, start: Start?) -> Race {
  spec gained = if @start is some(before) and start is some(after) { before - after } else { 0 }
  claim fails == any _, entry in @entries {
    entry is :finished(elapsed) and not (1 <= elapsed + gained < 1000 * 3600)
  }

  claim if succeeds {
    identical(result, Race { ..self, start, entries: result.entries })
  }

  claim if succeeds {
    every id: Int { is_longer_by(gained, result.entry(id), @entry(id)) }
  }

  var race = Race { ..self, start }
  (some(before), some(after)) = (@start, start) else return race
  for boat_id, entry in @entries {
    invariant every id: Int {
      is_longer_by(if _rest.has(id) { 0 } else { gained }, race.entry(id), @entry(id))
    }

    :finished(elapsed) = entry else continue
    shifted = Elapsed.of(elapsed + before - after) else fail ElapsedOutOfRange {}
    race.entries[boat_id] = :finished(shifted)
  }

  race
}

// A finish takes this much longer, and any other entry is as it was.
spec fn is_longer_by(seconds: Int, after: Entry, before: Entry) -> Bool {
  :finished(elapsed) = before else return after == before
  after is :finished(shifted) and shifted == elapsed + seconds
}
