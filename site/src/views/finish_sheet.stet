// One race's sheet, where the secretary enters each boat's finish and sees it scored.
import fields
import extra/data_table
import ../rules/figure { Figure }
import ../rules/race { Boat, Entry, Race }
import ../rules/timing
import ../state/club
import ../state/trial
import ./cell_text { CellText }
import ./entry_field { EntryField }
import ./sails { BoatName }
import ./words

data Row { boat: Boat, elapsed: Text, corrected: Text, points: Text }
Row is fields.Fields

// Only the boats can be sorted, since sorting by a result would move rows while they're being
// typed. The widths leave room for the names on the narrowest screen that doesn't get cards.
const columns = [
  data_table.column("boat.name", "Boat"),
  data_table.column("finish", "Finish", width: 218, cell_class: "wrap", has_data: false),
  data_table.column("elapsed", "Elapsed", sortable: false, width: 86, numeric: true),
  data_table.column("boat.handicap", "Handicap", sortable: false, width: 76),
  data_table.column("corrected", "Corrected", sortable: false, width: 94, numeric: true),
  data_table.column(
    "points",
    "Points",
    sortable: false,
    width: 84,
    numeric: true,
    cell_class: "wrap",
  ),
]

pub view FinishSheet(race: Race) {
  live rows = club.season.boats.map(boat => row_for(race, boat))
  live table = data_table.table(@rows, row => "{row.boat.id}", columns, is_paged: false)

  fn focus_after(boat: Boat) {
    listed = @table.matching_rows()
    at = listed.find_where(row => row.boat.id == boat.id) else return
    if listed.get(at + 1) is some(next) { Window.focus("finish-{next.boat.id}") }
  }

  <p class="note">{instructions(race)}</p>
  <data_table.Table
    table={@table}
    class="sheet"
    label="Finishes"
    empty="Add some boats under Fleet first."
  >
    view cell(row, field) {
      match field {
        "boat.name" => <BoatName boat={row.boat}/>
        // The key keeps typed text from passing to another race or boat that gets the same id.
        "finish" => <EntryField
          key={(race.name, row.boat.name)}
          race={race}
          boat={row.boat}
          on.done={focus_after(row.boat)}
        />
        "points" => <strong>{row.points}</strong>
        else => <CellText text={@table.cell_text(row, field)}/>
      }
    }
  </data_table.Table>
  if not race.is_scored(club.season.boats) {
    <p class="alert">"This race isn't scored until a boat has finished it."</p>
  }
}

fn instructions(race: Race) -> Text {
  example = if race.start is none {
    "from the stopwatch, as 52:10, 1:02:10 or just 10210"
  } else {
    "by the clock, as 19:42:07 or just 194207"
  }

  "Type each finish {example}, and press Enter or Tab for the next boat. Type RET if the boat retired, or DUTY if its sailor ran the race. Leave it blank if the boat didn't start."
}

fn row_for(race: Race, boat: Boat) -> Row {
  Row {
    boat,
    elapsed: if race.entry(boat.id) is :finished(seconds) { timing.time_text(seconds) } else { "" },
    corrected: if race.outcome(boat) is :finished(seconds) {
      timing.time_text(seconds)
    } else {
      ""
    },
    points: describe_points(race, boat) else "",
  }
}

fn describe_points(race: Race, boat: Boat) -> Text? {
  at = try club.sheet.races.find_where(it => it.id == race.id)
  card = try club.sheet.cards.first_where(it => it.boat.id == boat.id)
  points = words.short(Figure { unscaled: card.points(trial.rules.scoring()).in_race(at) })
  outcome = card.outcomes[at]
  match outcome {
    :finished(_) if club.sheet.cards.count(it => it.outcomes[at] == outcome) > 1 => "Tied, {points}"
    :finished(_) => points
    :retired => "Retired, {points}"
    :absent => "Absent, {points}"
    :on_duty => "Duty, {points}"
  }
}
