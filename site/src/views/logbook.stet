// Shows how one boat's total was reached, and lets its missed starts be credited as duties.
import fields
import icons { Icon }
import extra/data_table
import widgets/dialog
import ../rules/debate
import ../rules/report { Score, Standing }
import ../state/club
import ../state/trial
import ./sails { BoatName }
import ./score_chip { CompulsoryMark, ScoreChip }
import ./words

data Row { race_id: Int, race_name: Text, is_compulsory: Bool, score: Score }
Row is fields.Fields

const columns = [
  data_table.column("race_name", "Race", cell_class: "wrap"),
  narrow_column("points", "Points"),
  narrow_column("weight", "Weight"),
  narrow_column("cost", "Counts"),
  narrow_column("duty", "Ran it"),
]

fn narrow_column(field: Str, label: Str) -> data_table.Column {
  data_table.column(field, label, width: 54, numeric: true, has_data: false)
}

fn rows_for(standing: Standing) -> List<Row> {
  var rows = List<Row>()
  for at, race in club.sheet.races {
    score = standing.scores[at]
    rows.push(Row {
      race_id: race.id,
      race_name: race.name,
      is_compulsory: race.is_compulsory,
      score,
    })
  }

  rows
}

pub view Logbook(standing: Standing, on.close) {
  <dialog.Sheet
    side={:right}
    class="logbook"
    aria-label="{standing.boat.name}'s season"
    on.close={on.close()}
  >
    <header>
      <hgroup><h2><BoatName boat={standing.boat}/></h2><p>{standing.boat.sailor}</p></hgroup>
      <button class="ghost icon" aria-label="Close" on.click={on.close()}>
        <Icon name={icons.x}/>
      </button>
    </header>
    <dl class="stats">
      <div><dt>"Rank"</dt><dd>{words.rank(standing.rank)}</dd></div>
      <div><dt>"Total"</dt><dd>{words.fixed(standing.points)}</dd></div>
      <div><dt>"Handicap"</dt><dd>"{standing.boat.handicap}"</dd></div>
    </dl>
    if standing.rank is none {
      <p class="alert warning">
        "Not qualified, with {words.shortfall(standing, trial.rules)}."
        if not trial.rules.duties_qualify { " Duties don't count toward that." }
      </p>
    }
    if debate.performance_of(standing) is some(performance) {
      <p class="note">{words.performance(performance)}</p>
    }
    <p class="credit">{explain_credit(standing)}</p>
    <Results standing={standing}/>
  </dialog.Sheet>
}

fn explain_credit(standing: Standing) -> Text {
  duty = standing.scores.first_where(score => score.outcome is :on_duty)
    else return "If this sailor missed a start to run the race, tick it to give them their average."
  if standing.sailed() == 0 {
    return "This boat never sailed, so it has no average, and a duty scores as an absence."
  }

  "A duty is credited with {words.short(duty.points)}, the average from the {standing.sailed().with_noun("race", "races")} that this boat sailed."
}

view Results(standing: Standing) {
  live table =
    data_table.table(rows_for(standing), row => "{row.race_id}", columns, is_paged: false)

  <data_table.Table table={@table} label="Results" cards={false}>
    view cell(row, field) {
      match field {
        "race_name" => <span data-kind={row.score.kind.name}>
          <span class="swatch"></span>
          "{row.race_name} "
          if row.is_compulsory { <CompulsoryMark/> }
        </span>
        "points" => <ScoreChip score={row.score}/>
        "weight" => <span class="weight">"×{words.short(row.score.weight)}"</span>
        "cost" => <strong>
          if row.score.is_discarded { "–" } else { {words.fixed(row.score.cost())} }
        </strong>
        else => if not row.score.outcome.is_sailed() {
          <DutyBox row={row} boat_id={standing.boat.id}/>
        }
      }
    }
  </data_table.Table>
}

view DutyBox(row: Row, boat_id: Int) {
  <input
    type="checkbox"
    aria-label="Ran {row.race_name}"
    checked={row.score.outcome is :on_duty}
    on.change={credit(row.race_id, boat_id, checked)}
  />
}

fn credit(race_id: Int, boat_id: Int, ran_it: Bool) {
  club.record(race_id, boat_id, if ran_it { :on_duty } else { :absent })
}
