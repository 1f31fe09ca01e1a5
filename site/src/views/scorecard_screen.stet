// Every boat's points in every race, under the rules on trial.
import browser
import csv
import fields
import icons { Icon }
import extra/data_table
import ../rules/race { Race }
import ../rules/report { Standing }
import ../state/club
import ../state/navigation
import ../state/trial
import ./long_finish { LongFinishNote }
import ./sails { BoatName }
import ./score_chip { CompulsoryMark, ScoreChip, ScoreKey }
import ./words

// `total` is for sorting.
data Row { standing: Standing, total: F64 }
Row is fields.Fields

// This many fit across upright A4.
const races_per_block = 10

// A race's column is named by the race's position on the scoresheet.
fn columns(from: Size, to: Size) -> List<data_table.Column> {
  var all: List<data_table.Column> = [
    data_table.column("standing.boat.name", "Boat", width: 180),
    data_table.column("total", "Total", width: 88),
  ]

  for at in from..to {
    name = club.sheet.races[at].name
    all.push(data_table.column("{at}", name, width: 48, cell_class: "tight", has_data: false))
  }

  all
}

pub view ScorecardScreen() {
  live rows = trial.ranked.map(standing => Row { standing, total: standing.points.to_float() })
  live table = data_table.table(
    @rows,
    row => "{row.standing.boat.id}",
    columns(0, club.sheet.races.size),
    is_paged: false,
  )

  <LongFinishNote/>
  <section class="panel" id="scorecard">
    <header>
      <hgroup>
        <h2>"Scorecard"</h2>
        <p>"Points before weighting. The totals use {words.rules_text(trial.rules)}"</p>
      </hgroup>
      <button disabled={@rows.is_empty()} on.click={download()}>
        <Icon name={icons.download}/>"Download as CSV"
      </button>
    </header>
    <div class="on-screen"><Results table={@table}/></div>
    <div class="on-paper">
      for from in 0..max(club.sheet.races.size, 1) by races_per_block {
        <PrintedBlock rows={@table.matching_rows()} from={from}/>
      }
    </div>
    <ScoreKey/>
  </section>
}

// Paper doesn't scroll, so it gets the races in blocks, each with the boats' names and totals.
view PrintedBlock(rows: List<Row>, from: Size) {
  live to = min(from + races_per_block, club.sheet.races.size)

  // It's all on one page, since a long list that's hidden until it's printed leaves rows out.
  live table = data_table.table(
    rows,
    row => "{row.standing.boat.id}",
    columns(from, @to),
    query: data_table.Query { page_size: max(rows.size, 1) },
  )

  <Results table={@table}/>
}

view Results(table: data_table.table<Row>) {
  <data_table.Table
    table={table}
    label="Points by race"
    empty="There's nothing to rank yet."
    cards={false}
    class="pin-first"
  >
    view header(index, column) {
      if column.field.to_int() is some(at) and club.sheet.races.get(at) is some(held) {
        <RaceHeader race={held}/>
      } else {
        <data_table.Header table={table} index={index} column={column}/>
      }
    }
    view cell(row, field) { <Cell standing={row.standing} field={field}/> }
  </data_table.Table>
}

view RaceHeader(race: Race) {
  <th scope="col" data-kind={race.kind.name}>
    <button
      class="plain"
      data-tip="Open this {race.kind.name} race"
      on.click={navigation.show_race(race.id)}
    >
      if race.is_compulsory { <CompulsoryMark/> }
      <span class="name">{race.name}</span>
    </button>
  </th>
}

view Cell(standing: Standing, field: Str) {
  if field == "standing.boat.name" {
    <div class="ranked">
      <span class="rank">{words.rank(standing.rank)}</span>
      <BoatName boat={standing.boat}/>
    </div>
  } else if field == "total" {
    <strong>{words.fixed(standing.points)}</strong>
  } else if field.to_int() is some(at) and standing.scores.get(at) is some(score) {
    <ScoreChip score={score}/>
  }
}

fn download() {
  var sheet = csv.Writer.for_people(',')
  for heading in ["Rank", "Boat", "Sailor", "Total"] { sheet.write_cell(heading) }
  for held in club.sheet.races { sheet.write_cell(held.name) }
  sheet.end_row()
  for line in trial.ranked {
    cells: List<Text> = [
      words.rank(line.rank),
      line.boat.name,
      line.boat.sailor,
      words.fixed(line.points),
    ]
    sheet.write_row(cells + line.scores.map(score_chip.written))
  }

  // Excel needs the mark at the start to read the file as UTF-8.
  Files.download(File(["\u{feff}{sheet.take_text()}"], "scorecard.csv"))
}
