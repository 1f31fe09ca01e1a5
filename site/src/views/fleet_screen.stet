// The boats in the championship, and their handicaps.
import fields
import icons { Icon }
import extra/data_table
import ../rules/handicap { corrected_seconds }
import ../rules/race { Boat }
import ../rules/timing
import ../state/club
import ../state/deeds
import ./boat_form { BoatForm }
import ./cell_text { CellText }
import ./sails { BoatName }

data Row { boat: Boat, corrected_hour: Text }
Row is fields.Fields

const columns = [
  data_table.column("boat.name", "Boat"),
  data_table.column("boat.sailor", "Sailed by", cell_class: "wrap"),
  data_table.column("boat.handicap", "Handicap", width: 120),
  data_table.column("corrected_hour", "An hour counts as", width: 180, numeric: true),
  data_table.actions_column("Actions", width: 96),
]

fn row_for(boat: Boat) -> Row {
  Row { boat, corrected_hour: timing.time_text(corrected_seconds(3600, boat.handicap)) }
}

pub view FleetScreen() {
  var is_adding = false
  var editing: Boat? = none
  live table = data_table.table(
    club.season.boats.map(row_for),
    row => "{row.boat.id}",
    columns,
    is_paged: false,
  )

  <section class="panel" id="fleet">
    <header>
      <hgroup>
        <h2>"The fleet"</h2>
        <p>"A boat's time is multiplied by its handicap, so a faster design has a larger one."</p>
      </hgroup>
      <button class="primary" on.click={@is_adding = true}>
        <Icon name={icons.plus}/>"Add a boat"
      </button>
    </header>
    <data_table.Table
      table={@table}
      label="Boats"
      empty="No boats yet. Add each one that's in the championship."
    >
      view cell(row, field) {
        match field {
          "boat.name" => <BoatName boat={row.boat}/>
          "actions" => <Actions boat={row.boat} on.open={@editing = row.boat}/>
          else => <CellText text={@table.cell_text(row, field)}/>
        }
      }
    </data_table.Table>
  </section>
  if @is_adding or @editing is not none {
    <BoatForm
      key={@editing?.id}
      original={@editing}
      on.close={(@is_adding, @editing) = (false, none)}
    />
  }
}

view Actions(boat: Boat, on.open) {
  <span class="actions">
    <button class="small ghost icon" aria-label="Edit {boat.name}" on.click={on.open()}>
      <Icon name={icons.pencil}/>
    </button>
    <button class="small ghost icon" aria-label="Remove {boat.name}" on.click={remove(boat)}>
      <Icon name={icons.trash}/>
    </button>
  </span>
}

fn remove(boat: Boat) {
  club.change(deeds.removing_boat(boat), season => season.remove_boat(boat.id))
}
