// Adds a boat, or changes one.
import unicode
import ../rules/handicap { Handicap, Refusal, read_handicap }
import ../rules/race { Boat }
import ../state/club
import ../state/deeds
import ./form_dialog { FormDialog }
import ./words

pub view BoatForm(original: Boat?, on.close) {
  var name: Text = original?.name else ""
  var sailor: Text = original?.sailor else ""
  var factor: Text = original?.handicap.text() else "1.000"
  var problem: Text? = none

  fn save() {
    // If the boat was removed, its id may be a new boat's by now.
    if original is some(edited) and not club.season.boats.has(edited) {
      @problem = "Not saved. Another tab has changed or removed this boat."
      return
    }

    others = club.season.boats.filter(boat => boat.id != original?.id)
    @problem = words.name_problem(@name, "boat", taken: others.map(boat => boat.name))
    if @problem is not none { return }
    valid_factor = read_handicap(@factor) catch why {
      @problem = explain(why)
      return
    }

    if put_boat(original, unicode.trim(@name), unicode.trim(@sailor), valid_factor) { on.close() }
  }

  <FormDialog
    title={if original is none { "New boat" } else { "Edit boat" }}
    problem={@problem}
    on.save={save()}
    on.close={on.close()}
  >
    <label>"Name" <input autofocus maxlength="40" value={edit @name}/></label>
    <label>"Sailor" <input maxlength="60" value={edit @sailor}/></label>
    <label>
      "Handicap factor"
      <input inputmode="decimal" aria-label="Handicap factor" value={edit @factor}/>
      <small>
        "Such as 0.952, rounded to three decimal places. For a UK Portsmouth number, divide 1000 by it."
      </small>
    </label>
  </FormDialog>
}

table explain(why: Refusal) -> Str {
  :blank           => "Give the boat a handicap."
  :not_a_number    => "That handicap isn't a number. Write one such as 0.952."
  :out_of_range    => "That handicap is outside the range from 0.1 to 5."
  :too_many_places => "That handicap needs more than three decimal places. Round it to three."
}

fn put_boat(original: Boat?, name: Text, sailor: Text, factor: Handicap) -> Bool {
  club.change(deeds.saving_form("boat", original?.name, name), season => {
    id = original?.id else season.unused_id()
    color = original?.color else season.unused_color()
    season.put_boat(Boat { id, name, sailor, handicap: factor, color })
  })
}
