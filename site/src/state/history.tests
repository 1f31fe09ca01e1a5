type Move = change | undo | redo

test "any run of changes, Undos and Redos gives the seasons and deeds that a plain list does" (
  moves: List<Move>,
) {
  var history = History(), season = Season("Start")

  // Each change renames the season, and its deed has that name too.
  var names: List<Text> = ["Start"], at = 0
  for number, move in moves[..min(moves.size, 100)] {
    match move {
      :change => {
        history.record(Deed { name: "{number}" }, replace(edit season, Season("{number}")))
        names = names[..at + 1] + ["{number}"]
        at += 1
      }
      :undo => {
        expect history.undo(edit season)?.name == if at > 0 { some(names[at]) } else { none }
        at = max(at - 1, 0)
      }
      :redo => {
        expect history.redo(edit season)?.name == names.get(at + 1)
        at = min(at + 1, names.size - 1)
      }
    }

    expect season.name == names[at]
    expect (history.can_undo(), history.can_redo()) == (at > 0, at + 1 < names.size)
  }
}
