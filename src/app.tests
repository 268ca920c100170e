import ./grid { square_at }

// Everything happens on one row of four squares, so that buildings grow, join and split.
type Column = Int where 0 <= it < 4
type Action = lay(layout.Cover) | toggle(Fix) | undo

test "the liters that are said to be added or removed really were" (
  actions: List<(Column, Action)>,
) {
  var state = App.new()
  for (column, action) in actions {
    state.cursor = square_at(column, 0)
    match action {
      :lay(cover) => state.use_tool(:cover(cover))
      :undo => state.undo_layout()
      :toggle(fix) => {
        before = state.study.fixes().count(fix)
        state.toggle_fix(fix)
        gained = (state.study.fixes().count(fix) - before) * fix.liters
        expect liters_announced(state.message) == gained
      }
    }
  }
}

fn liters_announced(message: Str) -> Int {
  match message.replace(",", "").words().list() {
    ["Added", liters, ..] => liters.to_int() else panic("{liters} isn't a number")
    ["Removed", liters, ..] => -(liters.to_int() else panic("{liters} isn't a number"))
    else => 0
  }
}
