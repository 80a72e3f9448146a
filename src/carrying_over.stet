// Brings what earlier uploads left behind under the names that the vocabulary has now.
import ./renames { Renames }
import ./state { State }

// This can't wait for a code to return, since the old name may no longer be an alias by then.
pub fn update_former_places(edit state: State, renames: Renames) {
  claim every code: Text {
    state.former_places.row(code)
      == (old state).former_places.row(code).map(place => renames.place(place))
  }

  for code in state.former_places.keys_in(:all) {
    place = state.former_places.get(code) else panic("the code came from this table")
    renamed = renames.place(place)
    if renamed != place { state.former_places.put(code, renamed) }
  }
}
