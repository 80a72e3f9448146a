// Keeps each family's house in step with its lines, and so with the latest vocabulary.
import ./state { State }

// The family has listed lines, and they all have this house.
spec fn is_house_of_lines(state: State, id: Text, house: Text) -> Bool {
  any code: Text { state.family_of(code) == id } and every code: Text {
    if state.items.row(code) is some(item) and item.family == id {
      item.reading.title.house == house
    }
  }
}

// A family shows the house that all of its lines have, and any other keeps what it had.
pub spec fn houses_follow_lines(before: State, after: State) -> Bool {
  every id: Text {
    every house: Text {
      if after.families.row(id) is some(family) and is_house_of_lines(after, id, house) {
        family.house == house
      }
    }
  }
    and every id: Text {
      if before.families.row(id) is some(was) and after.families.row(id) is some(family) {
        family.house == was.house
          or (family.house is some(house) and is_house_of_lines(after, id, house))
      }
    }
}

pub fn update(edit state: State) {
  claim houses_follow_lines(old state, state)
  claim every id: Text {
    state.families.row(id)?.name == (old state).families.row(id)?.name
  }

  claim state.is_edit_of(old state)

  houses = shared_houses(state)
  for id, house in houses {
    invariant every other: Text {
      if (old state).families.row(other) is some(was)
          and state.families.row(other) is some(family) {
        family.house == if _rest.has(other) { was.house } else { houses.get(other) else was.house }
      }
    }

    if state.families.get(id)?.house == house { continue }
    _ = state.families.update(id, family => { family.house = house })
  }
}

// By the id of each family whose lines all have the same house.
fn shared_houses(state: State) -> Map<Text, Text> {
  claim every id: Text {
    every house: Text {
      (result.get(id) == house) == is_house_of_lines(state, id, house)
    }
  }

  var houses = Map<Text, Text>()
  for row in state.items.all() {
    invariant every id, house in houses {
      any code: Text {
        state.family_of(code) == id and state.items.row(code)?.reading.title.house == house
      }
    }

    invariant every code: Text {
      if state.items.row(code) is some(item) and not _rest.rows_left().has(code) {
        item.reading.title.house is none or houses.has(item.family)
      }
    }

    item = row.value()
    if item.reading.title.house is some(house) { houses[item.family] = house }
  }

  for row in state.items.all() {
    invariant every id, _ in houses {
      any code: Text { state.family_of(code) == id }
    }

    invariant every id: Text {
      every house: Text {
        if is_house_of_lines(state, id, house) { houses.get(id) == house }
      }
    }

    invariant every code: Text {
      if state.items.row(code) is some(item) and not _rest.rows_left().has(code) {
        not houses.has(item.family) or houses.get(item.family) == item.reading.title.house
      }
    }

    item = row.value()
    if houses.get(item.family) != item.reading.title.house { _ = houses.swap_remove(item.family) }
  }

  houses
}
