part of review

proof fn joining_keeps_validity(before: State, after: State, kept: Text, all: [Text]) {
  require is_valid(before), is_joined(before, after, kept, all), all.has(kept)
  require every id in all { has_codes(before, id) }
  require not has_lookalikes(before, all)
  claim is_valid(after)

  prove every code: Text {
    if before.pins.row(code) is not none { after.pins.row(code) is not none }
  }

  // A family that's kept for one code has no other, so joining it pins that code.
  prove every apart: Product {
    every code: Text {
      if apart.is_apart_for(code)
          and after.pins.row(code) is none
          and before.homes.row(apart) is some(id) {
        every other: Text { before.family_of(other) != id or other == code }
      }
    }
  }

  prove has_sound_routing(after)
}
