// Sorts a family's stock codes into variants.
import ./choices { BottleOrder, Choices }

pub data Member { code: Text, choices: Choices }

// A variant has several codes if they are duplicates.
pub data Variant { choices: Choices, codes: List<Text> }

pub fn variants_of(members: [Member]) -> List<Variant> {
  // No two variants have identical choices.
  claim every i in 0..result.size {
    every j in 0..i { result[i].choices != result[j].choices }
  }

  // Each code is in the variant with its own choices, and a variant has no other codes.
  claim every member in members {
    any variant in result {
      variant.choices == member.choices and variant.codes.has(member.code)
    }
  }

  claim every variant in result {
    every code in variant.codes {
      any member in members { member.code == code and member.choices == variant.choices }
    }
  }

  // No variant is empty, and no code is lost or repeated.
  claim every variant in result { variant.codes.size > 0 }
  claim every code: Text {
    result.sum(variant => variant.codes.count(it => it == code))
      == members.count(member => member.code == code)
  }

  claim result.sum(variant => variant.codes.size) == members.size

  var codes = Map<Choices, List<Text>>()
  for member in members { codes.get_or_insert(member.choices, []).push(member.code) }
  codes.map((choices, same) => Variant { choices, codes: same })
}

// Bottles for sale come first, then testers, and then sets.
pub fn shelf_order(choices: Choices) -> (Bool, Bool, BottleOrder) {
  (choices.is_set(), choices.is_tester, choices.bottle()?.sort_key() else ("", "", 0, 0))
}
