// How a family rounds its sizes.
import server/scenarios { kill, start }
import /src/main { with_server }
import /src/samples { true_tola_vocabulary }
import ./requests { buyer, commit, family_of, join, split_off, upload }
import ./shown {
  each_family, families_at, family_beside, pieces_of, revision, size_at, stock_line, variant_sizes,
}

with scenarios

// Each line's code is its size.
fn upload_sizes(name: Str, sizes: [Str]) {
  descriptions = sizes.map(size => "{name} {size}")
  rows = List.filled_by(sizes.size, at => (sizes[at], descriptions[at][..]))
  _ = upload(rows, true_tola_vocabulary())
}

const in_ounces: [(Str, Str)] = [
  ("A", "Dior Sauvage EDT 3.3 oz"),
  ("B", "Dior Sauvage EDT 2 oz"),
  ("C", "Dior Sauvage EDT 3.4 oz"),
]

test "a family rounds its sizes, in the draft and the catalog, and a stock line doesn't" {
  with_server(() => {
    _ = upload(in_ounces, true_tola_vocabulary())
    family = family_beside("A")
    expect each_family("/families", "sizes") == ["[59.1 ml,97.6 ml,100 ml]"]
    expect variant_sizes(family)
      == ["B: 59.1 ml, 59.1000", "A: 97.6 ml, 97.6000", "C: 100 ml, 100.0000"]
    expect size_at(stock_line("A"), "choices.bottle") == "97.5926 ml, 97.5926"

    reviewed = revision()
    expect commit(reviewed).status() == 201
    kill()
    start([])
    expect families_at("/catalog") == "[{family.body}]" and family_beside("A").body == family.body
    expect upload(in_ounces, true_tola_vocabulary()).body
      == `{"added":[],"changed":[],"withdrawn":[],"held":[]}`
    expect revision() == reviewed
  })
}

test "amounts of tolas are rounded in their family, and exact in the stock list" {
  with_server(() => {
    upload_sizes("Ajmal Musk", ["1/8 tola", "1/4 tola", "1/2 tola", "1 tola", "3 tola"])
    expect each_family("/families", "sizes") == ["[1.5 ml,2.9 ml,5.8 ml,11.7 ml,35 ml]"]
    stock = buyer().get("/stock")
    expect List.filled_by(5, at => size_at(stock, "lines.{at}.choices.bottle")) == [
      "11.66 ml, 11.6600", "5.83 ml, 5.8300", "2.915 ml, 2.9150", "1.4575 ml, 1.4575",
      "34.98 ml, 34.9800",
    ]
  })
}

test "a half goes up, a whole size has no point, and a sample keeps its size" {
  with_server(() => {
    upload_sizes("Ajmal Rose Oil", ["0.75ml", "1.15ml", "1.25ml", "2.24ml", "7.5ml", "9.96ml"])
    expect each_family("/families", "sizes") == ["[0.75 ml,1.2 ml,1.3 ml,2.2 ml,7.5 ml,10 ml]"]
  })
}

test "a pack rounds what one bottle holds, and a line with no size shows none" {
  with_server(() => {
    _ = upload([("A", "Ajmal Amber 3 x 1/4 tola"), ("B", "Dior Dune EDT")], true_tola_vocabulary())
    expect variant_sizes(family_beside("A")) == ["A: 3 x 2.9 ml, 2.9000"]
    expect variant_sizes(family_beside("B")) == ["B: null, null"]
    expect each_family("/families", "sizes") == ["[3 x 2.9 ml]", "[]"]
  })
}

test "a set's pieces are rounded in its family, and linked by the sizes that were read" {
  with_server(() => {
    rows: List<(Str, Str)> = [
      ("M", "Ajmal Musk 1/4 tola"),
      ("O", "Ajmal Oud Oil {each("6ml", "5.8ml")}"),
      ("S", "Ajmal Eid Set: Musk 1/4 tola + Oud 1/2 tola"),
    ]

    _ = upload(rows, true_tola_vocabulary())
    family = family_beside("S")
    expect family.text_at("name") == "Eid Gift Set"
    expect pieces_of(family, choices: "variants.0.choices")
      == ["Musk, oil, null, 2.9 ml, M", "Oud, oil, null, 5.8 ml, not_stocked"]
    expect size_at(family, "variants.0.choices.gift_set.contents.1.bottle") == "5.8 ml, 5.8000"
    expect pieces_of(stock_line("S"))
      == ["Musk, oil, null, 2.915 ml, M", "Oud, oil, null, 5.83 ml, not_stocked"]
  })
}

test "variants that rounding would make alike show their sizes as read, until they're split" {
  with_server(() => {
    rows = [
      ("A", "Ajmal Musk 1/4 tola"),
      ("B", "Ajmal Musk Oil 2.9ml"),
      ("C", "Ajmal Musk 1/2 tola"),
      ("D", "Ajmal Musk Oil 5.83ml"),
      ("E", "Ajmal Musk EDP 2.94ml"),
    ]

    _ = upload(rows, true_tola_vocabulary())
    expect variant_sizes(family_beside("A"))
      == ["B: 2.9 ml, 2.9000", "A: 2.915 ml, 2.9150", "C: 5.8 ml, 5.8000", "E: 2.9 ml, 2.9000"]
    expect commit(revision()).status() == 201
    expect each_family("/catalog", "sizes") == ["[2.9 ml,2.915 ml,5.8 ml]"]

    family = family_of("A")
    expect variant_sizes(split_off(family, "A")) == ["A: 2.9 ml, 2.9000"]
    expect family_beside("B").json_at("sizes") == `["2.9 ml","5.8 ml"]`
    expect join(family, [family_of("A")]).json_at("sizes") == `["2.9 ml","2.915 ml","5.8 ml"]`
  })
}

test "sets that rounding would make alike show their pieces as read" {
  with_server(() => {
    rows = [
      ("S1", "Ajmal Eid Set: Musk 1/4 tola + Oud 1/2 tola"),
      ("S2", "Ajmal Eid Set: Oud 1/2 tola + Musk Oil 2.9ml"),
      ("S3", "Ajmal Eid Set: Musk 1/4 tola + Oud 1 tola"),
    ]

    _ = upload(rows, true_tola_vocabulary())
    family = family_beside("S1")
    expect List.filled_by(3, at => pieces_of(family, choices: "variants.{at}.choices")) == [
      ["Musk, oil, null, 2.915 ml, not_stocked", "Oud, oil, null, 5.83 ml, not_stocked"],
      ["Oud, oil, null, 5.83 ml, not_stocked", "Musk, oil, null, 2.9 ml, not_stocked"],
      ["Musk, oil, null, 2.9 ml, not_stocked", "Oud, oil, null, 11.7 ml, not_stocked"],
    ]
  })
}
