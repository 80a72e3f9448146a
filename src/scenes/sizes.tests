// Reading sizes, from plain amounts to those that can't be settled.
import server/scenarios
import /src/main { with_server }
import /src/samples { gift_set, gulf_vocabulary, listed, stocked }
import ./requests { family_of, upload }
import ./shown {
  each_family, family_beside, pieces_of, shown_line, size_at, stock_line, unclear_lines,
  variants_beside,
}

with scenarios

test "a tola's amounts are variants of one family, however they're written" {
  with_server(() => {
    _ = upload(
      stocked + [
        ("Q1", "Ajmal Musk 1/4th tola"),
        ("Q2", "Ajmal Musk 1 / 4 tola"),
        ("Q3", "Ajmal Musk tola (1/4)"),
        ("T1", "Ajmal Musk half a tola"),
        ("T2", "Ajmal Musk three quarter tola"),
        ("T3", "Ajmal Musk tola"),
        ("T4", "Ajmal Musk تولة ونصف"),
        ("T5", "Ajmal Musk two tola"),
      ]
    )

    family = family_beside("M1")
    expect family.json_at("sizes") == `["3 ml","6 ml","9 ml","12 ml","18 ml","24 ml"]`
    expect family.int_at("variants.size") == 6 and family.int_at("variants.0.stock.size") == 4
    for at in 1..=5 {
      expect family.text_at("variants.{at}.stock.0.code") == "T{at}"
    }
  })
}

test "a tola's amount is read in a set's pieces" {
  with_server(() => {
    expect pieces_of(shown_line("Ajmal Eid Set: Musk 1/4th tola with Rose half a tola"))
      == ["Musk, oil, null, 3 ml, M1", "Rose, oil, null, 6 ml, not_stocked"]
  })
}

test "a size that starts with a decimal point keeps it" {
  with_server(() => {
    description = each("Ajmal Musk-.25 tola", "Ajmal Musk\u{a0}.25 tola", "Ajmal Musk ٫٢٥ تولة")
    expect shown_line(description).text_at("choices.bottle.size") == "3 ml"
  })
}

test "a backslash makes a fraction, and an asterisk makes a pack" {
  with_server(() => {
    _ = upload([
      ("M1", "Ajmal Musk 1/4 tola"),
      ("M2", `Ajmal Musk 1\4 tola`),
      ("M3", `Ajmal Musk 1 1\2 tola`),
      ("P1", "Dior Sauvage EDT 3*20ml"),
      ("P2", "Dior Sauvage EDT 20ml * 3"),
      ("P3", "Dior Sauvage EDT 3x20ml"),
      ("B1", "Dior Sauvage EDT 100ml*"),
    ])

    expect variants_beside("M1") == ["M1=M2", "M3"]
    expect variants_beside("P1") == ["B1", "P1=P2=P3"]
    expect ["M2", "M3", "P1", "B1"].map(code => stock_line(code).text_at("choices.bottle.size"))
      == ["3 ml", "18 ml", "3 x 20 ml", "100 ml"]
  })
}

test "a size in two units goes by the one that the vocabulary lists first" {
  with_server(() => {
    rows = [("A", "Dior Sauvage EDT 100ml / 3.3oz")]
    _ = upload(rows)
    id = family_of("A")
    expect size_at(stock_line("A"), "choices.bottle") == "100 ml, 100.0000"

    var reversed = gulf_vocabulary()
    reversed.units.reverse()
    expect upload(rows, reversed).json_at("changed") == `["A"]`
    expect size_at(stock_line("A"), "choices.bottle") == "97.5926 ml, 97.5926"
    expect family_of("A") == id and family_beside("A").json_at("sizes") == `["97.6 ml"]`
  })
}

test "a number stays in the name if the size has its own amount" {
  with_server(() => {
    (description, name, size) = each(
      ("Ajmal Mukhallat 2000 1/2 tola", "Mukhallat 2000", "6 ml"),
      ("D&G The One 75ml EDP", "The One", "75 ml"),
    )

    line = shown_line(description)
    expect line.text_at("name") == name and line.text_at("choices.bottle.size") == size
  })
}

test "a whole number before \"and a half\" neither stops the upload nor is lost" {
  with_server(() => {
    (description, name, size) = each(
      ("Ajmal Oud 000 and 1/2 tola", "Oud 000 and", "6 ml"),
      ("Ajmal Musk ٥ تولة ونصف", "Musk", "66 ml"),
    )

    line = shown_line(description)
    expect line.text_at("name") == name and line.text_at("choices.bottle.size") == size
  })
}

test "a grade that's set off from its size isn't counted as tolas" {
  with_server(() => {
    _ = upload([
      ("A", "Ajmal Oud Grade 1 - 1/4 tola"),
      ("B", "Ajmal Oud Grade 1 [1/4 tola]"),
      ("C", "Ajmal Oud Grade 1 | ¼ tola"),
      ("D", "Ajmal Oud Grade 1 - quarter tola"),
      ("E", "Ajmal Oud Grade 2- 1/4 tola"),
      ("F", "Ajmal Mukhallat 2000 - tola"),
      ("G", "Ajmal Oud 1-1/2 tola"),
      ("H", "Ajmal Musk 2-tola"),
      ("I", "Ajmal Musk 1/4 - tola"),
    ])

    expect each_family("/families", "name")
      == ["Mukhallat 2000", "Musk", "Oud", "Oud Grade 1", "Oud Grade 2"]
    expect each_family("/families", "sizes")
      == ["[]", "[3 ml,24 ml]", "[18 ml]", "[3 ml]", "[3 ml]"]
    expect variants_beside("A") == ["A=B=C=D"] and unclear_lines() == ["F [size]"]
  })
}

test "a tola whose amount has strayed into the name is unclear" {
  with_server(() => {
    line = shown_line("Ajmal Musk 1/4 CPO tola")
    expect line.json_at("choices.bottle.size") == "null" and line.json_at("unclear") == `["size"]`
  })
}

test "a tola after a number word that isn't read is unclear" {
  with_server(() => {
    line = shown_line("Ajmal Musk {each("ثلث تولة", "ثلاثة أرباع تولة", "fifteen tola")}")
    expect line.json_at("choices.bottle.size") == "null" and line.json_at("unclear") == `["size"]`
  })
}

test "a size that can't be settled is left out, and listed as unclear" {
  with_server(() => {
    for (description, path) in [
      ("Dior Sauvage EDT 100+10ml", "bottle"),
      ("Chanel EDP No 5,100ml", "bottle"),
      ("Dior Sauvage EDT 1 / 2 oz", "bottle"),
      ("Dior Sauvage Set EDT 100+10ml", "gift_set.contents.1.bottle"),
      ("Dior Sauvage Set EDT 100ml Gel 100ml", "gift_set.contents.0.bottle"),
    ] {
      line = shown_line(description)
      expect line.json_at("choices.{path}.size") == "null" and line.json_at("unclear") == `["size"]`
    }
  })
}

test "a size that only resembles an unsettled one is clear" {
  with_server(() => {
    for (description, name, size) in [
      ("Chanel EDP No 5, 100ml", "No 5", "100 ml"),
      ("Chanel EDP No 5 / 100ml", "No 5", "100 ml"),
      ("Ajmal Musk CPO 1,000ml", "Musk", "1000 ml"),
      ("Ajmal Musk 1 / 2 tola", "Musk", "6 ml"),
    ] {
      line = shown_line(description)
      expect line.text_at("name") == name and line.text_at("choices.bottle.size") == size
      expect line.json_at("unclear") == "[]"
    }

    line = shown_line("Dior Sauvage Set EDT 100ml 3.4oz + 10ml")
    expect pieces_of(line).size == 2 and line.json_at("unclear") == "[]"
  })
}
