// Reads back what the server shows in a scene, in forms that are short enough to compare.
import server/scenarios { Reply }
import /src/samples { stocked }
import ./requests { buyer, family_of, upload }

fn unquoted_at(reply: Reply, path: Str) -> Text { reply.json_at(path).replace(`"`, "") }

pub fn stock_line(code: Str) -> Reply { buyer().get("/stock/{code}") }

// Uploads a line with the code X, beside those that are `stocked`, and returns how it's shown.
pub fn shown_line(description: Str) -> Reply {
  _ = upload(stocked + [("X", description)])
  stock_line("X")
}

// Each unclear line's code and what it leaves unclear, as in "A [house]".
pub fn unclear_lines() -> List<Text> {
  page = buyer().get("/stock?unclear=true")
  List.filled_by(page.int_at("lines.size"), at => {
    "{page.text_at("lines.{at}.code")} {unquoted_at(page, "lines.{at}.unclear")}"
  })
}

// The `size` and `ml` of the bottle at `path`.
pub fn size_at(reply: Reply, path: Str) -> Text {
  "{unquoted_at(reply, "{path}.size")}, {reply.json_at("{path}.ml")}"
}

const name_and_bottle: [Str] = ["name", "bottle.form", "bottle.concentration", "bottle.size"]
pub const name_and_gender: [Str] = ["name", "gender"]

// Some `fields` of each piece of the set at `choices`, and its link's code or else its status.
pub fn pieces_of(
  reply: Reply,
  fields: [Str] = name_and_bottle,
  choices: Str = "choices",
) -> List<Text> {
  List.filled_by(reply.int_at("{choices}.gift_set.contents.size"), at => {
    piece = "{choices}.gift_set.contents.{at}"
    is_linked = reply.text_at("{piece}.link.status") == "linked"
    link = reply.text_at("{piece}.link.{if is_linked { "code" } else { "status" }}")
    "{fields.map(field => unquoted_at(reply, "{piece}.{field}")).join(", ")}, {link}"
  })
}

pub fn family_beside(code: Str) -> Reply { buyer().get("/families/{family_of(code)}") }

// The name of the code's family, and the gender of its line.
pub fn placed(code: Str) -> Text {
  "{family_beside(code).text_at("name")}, {unquoted_at(stock_line(code), "gender")}"
}

// The codes of each variant in the family of `code`, as in "A=B", sorted.
pub fn variants_beside(code: Str) -> List<Text> {
  family = family_beside(code)
  variants = List.filled_by(family.int_at("variants.size"), at => {
    stock = "variants.{at}.stock"
    List.filled_by(family.int_at("{stock}.size"), n => family.text_at("{stock}.{n}.code")).join("=")
  })

  variants.sorted()
}

// Each variant's first code, and its `size` and `ml`.
pub fn variant_sizes(family: Reply) -> List<Text> {
  List.filled_by(family.int_at("variants.size"), at => {
    "{family.text_at("variants.{at}.stock.0.code")}: {size_at(family, "variants.{at}.choices.bottle")}"
  })
}

pub fn revision() -> Int { buyer().get("/families").int_at("revision") }

pub fn families_at(path: Str) -> Text { buyer().get(path).json_at("families") }

// One field of each family in the draft or the catalog, in order.
pub fn each_family(path: Str, field: Str) -> List<Text> {
  page = buyer().get(path)
  List.filled_by(page.int_at("families.size"), at => unquoted_at(page, "families.{at}.{field}"))
}
