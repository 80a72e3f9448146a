// Families and stock lines, as clients see them.
import json { Json }
import ./choices { Bottle, Choices, Form, Quantity, Volume }
import ./faithful {
  choices_of, lists_sizes_of, rounded_choices_of, sizing_at, shows_bottle, shows_choices,
  shows_piece, shows_variant, shows_variants,
}
import ./links
import ./parse/gift_sets { Content }
import ./parse/reading { Gap }
import ./rounding { Sizing }
import ./state { Family, Item, State }
import ./variants { Member, Variant }

// `size` is the choice, as in "3 x 20 ml", and `ml` is what one bottle holds.
pub data BottleView { form: Form?, concentration: Text?, size: Text?, ml: Quantity? }
pub BottleView is Json { writes_null = true }

pub data PieceView {
  house: Text?,
  name: Text,
  gender: Text? = none,
  is_tester: Bool = false,
  bottle: BottleView,
  link: links.Link,
}

pub PieceView is Json { writes_null = true }

pub data SetView { stated_count: Int?, contents: List<PieceView> }

// It has either `bottle` or `gift_set`.
pub data ChoicesView { is_tester: Bool, bottle: BottleView? = none, gift_set: SetView? = none }

pub data VariantView { choices: ChoicesView, stock: List<StockView> }
pub data StockView { code: Text, description: Text }

pub data FamilyView {
  id: Text,
  house: Text?,
  name: Text,
  genders: List<Text> = [],
  sizes: List<Text>,
  concentrations: List<Text>,
  variants: List<VariantView>,
}

pub FamilyView is Json { writes_null = true }

pub data LineView {
  code: Text,
  description: Text,
  family: Text,
  house: Text?,
  name: Text,
  gender: Text?,
  choices: ChoicesView,
  unclear: List<Gap>,
}

pub LineView is Json { writes_null = true }

pub spec fn FamilyView.times_listed(self, code: Text) -> Int {
  @variants.sum(variant => variant.stock.count(line => line.code == code))
}

// Returns none if none of the family's codes is on the current list.
pub fn of_family(state: State, id: Str, family: Family) -> FamilyView? {
  claim (result is none) == every code: Text { state.family_of(code) != id }
  claim if result is some(view) {
    view.id == id and view.house == family.house and view.name == family.name
  }

  // It lists each of the family's codes once, and no other.
  claim if result is some(view) {
    every code: Text { view.times_listed(code) == Int(state.family_of(code) == id) }
  }

  claim if result is some(view) { shows_variants(state, view.variants) }
  claim if result is some(view) { lists_sizes_of(view.sizes, view.variants) }

  // It lists just the genders that its lines have.
  claim if result is some(view) {
    every gender: Text {
      view.genders.has(gender) == any code: Text {
        state.family_of(code) == id and state.items.row(code)?.reading.title.gender == gender
      }
    }
  }

  members = members_of(state, id)
  if members.is_empty() { return none }

  bottles = members.filter_map(member => member.choices.bottle())
  (shown, sizes) = variants_in(state, members)
  FamilyView {
    id,
    house: family.house,
    name: family.name,
    genders: genders_among(state, members),
    sizes,
    concentrations: Set.of(bottles.filter_map(bottle => bottle.concentration)).keys().sorted(),
    variants: shown,
  }
}

fn members_of(state: State, id: Str) -> List<Member> {
  claim every member in result {
    state.family_of(member.code) == id
      and state.items.row(member.code)?.reading.choices == member.choices
  }

  claim every code: Text {
    result.count(member => member.code == code) == Int(state.family_of(code) == id)
  }

  codes = state.codes_in(id)
  prove every code: Text { codes.count(it => it == code) == Int(codes.has(code)) }
  members = codes.map(code => Member { code, choices: state.item(code).reading.choices })
  members.sorted_by(member => variants.shelf_order(member.choices))
}

fn genders_among(state: State, members: [Member]) -> List<Text> {
  claim every gender: Text {
    result.has(gender)
      == any member in members { state.items.row(member.code)?.reading.title.gender == gender }
  }

  Set.of(members.filter_map(member => state.item(member.code).reading.title.gender)).keys().sorted()
}

data SizedVariant { variant: Variant, sizing: Sizing }

fn SizedVariant.volume(self) -> Volume? {
  rounding.sized(try @variant.choices.bottle(), @sizing).volume
}

// Returns the variants, and the sizes that they show.
fn variants_in(state: State, members: [Member]) -> (List<VariantView>, List<Text>) {
  proved require every member in members {
    state.items.row(member.code)?.reading.choices == member.choices
  }

  claim shows_variants(state, result.0) and lists_sizes_of(result.1, result.0)
  claim every code: Text {
    result.0.sum(variant => variant.stock.count(line => line.code == code))
      == members.count(member => member.code == code)
  }

  sized = with_sizings(state, variants.variants_of(members))
  shown = sized.map(it => of_variant(state, it.variant, it.sizing))
  prove every at, it in sized {
    rounded_choices_of(state, shown[at]) == rounded_of(state, it.variant)
  }

  prove every at, it in sized { sizing_at(state, shown, at) == it.sizing }
  prove every at, it in sized { shown[at].choices.bottle?.size == it.volume()?.label() }
  (shown, sizes_among(sized))
}

fn rounded_of(state: State, variant: Variant) -> Choices {
  rounding.rounded_choices(state.item(variant.codes[0]).reading)
}

fn with_sizings(state: State, grouped: [Variant]) -> List<SizedVariant> {
  claim result.map(it => it.variant) == grouped
  claim every at, it in result {
    (it.sizing is :as_read) == any other in 0..grouped.size {
      other != at and rounded_of(state, grouped[other]) == rounded_of(state, it.variant)
    }
  }

  sizings = rounding.sizings(grouped.map(variant => rounded_of(state, variant)))
  List.filled_by(grouped.size, at => SizedVariant { variant: grouped[at], sizing: sizings[at] })
}

fn sizes_among(sized: [SizedVariant]) -> List<Text> {
  claim every size: Text {
    result.has(size) == any it in sized { it.volume()?.label() == size }
  }

  volumes = sized.filter_map(it => it.volume()).sorted_by(volume => (volume.count, volume.ml))
  Set.of(volumes.map(volume => volume.label())).keys()
}

pub fn of_line(state: State, code: Str, item: Item) -> LineView {
  claim shows_choices(state, result.choices, item.reading, :as_read)

  LineView {
    code,
    description: item.description,
    family: item.family,
    house: item.reading.title.house,
    name: item.reading.title.name,
    gender: item.reading.title.gender,
    choices: of_choices(state, item, :as_read),
    unclear: item.reading.gaps(),
  }
}

fn of_variant(state: State, variant: Variant, sizing: Sizing) -> VariantView {
  proved require every code in variant.codes {
    state.items.row(code)?.reading.choices == variant.choices
  }

  claim shows_variant(state, result, sizing) and choices_of(state, result) == variant.choices
  claim result.stock.first()?.code == variant.codes.first()
  claim every code: Text {
    result.stock.count(line => line.code == code) == variant.codes.count(it => it == code)
  }

  VariantView {
    choices: of_choices(state, state.item(variant.codes[0]), sizing),
    stock: variant.codes.map(code => StockView { code, description: state.item(code).description }),
  }
}

fn of_choices(state: State, item: Item, sizing: Sizing) -> ChoicesView {
  claim shows_choices(state, result, item.reading, sizing)

  is_tester = item.reading.choices.is_tester
  match item.reading.choices.packaging {
    :bottle(bottle) => ChoicesView { is_tester, bottle: of_bottle(bottle, sizing) }
    :gift_set(gift_set) => {
      contents = item.reading.contents.map(content => of_piece(state, content, sizing))
      ChoicesView { is_tester, gift_set: SetView { stated_count: gift_set.stated_count, contents } }
    }
  }
}

fn of_piece(state: State, content: Content, sizing: Sizing) -> PieceView {
  claim shows_piece(state, result, content, sizing)

  PieceView {
    house: content.title.house,
    name: content.title.name,
    gender: content.title.gender,
    is_tester: content.is_tester,
    bottle: of_bottle(content.bottle, sizing),
    link: links.find(state, content.piece()),
  }
}

fn of_bottle(bottle: Bottle, sizing: Sizing) -> BottleView {
  claim shows_bottle(result, rounding.sized(bottle, sizing))

  Bottle { form, concentration, volume } = rounding.sized(bottle, sizing)
  BottleView { form, concentration, size: volume?.label(), ml: volume?.ml }
}
