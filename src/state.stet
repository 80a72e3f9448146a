// The stored data, and the rules that every change to it has to pass.
import bytes
import sha256
import text_search
import server/saved_state { Tx }
import server/store
import ./catalog { Commit }
import ./choices { Bottle, Choices, Fragrance, Volume }
import ./parse/reading { Reading }
import ./roles
import ./validity { is_valid }
import ./views { FamilyView }

// A code on the current stock list. It names its family, so it can't be in two.
pub data Item { description: Text, reading: Reading, family: Text }

// The family that a code is in, and the line that it has there. Earlier releases saved just its
// choices.
pub data Place {
  family: Text,
  choices: Choices,
  description: Text? = none,
  product: Product? = none,
}

pub fn Item.place(self) -> Place {
  Place {
    family: @family,
    choices: @reading.choices,
    description: @description,
    product: product_of(@reading),
  }
}

pub data Family { house: Text?, name: Text }

pub fn Family.sort_key(self) -> (Text, Text) {
  (text_search.fold(@house else ""), text_search.fold(@name))
}

pub fn family_named_for(reading: Reading) -> Family {
  suffix = if reading.choices.is_set() { " Gift Set" } else { "" }
  Family { house: reading.title.house, name: reading.title.name + suffix }
}

// Lines with the same product are proposed as one family. `kind` is "bottles" or "gift sets", or
// else comes from `apart_product`. It's text because a product is the key of `homes`, and a table's
// key can't hold a variant.
pub data Product { house: Text, name: Text, kind: Text }
pub Product is Ordered

pub fn product_of(reading: Reading) -> Product {
  kind = if reading.choices.is_set() { "gift sets" } else { "bottles" }
  Product { house: reading.title.fragrance.house, name: reading.title.fragrance.name, kind }
}

// Lines are one product just when they have the same fragrance, and are both sets or neither.
pub proof fn products_go_by_fragrance(a: Reading, b: Reading) {
  claim (product_of(a) == product_of(b))
    == (a.title.fragrance == b.title.fragrance
      and (a.choices.packaging is :gift_set(_)) == (b.choices.packaging is :gift_set(_)))
}

// The product that a line has once it's set apart. It holds the line's code, so that no other line
// is sent to its family. Saved keys begin with "only ", so another word would need a migration.
pub fn apart_product(code: Str, reading: Reading) -> Product {
  Product { ..product_of(reading), kind: "only {code}" }
}

// The product is that of a line which has been set apart, and has this code.
pub spec fn Product.is_apart_for(self, code: Text) -> Bool { @kind == "only {code}" }

// The code, if this is the product of a line that's been set apart.
pub fn Product.apart_code(self) -> Text? {
  claim every code: Text { (result == code) == @is_apart_for(code) }

  @kind.strip_prefix("only ")
}

// Two lines whose choices are the same, but not definite. In one family they would be taken for
// duplicates, though one may be an oil and the other a spray.
pub data Lookalikes { first: Text, second: Text }

pub type State {
  pub items: store.Table<Text, Item, store.InMemory, ItemIndexes> = store.Table(),  // by code

  // By id. A family whose codes are all withdrawn is kept, with its id and name, for their return.
  pub families: store.Table<Text, Family, store.InMemory, FamilyIndexes> = store.Table(),

  // The id of the family that each product's lines go to.
  pub homes: store.Table<Product, Text> = store.Table(),

  // The id of the family that a merchandiser put each code in. A withdrawn code keeps its pin.
  pub pins: store.Table<Text, Text> = store.Table(),

  // Where each code that is pinned, or has ever been set apart, was when it was last withdrawn or
  // read differently. former_places.stet keeps this, and says what it's for.
  pub former_places: store.Table<Text, Place> = store.Table(),

  // The items and the families are the draft, and this counts the changes to them.
  pub revision: Int = 0,

  // The draft's families as they were at the last commit, by their place in the catalog.
  pub catalog: store.Table<Int, FamilyView> = store.Table(),
  pub last_commit: Commit? = none,
}

pub State is store.Tables

pub const database = saved_state.Database<State>.new()

// A house, name, size, form, concentration and family. The bottles with one key are one variant.
pub type ShelfKey = (Text, Text, Int, Text, (Int, Text), Text)

// Only the bottles that a set may hold are on the shelf.
pub fn Item.shelf_key(self) -> ShelfKey? {
  Bottle { form, concentration, volume } = try @reading.choices.bottle()
  Volume { ml, count } = try volume
  if @reading.choices.is_tester or count > 1 { return none }
  Fragrance { house, name } = @reading.title.fragrance
  (house, name, ml.units, form?.name else "", concentration_key(concentration), @family)
}

pub fn concentration_key(concentration: Text?) -> (Int, Text) {
  if concentration is some(name) { (1, name) } else { (0, "") }
}

pub data ItemIndexes {
  family: store.Index<Text>,
  lookalike: store.Index<(Text, [u8; 32])>,

  shelf: store.Index<ShelfKey>,
}

ItemIndexes is store.Indexes<Text, Item> {
  fn add_keys(edit self, _code: Text, item: Item) {
    @family.add(item.family)

    // The store refuses any change that puts lookalikes in one family.
    choices = item.reading.choices
    if not choices.is_definite() {
      @lookalike.add_unique((item.family, sha256.sha256(bytes.encode(choices))))
    }

    if item.shelf_key() is some(key) { @shelf.add(key) }
  }
}

pub data FamilyIndexes { name: store.Index<(Text, Text)> }

FamilyIndexes is store.Indexes<Text, Family> {
  fn add_keys(edit self, _id: Text, family: Family) { @name.add(family.sort_key()) }
}

pub fn State.item(self, code: Str) -> Item {
  @items.get(code) else panic("the code came from this table")
}

// A listed code's place, or else the one that was saved when it was withdrawn.
pub fn State.last_place(self, code: Str) -> Place? {
  @items.get(code)?.place() else @former_places.get(code)
}

// It's none if the code isn't on the list.
pub spec fn State.family_of(self, code: Text) -> Text? { @items.row(code)?.family }

// The draft's tables were edited and not replaced, so `add_to_change` sees each change to them.
pub spec fn State.is_edit_of(self, before: State) -> Bool {
  @items.has_same_origin(before.items) and @families.has_same_origin(before.families)
}

pub spec fn State.look_alike(self, a: Text, b: Text) -> Bool {
  (some(first), some(second)) = (@items.row(a), @items.row(b)) else return false
  a != b
    and first.reading.choices == second.reading.choices
    and not first.reading.choices.is_definite()
}

pub fn State.codes_in(self, family: Str) -> List<Text> {
  claim every code: Text { result.has(code) == (@family_of(code) == family) }
  claim result.all_distinct(it => it)

  @items.all_with_key(it => it.family, family).keys()
}

pub State is saved_state.Stored {
  fn add_to_change(before: State, edit after: State, edit _tx: Tx) {
    is_same_draft = after.items.all_changes(before.items, (_, was, now) => was == now)
      and after.families.all_changes(before.families, (_, was, now) => was == now)

    if not is_same_draft { after.revision += 1 }
  }

  fn rules(before: State, after: State, edit tx: Tx) {
    // A new table won't compile until it's listed here.
    State {
      items,
      families,
      homes: _,
      pins,
      former_places: _,
      revision,
      catalog: committed,
      last_commit,
    } = after

    has_family = items.all_new_values(before.items, item => item.family, id => families.has(id))
      and families.all_changes(before.families, (id, _, _) => {
        families.has(id) or items.count_by(it => it.family, id) == 0
      })

    tx.guard_rule("every stock code has a family", has_family)

    may_pin =
      pins.all_changes(before.pins, (_, was, now) => was == now or tx.role >= roles.merchandiser)
    tx.guard_rule("only a merchandiser changes a pin", may_pin)

    obeys_pins = items.all_changes(before.items, (code, _, _) => after.obeys_pin(code))
      and pins.all_changes(before.pins, (code, _, _) => after.obeys_pin(code))

    tx.guard_rule("a pinned code is in the family that it's pinned to", obeys_pins)

    keeps_catalog = last_commit == before.last_commit
      and committed.all_changes(before.catalog, (_, was, now) => was == now)
    is_commit = tx.role >= roles.merchandiser
      and last_commit is some(commit)
      and (commit.revision, commit.by, commit.at) == (revision, tx.user_id, tx.now)
    tx.guard_rule(
      "the catalog changes only when a merchandiser commits the draft",
      keeps_catalog or is_commit,
    )

    // A commit's snapshot is taken before its change starts, so no proof ties the two together.
    tx.guard_rule(
      "a commit has each code once, in its family",
      keeps_catalog or after.has_each_code_in_catalog(),
    )

    // These are proved for every route.
    if not tx.skips_proof {
      proved require if is_valid(before) { is_valid(after) }

      // No two drafts have the same revision, so a commit that names one gets what was reviewed.
      proved require revision > before.revision
        or (revision == before.revision and has_same_draft(before, after))
    }
  }
}

spec fn has_same_draft(a: State, b: State) -> Bool {
  every code: Text { a.items.row(code) == b.items.row(code) }
    and every id: Text { a.families.row(id) == b.families.row(id) }
}

fn State.has_each_code_in_catalog(self) -> Bool {
  var seen = Set<Text>()
  for row in @catalog.all() {
    family = row.value()
    for line in family.variants.flat_map(variant => variant.stock) {
      if @items.get(line.code)?.family != family.id or seen.has(line.code) { return false }
      seen.add(line.code)
    }
  }

  seen.size == @items.size()
}

fn State.obeys_pin(self, code: Str) -> Bool {
  (some(item), some(pin)) = (@items.get(code), @pins.get(code)) else return true
  item.family == pin
}
