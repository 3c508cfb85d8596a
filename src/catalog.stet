// The foundations and shades that staff keep a list of.
import calls { Edit }
import unicode
import server/backend { Staff, Tx, User }
import ../share/tones { Swatch, Undertone }
import ./matching
import ./rows/likeness
import ./rows/products { Product, Shade }
import ./state { State }

pub type Name = products.Name

pub data ProductDetails { brand: Name, name: Name }

pub data ShadeDetails {
  name: Name,
  swatch: Swatch = "#c99a74",
  undertone: Undertone = :neutral,
  is_retired: Bool = false,
}

pub data CatalogShade { key id: Text, details: ShadeDetails }

// Its shades run from fair to deep.
pub data CatalogProduct { key id: Text, details: ProductDetails, shades: List<CatalogShade> }

// A shade as it's named outside the catalog. `product` begins with the brand.
pub data ShadeLabel {
  key id: Text,
  product: Text,
  name: Text,
  swatch: Swatch,
  undertone: Undertone,
}

// Gives the products in order of brand and name.
export query list(_user: User, db: State) -> List<CatalogProduct> {
  db.products.all_by(it => it.name).map(row => shown_product(db, row.key(), row.value()))
}

export query product(_user: User, db: State, id: Text) -> CatalogProduct {
  shown_product(db, id, saved_product(db, id))
}

export mutation add_product(
  _: Staff,
  edit db: State,
  edit tx: Tx,
  details: ProductDetails,
) -> Text {
  id = tx.new_id()
  save_product(edit db, id, details)
  id
}

export mutation update_product(
  _: Staff,
  edit db: State,
  id: Text,
  change: Edit<ProductDetails>,
) -> ProductDetails {
  details = change.over(product_details(saved_product(db, id)))
  save_product(edit db, id, details)
  product_details(saved_product(db, id))
}

export mutation add_shade(
  _: Staff,
  edit db: State,
  edit tx: Tx,
  product_id: Text,
  details: ShadeDetails,
) -> Text {
  _ = saved_product(db, product_id)
  id = tx.new_id()
  save_shade(edit db, id, product_id, details)
  id
}

export mutation update_shade(
  _: Staff,
  edit db: State,
  id: Text,
  change: Edit<ShadeDetails>,
) -> ShadeDetails {
  saved = saved_shade(db, id)
  details = change.over(shade_details(saved))
  save_shade(edit db, id, saved.product_id, details)
  shade_details(saved_shade(db, id))
}

pub fn label(db: State, id: Str) -> ShadeLabel {
  claim succeeds == has_label(db, id)
  claim if succeeds { result.id == id and is_label(db, result) }

  Shade { product_id, name, swatch, undertone, .. } = saved_shade(db, id)
  parent = saved_product(db, product_id)
  ShadeLabel { id, product: "{parent.brand} {parent.name}", name, swatch, undertone }
}

pub fn is_retired(db: State, shade_id: Str) -> Bool { saved_shade(db, shade_id).is_retired }

pub fn check_not_retired(db: State, shade_id: Str) {
  if is_retired(db, shade_id) { fail calls.invalid("The counter has retired that shade.") }
}

fn saved_product(db: State, id: Str) -> Product {
  db.products.get(id) else fail calls.not_found("That product isn't in the catalog.")
}

fn saved_shade(db: State, id: Str) -> Shade {
  db.shades.get(id) else fail calls.not_found("That shade isn't in the catalog.")
}

fn shown_product(db: State, id: Str, saved: Product) -> CatalogProduct {
  shades = db.shades
    .all_with_key(it => it.product, id)
    .map(row => CatalogShade { id: row.key(), details: shade_details(row.value()) })

  CatalogProduct {
    id,
    details: product_details(saved),
    shades: shades.sorted_by(shade => tones.depth(shade.details.swatch)),
  }
}

fn product_details(saved: Product) -> ProductDetails {
  ProductDetails { brand: saved.brand, name: saved.name }
}

fn shade_details(saved: Shade) -> ShadeDetails {
  Shade { name, swatch, undertone, is_retired, .. } = saved
  ShadeDetails { name, swatch, undertone, is_retired }
}

// Gives the name to save, with one space between its words. If that's all that was changed, the
// saved one stays as it is.
fn tidied(typed: Name, saved: Name?) -> Name {
  words = unicode.words(typed)
  if saved is some(name) and unicode.words(name) == words { name } else { words.join(" ") }
}

fn check_visible(name: Name, field: Str) {
  if likeness.key_of(name).is_empty() {
    fail calls.invalid("Enter a name of up to 60 characters.", field: field)
  }
}

// This and the next only test a name that's new, so a row that an earlier release saved with a
// blank or a look-alike one can still be edited.
fn save_product(edit db: State, id: Str, details: ProductDetails) {
  saved = db.products.get(id)
  row = Product {
    brand: tidied(details.brand, saved?.brand),
    name: tidied(details.name, saved?.name),
  }

  if saved != some(row) {
    check_visible(row.brand, "brand")
    check_visible(row.name, "name")
    if db.products
        .all_with_key(it => it.likeness, row.likeness_key())
        .keys()
        .any(other_id => other_id != id) {
      fail calls.invalid("That product is already in the catalog.", field: "name")
    }
  }

  db.products.put(id, row)
}

fn save_shade(edit db: State, id: Str, product_id: Str, details: ShadeDetails) {
  ShadeDetails { name, swatch, undertone, is_retired } = details
  saved = db.shades.get(id)
  row = Shade { product_id, name: tidied(name, saved?.name), swatch, undertone, is_retired }
  if saved?.product_id != product_id or saved?.name != row.name {
    check_visible(row.name, "name")
    if db.shades
        .all_with_key(it => it.likeness, row.likeness_key())
        .keys()
        .any(other_id => other_id != id) {
      fail calls.invalid("This product already has a shade with that name.", field: "name")
    }
  }

  db.shades.put(id, row)
}

// ## For proofs

// Whatever a row names is there, so a reply never fails for want of a label. `State.rules`
// has it proved that every mutation keeps this.
pub spec fn is_whole(db: State) -> Bool {
  shades_have_products = every id: Text { db.shades.row(id) is none or has_label(db, id) }
  listed_shades_exist = every id: Text {
    if db.bottles.row(id) is some(bottle) { has_label(db, bottle.shade_id) }
  }

  worn_shades_exist = every user_id: Text {
    every shade_id in matching.worn_by(db, user_id) { has_label(db, shade_id) }
  }

  asked_bottles_exist = every id: Text {
    if db.asks.row(id) is some(ask) {
      db.bottles.row(ask.bottle_id) is not none
        and if ask.offered_id is some(offered_id) { db.bottles.row(offered_id) is not none }
    }
  }

  shades_have_products and listed_shades_exist and worn_shades_exist and asked_bottles_exist
}

pub proof fn starts_whole() { claim is_whole(State {}) }

pub spec fn has_label(db: State, shade_id: Str) -> Bool {
  db.shades.row(shade_id) is some(shade) and db.products.row(shade.product_id) is not none
}

pub spec fn is_label(db: State, shown: ShadeLabel) -> Bool {
  ShadeLabel { id, product, name, swatch, undertone } = shown
  db.shades.row(id) is some(shade)
    and db.products.row(shade.product_id) is some(parent)
    and product == "{parent.brand} {parent.name}"
    and name == shade.name
    and swatch == shade.swatch
    and undertone == shade.undertone
}
