// The foundations that staff keep a list of.
import calls
import server/backend { Staff, Tx, User }
import ./rows/products { Product }
import ./state { State }

pub type Name = products.Name

pub data ProductDetails { brand: Name, name: Name }
pub data CatalogProduct { key id: Text, details: ProductDetails }

// Gives the products in order of brand and name.
export query list(_user: User, db: State) -> List<CatalogProduct> {
  db.products.all_by(it => it.name).map(row => shown_product(row.key(), row.value()))
}

fn shown_product(id: Str, product: Product) -> CatalogProduct {
  CatalogProduct { id, details: ProductDetails { brand: product.brand, name: product.name } }
}

export mutation add_product(
  _: Staff,
  edit db: State,
  edit tx: Tx,
  details: ProductDetails,
) -> Text {
  id = tx.new_id()
  save_product(edit db, id, details)
  id
}

fn save_product(edit db: State, id: Str, details: ProductDetails) {
  product = Product { brand: details.brand, name: details.name }
  if db.products.find(it => it.name, product.name_key()) is some((other_id, _)) and other_id != id {
    fail calls.invalid("That product is already in the catalog.", field: "name")
  }

  db.products.put(id, product)
}
