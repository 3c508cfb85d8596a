// The catalog's saved rows.
import unicode
import server/store
import ../../share/tones { Swatch, Undertone }

// A form shows the message that follows each `where`.
pub type Name = Text
  where not unicode.trim(it).is_empty() and it.char_count() <= 60,
    "Enter a name of up to 60 characters."

pub data Product { brand: Name, name: Name }

pub fn Product.name_key(self) -> (Text, Text) {
  (unicode.name_key(@brand), unicode.name_key(@name))
}

pub data ProductIndexes { name: store.Index<(Text, Text)> }

pub ProductIndexes is store.Indexes<Text, Product> {
  fn add_keys(edit self, _id: Text, product: Product) { @name.add_unique(product.name_key()) }
}

// A shade is retired and not deleted, since customers' lists and bottles go on naming it.
pub data Shade {
  product_id: Text,
  name: Name,
  swatch: Swatch,
  undertone: Undertone,
  is_retired: Bool,
}

pub fn Shade.name_key(self) -> (Text, Text) { (@product_id, unicode.name_key(@name)) }

pub data ShadeIndexes { product: store.Index<Text>, name: store.Index<(Text, Text)> }

pub ShadeIndexes is store.Indexes<Text, Shade> {
  fn add_keys(edit self, _id: Text, shade: Shade) {
    @product.add(shade.product_id)
    @name.add_unique(shade.name_key())
  }
}
