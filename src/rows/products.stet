// The catalog's saved rows.
import unicode
import server/store
import ../../share/tones { Swatch, Undertone }
import ./likeness

// A form shows the message that follows each `where`. An earlier release saved names with nothing
// visible, so it's catalog.stet that refuses those.
pub type Name = Text
  where not unicode.trim(it).is_empty() and it.char_count() <= 60,
    "Enter a name of up to 60 characters."

pub data Product { brand: Name, name: Name }

pub fn Product.name_key(self) -> (Text, Text) {
  (unicode.name_key(@brand), unicode.name_key(@name))
}

pub fn Product.likeness_key(self) -> (Text, Text) {
  (likeness.key_of(@brand), likeness.key_of(@name))
}

// `likeness` can't be unique, since an earlier release saved names that now count as one. So
// `State.rules` keeps out any more.
pub data ProductIndexes { name: store.Index<(Text, Text)>, likeness: store.Index<(Text, Text)> }

pub ProductIndexes is store.Indexes<Text, Product> {
  fn add_keys(edit self, _id: Text, product: Product) {
    @name.add_unique(product.name_key())
    @likeness.add(product.likeness_key())
  }
}

// A shade is retired and not deleted, since customers' lists and bottles go on naming it.
pub data Shade {
  product_id: Text,
  name: Name,
  swatch: Swatch,
  undertone: Undertone,
  is_retired: Bool,
}

pub fn Shade.name_key(self) -> (Text, Text) { (@product_id, unicode.name_key(@name)) }

pub fn Shade.likeness_key(self) -> (Text, Text) { (@product_id, likeness.key_of(@name)) }

pub data ShadeIndexes {
  product: store.Index<Text>,
  name: store.Index<(Text, Text)>,
  likeness: store.Index<(Text, Text)>,
}

pub ShadeIndexes is store.Indexes<Text, Shade> {
  fn add_keys(edit self, _id: Text, shade: Shade) {
    @product.add(shade.product_id)
    @name.add_unique(shade.name_key())
    @likeness.add(shade.likeness_key())
  }
}
