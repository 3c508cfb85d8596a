// The catalog's saved rows.
import unicode
import server/store

// A form shows the message that follows each `where`.
pub type Name = Text
  where not unicode.trim(it).is_empty() and it.char_count() <= 60,
    "Enter a name of up to 60 characters."

pub data Product { brand: Name, name: Name }

pub fn Product.name_key(self) -> (Text, Text) {
  (unicode.name_key(@brand), unicode.name_key(@name))
}

pub data ProductIndexes { name: store.Index<(Text, Text)> }

pub ProductIndexes is store.Indexes<Text, Product> {
  fn add_keys(edit self, _id: Text, product: Product) { @name.add_unique(product.name_key()) }
}
