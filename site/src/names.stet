// How the page names a product and a shade.
import ../../src/catalog { CatalogProduct, CatalogShade, ShadeLabel }

// As in "Nuvo Skin 3N".
pub fn full_name(shade: ShadeLabel) -> Text { "{shade.product} {shade.name}" }

// The same, for a shade that comes with its product in the catalog.
pub fn full_name_in(product: CatalogProduct, shade: CatalogShade) -> Text {
  "{product_name(product)} {shade.details.name}"
}

pub fn product_name(product: CatalogProduct) -> Text {
  "{product.details.brand} {product.details.name}"
}
