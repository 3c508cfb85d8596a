// The staff's list of products.
import ../../src/catalog
import ./layout { Field, StaffArea }

view CatalogScreen() at "/catalog" in StaffArea {
  live products = await Server.catalog.list()

  <title>"Catalog"</title>
  <h1>"Catalog"</h1>
  <form
    class="card"
    on.submit={
      _ = await Server.catalog.add_product(form)
      form.reset()
    }
  >
    <Field label="Brand" name="brand" required/>
    <Field label="Product name" name="name" required/>
    <button class="primary">"Add product"</button>
  </form>
  <ul class="list">
    for product in @products { <li>"{product.details.brand} {product.details.name}"</li> }
  </ul>
}

view Home() at "/" in layout.Shell { <h1>"The shelf"</h1> }
