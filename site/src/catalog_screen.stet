// The staff's table of products.
import fields
import icons { Icon }
import router
import extra/data_table
import widgets/dialog
import ../../share/tones { Swatch }
import ../../src/catalog { CatalogProduct }
import ./layout { Field, StaffArea }
import ./swatches { Dot }

data ProductRow { id: Text, name: Text, brand: Text, shade_count: Int, range: List<Swatch> }

ProductRow is fields.Fields

fn ProductRow.new(product: CatalogProduct) -> ProductRow {
  in_use = product.shades.filter(shade => not shade.details.is_retired)
  ProductRow {
    id: product.id,
    name: product.details.name,
    brand: product.details.brand,
    shade_count: in_use.size,
    range: in_use.map(shade => shade.details.swatch),
  }
}

view CatalogScreen() at "/catalog" in StaffArea {
  live products = await Server.catalog.list()
  live columns = [
    data_table.column("name", "Product"),
    data_table.column("brand", "Brand"),
    data_table.column("swatches", "Range", cell_class: "wrap", has_data: false),
    data_table.column("shade_count", "Shades"),
  ]
  live table = data_table.table(
    @products.map(it => ProductRow(it)),
    row => row.id,
    @columns,
    default_sort: "brand",
  )
  var is_adding = false

  <title>"Catalog"</title>
  <header>
    <hgroup>
      <h1>"Catalog"</h1>
      <p>"Customers choose their shades and their bottles from this list."</p>
    </hgroup>
    <button class="primary" on.click={@is_adding = true}>
      <Icon name={icons.plus}/>"New product"
    </button>
  </header>
  <data_table.Search table={@table}/>
  <data_table.Table
    table={@table}
    label="Products"
    empty="Add the first foundation to open the swap."
  >
    view cell(row, field) {
      match field {
        "name" => <a class="row-link" href="/catalog/{row.id}">{row.name}</a>
        "swatches" => <span class="range">
          for i, swatch in row.range key i { <Dot swatch={swatch}/> }
        </span>
        else => "{@table.cell_text(row, field)}"
      }
    }
  </data_table.Table>
  <data_table.Footer table={@table}/>
  if @is_adding { <NewProduct on.close={@is_adding = false}/> }
}

view NewProduct(on.close) {
  <dialog.Dialog aria-label="New product" on.close={on.close()}>
    <form
      on.submit={
        id = await Server.catalog.add_product(form)
        router.push("/catalog/{id}")
      }
    >
      <h2>"New product"</h2>
      <Field label="Brand" name="brand" required/>
      <Field label="Product name" name="name" required/>
      <footer>
        <button type="button" on.click={on.close()}>"Cancel"</button>
        <button class="primary">"Add product"</button>
      </footer>
    </form>
  </dialog.Dialog>
}
