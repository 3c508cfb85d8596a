// Where a customer records the shades that suit them.
import icons { Icon }
import ../../src/catalog { CatalogProduct, CatalogShade, ShadeLabel }
import ../../src/my_shades
import ./layout { Shell }
import ./names { full_name, full_name_in, product_name }
import ./searching { matches }
import ./swatches { Dot }

view MyShades(edit search: Text = "") at "/my-shades" in Shell {
  live worn = await Server.my_shades.list()
  live products = await Server.catalog.list()
  live worn_ids = @worn.map(shade => shade.id)
  live found = @products.map(it => narrowed(it, @search)).filter(it => not it.shades.is_empty())

  <title>"My shades"</title>
  <header>
    <hgroup>
      <h1>"My shades"</h1>
      <p>"Only you can see this list. Other people just see counts."</p>
    </hgroup>
    <a class="button primary" href="/">"See my matches"</a>
  </header>
  <div class="tray">
    if @worn.is_empty() {
      <p class="muted">"Tap each shade below that suits you. One is enough to start matching."</p>
    } else {
      <ul class="worn" aria-label="Shades that I wear">
        for shade in @worn { <WornShade shade={shade}/> }
      </ul>
    }
  </div>
  <section>
    <header>
      <h2>"Which ones suit you?"</h2>
      <input
        type="search"
        aria-label="Search"
        placeholder="Brand, product or shade"
        value={edit @search}
      />
    </header>
    if @found.is_empty() {
      <p class="empty">"No shades found. The counter's staff can add yours to the catalog."</p>
    }
    for product in @found { <ProductShades product={product} worn_ids={@worn_ids}/> }
  </section>
}

// Keeps the shades that can be picked and that match the search.
fn narrowed(product: CatalogProduct, search: Str) -> CatalogProduct {
  shades = product.shades.filter(
    shade => not shade.details.is_retired and matches(full_name_in(product, shade), search)
  )
  CatalogProduct { ..product, shades }
}

view WornShade(shade: ShadeLabel) {
  <li>
    <Dot swatch={shade.swatch}/>
    <div><b>{shade.name}</b><small class="muted">{shade.product}</small></div>
    <button
      class="ghost icon small"
      aria-label="Remove {full_name(shade)}"
      on.click={await Server.my_shades.set_worn(shade.id, false)}
    >
      <Icon name={icons.x}/>
    </button>
  </li>
}

view ProductShades(product: CatalogProduct, worn_ids: [Text]) {
  <div class="product">
    <div><p class="eyebrow">{product.details.brand}</p><h3>{product.details.name}</h3></div>
    <div class="tiles" role="group" aria-label={product_name(product)}>
      for shade in product.shades {
        <ShadeTile
          shade={shade}
          label={full_name_in(product, shade)}
          is_saved={worn_ids.has(shade.id)}
        />
      }
    </div>
  </div>
}

view ShadeTile(shade: CatalogShade, label: Str, is_saved: Bool) {
  // A tap shows at once, and goes back if the server refuses it.
  live is_worn = Server.my_shades.set_worn.pending_for(shade.id)?.is_worn else is_saved

  <button
    class="plain tile"
    aria-label={label}
    aria-pressed={@is_worn}
    on.click={Server.my_shades.set_worn(shade.id, not @is_worn)}
  >
    <Dot swatch={shade.details.swatch}/>
    if @is_worn { <span class="tick"><Icon name={icons.check}/></span> }
    <span>{shade.details.name}</span>
    <small class="muted">{shade.details.undertone.label}</small>
  </button>
}
