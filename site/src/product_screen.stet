// One product, where staff add and correct its shades.
import editing { Draft }
import widgets/dialog
import ../../share/tones { Undertone }
import ../../src/catalog { CatalogProduct, CatalogShade, ShadeDetails }
import ./layout { Field, StaffArea }
import ./swatches { Dot }

view ProductScreen(id: Text) at "/catalog/{id}" in StaffArea {
  live product = await Server.catalog.product(id)
  var is_renaming = false

  <title>{@product.details.name}</title>
  <header>
    <hgroup>
      <p class="eyebrow">{@product.details.brand}</p>
      <h1>{@product.details.name}</h1>
    </hgroup>
    <button on.click={@is_renaming = true}>"Rename"</button>
  </header>
  <div class="columns">
    <section class="wide">
      <h2>"Shades"</h2>
      if @product.shades.is_empty() { <p class="empty">"This product has no shades yet."</p> }
      <ul class="list">
        for shade in @product.shades { <ShadeRow shade={shade}/> }
      </ul>
    </section>
    <section><h2>"New shade"</h2><NewShade product_id={id}/></section>
  </div>
  if @is_renaming {
    <ProductEditor product={@product} on.close={@is_renaming = false}/>
  }
}

view ShadeRow(shade: CatalogShade) {
  live details = shade.details
  var is_editing = false

  <li>
    <Dot swatch={@details.swatch}/>
    <div><b>{@details.name}</b><small>{@details.undertone.label}</small></div>
    if @details.is_retired { <span class="badge">"Retired"</span> }
    <button class="ghost small" aria-label="Edit {@details.name}" on.click={@is_editing = true}>
      "Edit"
    </button>
    if @is_editing {
      <ShadeEditor shade={shade} on.close={@is_editing = false}/>
    }
  </li>
}

view NewShade(product_id: Str) {
  var draft = Draft<ShadeDetails>.blank()

  <form
    edits={edit @draft}
    key={product_id}
    on.submit={
      _ = await Server.catalog.add_shade(product_id, form)
      form.reset()
    }
  >
    <ShadeFields shade={edit @draft}/>
    <button class="primary">"Add shade"</button>
  </form>
}

view ShadeEditor(shade: CatalogShade, on.close) {
  var draft = Draft.of(shade.details)

  <dialog.Dialog aria-label="Edit shade" on.close={on.close()}>
    <form
      edits={edit @draft}
      key={shade.id}
      on.submit={
        await Server.catalog.update_shade(shade.id, form)
        on.close()
      }
    >
      <h2>"Edit shade"</h2>
      <ShadeFields shade={edit @draft}/>
      <label><input type="checkbox" checked={edit @draft.is_retired}/>"Retired"</label>
      <p class="muted">"Nobody can pick a retired shade. Those who have it already keep it."</p>
      <SaveButtons on.cancel={on.close()}/>
    </form>
  </dialog.Dialog>
}

view ShadeFields(edit shade: Draft<ShadeDetails>) {
  <Field label="Shade name" value={edit @shade.name} required autocomplete="off"/>
  <Field label="Color" type="color" value={edit @shade.swatch}/>
  <label>
    "Undertone"
    <select value={edit @shade.undertone}>
      for undertone in Undertone.all {
        <option value={undertone.name}>{undertone.label}</option>
      }
    </select>
  </label>
}

view ProductEditor(product: CatalogProduct, on.close) {
  var draft = Draft.of(product.details)

  <dialog.Dialog aria-label="Rename product" on.close={on.close()}>
    <form
      edits={edit @draft}
      key={product.id}
      on.submit={
        await Server.catalog.update_product(product.id, form)
        on.close()
      }
    >
      <h2>"Rename product"</h2>
      <Field label="Brand" value={edit @draft.brand} required/>
      <Field label="Product name" value={edit @draft.name} required/>
      <SaveButtons on.cancel={on.close()}/>
    </form>
  </dialog.Dialog>
}

view SaveButtons(on.cancel) {
  <footer>
    <button type="button" on.click={on.cancel()}>"Cancel"</button>
    <button class="primary">"Save"</button>
  </footer>
}
