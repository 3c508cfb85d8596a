// The dialog that lists a bottle.
import widgets/combobox { Option }
import widgets/dialog
import widgets/toasts
import ../../src/catalog { CatalogProduct }
import ../../src/my_bottles
import ./names { full_name_in }
import ./searching { matches }

pub view NewBottle(products: [CatalogProduct], on.close) {
  var search = ""

  <dialog.Dialog aria-label="List a bottle" on.close={on.close()}>
    // allow(unchecked-edit): The form only adds a bottle, and the catalog just supplies its options.
    <form
      on.submit={
        _ = await Server.my_bottles.add(form)
        toasts.show("Your bottle is on the shelf.", kind: :success)
        on.close()
      }
    >
      <h2>"List a bottle"</h2>
      <div class="stack tight">
        <label for="bottle-shade">"Shade"</label>
        <combobox.SearchableSelect
          id="bottle-shade"
          name="shade_id"
          placeholder="Type a brand, product or shade"
          required
          mode={:auto_highlight}
          options={shade_options(products, @search)}
          no_options="No such shade. The counter's staff can add it."
          on.search={@search = value}
        />
      </div>
      <label>
        "Note (optional)"
        <textarea name="note" placeholder="30 ml, still in its box"></textarea>
      </label>
      <label>
        <input type="checkbox" name="is_sealed"/>"It's unopened, and the seal is intact"
      </label>
      <p class="muted">"Other customers see the shade and your note, but never your name."</p>
      <footer>
        <button type="button" on.click={on.close()}>"Cancel"</button>
        <button class="primary">"Put it on the shelf"</button>
      </footer>
    </form>
  </dialog.Dialog>
}

// The list draws every option that it's given, so this stops at a hundred.
fn shade_options(products: [CatalogProduct], search: Str) -> List<Option> {
  var options = List<Option>()
  for product in products {
    for shade in product.shades {
      label = full_name_in(product, shade)
      if not shade.details.is_retired and matches(label, search) {
        options.push(Option { value: shade.id, label })
      }
    }
  }

  options.truncate(100)
  options
}
