import test_tabs { css }
import server/scenarios
import ./account { joined, signed_in }
import ./main { play }

with scenarios, test_tabs

test "staff add products, which are listed by brand, and can't add one twice" {
  play(() => {
    tab = signed_in("admin").open_tab("/catalog")
    for (brand, name) in [("Nuvo", "Matte"), ("aurelle", "Silk"), ("NUVO ", "matte")] {
      tab.type("Brand", brand)
      tab.type("Product name", name)
      tab.click("Add product")
    }

    expect tab.is_visible("That product is already in the catalog.")
    expect tab.texts(css("main li")) == ["aurelle Silk", "Nuvo Matte"]
  })
}

test "a customer can't change the catalog" {
  play(() => {
    adding = Server.catalog.add_product(ProductDetails { brand: "Nuvo", name: "Matte" })
    expect joined("ann").send(adding) fails e and e.kind is :forbidden
  })
}
