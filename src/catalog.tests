import test_tabs { css }
import server/scenarios
import ./main { play }
import ./helpers/accounts { joined, signed_in }
import ./helpers/cast { stock_catalog }

with scenarios, test_tabs

test "staff add a product and its shades, which run from fair to deep" {
  play(() => {
    tab = signed_in("admin").open_tab("/catalog")
    expect tab.is_visible("Add the first foundation to open the swap.")
    tab.click("New product")
    tab.type("Brand", "Nuvo")
    tab.type("Product name", "Matte")
    tab.click("Add product")
    for (name, swatch) in [("Cocoa", "#6b4029"), ("Dune", "#e0b894"), ("cocoa ", "#000000")] {
      tab.type("Shade name", name)
      tab.type("Color", swatch)
      tab.type("Undertone", "warm")
      tab.click("Add shade")
    }

    expect tab.is_visible("This product already has a shade with that name.")
    expect tab.texts(css("main li b")) == ["Dune", "Cocoa"]
    expect tab.texts(css("main li small")) == ["Warm", "Warm"]
  })
}

test "staff rename a product and retire a shade, which the table then doesn't count" {
  play(() => {
    _ = stock_catalog()
    tab = signed_in("admin").open_tab("/catalog")
    expect tab.texts(css("tbody td:last-child")) == ["2", "5"]
    tab.click("Skin")
    tab.click("Rename")
    tab.type("Product name", "Velvet")
    tab.click("Save")
    tab.click("Edit 2N")
    tab.click("Retired")
    tab.click("Save")
    tab.click("Catalog")
    expect tab.texts(css("tbody a")) == ["Silk", "Velvet"]
    expect tab.texts(css("tbody td:last-child")) == ["2", "4"]
  })
}

test "a product can't be added twice, or edited from a screen that's behind" {
  play(() => {
    (staff, matte) = (signed_in("admin"), ProductDetails { brand: "Nuvo", name: "Matte" })
    id = staff.send(Server.catalog.add_product(matte))
    expect staff.send(Server.catalog.add_product(ProductDetails {
      brand: "NUVO ",
      name: "matte",
    })) fails e and e.message == "That product is already in the catalog."

    _ = staff.send(Server.catalog.update_product(id, Edit.of(matte, ProductDetails {
      ..matte,
      name: "Velvet",
    })))

    late =
      Server.catalog.update_product(id, Edit.of(matte, ProductDetails { ..matte, name: "Glow" }))
    expect staff.send(late) fails e and e.code == "changed_elsewhere"
  })
}

test "a customer can't change the catalog" {
  play(() => {
    ann = joined("ann")
    adding = Server.catalog.add_product(ProductDetails { brand: "Nuvo", name: "Matte" })
    expect ann.send(adding) fails e and e.kind is :forbidden
    expect ann.open_tab("/catalog").is_visible("This page is for the counter's staff.")
  })
}

test "a product can't be added again with a second space in its name" {
  play(() => {
    (staff, details) = (signed_in("admin"), ProductDetails { brand: "Nuvo", name: "Soft Matte" })
    _ = staff.send(Server.catalog.add_product(details))
    again = Server.catalog.add_product(ProductDetails { ..details, name: "Soft  Matte" })
    expect staff.send(again) fails e and e.message == "That product is already in the catalog."
  })
}

test "however a name's words are spaced, adding or renaming can't repeat it" {
  // A page shows each of these as a space, or as none.
  first: Str = each(" ", "  ", "\u{a0}")
  second: Str = each("", " ", "\t", " \u{a0}", "\u{202f}", "\n")
  play(() => {
    staff = signed_in("admin")
    (name, again): (Name, Name) = ("Soft{first}Matte", "soft{second}matte{second}")
    id = staff.send(Server.catalog.add_product(ProductDetails { brand: name, name }))
    _ = staff.send(Server.catalog.add_shade(id, ShadeDetails { name }))

    (product, shade) = (ProductDetails { brand: again, name: again }, ShadeDetails { name: again })
    expect staff.send(Server.catalog.add_product(product)) fails e and e.message.contains("already")
    expect staff.send(Server.catalog.add_shade(id, shade)) fails e and e.message.contains("already")

    (other_product, other_shade) =
      (ProductDetails { brand: name, name: "Soft Glow" }, ShadeDetails { name: "Soft Glow" })
    other_id = staff.send(Server.catalog.add_product(other_product))
    saved = staff.send(Server.catalog.product(other_id)).details
    expect staff.send(Server.catalog.update_product(other_id, Edit.of(saved, product))) fails e
      and e.message.contains("already")
    shade_id = staff.send(Server.catalog.add_shade(id, other_shade))
    expect staff.send(Server.catalog.update_shade(shade_id, Edit.of(other_shade, shade))) fails e
      and e.message.contains("already")
  })
}

test "a correction is saved with single spaces, and can be corrected again" {
  play(() => {
    _ = stock_catalog()
    tab = signed_in("admin").open_tab("/catalog")
    tab.click("Skin")
    for (shown, typed) in [("1N", " Pale  1N "), ("Pale 1N", "Warm  1N")] {
      tab.click("Edit {shown}")
      tab.type(css("dialog input[required]"), typed)
      tab.click("Save")
    }

    expect signed_in("admin").send(Server.catalog.list())[1].shades[0].details.name == "Warm 1N"
  })
}
