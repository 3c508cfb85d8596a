// Sam, who is on the staff and wears 2N, 3N and 4N, three customers, and the ids of five shades.
import server/scenarios { TestClient }
import ../catalog { ProductDetails, ShadeDetails }
import ../counter
import ../my_bottles
import ./accounts { invited, joined, returning, signed_in }
import ./shown { owners_code }
import ./steps { asked, listed, offering, tick }

pub data Cast {
  sam: TestClient,
  ann: TestClient,
  bo: TestClient,
  cy: TestClient,
  n1: Text,
  n2: Text,
  n3: Text,
  n4: Text,
  n5: Text,
}

pub fn new_cast() -> Cast {
  cast = cast_wearing_nothing()
  tick(cast.sam, [cast.n2, cast.n3, cast.n4])
  cast
}

fn cast_wearing_nothing() -> Cast {
  (sam, _) = invited("sam", :staff)
  product = sam.send(Server.catalog.add_product(ProductDetails { brand: "Nuvo", name: "Skin" }))
  for n in 1..=5 {
    _ = sam.send(Server.catalog.add_shade(product, ShadeDetails { name: "{n}N" }))
  }

  cast_of(sam, joined("ann"), joined("bo"), joined("cy"))
}

// Sam wears nothing. Ann wears 1N and lists a 3N, Bo wears 3N and lists a 2N, and Cy wears 1N and
// 2N. Bo has asked for Ann's 3N, and offered his 2N.
pub data Traders {
  sam: TestClient,
  ann: TestClient,
  bo: TestClient,
  cy: TestClient,
  anns_3n: Text,
  bos_2n: Text,
  bos_ask: Text,
  n2: Text,
  n4: Text,
  n5: Text,
}

pub fn traders() -> Traders {
  Cast { sam, ann, bo, cy, n1, n2, n3, n4, n5 } = cast_wearing_nothing()
  tick(ann, [n1])
  tick(bo, [n3])
  tick(cy, [n1, n2])
  (anns_3n, bos_2n) = (listed(ann, n3), listed(bo, n2, "Boxed"))
  bos_ask = offering(bo, anns_3n, bos_2n)
  Traders { sam, ann, bo, cy, anns_3n, bos_2n, bos_ask, n2, n4, n5 }
}

// The same people, in `play_on_earlier_data`. Ann wears 1N and 2N, and has a 1N on the shelf. Bo's
// 5N was checked in for Cy with the code VN8-VR6, and Sam ended that swap. Bo's 3N is held for Cy.
pub fn earlier_cast() -> Cast {
  cast_of(returning("sam"), returning("ann"), returning("bo"), returning("cy"))
}

fn cast_of(sam: TestClient, ann: TestClient, bo: TestClient, cy: TestClient) -> Cast {
  shades = sam.send(Server.catalog.list())[0].shades.sorted_by(shade => Text(shade.details.name))
  [n1, n2, n3, n4, n5] = shades.map(shade => shade.id) else panic("there are five shades")
  Cast { sam, ann, bo, cy, n1, n2, n3, n4, n5 }
}

// The ids of a small catalog's shades. The first two are Aurelle Silk's, and the rest Nuvo Matte's.
pub data Shades { sand: Text, honey: Text, dune: Text, amber: Text, cocoa: Text }

pub fn stock_catalog() -> Shades {
  staff = signed_in("admin")
  silk = staff.send(Server.catalog.add_product(ProductDetails { brand: "Aurelle", name: "Silk" }))
  matte = staff.send(Server.catalog.add_product(ProductDetails { brand: "Nuvo", name: "Matte" }))
  Shades {
    honey: staff.send(Server.catalog.add_shade(silk, ShadeDetails {
      name: "Honey",
      swatch: "#c68e5f",
    })),
    sand: staff.send(Server.catalog.add_shade(silk, ShadeDetails {
      name: "Sand",
      swatch: "#e3bd97",
    })),
    dune: staff.send(Server.catalog.add_shade(matte, ShadeDetails {
      name: "Dune",
      swatch: "#e0b894",
    })),
    amber: staff.send(Server.catalog.add_shade(matte, ShadeDetails {
      name: "Amber",
      swatch: "#bf8757",
    })),
    cocoa: staff.send(Server.catalog.add_shade(matte, ShadeDetails {
      name: "Cocoa",
      swatch: "#6b4029",
    })),
  }
}

// Ann has listed a bottle of Sand, and Bo and Cy have asked for it.
pub data Rivals {
  ann: TestClient,
  bo: TestClient,
  cy: TestClient,
  bottle: Text,
  bos_ask: Text,
  cys_ask: Text,
}

pub fn rivals() -> Rivals {
  (ann, bo, cy) = (joined("ann"), joined("bo"), joined("cy"))
  bottle = listed(ann, stock_catalog().sand)
  (bos_ask, cys_ask) = (asked(bo, bottle, "It's my summer shade"), asked(cy, bottle))
  Rivals { ann, bo, cy, bottle, bos_ask, cys_ask }
}

// Ann accepts Bo's ask. Returns their code.
pub fn promise_to_bo(people: Rivals) -> Text {
  people.ann.send(Server.my_bottles.accept(people.bos_ask))
  owners_code(people.ann) else panic("accepting gives a code")
}

// Ann just gives her 3N to Bo. Returns their code.
pub fn give(people: Traders) -> Text {
  people.ann.send(Server.my_bottles.accept(people.bos_ask))
  owners_code(people.ann) else panic("accepting gives a code")
}

// The same, and Sam checks it in.
pub fn give_and_check_in(people: Traders) -> Text {
  code = give(people)
  people.sam.send(Server.counter.check_in(code))
  code
}

// Ann trades. Returns the codes of her 3N and of Bo's 2N.
pub fn agree(people: Traders) -> (Text, Text) {
  people.ann.send(Server.my_bottles.trade(people.bos_ask))
  [for_3n, for_2n] = [owners_code(people.ann), owners_code(people.bo)].filter_map(it => it)
    else panic("trading gives each bottle a code")
  (for_3n, for_2n)
}

// Ann trades, and Sam checks both bottles in. Returns the codes, as `agree` does.
pub fn bring_both(people: Traders) -> (Text, Text) {
  codes = agree(people)
  for code in [copy codes.0, copy codes.1] { people.sam.send(Server.counter.check_in(code)) }
  codes
}
