// The catalog and the people that scenes share, and the openings that they begin from.
import server/scenarios { TestClient }
import ../catalog
import ../my_bottles
import ./accounts { invited, joined, returning, signed_in }
import ./shown { owners_code }
import ./steps { add_product, add_shade, asked, check_in, listed, offering, promise, tick }

// The ids of Nuvo Skin's 1N to 5N, and of Aurelle Silk's Sand and Honey.
pub data Shades { n1: Text, n2: Text, n3: Text, n4: Text, n5: Text, sand: Text, honey: Text }

pub fn stock_catalog() -> Shades {
  staff = signed_in("admin")
  (silk, skin) = (add_product(staff, "Aurelle", "Silk"), add_product(staff, "Nuvo", "Skin"))
  Shades {
    honey: add_shade(staff, silk, "Honey", "#c68e5f"),
    sand: add_shade(staff, silk, "Sand", "#e3bd97"),
    n1: add_shade(staff, skin, "1N", "#f0d2b6"),
    n2: add_shade(staff, skin, "2N", "#e0b894"),
    n3: add_shade(staff, skin, "3N", "#bf8757"),
    n4: add_shade(staff, skin, "4N", "#8a5636"),
    n5: add_shade(staff, skin, "5N", "#6b4029"),
  }
}

// Sam, who is on the staff, three customers, and the ids of Nuvo Skin's shades.
pub data Cast {
  sam: TestClient,
  ann: TestClient,
  bo: TestClient,
  cy: TestClient,
  n1: Text,
  n2: Text,
  n3: Text,
  n4: Text,
  n5: Text,

  // An opening fills in the ids of the bottles and asks that it makes.
  anns_3n: Text = "",
  bos_2n: Text = "",
  bos_ask: Text = "",
  cys_ask: Text = "",
}

// ## Openings

// Nobody wears or has listed anything.
pub fn new_cast() -> Cast {
  Shades { n1, n2, n3, n4, n5, .. } = stock_catalog()
  (sam, _) = invited("sam", :staff)
  Cast { sam, ann: joined("ann"), bo: joined("bo"), cy: joined("cy"), n1, n2, n3, n4, n5 }
}

// Ann has listed a 3N, and Bo and Cy have asked for it.
pub fn rivals() -> Cast {
  var cast = new_cast()
  cast.anns_3n = listed(cast.ann, cast.n3)
  cast.bos_ask = asked(cast.bo, cast.anns_3n, "It's my summer shade")
  cast.cys_ask = asked(cast.cy, cast.anns_3n)
  cast
}

// Ann wears 1N and lists a 3N, Bo wears 3N and lists a 2N, and Cy wears 1N and 2N. Bo has asked for
// Ann's 3N, and offered his 2N.
pub fn traders() -> Cast {
  var cast = new_cast()
  tick(cast.ann, [cast.n1])
  tick(cast.bo, [cast.n3])
  tick(cast.cy, [cast.n1, cast.n2])
  cast.anns_3n = listed(cast.ann, cast.n3)
  cast.bos_2n = listed(cast.bo, cast.n2, "Boxed")
  cast.bos_ask = offering(cast.bo, cast.anns_3n, cast.bos_2n)
  cast
}

// This is for `play_on_earlier_data`, whose catalog has just Nuvo Skin. Ann wears 1N and 2N, and
// has a 1N on the shelf. Bo's 5N was checked in for Cy with the code VN8-VR6, and Sam ended that
// swap. Bo's 3N is held for Cy.
pub fn earlier_cast() -> Cast {
  (sam, ann, bo, cy) = (returning("sam"), returning("ann"), returning("bo"), returning("cy"))
  shades = sam.send(Server.catalog.list())[0].shades.sorted_by(shade => Text(shade.details.name))
  [n1, n2, n3, n4, n5] = shades.map(shade => shade.id) else panic("there are five shades")
  Cast { sam, ann, bo, cy, n1, n2, n3, n4, n5 }
}

// ## Going on from an opening

// Ann just gives her 3N to Bo, and Sam checks it in. Returns their code.
pub fn give_and_check_in(cast: Cast) -> Text {
  code = promise(cast.ann, cast.bos_ask)
  check_in(cast.sam, code)
  code
}

// Ann trades. Returns the codes of her 3N and of Bo's 2N.
pub fn agree(cast: Cast) -> (Text, Text) {
  cast.ann.send(Server.my_bottles.trade(cast.bos_ask))
  [for_3n, for_2n] = [owners_code(cast.ann), owners_code(cast.bo)].filter_map(it => it)
    else panic("trading gives each bottle a code")
  (for_3n, for_2n)
}

// Ann trades, and Sam checks both bottles in. Returns the codes, as `agree` does.
pub fn bring_both(cast: Cast) -> (Text, Text) {
  codes = agree(cast)
  for code in [copy codes.0, copy codes.1] { check_in(cast.sam, code) }
  codes
}
