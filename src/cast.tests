// Sam, who is on the staff and wears 2N, 3N and 4N, three customers, and the ids of five shades.
import server/scenarios { TestClient, anonymous, checkpoint }
import ./account { joined, mailed_code, signed_in }
import ./catalog { ProductDetails, ShadeDetails }
import ./my_asks { offering }
import ./my_bottles { listed }
import ./my_shades { tick }
import ./people { invited }
import ./reset

pub data Cast {
  sam: TestClient,
  ann: TestClient,
  bo: TestClient,
  cy: TestClient,
  n1: Text,
  n2: Text,
  n3: Text,
  n4: Text,
  n5: Text,
}

pub fn new_cast() -> Cast {
  cast = cast_wearing_nothing()
  tick(cast.sam, [cast.n2, cast.n3, cast.n4])
  cast
}

fn cast_wearing_nothing() -> Cast {
  (sam, _) = invited("sam", :staff)
  product = sam.send(Server.catalog.add_product(ProductDetails { brand: "Nuvo", name: "Skin" }))
  for n in 1..=5 {
    _ = sam.send(Server.catalog.add_shade(product, ShadeDetails { name: "{n}N" }))
  }

  cast_of(sam, joined("ann"), joined("bo"), joined("cy"))
}

// Sam wears nothing. Ann wears 1N and lists a 3N, Bo wears 3N and lists a 2N, and Cy wears 1N and
// 2N. Bo has asked for Ann's 3N, and offered his 2N.
pub data Traders {
  sam: TestClient,
  ann: TestClient,
  bo: TestClient,
  cy: TestClient,
  anns_3n: Text,
  bos_2n: Text,
  bos_ask: Text,
  n2: Text,
  n4: Text,
  n5: Text,
}

pub fn traders() -> Traders {
  Cast { sam, ann, bo, cy, n1, n2, n3, n4, n5 } = cast_wearing_nothing()
  tick(ann, [n1])
  tick(bo, [n3])
  tick(cy, [n1, n2])
  (anns_3n, bos_2n) = (listed(ann, n3), listed(bo, n2, "Boxed"))
  bos_ask = offering(bo, anns_3n, bos_2n)
  Traders { sam, ann, bo, cy, anns_3n, bos_2n, bos_ask, n2, n4, n5 }
}

// The same people, in `play_on_earlier_data`. Ann wears 1N and 2N, and has a 1N on the shelf. Bo's
// 5N was checked in for Cy with the code VN8-VR6, and Sam ended that swap. Bo's 3N is held for Cy.
pub fn earlier_cast() -> Cast {
  cast_of(returning("sam"), returning("ann"), returning("bo"), returning("cy"))
}

// A scene can't check a password that the real server hashed, so they choose theirs again.
pub fn returning(name: Str) -> TestClient {
  since = checkpoint()
  anonymous().send(Server.reset.send_link("{name}@example.com"))
  anonymous().send(Server.reset.set_password(mailed_code(name, since), "a-password"))
  signed_in(name)
}

fn cast_of(sam: TestClient, ann: TestClient, bo: TestClient, cy: TestClient) -> Cast {
  shades = sam.send(Server.catalog.list())[0].shades.sorted_by(shade => Text(shade.details.name))
  [n1, n2, n3, n4, n5] = shades.map(shade => shade.id) else panic("there are five shades")
  Cast { sam, ann, bo, cy, n1, n2, n3, n4, n5 }
}
