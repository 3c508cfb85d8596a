// Sam, who is on the staff and wears 2N, 3N and 4N, three customers, and the ids of five shades.
import server/scenarios { TestClient }
import ./account { joined, signed_in }
import ./catalog { ProductDetails, ShadeDetails }
import ./my_shades { tick }
import ./people { invited }

pub data Cast {
  sam: TestClient,
  ann: TestClient,
  bo: TestClient,
  cy: TestClient,
  n1: Text,
  n2: Text,
  n3: Text,
  n4: Text,
  n5: Text,
}

pub fn new_cast() -> Cast {
  (sam, _) = invited("sam", :staff)
  product = sam.send(Server.catalog.add_product(ProductDetails { brand: "Nuvo", name: "Skin" }))
  for n in 1..=5 { _ = sam.send(Server.catalog.add_shade(product, ShadeDetails { name: "{n}N" })) }
  cast = cast_of(sam, joined("ann"), joined("bo"), joined("cy"))
  tick(sam, [cast.n2, cast.n3, cast.n4])
  cast
}

fn cast_of(sam: TestClient, ann: TestClient, bo: TestClient, cy: TestClient) -> Cast {
  shades = sam.send(Server.catalog.list())[0].shades.sorted_by(shade => Text(shade.details.name))
  [n1, n2, n3, n4, n5] = shades.map(shade => shade.id) else panic("there are five shades")
  Cast { sam, ann, bo, cy, n1, n2, n3, n4, n5 }
}
