// Sam, who is on the staff and wears 2N, 3N and 4N, three customers, and the ids of five shades.
import server/scenarios { TestClient, anonymous, checkpoint }
import ./account { joined, mailed_code, signed_in }
import ./catalog { ProductDetails, ShadeDetails }
import ./my_shades { tick }
import ./people { invited }
import ./reset

pub data Cast {
  sam: TestClient,
  ann: TestClient,
  bo: TestClient,
  cy: TestClient,
  n1: Text,
  n2: Text,
  n3: Text,
  n4: Text,
  n5: Text,
}

pub fn new_cast() -> Cast {
  (sam, _) = invited("sam", :staff)
  product = sam.send(Server.catalog.add_product(ProductDetails { brand: "Nuvo", name: "Skin" }))
  for n in 1..=5 {
    _ = sam.send(Server.catalog.add_shade(product, ShadeDetails { name: "{n}N" }))
  }

  cast = cast_of(sam, joined("ann"), joined("bo"), joined("cy"))
  tick(sam, [cast.n2, cast.n3, cast.n4])
  cast
}

// The same people, in `play_on_earlier_data`. Ann wears 1N and 2N, and has a 1N on the shelf. Bo's
// 5N was checked in for Cy with the code VN8-VR6, and Sam ended that swap. Bo's 3N is held for Cy.
pub fn earlier_cast() -> Cast {
  cast_of(returning("sam"), returning("ann"), returning("bo"), returning("cy"))
}

// A scene can't check a password that the real server hashed, so they choose theirs again.
fn returning(name: Str) -> TestClient {
  since = checkpoint()
  anonymous().send(Server.reset.send_link("{name}@example.com"))
  anonymous().send(Server.reset.set_password(mailed_code(name, since), "a-password"))
  signed_in(name)
}

fn cast_of(sam: TestClient, ann: TestClient, bo: TestClient, cy: TestClient) -> Cast {
  shades = sam.send(Server.catalog.list())[0].shades.sorted_by(shade => Text(shade.details.name))
  [n1, n2, n3, n4, n5] = shades.map(shade => shade.id) else panic("there are five shades")
  Cast { sam, ann, bo, cy, n1, n2, n3, n4, n5 }
}
