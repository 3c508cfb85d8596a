import server/access_test { Customer }
import server/scenarios { TestClient, anonymous }
import server/two_worlds
import ./catalog { ProductDetails, ShadeDetails }
import ./counter
import ./main { play }
import ./my_shades
import ./people
import ./shelf
import ./helpers/accounts { invited, joined, signed_in }
import ./helpers/shown { as_seen }
import ./helpers/steps {
  asked, check_in, collect, leave_uncollected, listed, offering, promise, undo,
}

// This fails if a user can see or change what's another's, or use what's only for staff. It finds
// each export by itself, so only what's meant to be shared is listed.
test "each route keeps users apart" with scenarios {
  set_time_limit(5m)
  access_test.run(play, set_up_users, [
    :shared("/_calls/account/join"),
    :shared("/_calls/reset/*"),
    :shared_input("/_calls/my_shades/set_worn /_calls/my_bottles/add", "shade_id"),
    :shared_input("/_calls/my_asks/ask", "bottle_id"),
    :shared("/_calls/shelf/list /_calls/shelf/bottle"),
    :shared("/_calls/catalog/list /_calls/catalog/product"),
  ])
}

// The test above lets a `:shared` route send anything. This one plays a scene twice, changing only
// a secret, and fails if any route then sends an outsider something different.
test "only staff can tell what a member's email address is" with scenarios {
  set_time_limit(5m)
  two_worlds.run(play, worlds => {
    (admin, (bo, _)) = (signed_in("admin"), invited("bo"))
    _ = worlds.secretly_either(
      owner: admin,
      outsiders: [bo, anonymous()],
      () => admin.post_call(Server.people.invite("Ann", "ann@example.com", :customer)),
      () => admin.post_call(Server.people.invite("Ann", "amy@example.com", :customer)),
    )
  })
}

// List what a lower role may use after `except`, so that a route that's added later is refused too.
const only_for_admins = """
  /_calls/people/* except /_calls/people/list /_calls/people/invite /_calls/people/withdraw
  /_calls/people/set_disabled
  """

// This is called for each of two users, on one server. If the test can't make an export work, it
// prints a line to add here, and a release waits for that.
fn set_up_users(name: Str) -> Customer {
  (user, signed_out, admin) = (joined(name), joined("old-{name}"), signed_in("admin"))
  expect signed_out.post("/_calls/sign_out", "").status() == 204
  ((clerk, _), (leaver, leaver_id)) =
    (invited("clerk-{name}", :staff), invited("left-{name}", :staff))
  set_up_swaps(name, user, clerk, admin)
  Customer {
    people: [user],
    staff: [copy admin, copy clerk],  // They may see every user's data.
    staff_only: [
      "/_calls/people/*",
      "/_calls/counter/*",
      "/_calls/shelf/take_down",
      "/_calls/catalog/* except /_calls/catalog/list /_calls/catalog/product",
    ],
    refused: [(signed_out, "/_calls/account/my_name"), (clerk, only_for_admins)],
    leavers: [(leaver, admin.new_call(Server.people.set_disabled(leaver_id, true)))],
  }
}

// Uses each export that needs a row at some stage, so that the test can see how it's called.
fn set_up_swaps(name: Str, user: TestClient, clerk: TestClient, admin: TestClient) {
  product_id = admin.send(Server.catalog.add_product(ProductDetails { brand: name, name: "Silk" }))
  details = ShadeDetails { name, swatch: "#e3bd97" }
  shade_id = admin.send(Server.catalog.add_shade(product_id, details))
  worn_id = admin.send(Server.catalog.add_shade(product_id, ShadeDetails { name: "{name}'s own" }))
  user.send(Server.my_shades.set_worn(worn_id, true))
  _ = asked(clerk, listed(user, shade_id, "{name}'s note"), "{name}'s message")
  _ = offering(clerk, listed(user, shade_id), listed(clerk, shade_id, "offered to {name}"))
  _ = offering(user, listed(clerk, shade_id), listed(user, shade_id))
  _ = asked(user, listed(clerk, shade_id))
  admin.send(Server.shelf.take_down(listed(user, shade_id)))

  var codes = List<Text>()
  for _ in 0..5 {
    codes.push(promise(clerk, asked(user, listed(clerk, shade_id))))
  }

  admin.send(Server.counter.turn_away(codes[0]))
  collect(admin, codes[1])
  for code in codes[2..4] { leave_uncollected(admin, code) }
  check_in(admin, codes[4])
  undo(admin, codes[4])
  admin.send(Server.counter.give_back(codes[2]))
  admin.send(Server.counter.clear(as_seen(admin, codes[3])))
}
