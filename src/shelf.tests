import test_tabs { css }
import server/scenarios { TestClient, becomes_true, wait }
import ./main { play }
import ./my_bottles
import ./my_shades
import ./helpers/accounts { joined, signed_in }
import ./helpers/cast { Cast, Shades, stock_catalog, traders }
import ./helpers/steps { listed, wearing }

with scenarios, test_tabs

// Returns Ann and the shades. These are her scores, worked out by hand. Each likely mistake
// gives a different one.
// - Di's Honey is Ann's own shade. Bo and Cy wear it, and Ann doesn't count: 2.
// - Ed's 2N has Bo, Cy and Pia. Bo shares two shades but counts once, and Di shares none: 3.
// - Ola's 2N has the same people: 3.
// - Ola's 3N has Cy: 1.
// - Bo's 5N is worn only by Di: 0.
fn busy_shelf() -> (TestClient, Shades) {
  shades = stock_catalog()
  Shades { sand, honey, n2, n3, n5, .. } = shades
  (ann, bo) = (wearing("ann", [sand, honey]), wearing("bo", [sand, honey, n2]))
  _ = wearing("cy", [honey, n2, n3])
  (di, ed, ola) = (wearing("di", [n2, n5]), wearing("ed", [sand]), wearing("ola", [sand]))
  _ = wearing("pia", [sand, n2])
  _ = listed(ola, n3, "Ola's")
  _ = listed(ed, n2, "Ed's")
  _ = listed(di, honey, "Di's")
  _ = listed(ola, n2, "Ola's")
  _ = listed(bo, n5, "Bo's")
  _ = listed(ann, n3, "Ann's")
  (ann, shades)
}

fn dis_honey() -> Text { signed_in("di").send(Server.my_bottles.list())[0].id }

fn scores(viewer: TestClient) -> List<Text> {
  viewer.send(Server.shelf.list()).map(it => "{it.note} {it.shade.name} {it.score}")
}

test "a score counts each twin once, and never the viewer" {
  play(() => {
    expect scores(busy_shelf().0)
      == ["Di's Honey 2", "Ola's 2N 3", "Ed's 2N 3", "Ola's 3N 1", "Bo's 5N 0"]
  })
}

test "scores follow what people wear now, and a tie goes to the newer bottle" {
  play(() => {
    (ann, shades) = busy_shelf()
    signed_in("bo").send(Server.my_shades.set_worn(shades.n2, false))
    ann.send(Server.my_shades.set_worn(shades.honey, false))
    expect scores(ann) == ["Ola's 2N 1", "Di's Honey 1", "Ed's 2N 1", "Bo's 5N 0", "Ola's 3N 0"]
  })
}

test "a bottle's page says which of the viewer's shades its score comes through" {
  play(() => {
    (ann, _) = busy_shelf()
    honey_id = dis_honey()
    page = ann.send(Server.shelf.bottle(honey_id))
    expect page.listing?.score == 2
    expect page.links.map(link => "{link.shade.name} {link.count}") == ["Honey 2", "Sand 1"]
  })
}

test "each bottle's split leaves out the shades that nobody links to it" {
  play(() => {
    ann = busy_shelf().0
    splits = ann.send(Server.shelf.list()).map(listing => {
      links = ann.send(Server.shelf.bottle(listing.id)).links
      "{listing.note} {listing.shade.name}: "
        + links.map(link => "{link.shade.name} {link.count}").join(", ")
    })

    expect splits == [
      "Di's Honey: Honey 2, Sand 1",
      "Ola's 2N: Sand 2, Honey 2",
      "Ed's 2N: Sand 2, Honey 2",
      "Ola's 3N: Honey 1",
      "Bo's 5N: ",
    ]
  })
}

test "only staff take a bottle down, and it then has no listing" {
  play(() => {
    (ann, _) = busy_shelf()
    honey_id = dis_honey()
    taking_down = Server.shelf.take_down(honey_id)
    expect ann.send(taking_down) fails e and e.kind is :forbidden
    signed_in("admin").send(taking_down)
    expect not scores(ann).has("Di's Honey 2")
    expect ann.send(Server.shelf.bottle(honey_id)).listing is none
  })
}

// ## Through the page

test "the shelf recommends the bottles that twins wear, and keeps up with other people" {
  play(() => {
    (ann, shades) = busy_shelf()
    tab = ann.open_tab("/")
    expect tab.texts(css(".recommended h3")) == ["Honey", "2N", "2N", "3N"]
    expect tab.texts(css(".score"))
      == ["2 twins wear it", "3 twins wear it", "3 twins wear it", "1 twin wears it"]
    expect tab.texts(css(".others h3")) == ["5N"] and tab.texts(css(".badge")) == ["Your shade"]

    _ = wearing("flo", [shades.sand, shades.n5])
    expect becomes_true(5s, () => tab.count(css(".recommended h3")) == 5)
    tab.type("Search", "nuvo 3")
    expect tab.texts(css("h3")) == ["3N"]
  })
}

test "a bottle in the viewer's own shade is recommended even if nobody else wears it" {
  play(() => {
    sand = stock_catalog().sand
    _ = listed(joined("bo"), sand)
    tab = wearing("ann", [sand]).open_tab("/")
    expect tab.texts(css(".recommended h3")) == ["Sand"] and tab.count(css(".score")) == 0
    expect tab.has_text(css(".recommended hgroup"), "Bottles in your own shades, and in those")
    tab.click(css(".cards a"))
    expect tab.is_visible("You wear this very shade") and tab.is_visible("Add more of your shades")
  })
}

test "bottles of one shade are told apart by their notes and by when they were listed" {
  play(() => {
    (sand, ann, bo) = (stock_catalog().sand, joined("ann"), joined("bo"))
    for note in ["30 ml", " ", "Boxed"] {
      _ = listed(bo, sand, note)
      wait(5m)
    }

    tab = ann.open_tab("/")
    expect tab.texts(css(".cards .note")) == ["“Boxed”", "“30 ml”"]
    expect tab.texts(css(".cards .listed"))
      == ["Listed 5 minutes ago", "Listed 10 minutes ago", "Listed 15 minutes ago"]
  })
}

test "a newcomer is asked for their shades, and can see the whole of a long shelf" {
  play(() => {
    (sand, ann) = (stock_catalog().sand, joined("ann"))
    tab = ann.open_tab("/")
    expect tab.is_visible("Add my shades") and tab.has_text(css("main"), "nothing on the shelf")
    for owner in [joined("bo"), joined("cy")] {
      for _ in 0..13 { _ = listed(owner, sand) }
    }

    tab.reload()
    expect tab.count(css(".others h3")) == 24
    tab.click("Show more")
    expect tab.count(css(".others h3")) == 26 and not tab.is_visible("Show more")
  })
}

test "a bottle's screen explains its score, and offers staff a way to take it down" {
  play(() => {
    (ann, _) = busy_shelf()
    honey_id = dis_honey()
    tab = ann.open_tab("/bottles/{honey_id}")
    expect tab.texts(css(".headline")) == ["2 customers wear both this shade and one of yours"]
    expect tab.texts(css(".evidence li"))
      == ["2 wear your Aurelle Silk Honey", "1 wears your Aurelle Silk Sand"]
    expect tab.count(css(".bar div[style*='100%']")) == 1
      and tab.count(css(".bar div[style*='50%']")) == 1
    expect not tab.is_visible("Take down")

    desk = signed_in("admin").open_tab("/bottles/{honey_id}")
    desk.click("Take down")
    desk.click("Take it down")
    expect becomes_true(5s, () => tab.is_visible("This bottle is no longer on the shelf."))
  })
}

test "a bottle's screen gives its owner no score or form, and tells the others once it has gone" {
  play(() => {
    Cast { ann, bo, cy, anns_3n, .. } = traders()
    (address, yours) = ("/bottles/{anns_3n}", "This one is yours. Go to my bottles")
    tab = ann.open_tab(address)
    expect tab.texts(css("main .alert")) == [Text(yours)]
    expect tab.count(css("main .evidence, main form")) == 0

    ann.send(Server.my_bottles.withdraw(anns_3n))
    tab.reload()
    expect tab.texts(css("main .alert")) == [Text(yours)]
    expect tab.count(css("main .evidence, main form")) == 0
    expect cy.open_tab(address).texts(css("main .alert"))
      == ["This bottle is no longer on the shelf."]
    expect bo.open_tab(address).texts(css("main .alert")) == ["No longer available"]
  })
}
