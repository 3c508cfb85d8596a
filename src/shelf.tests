import test_tabs { css }
import server/scenarios { TestClient, becomes_true, wait }
import ./main { play }
import ./my_shades
import ./helpers/accounts { joined, signed_in }
import ./helpers/cast { Shades, stock_catalog }
import ./helpers/steps { listed, wearing }

with scenarios, test_tabs

pub data Shop { shades: Shades, ann: TestClient, bo: TestClient, dis_honey: Text }

// Ann's scores, worked out by hand. Each likely mistake gives a different one.
// - Di's Honey is Ann's own shade. Bo and Cy wear it, and Ann doesn't count: 2.
// - Ed's Dune has Bo, Cy and Pia. Bo shares two shades but counts once, and Di shares none: 3.
// - Ola's Dune has the same people: 3.
// - Ola's Amber has Cy: 1.
// - Bo's Cocoa is worn only by Di: 0.
pub fn busy_shop() -> Shop {
  shades = stock_catalog()
  Shades { sand, honey, dune, amber, cocoa } = shades
  (ann, bo) = (wearing("ann", [sand, honey]), wearing("bo", [sand, honey, dune]))
  _ = wearing("cy", [honey, dune, amber])
  (di, ed, ola) = (wearing("di", [dune, cocoa]), wearing("ed", [sand]), wearing("ola", [sand]))
  _ = wearing("pia", [sand, dune])
  _ = listed(ola, amber, "Ola's")
  _ = listed(ed, dune, "Ed's")
  dis_honey = listed(di, honey, "Di's")
  _ = listed(ola, dune, "Ola's")
  _ = listed(bo, cocoa, "Bo's")
  _ = listed(ann, amber, "Ann's")
  Shop { shades, ann, bo, dis_honey }
}

fn scores(viewer: TestClient) -> List<Text> {
  viewer.send(Server.shelf.list()).map(it => "{it.note} {it.shade.name} {it.score}")
}

test "a score counts each twin once, and never the viewer" {
  play(() => {
    expect scores(busy_shop().ann)
      == ["Di's Honey 2", "Ola's Dune 3", "Ed's Dune 3", "Ola's Amber 1", "Bo's Cocoa 0"]
  })
}

test "scores follow what people wear now, and a tie goes to the newer bottle" {
  play(() => {
    shop = busy_shop()
    shop.bo.send(Server.my_shades.set_worn(shop.shades.dune, false))
    shop.ann.send(Server.my_shades.set_worn(shop.shades.honey, false))
    expect scores(shop.ann)
      == ["Ola's Dune 1", "Di's Honey 1", "Ed's Dune 1", "Bo's Cocoa 0", "Ola's Amber 0"]
  })
}

test "a bottle's page says which of the viewer's shades its score comes through" {
  play(() => {
    shop = busy_shop()
    page = shop.ann.send(Server.shelf.bottle(shop.dis_honey))
    expect page.listing?.score == 2
    expect page.links.map(link => "{link.shade.name} {link.count}") == ["Honey 2", "Sand 1"]
  })
}

test "each bottle's split leaves out the shades that nobody links to it" {
  play(() => {
    ann = busy_shop().ann
    splits = ann.send(Server.shelf.list()).map(listing => {
      links = ann.send(Server.shelf.bottle(listing.id)).links
      "{listing.note} {listing.shade.name}: "
        + links.map(link => "{link.shade.name} {link.count}").join(", ")
    })

    expect splits == [
      "Di's Honey: Honey 2, Sand 1",
      "Ola's Dune: Sand 2, Honey 2",
      "Ed's Dune: Sand 2, Honey 2",
      "Ola's Amber: Honey 1",
      "Bo's Cocoa: ",
    ]
  })
}

test "only staff take a bottle down, and it then has no listing" {
  play(() => {
    shop = busy_shop()
    taking_down = Server.shelf.take_down(shop.dis_honey)
    expect shop.ann.send(taking_down) fails e and e.kind is :forbidden
    signed_in("admin").send(taking_down)
    expect not scores(shop.ann).has("Di's Honey 2")
    expect shop.ann.send(Server.shelf.bottle(shop.dis_honey)).listing is none
  })
}

// ## Through the page

test "the shelf recommends the bottles that twins wear, and keeps up with other people" {
  play(() => {
    shop = busy_shop()
    tab = shop.ann.open_tab("/")
    expect tab.texts(css(".recommended h3")) == ["Honey", "Dune", "Dune", "Amber"]
    expect tab.texts(css(".score"))
      == ["2 twins wear it", "3 twins wear it", "3 twins wear it", "1 twin wears it"]
    expect tab.texts(css(".others h3")) == ["Cocoa"] and tab.texts(css(".badge")) == ["Your shade"]

    _ = wearing("flo", [shop.shades.sand, shop.shades.cocoa])
    expect becomes_true(5s, () => tab.count(css(".recommended h3")) == 5)
    tab.type("Search", "nuvo amb")
    expect tab.texts(css("h3")) == ["Amber"]
  })
}

test "a bottle in the viewer's own shade is recommended even if nobody else wears it" {
  play(() => {
    sand = stock_catalog().sand
    _ = listed(joined("bo"), sand)
    tab = wearing("ann", [sand]).open_tab("/")
    expect tab.texts(css(".recommended h3")) == ["Sand"] and tab.count(css(".score")) == 0
    expect tab.has_text(css(".recommended hgroup"), "Bottles in your own shades, and in those")
    tab.click(css(".cards a"))
    expect tab.is_visible("You wear this very shade") and tab.is_visible("Add more of your shades")
  })
}

test "bottles of one shade are told apart by their notes and by when they were listed" {
  play(() => {
    (sand, ann, bo) = (stock_catalog().sand, joined("ann"), joined("bo"))
    for note in ["30 ml", " ", "Boxed"] {
      _ = listed(bo, sand, note)
      wait(5m)
    }

    tab = ann.open_tab("/")
    expect tab.texts(css(".cards .note")) == ["“Boxed”", "“30 ml”"]
    expect tab.texts(css(".cards .listed"))
      == ["Listed 5 minutes ago", "Listed 10 minutes ago", "Listed 15 minutes ago"]
  })
}

test "a newcomer is asked for their shades, and can see the whole of a long shelf" {
  play(() => {
    (sand, ann) = (stock_catalog().sand, joined("ann"))
    tab = ann.open_tab("/")
    expect tab.is_visible("Add my shades") and tab.has_text(css("main"), "nothing on the shelf")
    for owner in [joined("bo"), joined("cy")] {
      for _ in 0..13 { _ = listed(owner, sand) }
    }

    tab.reload()
    expect tab.count(css(".others h3")) == 24
    tab.click("Show more")
    expect tab.count(css(".others h3")) == 26 and not tab.is_visible("Show more")
  })
}

test "a bottle's screen explains its score, and offers staff a way to take it down" {
  play(() => {
    shop = busy_shop()
    tab = shop.ann.open_tab("/bottles/{shop.dis_honey}")
    expect tab.texts(css(".headline")) == ["2 customers wear both this shade and one of yours"]
    expect tab.texts(css(".evidence li"))
      == ["2 wear your Aurelle Silk Honey", "1 wears your Aurelle Silk Sand"]
    expect tab.count(css(".bar div[style*='100%']")) == 1
      and tab.count(css(".bar div[style*='50%']")) == 1
    expect not tab.is_visible("Take down")

    desk = signed_in("admin").open_tab("/bottles/{shop.dis_honey}")
    desk.click("Take down")
    desk.click("Take it down")
    expect becomes_true(5s, () => tab.is_visible("This bottle is no longer on the shelf."))
  })
}
