// Two names that people would take for one would split a product's scores.
import calls { CallError, Edit }
import sim
import test_tabs { css }
import server/scenarios { TestClient }
import ./catalog { CatalogShade, Name, ProductDetails, ShadeDetails }
import ./main { play, play_on_lookalikes }
import ./shelf
import ./helpers/accounts { joined, returning, signed_in }
import ./helpers/shown { names_worn }
import ./helpers/steps { add_product, add_shade, listed, tick }

with scenarios, test_tabs

const product_taken = "That product is already in the catalog."
const shade_taken = "This product already has a shade with that name."
const blank = "Enter a name of up to 60 characters."

fn rename(staff: TestClient, id: Str, brand: Name, name: Name) {
  saved = staff.send(Server.catalog.product(id)).details
  _ = staff.send(Server.catalog.update_product(id, Edit.of(saved, ProductDetails { brand, name })))
}

fn edit_shade(staff: TestClient, shade: CatalogShade, details: ShadeDetails) {
  _ = staff.send(Server.catalog.update_shade(shade.id, Edit.of(shade.details, details)))
}

fn names(viewer: TestClient) -> List<Text> {
  viewer.send(Server.catalog.list()).map(product => {
    shades = product.shades.map(shade => Text(shade.details.name)).sorted()
    "{product.details.brand}|{product.details.name}|{shades.join(",")}"
  })
}

test "a product or a shade can't be repeated with other apostrophes, accents or unseen characters" {
  play(() => {
    sam = signed_in("admin")
    true_match = add_product(sam, "L'Oréal", "True Match")
    _ = add_shade(sam, true_match, "3N")
    _ = add_shade(sam, true_match, "Rosé")
    brands: List<Name> = ["L’Oréal", "L'OREAL", "L'Oréal\u{200b}"]
    for brand in brands {
      expect add_product(sam, brand, "True Match") fails e and e.message == product_taken
    }

    infallible = add_product(sam, "L’Oréal", "Infallible")
    expect rename(sam, infallible, "L’Oréal", "true match") fails e and e.message == product_taken
    expect add_shade(sam, true_match, "Rose") fails e and e.message == shade_taken
    expect add_shade(sam, true_match, "3N\u{200b}") fails e and e.message == shade_taken
    _ = add_shade(sam, true_match, "1.5")
    _ = add_shade(sam, true_match, "15")
    expect names(sam) == ["L'Oréal|True Match|1.5,15,3N,Rosé", "L’Oréal|Infallible|"]
  })
}

test "a name with nothing visible is refused as blank, whether it's added or renamed" {
  unseen: Name = each("\u{200b}", "\u{2060} \u{ad}", "\u{3164}", "\u{2800}", "\u{1}")
  play(() => {
    sam = signed_in("admin")
    id = add_product(sam, "Nuvo", "Skin")
    _ = add_shade(sam, id, "3N")
    shade = copy sam.send(Server.catalog.product(id)).shades[0]
    expect add_product(sam, unseen, "Silk") fails e and e.message == blank and e.field == "brand"
    expect add_product(sam, "Nuvo", unseen) fails e and e.message == blank and e.field == "name"
    expect rename(sam, id, unseen, "Skin") fails e and e.message == blank
    expect rename(sam, id, "Nuvo", unseen) fails e and e.message == blank
    expect add_shade(sam, id, unseen) fails e and e.message == blank
    expect edit_shade(sam, shade, ShadeDetails { name: unseen }) fails e and e.message == blank
    expect names(sam) == ["Nuvo|Skin|3N"]
  })
}

// ## Names that an earlier release saved

const saved_names: List<Text> = [
  "L'Oréal|True Match|Rose,Rosé",
  "L’Oréal|True Match|",
  "\u{200b}|Silk|\u{200b}",
]

test "look-alike shades and a blank one all stay, and can be worn, listed, recolored and retired" {
  play_on_lookalikes(() => {
    (sam, ann, bo) = (returning("admin"), joined("ann"), joined("bo"))
    expect names(ann) == saved_names
    for shade in sam.send(Server.catalog.list()).flat_map(product => product.shades) {
      tick(ann, [copy shade.id])
      _ = listed(bo, shade.id)
      edit_shade(sam, shade, ShadeDetails { ..shade.details, swatch: "#6b4029", is_retired: true })
    }

    expect names(sam) == saved_names and names_worn(ann).size == 3
    expect ann.send(Server.shelf.list()).map(it => it.shade.swatch == "#6b4029")
      == [true, true, true]
  })
}

test "look-alike names can be renamed apart but not back, and can't be joined by a third" {
  play_on_lookalikes(() => {
    sam = returning("admin")
    [first, second, unnamed] = sam.send(Server.catalog.list()) else panic("there are three")
    expect add_product(sam, "L'Oreal", "True Match") fails e and e.message == product_taken
    expect rename(sam, second.id, "L'Oréal", "True Match") fails e and e.message == product_taken
    rename(sam, second.id, "L’Oréal", "True Match")  // Saving the form untouched is harmless.
    rename(sam, unnamed.id, "Nuvo", "Silk")
    rename(sam, second.id, "L’Oréal", "True Match Nude")
    expect rename(sam, second.id, "L’Oréal", "True Match") fails e and e.message == product_taken

    rose = first.shades.first_where(shade => shade.details.name == "Rose") else panic("it's saved")
    renamed = CatalogShade { ..rose, details: ShadeDetails { ..rose.details, name: "Rose Beige" } }
    edit_shade(sam, rose, renamed.details)
    expect edit_shade(sam, renamed, rose.details) fails e and e.message == shade_taken
    expect names(sam)
      == ["L'Oréal|True Match|Rose Beige,Rosé", "L’Oréal|True Match Nude|", "Nuvo|Silk|\u{200b}"]
  })
}

test "the page lists them all, says why a name is refused, and lets staff name the blank brand" {
  play_on_lookalikes(() => {
    tab = returning("admin").open_tab("/catalog")
    expect tab.texts(css("tbody a")).sorted() == ["Silk", "True Match", "True Match"]
    tab.click("Silk")
    tab.click("Rename")
    attempts: List<(Text, Text)> = [("\u{200b}", blank), ("L'Oreal", product_taken)]
    for (brand, refusal) in attempts {
      tab.type("Brand", brand)
      tab.type("Product name", "True Match")
      tab.click("Save")
      expect tab.has_text(css("dialog"), refusal)
    }

    tab.type("Brand", "Lancôme")
    tab.click("Save")
    expect tab.texts(css("main hgroup > *")) == ["Lancôme", "True Match"]
  })
}

// ## However a name is typed

// Each row has the ways to type one character.
const spellings: List<List<Text>> = [
  ["e", "E", "é", "É", "e\u{301}", "ệ", "e\u{200b}\u{302}"],
  ["o", "O", "ô", "Ø", "ø", "ǿ"],
  ["l", "L", "ľ", "Ł"],
  ["i", "I", "ï", "İ", "ı"],
  ["'", "’", "‘", "ʼ"],
  ["1"],
  ["."],
  ["-"],
  ["и", "И"],
  ["й", "Й", "и\u{306}"],
  ["か"],
  ["が", "か\u{3099}"],
]

const gaps: List<Text> = [
  "",
  "",
  " ",
  "  ",
  "\u{a0}",
  "\t",
  "\u{200b}",
  "\u{ad}",
  "\u{200d}",
  "\u{fe0f}",
  "\u{feff}",
  "\u{202e}",
]

// These are all different names, though some are close. Only Latin letters lose their accents.
const words: List<Text> = ["l'oie", "loie", "1.1", "11", "1-1", "и", "й", "か", "が", ""]

// One of the ways to type a word, which all count as one name.
fn typed(word: Str) -> Name {
  var text = if word.is_empty() { "\u{200b}" } else { "" }
  for c in word.chars {
    ways = spellings.first_where(row => row[0] == "{c}") else panic("each character has a row")
    text.add(sim.one_of(gaps) + sim.one_of(ways))
  }

  text + sim.one_of(gaps)
}

// By id, the words of a product's brand and name, or a shade's product and word.
type Rows = Map<Text, (Text, Text)>

// Expects `save` to be refused just if the name is blank or another row's. It returns the row's id.
fn try_saving(edit rows: Rows, id: Text?, key: (Text, Text), save: fn() -> Text fails CallError) {
  is_blank = key.0.is_empty() or key.1.is_empty()
  is_taken = rows.any((other_id, other) => other == key and other_id != id)
  saved_id = save() catch e {
    expect if is_blank { e.message == blank } else { is_taken and e.message.contains("already") }
    return
  }

  expect not is_blank and not is_taken
  rows[saved_id] = key
}

// Half the time, this picks a row to rename.
fn to_rename(rows: Rows) -> Text? {
  if rows.is_empty() or Sim.below(2) == 0 { none } else { sim.one_of(rows.keys()) }
}

test "a name is refused just if it's blank or another row has it, however both were typed" {
  set_time_limit(5m)
  play(() => {
    sam = signed_in("admin")
    lines = [add_product(sam, "Nuvo", "Skin"), add_product(sam, "Nuvo", "Silk")]
    simulate(only: [], () => {
      var products = Rows(), shades = Rows()
      for _ in 0..30 {
        (word, product_id) = (sim.one_of(words), to_rename(products))
        key = if Sim.below(2) == 0 {
          (copy word, copy words[0])
        } else {
          (copy words[0], copy word)
        }

        try_saving(edit products, product_id, key, () => {
          id = product_id else return add_product(sam, typed(key.0), typed(key.1))
          rename(sam, id, typed(key.0), typed(key.1))
          id
        })

        shade_id = to_rename(shades)
        line = if shade_id is some(id) { copy shades[id].0 } else { sim.one_of(lines) }
        try_saving(edit shades, shade_id, (line, word), () => {
          id = shade_id else return add_shade(sam, line, typed(word))
          saved = sam.send(Server.catalog.product(line)).shades
          edit_shade(
            sam,
            saved.first_where(it => it.id == id) else panic("it's saved"),
            ShadeDetails { name: typed(word) },
          )
          id
        })
      }
    })
  })
}
