// The steps under "Trying it" in README.md, all in one tab.
import test_tabs { BrowserTab, css, open_tab }
import server/scenarios
import ./main { play }
import ./helpers/accounts { join_by_form, sign_in_by_form }
import ./helpers/steps { look_up_by_form }

with scenarios, test_tabs

fn click_each(tab: BrowserTab, labels: [Str]) {
  for label in labels { tab.click(label) }
}

test "from an empty server, a bottle is recommended with a score, asked for and collected" {
  set_time_limit(2m)
  play(() => {
    tab = open_tab("/")
    sign_in_by_form(tab, "admin", "a-password")
    click_each(tab, ["Staff", "Catalog", "New product"])
    tab.type("Brand", "Nuvo")
    tab.type("Product name", "Skin")
    tab.click("Add product")
    for name in ["2N", "3N"] {
      tab.type("Shade name", name)
      tab.click("Add shade")
    }

    click_each(tab, ["My shades", "Nuvo Skin 2N", "Nuvo Skin 3N", "Sign out"])

    join_by_form(tab, "Ann")
    click_each(tab, ["My bottles", "List a bottle"])
    tab.type("Shade", "3N")
    click_each(tab, ["Nuvo Skin 3N", "It's unopened, and the seal is intact"])
    click_each(tab, ["Put it on the shelf", "Sign out"])

    join_by_form(tab, "Bo")
    click_each(tab, ["My shades", "Nuvo Skin 2N", "Shelf"])
    expect tab.texts(css(".recommended :is(h2, h3, .score)"))
      == ["Picked for you", "3N", "1 twin wears it"]
    tab.click(css(".cards a"))
    click_each(tab, ["Ask for this bottle", "Sign out"])

    sign_in_by_form(tab, "ann", "a-password")
    tab.click(css("nav a[href='/my-bottles']"))
    tab.click("Accept ask 1 for 3N")
    code = tab.texts(css(".code"))[0]
    tab.click("Sign out")

    sign_in_by_form(tab, "admin", "a-password")
    tab.click("Staff")
    look_up_by_form(tab, code)
    tab.click("Check in")
    look_up_by_form(tab, code)
    click_each(tab, ["Hand over", "Give it", "Sign out"])

    sign_in_by_form(tab, "bo", "a-password")
    tab.click("My asks")
    expect tab.texts(css(".outcome")) == ["Collected"]
  })
}
