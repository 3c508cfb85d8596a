// One bottle, and why it's recommended.
import icons { Icon }
import router
import widgets/dialog
import widgets/relative_time { RelativeTime }
import ../../share/tones { Swatch }
import ../../src/account
import ../../src/my_asks
import ../../src/my_bottles { OwnBottle }
import ../../src/shelf { Link, Listing }
import ./layout { Shell }
import ./my_asks_screen { AskProgress }
import ./names { full_name }
import ./swatches { BottlePicture, Dot }

view BottleScreen(id: Text) at "/bottles/{id}" in Shell {
  live page = await Server.shelf.bottle(id)
  live own_bottles = await Server.my_bottles.list()
  live is_staff = await Server.account.is_staff()

  <title>{full_name(@page.shade)}</title>
  <a href="/" class="back"><Icon name={icons.arrow_left}/>"The shelf"</a>
  <div class="bottle">
    <BottlePicture swatch={@page.shade.swatch}/>
    <div class="stack">
      <hgroup>
        <p class="eyebrow">{@page.shade.product}</p>
        <h1>{@page.shade.name}</h1>
        <p>
          "{@page.shade.undertone.label} undertone"
          if @page.listing is some(listing) {
            " · Listed " <RelativeTime at={listing.listed_at} is_past={true}/>
          }
        </p>
      </hgroup>
      if @page.listing is some(listing) {
        if not listing.note.is_blank() { <p>"“{listing.note}”"</p> }
        <Evidence listing={listing} links={@page.links}/>
      }
      if @page.ask is some(ask) {
        <AskProgress ask={ask}/>
      } else if @page.listing is not none {
        <AskForm bottle_id={id} spare={@own_bottles.filter(it => it.status is :on_shelf)}/>
      } else if @page.is_mine {
        <p class="alert">
          <span>"This one is yours. " <a href="/my-bottles">"Go to my bottles"</a></span>
        </p>
      } else {
        <p class="alert">"This bottle is no longer on the shelf."</p>
      }
      if @is_staff and @page.listing is not none { <TakeDownButton id={id}/> }
    </div>
  </div>
}

// `spare` are the viewer's own bottles on the shelf.
view AskForm(bottle_id: Str, spare: [OwnBottle]) {
  <form
    on.submit={
      _ = await Server.my_asks.ask(bottle_id, form)
      form.reset()
    }
  >
    <label>
      "A line for the owner (optional)"
      <input
        name="message"
        autocomplete="off"
        placeholder="They won't see your name or your shades"
      />
    </label>
    <label>
      "Offer a bottle in return (optional)"
      <select name="offered_id">
        <option value="">"No bottle"</option>
        for own in spare { <option value={own.id}>{described(own)}</option> }
      </select>
      if spare.is_empty() { <small>"You have none on the shelf."</small> }
    </label>
    <button class="primary">"Ask for this bottle"</button>
  </form>
}

fn described(own: OwnBottle) -> Text {
  full_name(own.shade) + if own.note.is_blank() { "" } else { " “{own.note}”" }
}

view Evidence(listing: Listing, links: [Link]) {
  <div class="evidence stack">
    if listing.is_my_shade {
      <p><span class="badge success">"You wear this very shade"</span></p>
    }
    if listing.score == 0 {
      <p>
        "Nobody who shares a shade with you wears this one yet. "
        <a href="/my-shades">"Add more of your shades"</a>
      </p>
    } else {
      <p class="headline">
        <b>"{listing.score}"</b>
        if listing.score == 1 { " customer wears" } else { " customers wear" }
        " both this shade and one of yours"
      </p>
      <ul>
        for link in links key link.shade.id {
          <LinkRow link={link} swatch={listing.shade.swatch} score={listing.score}/>
        }
      </ul>
      <small class="muted">
        "Each person counts once in the total. You and the bottle's owner don't count."
      </small>
    }
  </div>
}

// The bottle's shade beside one of the viewer's, and how many people wear the two.
view LinkRow(link: Link, swatch: Swatch, score: Int) {
  <li>
    <span class="pair"><Dot swatch={link.shade.swatch}/><Dot swatch={swatch}/></span>
    <div>
      <p>{link.count.with_noun("wears", "wear")} " your {full_name(link.shade)}"</p>
      <div class="bar"><div style.width="{100 * link.count / max(1, score)}%"></div></div>
    </div>
  </li>
}

view TakeDownButton(id: Str) {
  <button
    class="ghost small quiet"
    on.click={
      if await dialog.confirm(
        "Take this bottle off the shelf?",
        detail: "Its owner will see that the counter took it down.",
        accept: "Take it down",
        is_destructive: true,
      ) {
        await Server.shelf.take_down(id)
        router.push("/")
      }
    }
  >
    <Icon name={icons.shield}/>"Take down"
  </button>
}
