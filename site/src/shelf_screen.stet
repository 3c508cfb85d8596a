// The first screen: the bottles that are recommended to the viewer, and then the rest.
import icons { Icon }
import widgets/relative_time { RelativeTime }
import ../../src/my_shades
import ../../src/shelf { Listing }
import ./layout { Shell }
import ./names { full_name }
import ./searching { matches }
import ./swatches { BottlePicture, Dot }

view ShelfScreen(edit search: Text = "") at "/" in Shell {
  live listings = await Server.shelf.list()
  live worn = await Server.my_shades.list()
  live found = @listings.filter(it => matches(full_name(it.shade), @search))
  live recommended = @found.filter(it => is_recommended(it))
  live others = @found.filter(it => not is_recommended(it))

  <title>"The shelf"</title>
  <header>
    <hgroup>
      <h1>"The shelf"</h1>
      <p>"Unopened bottles that were someone else's wrong shade."</p>
    </hgroup>
    <input
      type="search"
      aria-label="Search"
      placeholder="Brand, product or shade"
      value={edit @search}
    />
  </header>
  if @worn.is_empty() { <ShadesPrompt/> }
  if @listings.is_empty() {
    <p class="empty">
      "There's nothing on the shelf for you right now. " <a href="/my-bottles">"List a bottle"</a>
    </p>
  } else if @found.is_empty() {
    <p class="empty">"No bottle matches that search."</p>
  } else if not @worn.is_empty() {
    <section class="recommended">
      <header>
        <hgroup>
          <h2>"Picked for you"</h2>
          <p>
            "Bottles in your own shades, and in those that your twins wear. "
            "A twin is a customer who wears one of your shades."
          </p>
        </hgroup>
        <a class="my-range" href="/my-shades">
          <span class="range">
            for shade in @worn { <Dot swatch={shade.swatch}/> }
          </span>
          {@worn.size.with_noun("shade of yours", "shades of yours")}
        </a>
      </header>
      if @recommended.is_empty() {
        <p class="empty">"No matches here yet. Each shade that you add finds you more twins."</p>
      }
      <Cards listings={@recommended}/>
    </section>
  }
  if not @others.is_empty() {
    <section class="others">
      <h2>
        if @worn.is_empty() { "On the shelf now" } else { "Also on the shelf" }
      </h2>
      <Cards listings={@others}/>
    </section>
  }
}

fn is_recommended(listing: Listing) -> Bool { listing.score > 0 or listing.is_my_shade }

view ShadesPrompt() {
  <div class="shades-prompt">
    <div>
      <h2>"Which foundation suits you?"</h2>
      <p>"Tell us one shade that you wear, and we'll show you what your shade twins wear too."</p>
    </div>
    <a class="button primary" href="/my-shades">"Add my shades"</a>
  </div>
}

const cards_per_page = 24

view Cards(listings: [Listing]) {
  var limit = cards_per_page

  <ul class="cards">
    for listing in listings[..min(@limit, listings.size)] { <Card listing={listing}/> }
  </ul>
  if listings.size > @limit {
    <button class="more" on.click={@limit += cards_per_page}>"Show more"</button>
  }
}

view Card(listing: Listing) {
  <li>
    <a href="/bottles/{listing.id}">
      <BottlePicture swatch={listing.shade.swatch}/>
      <h3>{listing.shade.name}</h3>
      <p class="product muted">{listing.shade.product}</p>
      if listing.score > 0 {
        <p class="score">
          <Icon name={icons.users}/>{listing.score.with_noun("twin wears it", "twins wear it")}
        </p>
      }
      if not listing.note.is_blank() { <p class="note">"“{listing.note}”"</p> }
      <p class="listed muted">"Listed " <RelativeTime at={listing.listed_at} is_past={true}/></p>
      <div class="badges">
        if listing.has_asked { <span class="badge">"Asked"</span> }
        if listing.is_my_shade { <span class="badge success">"Your shade"</span> }
      </div>
    </a>
  </li>
}
